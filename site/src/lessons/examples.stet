// Finished constructions to look at and drag.
import ../rules/sheet { Sheet }
import ./script { Script }

pub fn two_triangles() -> Sheet {
  var script = Script {}
  a = script.free("A", -4.5, 1.0)
  b = script.free("B", -1.5, 1.0)
  c = script.crossing("C", script.circle(a, b), script.circle(b, a))
  script.polygon([a, b, c])

  p = script.free("P", 2.5, 1.0)
  q = script.free("Q", 5.5, 1.0)
  r = script.free("R", 4.0, 1.0 - 6.75.sqrt())
  script.polygon([p, q, r])

  script.assert(:equal_lengths, [a, c, b, c])
  script.assert(:equal_lengths, [p, r, q, r])
  script.sheet
}
