// Finished constructions to look at and drag.
import ../rules/recipe { Id }
import ../rules/sheet { Sheet }
import ./script { Script }

pub table Example | title: Str          | build: fn() -> Sheet {
  two_triangles   | "Two triangles"     | two_triangles
  three_sticks    | "Three sticks"      | three_sticks
  thales          | "Thales' circle"    | thales
  same_chord      | "Angles on a chord" | same_chord
  hexagon         | "Six steps round"   | hexagon
  pentagon        | "Dürer's pentagon"  | pentagon
  three_chords    | "Three chords"      | three_chords
  pappus          | "Pappus' line"      | pappus
}

// Points go in brackets, under the names that they start with.
pub table note(example: Example) -> Str {
  :two_triangles => "Both look equilateral, but only one was constructed. Drag [B], and then [Q]."
  :three_sticks  => "Triangle [ABC] has sides as long as [PQ] and [RS]. Shorten one until [C] vanishes, and then bring it back."
  :thales        => "[BC] is a diameter. Slide [P] round the circle, and watch its angle."
  :same_chord    => "Slide [P] a little, and the angles stay equal. So where do the trials find a failure?"
  :hexagon       => "Step a circle's radius round it five times. Is what's left exactly one more step?"
  :pentagon      => "Albrecht Dürer printed this in 1525. Its sides are equal, but is it regular?"
  :three_chords  => "Each pair of circles shares a chord. Two of the chords cross at [X]. Does the third?"
  :pappus        => "Three points on each of two lines are joined crosswise. Try to knock [X], [Y] and [Z] out of line."
}

fn two_triangles() -> Sheet {
  var script = Script {}
  a = script.free("A", -4.5, 1.0)
  b = script.free("B", -1.5, 1.0)
  c = script.crossing("C", script.circle(a, b), script.circle(b, a))
  script.polygon([a, b, c])

  p = script.free("P", 2.5, 1.0)
  q = script.free("Q", 5.5, 1.0)
  r = script.free("R", 4.0, 1.0 - 6.75.sqrt())
  script.polygon([p, q, r])

  script.assert(:equal_lengths, [a, c, b, c])
  script.assert(:equal_lengths, [p, r, q, r])
  script.sheet
}

fn three_sticks() -> Sheet {
  var script = Script {}
  (p, q) = (script.free("P", -4.0, -3.8), script.free("Q", -1.0, -3.8))
  (r, s) = (script.free("R", 1.0, -3.8), script.free("S", 3.4, -3.8))
  (a, b) = (script.free("A", -2.0, 0.0), script.free("B", 2.0, 0.0))
  script.line(p, q)
  script.line(r, s)
  c = script.crossing("C", script.compass(p, q, a), script.compass(r, s, b))
  script.polygon([a, b, c])
  script.assert(:equal_lengths, [a, c, p, q])
  script.sheet
}

fn thales() -> Sheet {
  var script = Script {}
  (o, b) = (script.free("O", 0.0, 0.0), script.free("B", -3.0, 0.5))
  circle = script.circle(o, b)
  c = script.crossing("C", circle, script.line(b, o), branch: :second)
  p = script.rider("P", circle, -1.1)
  for (from, to) in [(o, c), (b, p), (p, c)] { script.line(from, to) }
  script.assert(:right_angle, [b, p, c])
  script.sheet
}

fn same_chord() -> Sheet {
  var script = Script {}
  (o, a) = (script.free("O", 0.0, 0.0), script.free("A", -2.2, 2.0))
  circle = script.circle(o, a)
  b = script.rider("B", circle, 0.8)
  (p, q) = (script.rider("P", circle, -2.2), script.rider("Q", circle, -0.9))
  script.polygon([a, p, b, q])
  script.assert(:equal_angles, [a, p, b, a, q, b])
  script.sheet
}

fn hexagon() -> Sheet {
  var script = Script {}
  (o, a) = (script.free("O", 0.0, 0.0), script.free("A", 2.0, 0.0))
  rim = script.circle(o, a)
  var corners: List<Id> = [a, script.crossing("B", rim, script.circle(a, o))]
  for i, name in ["C", "D", "E", "F"] {
    stride = script.circle(corners[i + 1], o)
    corners.push(script.crossing(name, rim, stride, branch: :away_from(corners[i])))
  }

  script.circle(corners[5], o)
  script.polygon(corners)
  script.assert(:equal_lengths, [corners[5], a, o, a])
  script.sheet
}

fn pentagon() -> Sheet {
  var script = Script {}
  (a, b) = (script.free("A", -1.5, 0.0), script.free("B", 1.5, 0.0))
  (left, right) = (script.circle(a, b), script.circle(b, a))
  (p, q) = (script.crossing("P", left, right), script.crossing("Q", left, right, branch: :second))
  (axis, low) = (script.line(p, q), script.circle(q, a))
  r = script.crossing("R", left, low, branch: :away_from(b))
  s = script.crossing("S", right, low, branch: :away_from(a))
  t = script.crossing("T", axis, low)
  (rising, falling) = (script.line(r, t), script.line(s, t))
  c = script.crossing("C", right, rising, branch: :second)
  e = script.crossing("E", left, falling, branch: :second)
  high = script.circle(c, b)
  d = script.crossing("D", axis, high)
  script.polygon([a, b, c, d, e])
  script.hide(high)
  script.assert(:equal_lengths, [a, b, d, e])
  script.assert(:equal_angles, [a, b, c, b, c, d])
  script.sheet
}

fn three_chords() -> Sheet {
  var script = Script {}
  first = script.circle(script.free("A", -1.7, 0.8), script.free("P", -4.2, 2.0))
  second = script.circle(script.free("B", 1.8, 0.9), script.free("Q", 3.9, 2.2))
  third = script.circle(script.free("C", 0.3, -1.7), script.free("R", 1.7, -3.6))
  one = shared_chord(edit script, first, second, "D", "E")
  other = shared_chord(edit script, second, third, "F", "G")
  last = shared_chord(edit script, first, third, "H", "J")
  script.assert(:lies_on, [script.crossing("X", one, other), last])
  script.sheet
}

fn shared_chord(edit script: Script, one: Id, other: Id, from: Str, to: Str) -> Id {
  script.line(script.crossing(from, one, other), script.crossing(to, one, other, branch: :second))
}

fn pappus() -> Sheet {
  var script = Script {}
  (a, c) = (script.free("A", -4.0, -1.6), script.free("C", 4.0, -3.0))
  (p, r) = (script.free("P", -3.6, 2.0), script.free("R", 4.4, 2.8))
  (b, q) = (script.rider("B", script.line(a, c), 0.42), script.rider("Q", script.line(p, r), 0.55))
  x = script.crossing("X", script.line(a, q), script.line(b, p))
  y = script.crossing("Y", script.line(a, r), script.line(c, p))
  z = script.crossing("Z", script.line(b, r), script.line(c, q))
  script.assert(:collinear, [x, y, z])
  script.sheet
}
