import ../words/objects { describe, title }
import ./construction { Move }
import ./figure { Figure }
import ./fixtures { ancestors, at, attempts, build, tangle, textbook_tangle, two_circles }
import ./geometry { Point }
import ./recipe { Branch }

fn titles(construction: Construction) -> List<Text> {
  List.filled_by(construction.steps.size, id => title(construction, id))
}

fn attach(construction: Construction, point: Id, to: Recipe) -> Construction {
  attached(construction, point, to)?.construction else panic("it was refused")
}

// C comes after line AB, and before the circle.
fn by_eye() -> Construction {
  build([
    at(0.0, 0.0), at(4.0, 0.0), at(1.0, 1.0), :line(0, 1), :segment(0, 2), at(0.0, 3.0),
    :circle(0, 0, 5), :line(1, 5), :rider(4, 0.5),
  ])
}

test "a point moves down to just after its last curve, with the steps that are built on it" {
  on_line = attach(by_eye(), 2, :rider(3, 0.5))
  expect titles(on_line)
    == ["A", "B", "line AB", "C", "segment AC", "F", "circle (A, AF)", "line BF", "I"]
  expect Figure.of(on_line).point(8) == Point(1.0, 0.0)

  at_crossing = attach(by_eye(), 2, :crossing(3, 6, :second))
  expect titles(at_crossing)
    == ["A", "B", "line AB", "F", "circle (A, AF)", "C", "segment AC", "line BF", "I"]
  expect Figure.of(at_crossing).point(8) == Point(1.5, 0.0)
}

test "a point that's attached to an earlier curve keeps its place in the steps" {
  expect titles(attach(by_eye(), 5, :rider(3, 0.5))) == titles(by_eye())
}

test "only a free point is attached, and only to curves that aren't built on it" {
  (point, to): (Id, Recipe) = each(
    (2, :rider(4, 0.5)),
    (2, :rider(6, 0.5)),
    (2, :crossing(3, 8, :first)),
    (1, :rider(6, 0.5)),
    (7, :rider(3, 0.5)),
    (5, :rider(3, 0.5)),
    (9, :rider(3, 0.5)),
    (1, :rider(9, 0.5)),
    (1, :rider(0, 0.5)),
    (1, :line(0, 2)),
    (1, at(1.0, 1.0)),
  )
  expect attached(two_circles(), point, to) is none
  expect attached(two_circles(), 1, :rider(8, 0.5)) is not none
}

test "an attached point goes where a new one would, and takes along just what's built on it" {
  var accepted = 0, reordered = 0
  for seed in 0..40 {
    before = if seed % 2 == 0 { tangle(seed) } else { textbook_tangle(seed) }
    for (point, to) in attempts(before) {
      is_circular = to.parents().any(parent => ancestors(before, parent).has(point))
      outcome = attached(before, point, to)
      expect (outcome is none) == is_circular
      Attached { construction: after, ids } = outcome else continue
      accepted += 1
      if ids != ids.sorted() { reordered += 1 }
      expect ids.sorted() == List.filled_by(30, id => id) and after.steps.size == 30

      // The figure is as if the point had been dragged to a new one.
      var model = copy before
      twin = model.add(Step { recipe: to, name: "new" })
      spot = Figure.of(model).point(twin)
      expect describe(after, ids[point]) == describe(model, twin)
      if spot is some(place) { model.move(Move { id: point, to: :free(place) }) }
      (expected, shapes) = (Figure.of(model).shapes, Figure.of(after).shapes)
      for id in 0..30 {
        expect title(after, ids[id]) == title(before, id)
        expect id == point or describe(after, ids[id]) == describe(before, id)
        if expected[id].is_defined()
            and (spot is not none or not ancestors(before, id).has(point)) {
          expect shapes[ids[id]] == expected[id]
        } else {
          expect not shapes[ids[id]].is_defined()
        }
      }
    }
  }

  expect accepted > 300 and reordered > 100
}
