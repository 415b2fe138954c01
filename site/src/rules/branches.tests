import ./construction { Step }
import ./figure { at, build, side_of, tangle }
import ./geometry { crossings }

// Line AC cuts the circle about A at F, and again at G. The second of them is on the side of C.
fn diameter(f: Branch, g: Branch) -> Construction {
  build([
    at(0.0, 0.0), at(3.0, 4.0), at(9.0, 0.0), :circle(0, 0, 1), :line(0, 2),
    :crossing(3, 4, f), :crossing(3, 4, g),
  ])
}

fn equal_angles(objects: [Id]) -> Conjecture { Conjecture { kind: :equal_angles, objects } }

test "the crossing that's blamed is the one whose twin mends the claim, on either side" {
  expect crossing_to_blame(diameter(:first, :second), equal_angles([1, 0, 2, 1, 0, 5])) == 5

  // From F, A and C are in the same direction only if it's on the far side.
  expect crossing_to_blame(diameter(:second, :first), equal_angles([1, 5, 0, 1, 5, 2])) == 5
}

test "a crossing whose chosen side is the wrong one is blamed too" {
  expect crossing_to_blame(
    diameter(side_of(0, 1, 2, is_same: false), :second),
    equal_angles([1, 0, 2, 1, 0, 5]),
  ) == 5
}

test "no crossing is blamed if the claim holds, or would fail on both sides" {
  objects: List<Id> = each([1, 0, 2, 1, 0, 6], [1, 2, 0, 1, 0, 5])
  expect crossing_to_blame(diameter(:first, :second), equal_angles(objects)) is none
}

// Each place where two of the curves cross, if they do so twice.
fn meetings(figure: Figure) -> List<Meeting> {
  var found = List<Meeting>()
  for other in 0..figure.shapes.size {
    for one in 0..other {
      (first, second) = both_crossings(figure, one, other) else continue
      if first.coincides_with(second) { continue }
      found.push(Meeting { one, other, order: :first, at: first, twin: second })
      found.push(Meeting { one, other, order: :second, at: second, twin: first })
    }
  }

  found
}

fn both_crossings(figure: Figure, one: Id, other: Id) -> (Point, Point)? {
  crossings(try figure.curve(one), try figure.curve(other))
}

fn add_crossing(edit construction: Construction, meeting: Meeting, name: Str) -> Id {
  branch = meeting.branch(construction, Figure.of(construction))
  construction.add(Step { recipe: :crossing(meeting.one, meeting.other, branch), name })
}

test "twins that are named in either order start where they were picked, and stay apart" {
  var start = tangle(each(0..30)), rng = random.new(0)

  // These circles finish a parallelogram.
  corner = start.add(Step { recipe: at(rng.normal(), rng.normal()), name: "corner" })
  for end in 0..2 {
    _ = start.add(Step { recipe: :circle(end, corner, 1 - end) })
  }

  found = meetings(Figure.of(start))
  for i, meeting in found {
    var construction = copy start
    x = add_crossing(edit construction, meeting, "one")
    y = add_crossing(edit construction, found[i ^ 1], "other")
    drawn = Figure.of(construction)
    expect drawn.point(x) == meeting.at and drawn.point(y) == meeting.twin

    for _ in 0..10 {
      position = shaken(construction, position_behind(construction, [x, y]), 2.0, edit rng)
      figure = Figure.of(posed(construction, position))
      pair = (figure.point(x) else continue, figure.point(y) else continue)
      both = both_crossings(figure, meeting.one, meeting.other)
      expect both == pair or both == (pair.1, pair.0)
    }
  }
}
