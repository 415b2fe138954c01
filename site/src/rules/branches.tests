import ./figure { at, build }

// Line AC cuts the circle about A at F, and again at G. The second of them is on the side of C.
fn diameter(f: Branch, g: Branch) -> Construction {
  build([
    at(0.0, 0.0), at(3.0, 4.0), at(9.0, 0.0), :circle(0, 0, 1), :line(0, 2),
    :crossing(3, 4, f), :crossing(3, 4, g),
  ])
}

fn equal_angles(objects: [Id]) -> Conjecture { Conjecture { kind: :equal_angles, objects } }

test "the crossing that's blamed is the one whose twin mends the claim, on either side" {
  expect crossing_to_blame(diameter(:first, :second), equal_angles([1, 0, 2, 1, 0, 5])) == 5

  // From F, A and C are in the same direction only if it's on the far side.
  expect crossing_to_blame(diameter(:second, :first), equal_angles([1, 5, 0, 1, 5, 2])) == 5
}

test "no crossing is blamed if the claim holds, or would fail on both sides" {
  objects: List<Id> = each([1, 0, 2, 1, 0, 6], [1, 2, 0, 1, 0, 5])
  expect crossing_to_blame(diameter(:first, :second), equal_angles(objects)) is none
}
