import ../rules/conjecture { Kind, rectangle }
import ../rules/figure { at, build }
import ../rules/recipe { Id }

fn worded(construction: Construction, kind: Kind, objects: [Id]) -> Text {
  conjecture = Conjecture { kind, objects }
  measured = measurements(conjecture, construction, Figure.of(construction))
  "{statement(conjecture, construction)}: {measured.join(", ")}"
}

test "each kind is stated and measured" {
  shape = rectangle()
  expect worded(shape, :equal_lengths, [0, 2, 1, 2]) == "AC = BC: AC = 5.00, BC = 3.00"
  expect worded(shape, :right_angle, [1, 0, 2]) == "∠BAC is a right angle: 36.9°"
  expect worded(shape, :equal_angles, [1, 0, 2, 4, 0, 2])
    == "∠BAC = ∠EAC: ∠BAC = 36.9°, ∠EAC = 143.1°"
  expect worded(shape, :parallel, [5, 7]) == "line AB ∥ line BC: 90.0°"
  expect worded(shape, :perpendicular, [5, 6]) == "line AB ⊥ line CD: 0.0°"
  expect worded(shape, :collinear, [0, 1, 2]) == "A, B and C are in a line: off by 2.40"
  expect worded(shape, :lies_on, [3, 8]) == "D lies on circle (A, AC): off by 2.00"
}

test "a narrow failure gets enough places to be seen" {
  near = build([at(0.0, 0.0), at(4.0, 0.0), at(0.0, 4.001)])
  expect worded(near, :equal_lengths, [0, 1, 0, 2]) == "AB = AC: AB = 4.000, AC = 4.001"
}
