import ../rules/conjecture { Kind, Outcome }
import ../rules/fixtures { at, build, rectangle, report_of }
import ../rules/recipe { Id }

fn worded(construction: Construction, kind: Kind, objects: [Id]) -> Text {
  conjecture = Conjecture { kind, objects }
  measured = measurements(conjecture, construction, Figure.of(construction))
  "{statement(conjecture, construction)}: {measured.join(", ")}"
}

test "each kind is stated and measured" {
  shape = rectangle()
  expect worded(shape, :equal_lengths, [0, 2, 1, 2]) == "AC = BC: AC = 5.00, BC = 3.00"
  expect worded(shape, :right_angle, [1, 0, 2]) == "∠BAC is a right angle: 36.9°"
  expect worded(shape, :equal_angles, [1, 0, 2, 4, 0, 2])
    == "∠BAC = ∠EAC: ∠BAC = 36.9°, ∠EAC = 143.1°"
  expect worded(shape, :parallel, [5, 7]) == "line AB ∥ line BC: 90.0°"
  expect worded(shape, :perpendicular, [5, 6]) == "line AB ⊥ line CD: 0.0°"
  expect worded(shape, :collinear, [0, 1, 2]) == "A, B and C are in a line: off by 2.40"
  expect worded(shape, :lies_on, [3, 8]) == "D lies on circle (A, AC): off by 2.00"
}

test "a narrow failure gets enough places to be seen" {
  near = build([at(0.0, 0.0), at(4.0, 0.0), at(0.0, 4.001)])
  expect worded(near, :equal_lengths, [0, 1, 0, 2]) == "AB = AC: AB = 4.000, AC = 4.001"
}

test "rounding neither hides a gap that's too close to call, nor shows one where there's none" {
  unclear = build([at(0.0, 0.0), at(4.0, 0.0), at(0.0, 4.000001)])
  expect worded(unclear, :equal_lengths, [0, 1, 0, 2]) == "AB = AC: AB = 4.000000, AC = 4.000001"
  equal = build([at(0.0, 0.0), at(4.125 - 1e-12, 0.0), at(0.0, 4.125 + 1e-12)])
  expect worded(equal, :equal_lengths, [0, 1, 0, 2]) == "AB = AC: AB = 4.13, AC = 4.13"
}

// The headline and the caveat for trials that come in runs of one outcome.
fn verdict_on(runs: [(Int, Outcome)]) -> Text {
  report = report_of(runs.flat_map(((count, outcome)) => List.filled(count, outcome)))
  "{headline(report)}. {caveat(report)}"
}

const skipped = "something was undefined or too close to call."

test verdict_on {
  [(200, :held)]                              => "Survived 200 trials. That's evidence, not a proof."
  [(180, :unclear), (20, :held)]              => "Survived 20 trials. That's evidence, not a proof. In 180 trials, {skipped}"
  [(19, :held), (181, :unclear)]              => "Undecided. Too few positions could be measured. In 181 trials, {skipped}"
  [(199, :held), (1, :broken)]                => "Failed 1 of 200 trials. It looks right as drawn, but it doesn't stay right."
  [(7, :broken), (1, :unclear), (192, :held)] => "Failed 7 of 200 trials. It's off even as drawn. In 1 trial, {skipped}"
  [(198, :unclear), (2, :broken)]             => "Failed 2 of 200 trials. One failure is enough. In 198 trials, {skipped}"
}
