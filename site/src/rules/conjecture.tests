import ./figure { at, build, two_circles }

// ABCD is a rectangle of 4 by 3, and E is on line AB. Then come lines AB, CD and BC, and the circle
// about A through C.
pub fn rectangle() -> Construction {
  build([
    at(0.0, 0.0), at(4.0, 0.0), at(4.0, 3.0), at(0.0, 3.0), at(-5.0, 0.0),
    :line(0, 1), :line(2, 3), :line(1, 2), :circle(0, 0, 2),
  ])
}

fn outcome(construction: Construction, kind: Kind, objects: [Id]) -> Outcome {
  Conjecture { kind, objects }.judge(Figure.of(construction))
}

fn tells_apart(kind: Kind, right: [Id], wrong: [Id]) -> Bool {
  outcome(rectangle(), kind, right) == :held and outcome(rectangle(), kind, wrong) == :broken
}

test "each kind holds of the right objects, and not of the wrong ones" {
  expect tells_apart(:equal_lengths, [0, 2, 1, 3], [0, 1, 1, 2])
  expect tells_apart(:right_angle, [0, 1, 2], [1, 0, 2])
  expect tells_apart(:equal_angles, [1, 0, 2, 0, 2, 3], [1, 0, 2, 4, 0, 2])
  expect tells_apart(:parallel, [5, 6], [5, 7])
  expect tells_apart(:perpendicular, [6, 7], [5, 6])
  expect tells_apart(:collinear, [0, 1, 4], [0, 2, 4])
  expect tells_apart(:lies_on, [4, 5], [4, 6])
  expect tells_apart(:lies_on, [4, 8], [1, 8])
}

test "a near miss never holds" {
  for (error, expected) in [(1e-12, Outcome.held), (1e-5, :unclear), (1e-3, :broken)] {
    construction = build([at(0.0, 0.0), at(4.0, 0.0), at(0.0, 4.0 + error)])
    expect outcome(construction, :equal_lengths, [0, 1, 0, 2]) == expected
  }
}

test "what can't be measured neither holds nor fails" {
  pinched = build([at(0.0, 0.0), at(0.0, 0.0), at(0.0, 4.0), :line(0, 1)])
  expect outcome(pinched, :right_angle, [0, 1, 2]) == :unclear
  expect outcome(pinched, :lies_on, [0, 3]) == :unclear
}

test "a conjecture fits only if its objects are there, and of the right sorts" {
  expect Conjecture { kind: :parallel, objects: [6, 8] }.fits(two_circles())
  objects: List<Id> = each([6], [6, 3], [6, 9], [6, 8, 8])
  expect not Conjecture { kind: :parallel, objects }.fits(two_circles())
}
