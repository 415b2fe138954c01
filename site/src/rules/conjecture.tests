import ./fixtures { at, build, rectangle, two_circles }

fn outcome(construction: Construction, kind: Kind, objects: [Id]) -> Outcome {
  Conjecture { kind, objects }.judge(Figure.of(construction))
}

fn tells_apart(kind: Kind, right: [Id], wrong: [Id]) -> Bool {
  outcome(rectangle(), kind, right) == :held and outcome(rectangle(), kind, wrong) == :broken
}

test "each kind holds of the right objects, and not of the wrong ones" {
  expect tells_apart(:equal_lengths, [0, 2, 1, 3], [0, 1, 1, 2])
  expect tells_apart(:right_angle, [0, 1, 2], [1, 0, 2])
  expect tells_apart(:equal_angles, [1, 0, 2, 0, 2, 3], [1, 0, 2, 4, 0, 2])
  expect tells_apart(:parallel, [5, 6], [5, 7])
  expect tells_apart(:perpendicular, [6, 7], [5, 6])
  expect tells_apart(:collinear, [0, 1, 4], [0, 2, 4])
  expect tells_apart(:lies_on, [4, 5], [4, 6])
  expect tells_apart(:lies_on, [4, 8], [1, 8])
}

test "a near miss never holds" {
  for (error, expected) in [(1e-12, Outcome.held), (1e-5, :unclear), (1e-3, :broken)] {
    construction = build([at(0.0, 0.0), at(4.0, 0.0), at(0.0, 4.0 + error)])
    expect outcome(construction, :equal_lengths, [0, 1, 0, 2]) == expected
  }
}

// One claim of each kind about `askew`, and "lies on" for both sorts of curve.
const askew_claims: List<Conjecture> = [
  Conjecture { kind: :equal_lengths, objects: [0, 1, 0, 4] },
  Conjecture { kind: :right_angle, objects: [2, 0, 3] },
  Conjecture { kind: :equal_angles, objects: [2, 0, 1, 2, 0, 3] },
  Conjecture { kind: :parallel, objects: [5, 7] },
  Conjecture { kind: :perpendicular, objects: [6, 7] },
  Conjecture { kind: :collinear, objects: [0, 1, 3] },
  Conjecture { kind: :lies_on, objects: [3, 5] },
  Conjecture { kind: :lies_on, objects: [4, 8] },
]

// AB and AC are at right angles. D is beside B and E is beyond it, by `error` times AB. Then come
// lines AB, AC and DA, and the circle about A through B.
fn askew(size: F64, error: F64) -> Figure {
  Figure.of(build([
    at(0.0, 0.0),
    at(size, 0.0),
    at(0.0, size),
    at(size, size * error),
    at(size + size * error, 0.0),
    :line(0, 1),
    :line(0, 2),
    :line(3, 0),
    :circle(0, 0, 1),
  ]))
}

test "every kind holds up to 1e-8 and fails from 1e-4, to either side and at any size" {
  (error, expected) =
    each((0.9e-8, Outcome.held), (1.1e-8, :unclear), (0.9e-4, :unclear), (1.1e-4, :broken))
  figure = askew(each(1.0, 7.0, 50000.0), each(error, -error))
  for conjecture in askew_claims { expect conjecture.judge(figure) == expected }
}

test "a false claim doesn't come to hold when its figure is so large that it overflows" {
  (size, expected) = each((1e149, Outcome.broken), (1e155, :unclear), (1e308, :unclear))
  for conjecture in askew_claims { expect conjecture.judge(askew(size, 0.001)) == expected }
}

test "one object that's too far out is enough to stop a measurement" {
  far = build([
    at(0.0, 0.0), at(1.0, 0.0), at(0.0, 1e200), :line(0, 1), :line(0, 2), :line(2, 0),
    :circle(0, 0, 2), :circle(2, 0, 1),
  ])
  objects: List<Id> = each([2, 3], [1, 4], [1, 5], [1, 6], [1, 7])
  expect Conjecture { kind: :lies_on, objects }.measure(Figure.of(far)) is none
}

test "three points are as far out of line in any order" {
  triangle = Figure.of(build([at(0.0, 0.0), at(8.0, 0.0), at(3.0, 2.0)]))
  objects: List<Id> = each([0, 1, 2], [0, 2, 1], [1, 0, 2], [1, 2, 0], [2, 0, 1], [2, 1, 0])
  expect Conjecture { kind: :collinear, objects }.measure(triangle) == :miss(2.0, 8.0)
}

test "lengths that are both only rounding are equal, and their points are in a line" {
  speck = build([at(0.0, 0.0), at(1e-12, 0.0), at(0.0, 3e-12)])
  expect outcome(speck, :equal_lengths, [0, 1, 0, 2]) == :held
  expect outcome(speck, :collinear, [0, 1, 2]) == :held
}

test "an angle is measured only if both of its arms are 1e-4 long" {
  (arm, expected) = each((0.9e-4, Outcome.unclear), (1.1e-4, :held))
  corner = build([at(arm, 0.0), at(0.0, 0.0), at(0.0, 4.0)])
  expect outcome(corner, :right_angle, [0, 1, 2]) == expected
  expect outcome(corner, :right_angle, [2, 1, 0]) == expected
}

test "what can't be measured neither holds nor fails" {
  pinched = build([at(0.0, 0.0), at(0.0, 0.0), at(0.0, 4.0), :line(0, 1)])
  expect outcome(pinched, :right_angle, [0, 1, 2]) == :unclear
  expect outcome(pinched, :lies_on, [0, 3]) == :unclear
}

test "a slot takes just its own sort, and one for a curve takes lines and circles" {
  expect Slot.all.map(slot => Sort.all.filter(sort => accepts(slot, sort)))
    == [[:point], [:line], [:circle], [:line, :circle]]
}

test "a conjecture fits only if its objects are there, and of the right sorts" {
  expect Conjecture { kind: :parallel, objects: [6, 8] }.fits(two_circles())
  objects: List<Id> = each([6], [6, 3], [6, 9], [6, 8, 8])
  expect not Conjecture { kind: :parallel, objects }.fits(two_circles())
}

fn in_order(kind: Kind, objects: [Id]) -> List<Id> {
  Conjecture { kind, objects }.in_order().objects
}

test in_order {
  :equal_lengths, [3, 1, 2, 0]      => [0, 2, 1, 3]
  :right_angle, [2, 0, 1]           => [1, 0, 2]
  :equal_angles, [5, 0, 4, 3, 1, 2] => [2, 1, 3, 4, 0, 5]
  :parallel, [7, 5]                 => [5, 7]
  :collinear, [2, 0, 1]             => [0, 1, 2]
  :lies_on, [7, 5]                  => [7, 5]
}

test "every kind's objects make whole terms" {
  for kind in Kind.all { expect kind.slots.size % term_of(kind).size == 0 }
}
