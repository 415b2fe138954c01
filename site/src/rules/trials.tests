import ./conjecture { Kind }
import ./construction { Move }
import ./fixtures { at, build, comes_up_to, shift, sliders, two_circles }
import ./recipe { Id }

fn report(construction: Construction, kind: Kind, objects: [Id], seed: Int) -> Report {
  conjecture = Conjecture { kind, objects }
  run(construction, conjecture, positions_to_try(construction, conjecture, seed))
}

test "Euclid's triangle survives every trial" {
  euclid =
    build([at(0.0, 0.0), at(4.0, 0.0), :circle(0, 0, 1), :circle(1, 1, 0), :crossing(2, 3, :first)])
  found = report(euclid, :equal_lengths, [0, 4, 1, 4], each(0..10))
  expect found.verdict() == :survived and found.count(:held) == 200
}

test "a right angle that was only placed exactly fails every shake" {
  placed = build([at(4.0, 0.0), at(0.0, 0.0), at(0.0, 3.0)])
  found = report(placed, :right_angle, [0, 1, 2], 1)
  expect found.trials[0].outcome == :held and found.count(:held) == 1
  expect found.verdict() == :failed
}

test "the shakes carry a rider to the far arc, where an inscribed angle changes" {
  inscribed = build([
    at(0.0, 0.0), at(3.0, 0.0), :circle(0, 0, 1), :rider(2, 0.5), :rider(2, 3.0), :rider(2, 3.5),
  ])
  found = report(inscribed, :equal_angles, [1, 4, 3, 1, 5, 3], each(0..10))
  expect found.verdict() == :failed and found.count(:held) > 100
}

test "trials in which a crossing is missing count neither way" {
  found = report(two_circles(), :equal_lengths, [0, 5, 2, 5], each(0..10))
  expect found.verdict() == :survived and found.count(:unclear) > 10
}

test "a claim about a crossing that's never there doesn't survive" {
  concentric = build([
    at(0.0, 0.0), at(1.0, 0.0), at(2.0, 0.0), :circle(0, 0, 1), :circle(0, 0, 2),
    :crossing(3, 4, :first),
  ])
  expect report(concentric, :lies_on, [5, 3], 1).verdict() == :undecided
}

test "only the points that a claim is built on are shaken" {
  expect position_behind(two_circles(), [8]).map(move => move.id) == [0, 2]
  expect position_behind(two_circles(), [7]).map(move => move.id) == [0, 1, 2, 7]
}

test "the shakes grow from a hundredth of the figure's width to two and a half times it" {
  construction = sliders(100.0, 0.5)
  conjecture = Conjecture { kind: :collinear, objects: [0, 1, 3] }
  runs = List.filled_by(20, seed => positions_to_try(construction, conjecture, seed))
  for (last_trial, limit) in [(2, 1.03), (100, 64.0), (199, 250.0)] {
    moves = runs.flat_map(positions => positions[..last_trial + 1].map(position => position[0]))
    expect comes_up_to(moves.map(move => shift(construction, move).length()), limit)
  }
}

test "the shakes carry a point on a line past each of the line's own points" {
  // E is between A and B, so from either end it's in the same direction as the other end.
  between = build([at(0.0, 0.0), at(4.0, 0.0), at(1.0, 3.0), :line(0, 1), :rider(3, 0.5)])
  (end, other) = each((0, 1), (1, 0))
  found = report(between, :equal_angles, [2, end, 4, 2, end, other], each(0..10))
  expect found.trials[0].outcome == :held and found.count(:broken) > 10
}

test "the shakes find a failure that takes a free point far from where it was drawn" {
  // C is inside the circle about A through B, so G is beyond it. That ends if C leaves the circle.
  inside = build([
    at(0.0, 0.0), at(40.0, 0.0), at(0.0, 1.0), :circle(0, 0, 1), :line(0, 1), :line(0, 2),
    :crossing(5, 3, :second), :crossing(4, 3, :first),
  ])
  found = report(inside, :equal_angles, [0, 2, 6, 1, 0, 7], each(0..10))
  expect found.trials[..50].all(trial => trial.outcome == :held) and found.count(:broken) > 15
}

// Which failure is shown first, if a right angle's arm leans by this much in each trial.
fn clearest(leans: [F64], well_apart: [Size] = []) -> Size? {
  corner = build([at(1.0, 0.0), at(0.0, 0.0), at(0.0, 1.0)])
  conjecture = Conjecture { kind: :right_angle, objects: [0, 1, 2] }
  var positions = List<Position>()
  for x in leans { positions.push([Move { id: 2, to: at(x, 1.0) }]) }
  run(corner, conjecture, positions)
    .clearest_failure(corner, conjecture, number => well_apart.has(number))
}

test "the failure that's shown first is the earliest plain one, or else the one that's most off" {
  expect clearest([0.0, 0.25, 0.35, 9.0]) == 2
  expect clearest([0.1, 0.0, 0.2, 0.15]) == 2
  expect clearest([0.0, 1e-6]) is none
}

test "a plain failure whose points are well apart comes first, but no slight one does" {
  expect clearest([0.0, 0.25, 0.35, 9.0, 0.4], well_apart: [0, 1, 3, 4]) == 3
  expect clearest([0.0, 0.25, 0.35, 9.0], well_apart: [0, 1]) == 2
  expect clearest([0.1, 0.2], well_apart: [0]) == 1
}
