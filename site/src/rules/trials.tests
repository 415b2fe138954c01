import ./conjecture { Kind }
import ./construction { Move }
import ./figure { at, build, two_circles }
import ./recipe { Id }

fn report(construction: Construction, kind: Kind, objects: [Id], seed: Int) -> Report {
  conjecture = Conjecture { kind, objects }
  run(construction, conjecture, positions_to_try(construction, conjecture, seed))
}

test "Euclid's triangle survives every trial" {
  euclid =
    build([at(0.0, 0.0), at(4.0, 0.0), :circle(0, 0, 1), :circle(1, 1, 0), :crossing(2, 3, :first)])
  found = report(euclid, :equal_lengths, [0, 4, 1, 4], each(0..10))
  expect found.verdict() == :survived and found.count(:held) == 200
}

test "a right angle that was only placed exactly fails every shake" {
  placed = build([at(4.0, 0.0), at(0.0, 0.0), at(0.0, 3.0)])
  found = report(placed, :right_angle, [0, 1, 2], 1)
  expect found.trials[0].outcome == :held and found.count(:held) == 1
  expect found.verdict() == :failed
}

test "the shakes carry a rider to the far arc, where an inscribed angle changes" {
  inscribed = build([
    at(0.0, 0.0), at(3.0, 0.0), :circle(0, 0, 1), :rider(2, 0.5), :rider(2, 3.0), :rider(2, 3.5),
  ])
  found = report(inscribed, :equal_angles, [1, 4, 3, 1, 5, 3], each(0..10))
  expect found.verdict() == :failed and found.count(:held) > 100
}

test "trials in which a crossing is missing count neither way" {
  found = report(two_circles(), :equal_lengths, [0, 5, 2, 5], each(0..10))
  expect found.verdict() == :survived and found.count(:unclear) > 10
}

test "a claim about a crossing that's never there doesn't survive" {
  concentric = build([
    at(0.0, 0.0), at(1.0, 0.0), at(2.0, 0.0), :circle(0, 0, 1), :circle(0, 0, 2),
    :crossing(3, 4, :first),
  ])
  expect report(concentric, :lies_on, [5, 3], 1).verdict() == :undecided
}

test "only the points that a claim is built on are shaken" {
  expect position_behind(two_circles(), [8]).map(move => move.id) == [0, 2]
  expect position_behind(two_circles(), [7]).map(move => move.id) == [0, 1, 2, 7]
}
