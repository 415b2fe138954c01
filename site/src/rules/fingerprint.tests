import random
import ./dependence { built_on }
import ./figure { Figure }
import ./fixtures { at, build, side_of, tangle }
import ./position { posed, position_behind, shaken }
import ./recipe { Branch, Recipe }
import ./removal { new_id, without }

test "an object keeps its fingerprint through drags, and the deletion of other steps" {
  before = tangle(each(0..5))
  var rng = random.new(0)
  drawn = position_behind(before, List.filled_by(before.steps.size, id => id))
  dragged = posed(before, shaken(before, drawn, 1.0, edit rng))
  for base in 2..before.steps.size {
    (after, gone) = (without(dragged, base), built_on(before, base))
    for id, is_gone in gone {
      if not is_gone {
        expect fingerprint(after, new_id(gone, id), [0, 1]) == fingerprint(before, id, [0, 1])
      }
    }
  }
}

test "however its curves are drawn, a crossing shares its fingerprint with just the same crossing" {
  (about_a, about_b) = (Recipe.circle(0, 0, 1), Recipe.circle(1, 1, 2))
  var built = List<Construction>()
  for (one, other) in [
    (about_a, about_b),
    (Recipe.circle(0, 1, 0), about_b),
    (about_a, Recipe.line(0, 2)),
    (about_a, Recipe.line(2, 0)),
  ] {
    for curves in [[one, other], [other, one]] {
      for branch in [Branch.first, Branch.second] {
        built.push(build([
          at(0.0, 0.0),
          at(4.0, 0.0),
          at(1.0, 2.0),
          curves[0],
          curves[1],
          :crossing(3, 4, branch),
        ]))
      }
    }
  }

  for left in built {
    spot = Figure.of(left).point(5) else panic("the curves cross")
    for right in built {
      is_same = Figure.of(right).shapes[5].distance_to(spot) < 1e-6
      expect (fingerprint(left, 5, [0, 1, 2]) == fingerprint(right, 5, [0, 1, 2])) == is_same
    }
  }
}

test "a crossing is built differently on a line, a segment or either ray, whichever way it's drawn" {
  var prints = List<Text>()
  for (straight, branch) in [
    (Recipe.line(0, 1), Branch.second),
    (:ray(0, 1), :second),
    (:ray(1, 0), :first),
    (:segment(0, 1), :second),
    (:segment(1, 0), :first),
  ] {
    construction =
      build([at(0.0, 0.0), at(4.0, 0.0), straight, :circle(0, 0, 1), :crossing(2, 3, branch)])
    expect Figure.of(construction).point(4) == Figure.of(construction).point(1)
    prints.push(fingerprint(construction, 4, [0, 1]))
  }

  expect Set.of(prints).size == 4 and prints[3] == prints[4]
}

test "crossings differ if their chosen sides do, but not by the order of the line's points" {
  prints = [
    side_of(0, 1, 2), side_of(1, 0, 2), side_of(0, 1, 2, is_same: false), side_of(0, 1, 3),
    side_of(0, 3, 2), :first, :second,
  ].map(branch => {
    fingerprint(
      build([
        at(0.0, 0.0),
        at(4.0, 0.0),
        at(1.0, 2.0),
        at(3.0, 2.0),
        :circle(0, 0, 1),
        :circle(1, 1, 0),
        :crossing(4, 5, branch),
      ]),
      6,
      [0, 1, 2],
    )
  })

  expect prints[0] == prints[1] and Set.of(prints).size == 6
}

test "a fingerprint tells the givens apart, and two sliding points from one" {
  construction = build([
    at(0.0, 0.0), at(4.0, 0.0), at(1.0, 2.0), :line(0, 1), :rider(3, 0.3), :rider(3, 0.6),
    :circle(0, 0, 4), :circle(1, 1, 4), :circle(2, 2, 4), :circle(4, 4, 0), :circle(5, 4, 0),
  ])
  expect Set.of(List.filled_by(5, i => fingerprint(construction, 6 + i, [0, 1]))).size == 5
}

test "the fingerprints that browsers have saved still match" {
  construction = build([
    at(0.0, 0.0), at(4.0, 0.0), at(1.0, 2.0), :line(0, 1), :rider(3, 0.3), :circle(2, 0, 4),
    :crossing(3, 5, :first), :circle(6, 6, 1), :crossing(5, 7, :second),
    :crossing(3, 7, :away_from(1)), :crossing(5, 7, :toward(0)), :circle(8, 9, 10),
  ])
  expect fingerprint(construction, 11, [0, 1])
    == "fbf1316f757ba4c8191fd4374e94ae91e3b11918d8daa4b4d4658c0546bd0565"
}
