import random
import ./construction { Move, Step }
import ./dependence { built_on }
import ./fixtures { ancestors, at, build, side_of, tangle, textbook_tangle, two_circles }
import ./position { posed, position_behind, shaken }

test "each object is drawn from its parents" {
  figure = Figure.of(two_circles())
  expect figure.curve(4) == :circle(Circle { center: Point(8.0, 0.0), radius: 5.0 })
  expect figure.point(5) == Point(4.0, -3.0)
  expect figure.point(7) == Point(8.0, -6.0)
}

test "a crossing takes just its dependents with it, and brings them back" {
  var construction = two_circles()
  construction.move(Move { id: 2, to: at(11.0, 0.0) })
  gone: List<Bool> = [false, false, false, false, false, true, true, true, false]
  expect Figure.of(construction).shapes.map(shape => shape == :undefined(5)) == gone
  expect built_on(construction, 5) == gone

  construction.move(Move { id: 2, to: at(6.0, 0.0) })
  expect Figure.of(construction).point(7) == Point(6.0, -8.0)
}

test "there's no line through two points that coincide" {
  expect Figure.of(build([at(1.0, 1.0), at(1.0, 1.0), :line(0, 1)])).shapes[2] == :undefined(2)
}

test "the other crossing stays apart from the known one as a line swings round" {
  // Line BC cuts the circle about A at B, and again at (-4, 3).
  figure = Figure.of(build([
    at(0.0, 0.0), at(4.0, 3.0), at(each(-9.0, 9.0), 3.0), :circle(0, 0, 1), :line(1, 2),
    :crossing(3, 4, :away_from(1)),
  ]))
  expect figure.point(5) == Point(-4.0, 3.0)
}

test "moving a point changes only what's built on it, and moving it back restores everything" {
  before = tangle(each(0..40))
  shapes = Figure.of(before).shapes
  for moved, step in before.steps {
    var after = copy before
    after.move(Move { id: moved, to: at(3.0, -2.0) })
    for id, shape in Figure.of(after).shapes {
      expect shape == shapes[id] or ancestors(before, id).has(moved)
    }

    after.move(Move { id: moved, to: step.recipe })
    expect Figure.of(after).shapes == shapes
  }
}

// Whether a step whose parents are all there is where it should be, or has a reason to be missing.
fn is_drawn_right(recipe: Recipe, shape: Shape, parents: [Shape]) -> Bool {
  match (recipe, shape, parents) {
    (:free(spot), :point(point), []) => point == spot
    (:rider(_, along), :point(point), [:curve(curve)]) => point == curve.point_at(along)
    (:crossing(_, _, _), :undefined(_), [:curve(a), :curve(b), ..]) => crossings(a, b) is none
    (:crossing(_, _, branch), :point(point), [:curve(a), :curve(b), ..]) => {
      (first, second) = crossings(a, b) else return false
      match branch {
        :first => point == first
        :second => point == second
        :away_from(_) => [first, second].has(point)
          and [first, second].all(
            twin => parents[2].distance_to(twin) <= parents[2].distance_to(point)
          )
        :toward(_) => [first, second].has(point)
          and [first, second].all(
            twin => parents[2].distance_to(twin) >= parents[2].distance_to(point)
          )
        :on(_) => panic("a tangle has no chosen sides")
      }
    }
    (:line(_, _), :undefined(_), [:point(a), :point(b)]) => a.distance_to(b) < 1e-7
    (:line(_, _), :curve(:line(line)), [:point(a), :point(b)]) => (line.from, line.to) == (a, b)
    (:circle(_, _, _), :curve(:circle(circle)), [:point(center), :point(a), :point(b)]) => {
      circle == Circle { center, radius: a.distance_to(b) }
    }
    else => false
  }
}

test "among lines and circles, a step is drawn where it says, or has a reason to vanish" {
  construction = tangle(each(0..200))
  shapes = Figure.of(construction).shapes
  for id, step in construction.steps {
    parents = step.recipe.parents().map(parent => shapes[parent])
    if parents.all(parent => parent.is_defined()) {
      expect is_drawn_right(step.recipe, shapes[id], parents)
    }
  }
}

test "a line vanishes only when its points differ by no more than rounding" {
  (apart, is_there) = each((0.9e-7, false), (1.1e-7, true))
  figure = Figure.of(build([at(1.0, 1.0), at(1.0, 1.0 + apart), :line(0, 1)]))
  expect figure.shapes[2].is_defined() == is_there
}

test "a crossing that's past an end vanishes, and doesn't jump to the other" {
  // The circle about C cuts line AB at x = -4 and x = 4.
  (from, to, on_ray, on_segment): (F64, F64, List<F64>, List<F64>) = each(
    (-9.0, 9.0, [-4.0, 4.0], [-4.0, 4.0]),
    (-4.0, 4.0, [-4.0, 4.0], [-4.0, 4.0]),
    (-9.0, 3.999999, [-4.0, 4.0], [-4.0]),
    (-3.999999, 9.0, [4.0], [4.0]),
    (0.0, 1.0, [4.0], []),
    (5.0, 9.0, [], []),
  )
  (straight, expected) = each((Recipe.ray(0, 1), on_ray), (Recipe.segment(0, 1), on_segment))
  (one, other): (Id, Id) = each((4, 5), (5, 4))
  figure = Figure.of(build([
    at(from, 0.0), at(to, 0.0), at(0.0, 3.0), at(0.0, 8.0), straight, :circle(2, 2, 3),
    :crossing(one, other, :first), :crossing(one, other, :second),
  ]))
  for i, x in [-4.0, 4.0] {
    expect figure.point(6 + i)?.coincides_with(Point(x, 0.0))
      == if expected.has(x) { some(true) } else { none }
  }
}

test "a sliding point that a link or another sheet's failure puts past an end is undefined" {
  figure = Figure.of(build([
    at(0.0, 0.0), at(1.0, 0.0), :ray(0, 1), :segment(0, 1),
    :rider(2, -0.5), :rider(2, 1.5), :rider(3, 1.5), :rider(3, 1.0),
  ]))
  expect figure.shapes[4..].map(shape => shape.is_defined()) == [false, true, false, true]
}

// The figure in twenty positions, from gentle shakes to wild ones.
fn shakes_of(construction: Construction) -> List<Figure> {
  var rng = random.new(0)
  drawn = position_behind(construction, List.filled_by(construction.steps.size, id => id))
  List.filled_by(20, turn => {
    Figure.of(posed(construction, shaken(construction, drawn, F64(turn) / 8.0, edit rng)))
  })
}

test "however it's shaken, a point that's made on a ray or a segment is on it, or undefined" {
  construction = textbook_tangle(each(0..100))
  for figure in shakes_of(construction) {
    for id, step in construction.steps {
      point = figure.point(id) else continue
      for parent in step.recipe.parents() {
        some(:line(Line { from, to, .. })) = figure.curve(parent) else continue

        // Of three points in a line, one is between the others if it's no detour.
        (back, on, span) = (point.distance_to(from), point.distance_to(to), from.distance_to(to))
        slack = 1e-6 * (1.0 + back)
        match construction.steps[parent].recipe {
          :ray(_, _) => expect min(back + on - span, span + on - back) < slack
          :segment(_, _) => expect back + on - span < slack
          else => {}
        }
      }
    }
  }
}

// Twice the area of a triangle, with a sign for the way it turns. Nothing is rounded.
fn exact_turn(a: (Int, Int), b: (Int, Int), c: (Int, Int)) -> Int {
  (b.0 - a.0) * (c.1 - a.1) - (b.1 - a.1) * (c.0 - a.0)
}

test "a crossing with a side is the only one there, as exact arithmetic says, however it's turned" {
  // The circle about A through B meets the one about C through B at these places.
  (c, meetings): ((Int, Int), List<(Int, Int)>) =
    each(((2, 0), [(1, 1), (1, -1)]), ((2, 2), [(1, 1)]))
  (unit, is_same) =
    (each(Point(1.0, 0.0), Point(0.003, 0.007), Point(-700.1, 1300.3)), each(true, false))
  grid = List.filled_by(16, i => (i % 4 - 1, i / 4 - 1))
  for from in grid {
    for to in grid {
      for marker in grid {
        spots = ([(0, 0), (1, 1), c, from, to, marker] + meetings).map(((x, y)) => {
          unit.times(F64(x)).plus(unit.turned_left().times(F64(y)))
        })

        curves: List<Recipe> = [
          :circle(0, 0, 1),
          :circle(2, 2, 1),
          :crossing(6, 7, side_of(3, 4, 5, is_same: is_same)),
        ]
        found = Figure.of(build(spots[..6].map(spot => Recipe.free(spot)) + curves)).point(8)

        wanted = exact_turn(from, to, marker) * if is_same { 1 } else { -1 }
        there = meetings.filter(meeting => exact_turn(from, to, meeting) * wanted > 0)
        expect (found is not none) == (there.size == 1)
        if found is some(point) and meetings.find(there[0]) is some(i) {
          expect point.coincides_with(spots[6 + i])
        }
      }
    }
  }
}

test "a side is chosen among the whole line's crossings, so it can't jump past an end either" {
  // The circle about C cuts line AB at x = -4 and x = 4, and the segment has just the first.
  (from, to, marker, expected): (Id, Id, Id, Point?) =
    each((2, 3, 0, Point(-4.0, 0.0)), (2, 3, 1, none), (2, 4, 0, none))
  figure = Figure.of(build([
    at(-9.0, 0.0),
    at(1.0, 0.0),
    at(0.0, 3.0),
    at(0.0, 8.0),
    at(1.0, 3.0),
    :segment(0, 1),
    :circle(2, 2, 3),
    :crossing(5, 6, side_of(from, to, marker)),
  ]))
  expect figure.point(7) == expected
}

test "however it's shaken, a crossing with a chosen side is on that side, or undefined" {
  var seen = 0
  for seed in 0..600 {
    construction = textbook_tangle(seed)
    for figure in shakes_of(construction) {
      for id, step in construction.steps {
        :crossing(_, _, :on(side)) = step.recipe else continue
        point = figure.point(id) else continue
        [from, to, marker] = [side.from, side.to, side.marker].filter_map(
          made => figure.point(made)
        ) else panic("it's built on all three")
        turns = to.minus(from).cross(point.minus(from)) * to.minus(from).cross(marker.minus(from))
        expect if side.is_same { turns > 0.0 } else { turns < 0.0 }
        seen += 1
      }
    }
  }

  expect seen > 100
}

test "a circle of no radius meets every curve through its center there, and no other" {
  (size, middle) = (each(0.01, 1.0, 1000.0), each(Point(0.0, 0.0), Point(3e4, -7e4)))
  stray = each(0.0, size)
  var rng = random.new(0)
  for _ in 0..100 {
    // F is where lines AC and BC cross, so it's C but for rounding. G is only near it.
    [a, b, c] = [size, size, stray].map(far => {
      middle.plus(Point(rng.normal(), rng.normal()).times(far))
    })[..] else continue

    near = c.plus(c.minus(b).plus(c.minus(b).turned_left()).times(1e-4 / b.distance_to(c)))
    start: List<Recipe> = [
      :free(a),
      :free(b),
      :free(c),
      :line(0, 2),
      :line(2, 1),
      :crossing(3, 4, :first),
      :free(near),
    ]
    for dot in [Recipe.circle(5, 5, 2), :circle(2, 2, 5), :circle(5, 0, 0), :circle(6, 5, 2)] {
      for curve in [
        Recipe.line(2, 1), :line(1, 2), :ray(2, 1), :ray(1, 2), :segment(2, 1), :circle(1, 1, 2),
      ] {
        shapes = Figure.of(
          build(start + [dot, curve, :crossing(7, 8, :first), :crossing(8, 7, :second)])
        ).shapes
        for crossing in shapes[9..] {
          is_right = if dot is :circle(6, _, _) {
            not crossing.is_defined()
          } else {
            crossing.distance_to(c) < 1e-7
          }

          expect (dot, curve, is_right) == (dot, curve, true)
        }
      }
    }
  }
}
