import ./construction { Move, Step }
import ./fixtures { at, build, tangle, two_circles }

fn point_at(construction: Construction, x: F64, y: F64) -> Target {
  figure = Figure.of(construction)
  Aim { construction, figure, spot: Point(x, y), reach: 0.3 }.any_point()
}

test "a named point comes before a crossing, a crossing before a curve, and a curve before paper" {
  expect point_at(two_circles(), 4.1, -3.1) == :existing(5)
  expect point_at(two_circles(), 4.1, 3.1) == :new(:crossing(3, 4, :second))
  expect point_at(two_circles(), 2.0, 0.2) == :new(:rider(8, 0.25))
  expect point_at(two_circles(), 2.0, 0.4) == :new(at(2.0, 0.4))
}

test "a chord's far end is named as the crossing away from its near end" {
  chord = build([at(0.0, 0.0), at(4.0, 3.0), at(9.0, 3.0), :circle(0, 0, 1), :line(1, 2)])
  expect point_at(chord, -4.0, 3.0) == :new(:crossing(3, 4, :away_from(1)))
}

test "a crossing doesn't come to depend on a point that's on its twin by luck" {
  lucky =
    build([at(0.0, 0.0), at(4.0, 3.0), at(9.0, 3.0), at(5.0, 0.0), :circle(0, 0, 3), :line(1, 2)])
  expect point_at(lucky, -4.0, 3.0) == :new(:crossing(4, 5, :first))
}

test "a movable point can be picked up from under a crossing" {
  construction = build([
    at(0.0, 0.0), at(1.0, 0.0), at(0.0, 1.0), :line(0, 1), :line(0, 2), :crossing(3, 4, :first),
  ])
  figure = Figure.of(construction)
  expect Aim { construction, figure, spot: Point(0.0, 0.0), reach: 0.3 }.movable_point() == 0
}

test "a parallelogram's last corner is still one when the figure is turned over" {
  var construction =
    build([at(0.0, 0.0), at(4.0, 0.0), at(1.0, -2.0), :circle(2, 0, 1), :circle(1, 0, 2)])
  :new(recipe) = point_at(construction, 5.0, -2.0) else panic("there's no point there yet")
  corner = construction.add(Step { recipe, name: "X" })
  construction.move(Move { id: 2, to: at(1.0, 3.0) })
  expect Figure.of(construction).point(corner)?.coincides_with(Point(5.0, 3.0)) == true
}

test "a crossing doesn't come to depend on a point that's on just the earlier curve" {
  lucky =
    build([at(0.0, 0.0), at(4.0, 3.0), at(9.0, 3.0), at(5.0, 0.0), :line(1, 2), :circle(0, 0, 3)])
  expect point_at(lucky, -4.0, 3.0) == :new(:crossing(4, 5, :first))
}

test "a crossing doesn't come to depend on a corner that makes a parallelogram by luck" {
  // AD is as long as AB, and AE as AC, but only as they're drawn.
  (one, other): (Id, Id) = each((3, 2), (1, 4))
  lucky = build([
    at(0.0, 0.0), at(4.0, 0.0), at(1.0, -2.0), at(-4.0, 0.0), at(-1.0, 2.0),
    :circle(2, 0, one), :circle(1, 0, other),
  ])
  expect point_at(lucky, 5.0, -2.0) == :new(:crossing(5, 6, :first))
}

test "of two points, curves or crossings within reach, the nearer is meant" {
  // Lines AB and AC fan out, and line DE cuts them at (8, 0) and (8, 0.25).
  fan = build([
    at(0.0, 0.0), at(4.0, 0.0), at(4.0, 0.125), at(8.0, 2.0), at(8.0, 4.0),
    :line(0, 1), :line(0, 2), :line(3, 4),
  ])
  (y, point, line): (F64, Id, Id) = each((0.0, 1, 5), (0.2, 2, 6))
  expect point_at(fan, 4.0, y) == :existing(point)
  expect point_at(fan, 6.0, y) is :new(:rider(curve, _)) and curve == line
  expect point_at(fan, 8.0, y) == :new(:crossing(line, 7, :first))
}

fn name_crossing(edit construction: Construction, spot: Point, name: Str) -> Id {
  aim = Aim { construction: copy construction, figure: Figure.of(construction), spot, reach: 1e-3 }
  :new(recipe) = aim.any_point() else panic("there's no point there yet")
  construction.add(Step { recipe, name })
}

test "a parallelogram's last corner doesn't land on its twin when the figure is turned over" {
  var construction =
    build([at(1.0, 2.0), at(0.0, 0.0), at(4.0, 0.0), :circle(2, 0, 1), :circle(1, 0, 2)])
  twin = name_crossing(edit construction, Point(3.0, 2.0), "X")
  corner = name_crossing(edit construction, Point(3.0, -2.0), "Y")
  construction.move(Move { id: 0, to: at(1.0, -2.0) })
  figure = Figure.of(construction)
  expect figure.point(corner) == Point(3.0, 2.0) and figure.point(twin) == Point(3.0, -2.0)
}

test "a crossing doesn't vanish with a point that neither of its curves is built on" {
  // K is where the last two circles cross, but it was found from two smaller ones, through D.
  var construction = build([
    at(0.0, 0.0), at(4.0, 0.0), :line(0, 1), :rider(2, 0.7), :circle(0, 0, 3), :circle(1, 0, 3),
    :crossing(4, 5, :first), :crossing(4, 5, :second), :line(6, 7), :circle(0, 0, 1),
    :crossing(8, 9, :first), :circle(1, 1, 0),
  ])
  construction.set_hidden(8, true)
  picked = name_crossing(edit construction, Point(2.0, 12.0.sqrt()), "X")
  construction.move(Move { id: 3, to: :rider(2, 0.3) })
  figure = Figure.of(construction)
  expect figure.point(10) is none and figure.point(picked) == Point(2.0, 12.0.sqrt())
}

// Every named point and every crossing.
fn landmarks(figure: Figure) -> List<Point> {
  var found = figure.shapes.filter_map(shape => shape.as_point())
  curves = figure.shapes.filter_map(shape => shape.as_curve())
  for i, one in curves {
    for other in curves[..i] {
      if crossings(other, one) is some((first, second)) { found.extend([first, second]) }
    }
  }

  found
}

test "a click that's exactly on a point or a crossing means it, whatever else is within reach" {
  construction = tangle(each(0..20))
  figure = Figure.of(construction)
  named = figure.shapes.filter_map(shape => shape.as_point())
  for spot in landmarks(figure) {
    target = Aim { construction, figure, spot, reach: 0.3 }.any_point()
    if named.any(point => point.coincides_with(spot)) { expect target is :existing(_) }
    var picked = copy construction
    id = match target {
      :existing(known) => known
      :new(recipe) => picked.add(Step { recipe, name: "new" })
    }

    expect Figure.of(picked).shapes[id].distance_to(spot) < 1e-3
  }
}

test "a rough click on a named point still means it, though a crossing is a little nearer" {
  // The circle meets line AC at (4, 0), just short of C.
  close = build([at(0.0, 0.0), at(0.0, 4.0), at(4.2, 0.0), :line(0, 2), :circle(0, 0, 1)])
  expect point_at(close, 4.08, 0.0) == :existing(2)
  expect point_at(close, 4.05, 0.0) == :new(:crossing(3, 4, :second))
}

test "no crossing is picked past an end, even within reach of both curves" {
  // Line CD passes just beyond the hidden end B.
  var short = build([
    at(0.0, 0.0),
    at(4.0, 0.0),
    at(4.1, 2.0),
    at(4.1, 4.0),
    each(Recipe.segment(0, 1), Recipe.ray(1, 0)),
    :line(2, 3),
  ])
  short.set_hidden(1, true)
  expect point_at(short, 4.1, 0.0) == :new(:rider(5, -1.0))
}

test "a segment's crossing is named as its whole line's would be, though the twin is past an end" {
  // Line BC cuts the circle about A at B, and again at (-4, 3). Segment CF stops short of B.
  var chord = build([
    at(0.0, 0.0), at(4.0, 3.0), at(-9.0, 3.0), :circle(0, 0, 1), :line(1, 2), :rider(4, 0.25),
    :segment(2, 5),
  ])
  chord.set_hidden(4, true)
  expect point_at(chord, -4.0, 3.0) == :new(:crossing(3, 6, :away_from(1)))
}
