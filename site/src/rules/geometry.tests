type Small = Int where -6 <= it <= 6
data Sketch { is_line: Bool, x: Small, y: Small, to_x: Small, to_y: Small }

fn line(x: F64, y: F64, to_x: F64, to_y: F64) -> Curve {
  :line(Line { from: Point(x, y), to: Point(to_x, to_y) })
}

fn circle(x: F64, y: F64, radius: F64) -> Curve { :circle(Circle { center: Point(x, y), radius }) }

fn on_grid(unit: Point, x: Int, y: Int) -> Point {
  unit.times(F64(x)).plus(Point(-unit.y, unit.x).times(F64(y)))
}

// `unit` is one step along the grid's x axis.
fn Sketch.curve(self, unit: Point = Point(1.0, 0.0)) -> Curve? {
  (from, to) = (on_grid(unit, @x, @y), on_grid(unit, @to_x, @to_y))
  if not @is_line { return circle(from.x, from.y, from.distance_to(to)) }
  if from == to { none } else { Curve.line(Line { from, to }) }
}

test "lines cross once, even beyond their points, unless they're parallel" {
  meeting = Point(4.0, 0.0)
  expect crossings(line(0.0, 0.0, 1.0, 0.0), line(4.0, 1.0, 4.0, 2.0)) == (meeting, meeting)
  expect crossings(line(0.0, 0.0, 1.0, 3.0), line(1.0, 0.0, 3.0, 6.0)) is none
  expect crossings(line(0.0, 0.0, 1.0, 3.0), line(2.0, 6.0, 1.0, 3.0)) is none
}

test "a line's crossings with a circle come in the line's order" {
  (left, right) = (Point(-4.0, 3.0), Point(4.0, 3.0))
  expect crossings(line(0.0, 3.0, 1.0, 3.0), circle(0.0, 0.0, 5.0)) == (left, right)
  expect crossings(circle(0.0, 0.0, 5.0), line(1.0, 3.0, 0.0, 3.0)) == (right, left)
  expect crossings(line(0.0, 5.001, 1.0, 5.001), circle(0.0, 0.0, 5.0)) is none
}

test "circles cross unless they're apart, nested or concentric" {
  big = circle(0.0, 0.0, 5.0)
  expect crossings(big, circle(8.0, 0.0, 5.0)) == (Point(4.0, -3.0), Point(4.0, 3.0))
  expect crossings(big, circle(11.0, 0.0, 5.0)) is none
  expect crossings(big, circle(1.0, 0.0, 2.0)) is none
  expect crossings(big, big) is none
}

test "circles that touch meet at one point, whichever way they're turned" {
  toward = Point.at_angle(F64(each(0..60)) / 10.0)
  other = toward.times(0.7)
  (first, second) = crossings(circle(0.0, 0.0, 0.3), circle(other.x, other.y, 0.4))
    else panic("rounding lost the point of contact")
  expect first == second and first.coincides_with(toward.times(0.3))
}

test "a crossing is on both curves" (one: Sketch, other: Sketch) {
  (some(a), some(b)) = (one.curve(), other.curve()) else return
  expect (crossings(a, b) is none) == (crossings(b, a) is none)
  (first, second) = crossings(a, b) else return
  for point in [first, second] { expect a.distance_to(point) + b.distance_to(point) < 1e-9 }
}

fn Sketch.run(self) -> Int { @to_x - @x }
fn Sketch.rise(self) -> Int { @to_y - @y }
fn Sketch.squared_length(self) -> Int { @run() * @run() + @rise() * @rise() }

// How many times two curves cross. This uses whole numbers, so nothing is rounded.
fn exact_count(one: Sketch, other: Sketch) -> Int {
  (across, down) = (other.x - one.x, other.y - one.y)
  (first, second) = (one.squared_length(), other.squared_length())
  overlap = match (one.is_line, other.is_line) {
    (true, true) => return if one.run() * other.rise() == one.rise() * other.run() { 0 } else { 1 }
    (false, true) => return exact_count(other, one)
    (true, false) => first * second - (one.run() * down - one.rise() * across).pow(2)
    (false, false) => 4 * first * second - (across * across + down * down - first - second).pow(2)
  }

  if overlap > 0 {
    2
  } else if overlap == 0 and (one.is_line or (across, down) != (0, 0)) {
    1
  } else {
    0
  }
}

// Every line and circle that two points of a small grid make.
fn grid_sketches() -> List<Sketch> {
  var sketches = List<Sketch>()
  for from in 0..16 {
    for to in 0..16 {
      for is_line in [true, false] {
        sketches.push(Sketch { is_line, x: from % 4, y: from / 4, to_x: to % 4, to_y: to / 4 })
      }
    }
  }

  sketches
}

test "curves cross just as often as exact arithmetic says, however the grid is turned or scaled" {
  unit = each(Point(1.0, 0.0), Point(0.003, 0.007), Point(-700.1, 1300.3))
  sketches = grid_sketches()
  for one in sketches {
    for other in sketches {
      (some(a), some(b)) = (one.curve(unit: unit), other.curve(unit: unit)) else continue
      count = crossings(a, b).map(((first, second)) => if first == second { 1 } else { 2 }) else 0
      expect (one, other, count) == (one, other, exact_count(one, other))
    }
  }
}

test "curves that only just cross do, and those that only just miss don't" {
  expect crossings(line(0.0, 0.0, 1.0, 0.0), line(0.0, 1.0, 1.0, 1.0 + 1e-8)) is not none
  for gap in [1e-9, -1e-9] {
    for other in [
      line(0.0, 1.0 + gap, 1.0, 1.0 + gap),
      circle(3.0 + gap, 0.0, 2.0),
      circle(0.5 - gap, 0.0, 0.5),
    ] {
      found = crossings(circle(0.0, 0.0, 1.0), other)
      expect if gap > 0.0 {
        found is none
      } else {
        found is some((first, second)) and first != second
      }
    }
  }
}

test "the first crossing is always on the same side" (one: Sketch, other: Sketch) {
  (some(a), some(b)) = (one.curve(), other.curve()) else return
  (first, second) = crossings(a, b) else return
  onward = second.minus(first)
  match (a, b) {
    (:line(along), _) | (_, :line(along)) => expect along.span().dot(onward) >= 0.0
    (:circle(from), :circle(to)) => expect to.center.minus(from.center).cross(onward) >= 0.0
  }
}

test "along_to finds a curve's nearest point" (sketch: Sketch, x: Small, y: Small) {
  curve = sketch.curve() else return
  point = Point(F64(x), F64(y))
  nearest = curve.point_at(curve.along_to(point))
  expect nearest.distance_to(point).is_near(curve.distance_to(point), 1e-9)
}

test "a circle that has shrunk to a point on another still touches it" {
  expect crossings(circle(1.0, 1.0, 0.0), circle(0.0, 0.0, 2.0.sqrt())) is not none
}

test "a ray or a segment is measured to its nearest point, and reaches no farther than its ends" {
  // Each point is 4 from the line, and 3 behind its first point, halfway, or 3 past its second.
  (extent, alongs, distances) = each(
    (Extent.line, [-0.5, 0.5, 1.5], [4.0, 4.0, 4.0]),
    (:ray, [0.0, 0.5, 1.5], [5.0, 4.0, 4.0]),
    (:segment, [0.0, 0.5, 1.0], [5.0, 4.0, 5.0]),
  )
  curve: Curve = :line(Line { from: Point(1.0, 0.0), to: Point(7.0, 0.0), extent })
  for i, x in [-2.0, 4.0, 10.0] {
    expect curve.along_to(Point(x, 4.0)) == alongs[i]
    expect curve.distance_to(Point(x, 4.0)) == distances[i]
    expect curve.reaches(Point(x, 0.0)) == (distances[i] == 4.0)
  }
}

// Whether two straight sketches that aren't parallel cross on the part of `one` that has this
// extent, in whole numbers.
fn exactly_reaches(one: Sketch, extent: Extent, other: Sketch) -> Bool {
  whole = one.run() * other.rise() - one.rise() * other.run()
  part = (other.x - one.x) * other.rise() - (other.y - one.y) * other.run()
  extent == :line or (part * whole >= 0 and (extent == :ray or part.abs() <= whole.abs()))
}

test "a crossing is past an end just when exact arithmetic says, however the grid is turned" {
  unit = each(Point(1.0, 0.0), Point(0.003, 0.007), Point(-700.1, 1300.3), Point(3e9 / 7.0, 1e9))
  sketches = grid_sketches().filter(sketch => sketch.is_line)
  for one in sketches {
    for other in sketches {
      (some(:line(a)), some(b)) = (one.curve(unit: unit), other.curve(unit: unit)) else continue
      (point, _) = crossings(:line(a), b) else continue
      for extent in Extent.all {
        reaches = Curve.line(Line { ..a, extent }).reaches(point)
        expect (one, other, reaches) == (one, other, exactly_reaches(one, extent, other))
      }
    }
  }
}
