type Small = Int where -6 <= it <= 6
data Sketch { is_line: Bool, x: Small, y: Small, to_x: Small, to_y: Small }

fn line(x: F64, y: F64, to_x: F64, to_y: F64) -> Curve {
  :line(Line { from: Point(x, y), to: Point(to_x, to_y) })
}

fn circle(x: F64, y: F64, radius: F64) -> Curve { :circle(Circle { center: Point(x, y), radius }) }

fn Sketch.curve(self) -> Curve? {
  (from, to) = (Point(F64(@x), F64(@y)), Point(F64(@to_x), F64(@to_y)))
  if not @is_line { return circle(from.x, from.y, from.distance_to(to)) }
  if from == to { none } else { Curve.line(Line { from, to }) }
}

test "lines cross once, even beyond their points, unless they're parallel" {
  meeting = Point(4.0, 0.0)
  expect crossings(line(0.0, 0.0, 1.0, 0.0), line(4.0, 1.0, 4.0, 2.0)) == (meeting, meeting)
  expect crossings(line(0.0, 0.0, 1.0, 3.0), line(1.0, 0.0, 3.0, 6.0)) is none
  expect crossings(line(0.0, 0.0, 1.0, 3.0), line(2.0, 6.0, 1.0, 3.0)) is none
}

test "a line's crossings with a circle come in the line's order" {
  (left, right) = (Point(-4.0, 3.0), Point(4.0, 3.0))
  expect crossings(line(0.0, 3.0, 1.0, 3.0), circle(0.0, 0.0, 5.0)) == (left, right)
  expect crossings(circle(0.0, 0.0, 5.0), line(1.0, 3.0, 0.0, 3.0)) == (right, left)
  expect crossings(line(0.0, 5.001, 1.0, 5.001), circle(0.0, 0.0, 5.0)) is none
}

test "circles cross unless they're apart, nested or concentric" {
  big = circle(0.0, 0.0, 5.0)
  expect crossings(big, circle(8.0, 0.0, 5.0)) == (Point(4.0, -3.0), Point(4.0, 3.0))
  expect crossings(big, circle(11.0, 0.0, 5.0)) is none
  expect crossings(big, circle(1.0, 0.0, 2.0)) is none
  expect crossings(big, big) is none
}

test "circles that touch meet at one point, whichever way they're turned" {
  toward = Point.at_angle(F64(each(0..60)) / 10.0)
  other = toward.times(0.7)
  (first, second) = crossings(circle(0.0, 0.0, 0.3), circle(other.x, other.y, 0.4))
    else panic("rounding lost the point of contact")
  expect first == second and first.coincides_with(toward.times(0.3))
}

test "a crossing is on both curves" (one: Sketch, other: Sketch) {
  (some(a), some(b)) = (one.curve(), other.curve()) else return
  expect (crossings(a, b) is none) == (crossings(b, a) is none)
  (first, second) = crossings(a, b) else return
  for point in [first, second] { expect a.distance_to(point) + b.distance_to(point) < 1e-9 }
}

test "along_to finds a curve's nearest point" (sketch: Sketch, x: Small, y: Small) {
  curve = sketch.curve() else return
  point = Point(F64(x), F64(y))
  nearest = curve.point_at(curve.along_to(point))
  expect nearest.distance_to(point).is_near(curve.distance_to(point), 1e-9)
}

test "a circle that has shrunk to a point on another still touches it" {
  expect crossings(circle(1.0, 1.0, 0.0), circle(0.0, 0.0, 2.0.sqrt())) is not none
}
