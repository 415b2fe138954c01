// Points, lines and circles in the plane, and where they cross. As on a screen, y grows downward.

pub const full_turn = 6.283185307179586

// Points that are closer than this differ only by rounding.
const hair = 1e-7

// Lines are parallel if the sine of their angle is below this.
const least_sine = 1e-9

// Curves that miss or overlap by less than this share of their size are taken to touch. Without it,
// rounding would make the point of contact of a constructed tangent flicker.
const touching_share = 1e-11

// A Point also serves as the vector from the origin to it.
pub data Point { x: F64, y: F64 }

// A line runs on forever, past both of its points. A ray ends at the first, and a segment at both.
pub type Extent = line | ray | segment
pub data Line { from: Point, to: Point, extent: Extent = :line }
pub data Circle { center: Point, radius: F64 }
pub type Curve = line(Line) | circle(Circle)

pub fn Point.new(x: F64, y: F64) -> Point { Point { x, y } }
pub fn Point.at_angle(angle: F64) -> Point { Point(angle.cos(), angle.sin()) }

pub fn Point.plus(self, other: Point) -> Point { Point(@x + other.x, @y + other.y) }
pub fn Point.minus(self, other: Point) -> Point { Point(@x - other.x, @y - other.y) }
pub fn Point.times(self, factor: F64) -> Point { Point(@x * factor, @y * factor) }
pub fn Point.dot(self, other: Point) -> F64 { @x * other.x + @y * other.y }
pub fn Point.cross(self, other: Point) -> F64 { @x * other.y - @y * other.x }
pub fn Point.length(self) -> F64 { @dot(self).sqrt() }
pub fn Point.angle(self) -> F64 { @y.atan2(@x) }
pub fn Point.turned_left(self) -> Point { Point(@y, -@x) }
pub fn Point.distance_to(self, other: Point) -> F64 { other.minus(self).length() }
pub fn Point.coincides_with(self, other: Point) -> Bool { @distance_to(other) < hair }

// The point that's this share of the way to `other`.
pub fn Point.toward(self, other: Point, share: F64) -> Point {
  @plus(other.minus(self).times(share))
}

// The angle between two vectors, from 0 to half a turn.
pub fn angle_between(a: Point, b: Point) -> F64 { a.cross(b).abs().atan2(a.dot(b)) }

pub fn Line.span(self) -> Point { @to.minus(@from) }
pub fn Line.direction(self) -> Point { @span().times(1.0 / @span().length()) }

// How far along the whole line its nearest point to `point` is.
fn Line.along_to(self, point: Point) -> F64 {
  point.minus(@from).dot(@span()) / @span().dot(@span())
}

// The end that `point` is past, if there is one.
fn Line.end_before(self, point: Point) -> Point? {
  if @extent != :line and @along_to(point) < 0.0 { return @from }
  if @extent == :segment and @along_to(point) > 1.0 { @to } else { none }
}

// A point of the whole line, or else the end that it's past.
pub fn Line.stopped(self, point: Point) -> Point { @end_before(point) else point }

// How far rounding may have put `point` from where it should be on the line.
fn Line.rounding_at(self, point: Point) -> F64 {
  max(hair, (@from.length() + @to.length() + point.length()) * touching_share)
}

// Whether a point is to the left of the whole line. This is none if it's on the line, up to
// rounding, or if there's no line because its points coincide.
pub fn Line.has_on_left(self, point: Point) -> Bool? {
  if @from.coincides_with(@to) { return none }
  offset = @direction().turned_left().dot(point.minus(@from))
  if offset.abs() >= @rounding_at(point) { offset > 0.0 } else { none }
}

// Whether both of its points are on the whole of `other`, up to rounding.
pub fn Line.lies_along(self, other: Line) -> Bool {
  other.has_on_left(@from) is none and other.has_on_left(@to) is none
}

// Whether the whole line is inked where it's nearest to `point`. That's between its two points.
pub fn Line.is_inked_at(self, point: Point) -> Bool {
  Curve.line(Line { ..self, extent: :segment }).reaches(@from.toward(@to, @along_to(point)))
}

// Whether a point of the whole line or circle is on this part of it. An end itself counts.
pub fn Curve.reaches(self, point: Point) -> Bool {
  :line(line) = self else return true
  end = line.end_before(point) else return true
  end.distance_to(point) < line.rounding_at(point)
}

// On a line, `along` is 0 at its first point and 1 at its second. On a circle, it's an angle.
pub fn Curve.point_at(self, along: F64) -> Point {
  match self {
    :line(line) => line.from.toward(line.to, along)
    :circle(circle) => circle.center.plus(Point.at_angle(along).times(circle.radius))
  }
}

// How far along the curve its nearest point to `point` is.
pub fn Curve.along_to(self, point: Point) -> F64 {
  match self {
    :line(line) => match line.extent {
      :line => line.along_to(point)
      :ray => max(line.along_to(point), 0.0)
      :segment => line.along_to(point).clamp(0.0, 1.0)
    }
    :circle(circle) => point.minus(circle.center).angle()
  }
}

pub fn Curve.distance_to(self, point: Point) -> F64 {
  match self {
    :line(line) if line.end_before(point) is some(end) => end.distance_to(point)
    :line(line) => line.direction().cross(point.minus(line.from)).abs()
    :circle(circle) => (circle.center.distance_to(point) - circle.radius).abs()
  }
}

// Where two curves cross. If they meet at just one point, it's given twice. Curves that lie on top
// of each other have no crossing. A ray or a segment counts as its whole line here.
//
// The order doesn't change as the curves move, so a crossing never swaps with its twin. Along a
// line, the first comes first. For two circles, it's on the left as seen from the first center.
pub fn crossings(a: Curve, b: Curve) -> (Point, Point)? {
  claim if result is some((one, other)) and one == other { identical(one, other) }

  pair = try match (a, b) {
    (:line(first), :line(second)) => cross_lines(first, second).map(point => (point, point))
    (:line(line), :circle(circle)) | (:circle(circle), :line(line)) => cut_circle(line, circle)
    (:circle(first), :circle(second)) => cross_circles(first, second)
  }

  // Equal points could still differ in the sign of a zero.
  if pair.0 == pair.1 { (pair.0, pair.0) } else { pair }
}

fn cross_lines(a: Line, b: Line) -> Point? {
  sine = a.direction().cross(b.direction())
  if sine.abs() < least_sine { return none }
  a.from.plus(a.direction().times(b.from.minus(a.from).cross(b.direction()) / sine))
}

fn cut_circle(line: Line, circle: Circle) -> (Point, Point)? {
  direction = line.direction()
  middle = line.from.plus(direction.times(circle.center.minus(line.from).dot(direction)))
  size = circle.radius + line.from.distance_to(circle.center)
  distance = middle.distance_to(circle.center)
  if circle.radius < hair { return meet_at_center(circle, distance, size) }
  reach = direction.times(try half_chord(circle.radius, distance, size))
  (middle.minus(reach), middle.plus(reach))
}

fn cross_circles(a: Circle, b: Circle) -> (Point, Point)? {
  if a.center.coincides_with(b.center) { return none }
  apart = a.center.distance_to(b.center)
  if a.radius < hair { return meet_at_center(a, (apart - b.radius).abs(), b.radius) }
  if b.radius < hair { return meet_at_center(b, (apart - a.radius).abs(), a.radius) }
  direction = Line { from: a.center, to: b.center }.direction()
  to_chord = (apart + (a.radius - b.radius) * (a.radius + b.radius) / apart) / 2.0
  middle = a.center.plus(direction.times(to_chord))
  reach =
    direction.turned_left().times(try half_chord(a.radius, to_chord.abs(), a.radius + b.radius))
  (middle.plus(reach), middle.minus(reach))
}

// Where a circle of no radius meets a curve that's this far from it. The size may be nothing too,
// so a share of it wouldn't be enough to allow for rounding.
fn meet_at_center(dot: Circle, distance: F64, size: F64) -> (Point, Point)? {
  if distance < max(hair, size * touching_share) { (dot.center, dot.center) } else { none }
}

// Half the length of the chord that's this far from a circle's center.
fn half_chord(radius: F64, distance: F64, size: F64) -> F64? {
  depth = radius - distance
  if depth.abs() <= size * touching_share { return 0.0 }
  if depth > 0.0 { (depth * (radius + distance)).sqrt() } else { none }
}
