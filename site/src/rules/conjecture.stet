// What a student can claim about a figure, and how that's measured in one position. The page calls
// these claims, but in the code that word belongs to Stet.
import ./construction { Construction }
import ./figure { Figure, Shape }
import ./geometry { Curve, Point, angle_between, full_turn }
import ./recipe { Id, Sort }

// A gap this small is rounding, and one this large is real. Between them, it's too close to call.
const rounding_gap = 1e-8
const real_gap = 1e-4

// An angle whose arm is shorter than this can't be measured reliably.
const shortest_arm = 1e-4

// Much farther out than this, a squared length overflows, and any gap is lost beside it.
const farthest = 1e150

// What may be picked at some place in a conjecture or a tool.
pub type Slot = point | line | circle | curve

pub table accepts(slot: Slot, sort: Sort) -> Bool {
  :point  | :point           => true
  :line   | :line            => true
  :circle | :circle          => true
  :curve  | :line or :circle => true
  _       | _                => false
}

pub table Kind  | title: Str      | slots: List<Slot> {
  equal_lengths | "Equal lengths" | [:point, :point, :point, :point]
  right_angle   | "Right angle"   | [:point, :point, :point]
  equal_angles  | "Equal angles"  | [:point, :point, :point, :point, :point, :point]
  parallel      | "Parallel"      | [:line, :line]
  perpendicular | "Perpendicular" | [:line, :line]
  collinear     | "In a line"     | [:point, :point, :point]
  lies_on       | "Lies on"       | [:point, :curve]
}

// A conjecture's objects are grouped into terms, which are the things that it speaks of. An angle
// has its corner in the middle, and a row is points that are said to be in a line.
pub table Term | size: Int {
  object       | 1
  length       | 2
  angle        | 3
  row          | 3
}

pub table term_of(kind: Kind) -> Term {
  :equal_lengths                          => :length
  :right_angle or :equal_angles           => :angle
  :collinear                              => :row
  :parallel or :perpendicular or :lies_on => :object
}

pub data Conjecture { kind: Kind, objects: List<Id> }

// The objects of each term. While they're still being picked, the last term may be short.
pub fn Conjecture.terms(self) -> List<List<Id>> {
  var terms = List<List<Id>>()
  for term in @objects.chunks(term_of(@kind).size) { terms.push(term) }
  terms
}

pub fn Conjecture.fits(self, construction: Construction) -> Bool {
  @objects.size == @kind.slots.size and every i in 0..@objects.size {
    @objects[i] < construction.steps.size
      and accepts(@kind.slots[i], construction.sort_of(@objects[i]))
  }
}

// The same conjecture, in one of the orders that its objects could have been picked in.
pub fn Conjecture.in_order(self) -> Conjecture {
  // Its point and its curve can't change places, as two terms of any other kind can.
  if @kind == :lies_on { return self }
  terms = @terms().map(ids => term_of(@kind).in_order(ids))
  Conjecture { kind: @kind, objects: terms.sorted().flat_map(ids => ids) }
}

// A length or an angle reads the same backward, and a row in any order.
fn Term.in_order(self, ids: [Id]) -> List<Id> {
  match self {
    :object => ids
    :length | :angle => if ids[0] <= ids[ids.size - 1] { ids } else { ids.reversed() }
    :row => ids.sorted()
  }
}

// Angles are in radians. A `miss` is how far a point is from where it should be, beside a length
// that's typical of the figure.
pub type Reading =
  | lengths(F64, F64)
  | angles(F64, F64)
  | angle(measured: F64, wanted: F64)
  | miss(distance: F64, size: F64)

// How far the reading is from what was claimed, as an angle or a share of the figure's size.
pub fn Reading.gap(self) -> F64 {
  match self {
    :lengths(a, b) => (a - b).abs() / max(max(a, b), 1.0)
    :angles(a, b) | :angle(a, b) => (a - b).abs()
    :miss(distance, size) => distance / max(size, 1.0)
  }
}

pub type Outcome = held | broken | unclear

pub fn Conjecture.judge(self, figure: Figure) -> Outcome {
  require every id in @objects { id < figure.shapes.size }
  claim never panics

  // Nothing counts for or against a conjecture while one of its objects is undefined.
  claim if result != :unclear {
    every id in @objects { figure.shapes[id].is_defined() }
  }

  // It holds if it's off by at most 1e-8, and fails from 1e-4.
  claim match @measure(figure) {
    some(reading) => (result == :held) == (reading.gap() <= 1e-8)
      and (result == :broken) == (reading.gap() >= 1e-4)
    none => result == :unclear
  }

  gap = (@measure(figure) else return :unclear).gap()
  if gap <= rounding_gap { :held } else if gap >= real_gap { :broken } else { :unclear }
}

pub fn Conjecture.measure(self, figure: Figure) -> Reading? {
  reading_of(@kind, @objects.map(id => figure.shapes[id]))
}

fn reading_of(kind: Kind, shapes: [Shape]) -> Reading? {
  if not shapes.all(shape => shape.is_defined()) { return none }
  points = shapes.filter_map(shape => shape.as_point())
  curves = shapes.filter_map(shape => shape.as_curve())
  if not points.all(is_in_range) or not curves.all(is_curve_in_range) { return none }
  match (kind, points[..], curves[..]) {
    (:equal_lengths, [a, b, c, d], _) => Reading.lengths(a.distance_to(b), c.distance_to(d))
    (:right_angle, [a, b, c], _) => Reading.angle(try angle_at(a, b, c), full_turn / 4.0)
    (:equal_angles, [a, b, c, d, e, f], _) => {
      Reading.angles(try angle_at(a, b, c), try angle_at(d, e, f))
    }
    (:parallel, _, [:line(a), :line(b)]) => Reading.angle(slant(a.span(), b.span()), 0.0)
    (:perpendicular, _, [:line(a), :line(b)]) => {
      Reading.angle(slant(a.span(), b.span()), full_turn / 4.0)
    }
    (:collinear, [a, b, c], _) => flatness(a, b, c)
    (:lies_on, [point], [curve]) => Reading.miss(curve.distance_to(point), size_near(curve, point))
    else => none
  }
}

fn is_in_range(point: Point) -> Bool { point.length() < farthest }

fn is_curve_in_range(curve: Curve) -> Bool {
  match curve {
    :line(line) => is_in_range(line.from) and is_in_range(line.to)
    :circle(circle) => is_in_range(circle.center) and circle.radius < farthest
  }
}

fn angle_at(a: Point, corner: Point, b: Point) -> F64? {
  if min(corner.distance_to(a), corner.distance_to(b)) < shortest_arm { return none }
  angle_between(a.minus(corner), b.minus(corner))
}

// The smaller angle between two lines that run in these directions.
fn slant(a: Point, b: Point) -> F64 { a.cross(b).abs().atan2(a.dot(b).abs()) }

// The height of a triangle over its longest side.
fn flatness(a: Point, b: Point, c: Point) -> Reading {
  longest = max(a.distance_to(b), max(b.distance_to(c), c.distance_to(a)))
  :miss(b.minus(a).cross(c.minus(a)).abs() / max(longest, shortest_arm), longest)
}

fn size_near(curve: Curve, point: Point) -> F64 {
  match curve {
    :line(line) => line.from.distance_to(point)
    :circle(circle) => circle.radius
  }
}

// A conjecture is judged by its own objects alone.
pub proof fn same_shapes_same_outcome(conjecture: Conjecture, one: Figure, other: Figure) {
  require every id in conjecture.objects {
    id < one.shapes.size and id < other.shapes.size and identical(one.shapes[id], other.shapes[id])
  }

  claim conjecture.judge(one) == conjecture.judge(other)
}
