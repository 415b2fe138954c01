// The marks that pick out what a claim is about, as a highlighter would.
import ../rules/conjecture { Kind }
import ../rules/figure { Shape }
import ../rules/geometry { Curve, Line, Point }

const wedge_radius = 34.0
const square_side = 18.0

pub type Form = spot(Point) | segment(Line) | curve(Curve) | corner(outline: List<Point>)

// The second of two things that are compared has a color of its own.
pub data Mark { form: Form, is_second: Bool }

// `shapes` are the claim's objects on the screen, or as many as have been picked so far.
pub fn marks(kind: Kind, shapes: [Shape]) -> List<Mark> {
  var found = List<Mark>(), is_second = false
  for term in shapes.chunks(term_size(kind)) {
    for form in forms_of(kind, term) { found.push(Mark { form, is_second }) }
    is_second = true
  }

  found
}

table term_size(kind: Kind) -> Int {
  :equal_lengths                              => 2
  :right_angle or :equal_angles or :collinear => 3
  :parallel or :perpendicular or :lies_on     => 1
}

fn forms_of(kind: Kind, term: [Shape]) -> List<Form> {
  match term {
    [:curve(curve)] => [:curve(curve)]
    [:point(point)] => [:spot(point)]
    [:point(a), :point(b)] => [segment(a, b)]
    [:point(a), :point(b), :point(c)] if kind == :collinear => [segment(a, b), segment(b, c)]
    [:point(a), :point(b), :point(c)] => [segment(a, b), segment(b, c), :corner(outline(a, b, c))]
    else => []
  }
}

fn segment(from: Point, to: Point) -> Form { :segment(Line { from, to }) }

// A wedge, or the usual little square if the angle really is right.
fn outline(a: Point, corner: Point, b: Point) -> List<Point> {
  if corner.coincides_with(a) or corner.coincides_with(b) { return [] }
  one = Line { from: corner, to: a }.direction()
  other = Line { from: corner, to: b }.direction()
  if one.dot(other).abs() < 1e-6 {
    return [corner] + [one, one.plus(other), other].map(way => corner.plus(way.times(square_side)))
  }

  sweep = one.cross(other).atan2(one.dot(other))
  arc = List.filled_by(17, i => Point.at_angle(one.angle() + sweep * F64(i) / 16.0))
  [corner] + arc.map(way => corner.plus(way.times(wedge_radius)))
}
