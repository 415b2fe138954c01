// The marks that pick out what a claim is about, as a highlighter would.
import ../rules/conjecture { Conjecture, Term, term_of }
import ../rules/figure { Shape }
import ../rules/geometry { Curve, Line, Point }

const wedge_radius = 34.0
const square_side = 18.0

pub type Form = spot(Point) | segment(Line) | curve(Curve) | corner(outline: List<Point>)

// The second of two things that are compared has a color of its own.
pub data Mark { form: Form, is_second: Bool }

// `on_screen` has every object of the figure. The conjecture may be one that's only partly picked.
pub fn marks(conjecture: Conjecture, on_screen: [Shape]) -> List<Mark> {
  var found = List<Mark>()
  for place, ids in conjecture.terms() {
    for form in forms_of(term_of(conjecture.kind), ids.map(id => on_screen[id])) {
      found.push(Mark { form, is_second: place > 0 })
    }
  }

  found
}

fn forms_of(term: Term, shapes: [Shape]) -> List<Form> {
  match shapes {
    [:curve(curve)] => [:curve(curve)]
    [:point(point)] => [:spot(point)]
    [:point(a), :point(b)] => [segment(a, b)]
    [:point(a), :point(b), :point(c)] if term == :row => [segment(a, b), segment(b, c)]
    [:point(a), :point(b), :point(c)] => [segment(a, b), segment(b, c), :corner(outline(a, b, c))]
    else => []
  }
}

fn segment(from: Point, to: Point) -> Form { :segment(Line { from, to }) }

// A wedge, or the usual little square if the angle really is right.
fn outline(a: Point, corner: Point, b: Point) -> List<Point> {
  if corner.coincides_with(a) or corner.coincides_with(b) { return [] }
  one = Line { from: corner, to: a }.direction()
  other = Line { from: corner, to: b }.direction()
  if one.dot(other).abs() < 1e-6 {
    return [corner] + [one, one.plus(other), other].map(way => corner.plus(way.times(square_side)))
  }

  sweep = one.cross(other).atan2(one.dot(other))
  arc = List.filled_by(17, i => Point.at_angle(one.angle() + sweep * F64(i) / 16.0))
  [corner] + arc.map(way => corner.plus(way.times(wedge_radius)))
}
