// A figure is where each object of a construction is. It's worked out afresh from the steps every
// time, and remembers nothing, which is why whatever vanishes with a crossing returns with it.
import ./construction { Construction }
import ./dependence { is_built_on }
import ./geometry { Circle, Curve, Line, Point, crossings }
import ./recipe { Branch, Id, Recipe, Side }

// `cause` is the step that has vanished, which is this one or one that it's built on.
pub type Shape = point(Point) | curve(Curve) | undefined(cause: Id)

pub type Figure { pub readonly shapes: List<Shape> }

pub fn Shape.is_defined(self) -> Bool { self is not :undefined(_) }

pub fn Shape.as_point(self) -> Point? {
  if self is :point(point) { point } else { none }
}

pub fn Shape.as_curve(self) -> Curve? {
  if self is :curve(curve) { curve } else { none }
}

pub fn Shape.distance_to(self, point: Point) -> F64 {
  match self {
    :point(own) => own.distance_to(point)
    :curve(curve) => curve.distance_to(point)
    :undefined(_) => F64.infinity()
  }
}

pub fn Figure.point(self, id: Id) -> Point? { @shapes[id].as_point() }
pub fn Figure.curve(self, id: Id) -> Curve? { @shapes[id].as_curve() }

pub fn Figure.of(construction: Construction) -> Figure {
  claim result.shapes.size == construction.steps.size
  claim every id, step in construction.steps {
    identical(result.shapes[id], shape_of(id, step.recipe, result.shapes[..id]))
  }

  var shapes = List<Shape>()
  for id, step in construction.steps { shapes.push(shape_of(id, step.recipe, shapes)) }
  Figure { shapes }
}

pub fn shape_of(id: Id, recipe: Recipe, earlier: [Shape]) -> Shape {
  require every parent in recipe.parents() { parent < earlier.size }

  for parent in recipe.parents() {
    if earlier[parent] is :undefined(cause) { return :undefined(cause) }
  }

  draw(recipe, earlier) else :undefined(id)
}

// This is none for a crossing whose curves don't meet just once on its side, or at all, for a point
// that would be past an end, and for a line whose points coincide.
fn draw(recipe: Recipe, earlier: [Shape]) -> Shape? {
  match recipe {
    :free(at) => Shape.point(at)
    :rider(id, along) => {
      curve = try earlier[id].as_curve()
      point = curve.point_at(along)
      if curve.reaches(point) { Shape.point(point) } else { none }
    }
    :crossing(one, other, branch) => {
      (a, b) = (try earlier[one].as_curve(), try earlier[other].as_curve())
      point = try choose(try crossings(a, b), branch, earlier)
      if a.reaches(point) and b.reaches(point) { Shape.point(point) } else { none }
    }
    :line(from, to) | :ray(from, to) | :segment(from, to) => {
      line = Line {
        from: try earlier[from].as_point(),
        to: try earlier[to].as_point(),
        extent: recipe.extent(),
      }

      if line.from.coincides_with(line.to) { none } else { Shape.curve(:line(line)) }
    }
    :circle(center, from, to) => {
      radius = (try earlier[from].as_point()).distance_to(try earlier[to].as_point())
      Shape.curve(:circle(Circle { center: try earlier[center].as_point(), radius }))
    }
  }
}

pub fn choose(pair: (Point, Point), branch: Branch, earlier: [Shape]) -> Point? {
  (first, second) = pair
  match branch {
    :first => first
    :second => second
    :away_from(id) | :toward(id) => {
      known = try earlier[id].as_point()
      is_first_farther = known.distance_to(first) > known.distance_to(second)
      if is_first_farther == (branch is :away_from(_)) { first } else { second }
    }
    :on(side) => match (is_on_side(first, side, earlier), is_on_side(second, side, earlier)) {
      (true, false) => first
      (false, true) => second
      (true, true) if first == second => first
      else => none
    }
  }
}

fn is_on_side(point: Point, side: Side, shapes: [Shape]) -> Bool {
  :point(from) = shapes[side.from] else return false
  :point(to) = shapes[side.to] else return false
  :point(marker) = shapes[side.marker] else return false
  line = Line { from, to }
  (some(own), some(marked)) = (line.has_on_left(point), line.has_on_left(marker)) else return false
  (own == marked) == side.is_same
}

// In any position, a point that's made on a ray or a segment is within its ends, or is undefined.
pub proof fn stays_within_ends(construction: Construction, id: Id) {
  require id < construction.steps.size

  spec figure = Figure.of(construction)
  claim if figure.point(id) is some(point) {
    every parent in construction.steps[id].recipe.parents() {
      if figure.curve(parent) is some(curve) { curve.reaches(point) }
    }
  }
}

// In any position, a crossing with a chosen side is off the line and on that side, or is undefined.
pub proof fn stays_on_its_side(construction: Construction, id: Id) {
  require id < construction.steps.size

  spec figure = Figure.of(construction)
  claim if construction.steps[id].recipe is :crossing(_, _, :on(side))
      and figure.point(id) is some(point) {
    figure.point(side.from) is some(from)
      and figure.point(side.to) is some(to)
      and figure.point(side.marker) is some(marker)
      and Line { from, to }.has_on_left(marker) is some(is_left)
      and Line { from, to }.has_on_left(point) == some(is_left == side.is_same)
  }
}

// A step has vanished if all that it's made from is there, and it still can't be drawn.
spec fn has_vanished(construction: Construction, id: Id) -> Bool {
  if id >= construction.steps.size { return false }
  (recipe, shapes) = (construction.steps[id].recipe, Figure.of(construction).shapes)
  (every parent in recipe.parents() { shapes[parent].is_defined() })
    and draw(recipe, shapes[..id]) is none
}

// When a step vanishes, everything that's built on it is undefined.
pub proof fn dependents_vanish(construction: Construction, id: Id, base: Id) {
  require has_vanished(construction, base)

  spec shapes = Figure.of(construction).shapes
  claim if is_built_on(construction, id, base) { not shapes[id].is_defined() }

  decreases id

  if id < construction.steps.size {
    prove every parent in construction.steps[id].recipe.parents() {
      if is_built_on(construction, parent, base) { not shapes[parent].is_defined() }
    } by {
      dependents_vanish(construction, parent, base)
    }
  }
}

// Nothing else is: whatever is undefined names a step that has vanished, and is built on that.
pub proof fn only_dependents_vanish(construction: Construction, id: Id) {
  require id < construction.steps.size
  claim is_explained(construction, id)
  decreases id

  prove every parent in construction.steps[id].recipe.parents() {
    is_explained(construction, parent)
  } by {
    only_dependents_vanish(construction, parent)
  }
}

spec fn is_explained(construction: Construction, id: Id) -> Bool {
  if Figure.of(construction).shapes.get(id) is some(:undefined(cause)) {
    has_vanished(construction, cause) and is_built_on(construction, id, cause)
  } else {
    true
  }
}

// An object's place depends only on the steps that it's built on. So a drag moves nothing else, and
// whatever has vanished is back where it was as soon as those steps are.
pub proof fn same_steps_same_shape(one: Construction, other: Construction, id: Id) {
  require id < one.steps.size, id < other.steps.size
  require every base in 0..=id {
    if is_built_on(one, id, base) { identical(one.steps[base].recipe, other.steps[base].recipe) }
  }

  claim identical(Figure.of(one).shapes[id], Figure.of(other).shapes[id])
  decreases id

  prove identical(one.steps[id].recipe, other.steps[id].recipe)
  prove every parent in one.steps[id].recipe.parents() {
    identical(Figure.of(one).shapes[parent], Figure.of(other).shapes[parent])
  } by {
    same_steps_same_shape(one, other, parent)
  }
}

// Rewriting some steps moves nothing else, so long as their own objects stay where they were.
pub proof fn same_start(one: Construction, other: Construction, count: Size) {
  require count <= one.steps.size, count <= other.steps.size
  require every id in 0..count {
    identical(one.steps[id].recipe, other.steps[id].recipe)
      or identical(Figure.of(one).shapes[id], Figure.of(other).shapes[id])
  }

  claim identical(Figure.of(one).shapes[..count], Figure.of(other).shapes[..count])
  decreases count

  if count > 0 { same_start(one, other, count - 1) }
}

// Two steps that mean crossings of the same curves, and land on equal points, have the same shape.
pub proof fn same_crossing(one: Construction, other: Construction, id: Id) {
  require id < one.steps.size, id < other.steps.size
  require identical(Figure.of(one).shapes[..id], Figure.of(other).shapes[..id])
  require one.steps[id].recipe is :crossing(a, b, _)
    and other.steps[id].recipe is :crossing(c, d, _)
    and (a, b) == (c, d)
  require Figure.of(one).point(id) is some(point) and Figure.of(other).point(id) == point
  claim identical(Figure.of(one).shapes[id], Figure.of(other).shapes[id])
}
