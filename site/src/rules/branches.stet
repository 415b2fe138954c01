// Two curves may cross twice, and a step has to say which crossing it means in every position.
// Their order usually does that. But in two common figures the crossings pass through each other,
// and the one that a person means is the one that's away from some known point. Its twin then has
// to be the one that's toward that point, or the two would meet.
import random
import ./conjecture { Conjecture, Kind }
import ./construction { Construction }
import ./dependence { bases_of, built_on, is_built_on }
import ./figure { Figure }
import ./geometry { Point }
import ./position { posed, position_behind, shaken }
import ./recipe { Branch, Id }

// A place where two curves cross, its order, and the other place where they do.
pub data Meeting { one: Id, other: Id, order: Branch, at: Point, twin: Point }

pub fn Meeting.branch(self, construction: Construction, figure: Figure) -> Branch {
  require @order is :first | :second

  // A crossing depends on nothing that its curves don't.
  claim if result is :away_from(known) | :toward(known) {
    is_built_on(construction, @one, known) or is_built_on(construction, @other, known)
  }

  if @at.coincides_with(@twin) { return @order }
  opposite = Meeting { ..self, at: @twin, twin: @at }
  for id, step in construction.steps {
    // Twins that are both named by their order stay apart, and needn't depend on each other.
    if step.recipe is :crossing(a, b, :first | :second)
        and (min(a, b), max(a, b)) == (@one, @other) {
      return @order
    }

    is_built = built_on(construction, id)
    if not is_built[@one] and not is_built[@other] { continue }
    if @keeps_away_from(id, construction, figure) { return :away_from(id) }
    if opposite.keeps_away_from(id, construction, figure) { return :toward(id) }
  }

  @order
}

fn Meeting.keeps_away_from(self, id: Id, construction: Construction, figure: Figure) -> Bool {
  @is_twin(id, construction, figure) or @is_opposite_corner(id, construction, figure)
}

// Whether this step is always the other crossing, as the near end of a chord is.
fn Meeting.is_twin(self, id: Id, construction: Construction, figure: Figure) -> Bool {
  point = figure.point(id) else return false
  point.coincides_with(@twin)
    and is_always_on(construction, id, @one)
    and is_always_on(construction, id, @other)
}

// A ray's or a segment's crossings are its whole line's, so a point past an end counts too.
fn is_always_on(construction: Construction, point: Id, curve: Id) -> Bool {
  match construction.steps[curve].recipe {
    :ray(from, to) | :segment(from, to) =>
      is_constructed(construction, :collinear, [from, to, point])
    else => is_constructed(construction, :lies_on, [point, curve])
  }
}

// Whether this step, the centers of the two circles and their crossing make a parallelogram.
fn Meeting.is_opposite_corner(self, id: Id, construction: Construction, figure: Figure) -> Bool {
  :circle(left, left_from, left_to) = construction.steps[@one].recipe else return false
  :circle(right, right_from, right_to) = construction.steps[@other].recipe else return false
  [corner, a, b] = [id, left, right].filter_map(step => figure.point(step)) else return false
  corner.plus(@at).coincides_with(a.plus(b))
    and is_constructed(construction, :equal_lengths, [left_from, left_to, id, right])
    and is_constructed(construction, :equal_lengths, [right_from, right_to, id, left])
}

// Whether something holds by construction, and not by luck. A few nudges tell them apart.
fn is_constructed(construction: Construction, kind: Kind, objects: [Id]) -> Bool {
  conjecture = Conjecture { kind, objects }
  drawn = position_behind(construction, objects)
  var rng = random.new(0)
  for _ in 0..3 {
    nudged = posed(construction, shaken(construction, drawn, 1e-3, edit rng))
    if conjecture.judge(Figure.of(nudged)) != :held { return false }
  }

  true
}

// Many textbook constructions rely on taking the crossing on a certain side. This finds a crossing
// whose twin would make a failing conjecture hold, so that the student can be told why it failed.
pub fn crossing_to_blame(construction: Construction, conjecture: Conjecture) -> Id? {
  figure = Figure.of(construction)
  if conjecture.judge(figure) != :broken { return none }
  bases = bases_of(construction, conjecture.objects)
  for id, step in reverse construction.steps {
    if step.recipe is not :crossing(_, _, :first | :second | :on(_)) { continue }
    var swapped = copy construction
    swapped.swap_crossing(id)
    mended = Figure.of(swapped)
    if conjecture.judge(mended) != :held { continue }

    // Almost anything holds once two of its points are in one place.
    twin = mended.point(id) else panic("the conjecture is built on it, and holds")
    if not bases.any(base => figure.point(base)?.coincides_with(twin) == true) { return id }
  }

  none
}
