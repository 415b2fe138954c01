// What's on the board right now: the sheet, with any unfinished work, or else one of its trials.
import ../layout/marks { Mark, marks }
import ../layout/screen
import ../rules/conjecture { Conjecture }
import ../rules/figure { Figure }
import ../rules/geometry { Line }
import ../rules/recipe { Id }
import ./camera
import ./hand
import ./review
import ./work

// A row of the side panel.
pub type Row = step(Id) | assertion(index: Size)

// The row that the pointer or the focus last went to.
var pointed_out: Row? = none

pub live construction = if review.current is none {
  hand.draft.sheet.construction
} else {
  review.construction
}

pub live figure = Figure.of(@construction)
pub live on_screen = @figure.shapes.map(shape => screen.project_shape(shape, camera.placement))

// The claim that's on trial, or else the one that's pointed at.
pub live marked_index: Size? = match (review.current, @pointed_out) {
  (some(shown), _) => shown.index
  (_, some(:assertion(index))) => index
  else => none
}

pub live claim_marks: List<Mark> = match marked_conjecture() {
  some(conjecture) => marks(conjecture, @on_screen)
  none => []
}

// While a side is chosen, this is the line through the first two picks.
pub live divider: Line? = match (hand.tool, hand.draft.picks.map(id => @on_screen[id])[..]) {
  (:side(_), [:point(from), :point(to)]) if not from.coincides_with(to) => Line { from, to }
  else => none
}

// In a trial, these lead from where each movable point was drawn to where it has been shaken.
pub live trails: List<Line> = if review.current is none { [] } else { find_trails() }

pub fn point_out(row: Row?) { @pointed_out = row }

pub fn is_lit(id: Id) -> Bool {
  @pointed_out == Row.step(id)
    or hand.hovered == id
    or hand.draft.picks.has(id)
    or hand.tool == :side(id)
    or hand.tool == :attach(id)
}

fn marked_conjecture() -> Conjecture? {
  if hand.tool is :assert(kind) { return Conjecture { kind, objects: hand.draft.picks } }
  work.sheet.assertions.get(try @marked_index)?.conjecture
}

fn find_trails() -> List<Line> {
  drawn = Figure.of(work.sheet.construction)
  var found = List<Line>()
  for id, step in @construction.steps {
    (some(home), some(to)) = (drawn.point(id), @on_screen[id].as_point()) else continue
    from = screen.project(home, camera.placement)
    if step.recipe.is_movable() and from != to { found.push(Line { from, to }) }
  }

  found
}

// A hidden object still shows while its row is pointed at, or a claim about it is marked.
pub fn is_shown(id: Id) -> Bool {
  not @construction.steps[id].is_hidden
    or is_lit(id)
    or (marked_conjecture()?.objects.has(id) else false)
}
