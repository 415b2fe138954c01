// Each tool asks for a few objects, one pick at a time, and then draws, claims or mends a step.
import ./aim { Aim, Target }
import ./conjecture { Conjecture, Kind, Slot, Term, term_of }
import ./construction { Step }
import ./figure { Figure, Shape }
import ./names { next_name }
import ./recipe { Id, Recipe }
import ./sheet { Sheet }

pub type Tool =
  | move
  | point
  | line
  | ray
  | segment
  | circle
  | compass
  | assert(Kind)
  | answer(Slot)
  | side(crossing: Id)
  | attach(point: Id)

pub fn Tool.slots(self) -> List<Slot> {
  match self {
    :move => []
    :point | :attach(_) => [:point]
    :line | :ray | :segment | :circle => [:point, :point]
    :compass | :side(_) => [:point, :point, :point]
    :assert(kind) => kind.slots
    :answer(slot) => [slot]
  }
}

pub fn Tool.makes_claims(self) -> Bool { self is :assert(_) | :answer(_) }

// Whether it's put away after one use, as the toolbar's tools aren't.
pub fn Tool.is_used_once(self) -> Bool { @makes_claims() or self is :side(_) | :attach(_) }

// One use of a tool, on its own copy of the sheet.
pub data Draft { tool: Tool, sheet: Sheet, picks: List<Id> = [] }

// Attaching may end a lesson, which a draft doesn't hold, so that's left to the caller.
pub type Progress =
  | unfinished
  | drew
  | asserted(index: Size)
  | answered(Id)
  | attach(point: Id, to: Recipe)

pub type Slip =
  | nothing_there
  | picked_twice
  | already_drawn
  | not_before(name: Text)
  | not_told_apart
  | nothing_to_attach_to
  | built_on(name: Text)

pub fn Draft.picks_left(self) -> Int { @tool.slots().size - @picks.size }

// What the next pick would be. A claim can name a crossing, but it can't make up a movable point.
// A side takes only points that have names, and attaching only a new rider or crossing.
pub fn Draft.target(self, aim: Aim) -> Target? {
  slot = try @tool.slots().get(@picks.size)
  if @tool is :side(crossing) { return Target.existing(try aim.point_before(crossing)) }
  if @tool is :attach(point) {
    target = aim.past(point).any_point()
    return if target is :existing(_) | :new(:free(_)) { none } else { target }
  }

  if slot != :point { return Target.existing(try aim.object(slot)) }
  if @tool.makes_claims() { aim.determined_point() } else { aim.any_point() }
}

pub fn Draft.pick(edit self, aim: Aim) -> Progress {
  // A slip costs nothing that was picked before it.
  claim if fails { identical(self, old self) }

  if @tool is :attach(point) {
    some(:new(to)) = @target(aim) else fail @why_not_attached(point, aim)
    return :attach(point, to)
  }

  id = match @target(aim) else fail Slip.nothing_there {
    :existing(id) => {
      if @is_picked_twice(id) { fail Slip.picked_twice }
      if @would_repeat(id) { fail Slip.already_drawn }
      if @tool is :side(crossing) { @pick_for_side(crossing, id) }
      id
    }
    :new(recipe) => @add(recipe)
  }

  @picks.push(id)
  if @picks_left() > 0 { :unfinished } else { @finish() }
}

fn Draft.why_not_attached(self, point: Id, aim: Aim) -> Slip {
  if aim.past(point).any_point() is :new(:free(_)) and aim.object(:curve) is not none {
    :built_on(@sheet.construction.steps[point].name)
  } else {
    :nothing_to_attach_to
  }
}

// The third pick makes the choice.
fn Draft.pick_for_side(edit self, crossing: Id, pick: Id) {
  if pick >= crossing {
    fail Slip.not_before(@sheet.construction.steps[crossing].name)
  }

  [from, to] = @picks[..] else return
  if not @sheet.choose_side(crossing, from, to, pick) { fail Slip.not_told_apart }
}

// The shapes that a pick here would add, or the spot that it would attach a point at.
pub fn Draft.preview(self, aim: Aim) -> List<Shape> {
  if @tool is :side(_) { return [] }
  var next = copy self
  reached = next.pick(aim) catch _ { return [] }
  if reached is :attach(_, to) { _ = next.add(to) }
  Figure.of(next.sheet.construction).shapes[@sheet.construction.steps.size..]
}

fn Draft.finish(edit self) -> Progress {
  if curve_from(@tool, @picks) is some(recipe) { _ = @add(recipe) }
  if @tool is :answer(_) { return :answered(@picks[0]) }
  :assert(kind) = @tool else return :drew
  index = @sheet.assert(Conjecture { kind, objects: @picks }) catch _ {
    panic("picks fit their slots")
  }

  :asserted(index)
}

fn Draft.add(edit self, recipe: Recipe) -> Id {
  name = if recipe.sort() == :point { next_name(@sheet.construction) } else { "" }
  @sheet.add(Step { recipe, name }) catch _ { panic("picks fit their slots") }
}

fn curve_from(tool: Tool, picks: [Id]) -> Recipe? {
  match (tool, picks) {
    (:line, [from, to]) => Recipe.line(from, to)
    (:ray, [from, to]) => Recipe.ray(from, to)
    (:segment, [from, to]) => Recipe.segment(from, to)
    (:circle, [center, through]) => Recipe.circle(center, center, through)
    (:compass, [from, to, center]) => Recipe.circle(center, from, to)
    else => none
  }
}

// Two lengths or two angles may share points, and a compass may be centered on an end of its
// length. Otherwise all of a tool's picks have to differ.
fn Draft.is_picked_twice(self, pick: Id) -> Bool {
  term: Term = match @tool {
    :assert(kind) if term_of(kind) is :length | :angle => term_of(kind)
    :compass => :length
    else => return @picks.has(pick)
  }

  @picks.last_items(@picks.size % term.size).has(pick)
}

fn Draft.would_repeat(self, pick: Id) -> Bool {
  if @tool == :point { return true }
  curve = curve_from(@tool, @picks + [pick]) else return false
  @sheet.construction.steps.any(step => step.recipe == curve or step.recipe == reversed(curve))
}

// The same curve, made from its two points in the other order. A ray has only one order.
fn reversed(curve: Recipe) -> Recipe {
  match curve {
    :line(from, to) => :line(to, from)
    :segment(from, to) => :segment(to, from)
    :circle(center, from, to) => :circle(center, to, from)
    else => curve
  }
}
