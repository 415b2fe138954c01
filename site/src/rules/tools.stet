// Each tool asks for a few objects, one pick at a time, and then draws, claims or mends a step.
import ./aim { Aim, Target }
import ./conjecture { Conjecture, Kind, Slot, Term, term_of }
import ./construction { Step }
import ./figure { Figure, Shape }
import ./names { next_name }
import ./recipe { Id, Recipe }
import ./sheet { Sheet }
import ./wants { Slip, Want }

pub type Tool =
  | move
  | point
  | line
  | ray
  | segment
  | circle
  | compass
  | assert(Kind)
  | answer(Slot)
  | side(crossing: Id)
  | attach(point: Id)

// Whether it was taken up for one step or for the open challenge. Any change to the sheet puts such
// a tool away, since that step may have a new id, and the challenge may have ended. Other tools
// make sense on any sheet, so they only start over.
pub fn Tool.is_tied_to_sheet(self) -> Bool { self is :answer(_) | :side(_) | :attach(_) }

// Whether it's put away after one use, as the toolbar's tools aren't.
pub fn Tool.is_used_once(self) -> Bool { self is :assert(_) or @is_tied_to_sheet() }

// What each of its picks has to be.
fn Tool.wants(self) -> List<Want> {
  match self {
    :move => []
    :point => [:any_point]
    :line | :ray | :segment | :circle => [:any_point, :any_point]
    :compass => [:any_point, :any_point, :any_point]
    :assert(kind) => kind.slots.map(Want.for_claim)
    :answer(slot) => [Want.for_claim(slot)]
    :side(crossing) => List.filled(3, Want.point_before(crossing))
    :attach(point) => [:place_for(point)]
  }
}

// One use of a tool, on its own copy of the sheet.
pub data Draft { tool: Tool, sheet: Sheet, picks: List<Id> = [] }

// What a pick has led to. A tool is `refused` if each of its picks would do, but not all of them
// together, and they then have to start over. Attaching may end a lesson, which a draft doesn't
// hold, so the caller drops the draft and attaches the point itself.
pub type Progress =
  | unfinished
  | drew
  | asserted(index: Size)
  | answered(Id)
  | chose_side
  | to_attach(point: Id, to: Recipe)
  | refused(Slip)

pub fn Draft.picks_left(self) -> Int { @tool.wants().size - @picks.size }

fn Draft.next_want(self) -> Want? { @tool.wants().get(@picks.size) }

// What the next pick would be, though it may still be a slip.
pub fn Draft.target(self, aim: Aim) -> Target? { (try @next_want()).target(aim) }

pub fn Draft.pick(edit self, aim: Aim) -> Progress {
  // A slip costs nothing that was picked before it, and a refusal leaves the sheet as it was.
  claim if fails { identical(self, old self) }
  claim if succeeds and result is :refused(_) { identical(@sheet, old @sheet) }

  @add_pick(aim)
  if @picks_left() > 0 { :unfinished } else { @finish() }
}

// The shapes that a pick here would add.
pub fn Draft.preview(self, aim: Aim) -> List<Shape> {
  var next = copy self
  next.add_pick(aim) catch _ { return [] }
  (before, after) = (@sheet.construction, next.sheet.construction)
  if after.steps.size == before.steps.size { return [] }
  Figure.of(after).shapes[before.steps.size..]
}

// Adds the pick, with any new point that it names and any curve that it completes.
fn Draft.add_pick(edit self, aim: Aim) {
  id = match (@next_want() else fail Slip.nothing_there).accept(aim) {
    :existing(id) => {
      if @is_picked_twice(id) { fail Slip.picked_twice }
      if @would_repeat(id) { fail Slip.already_drawn }
      id
    }
    :new(recipe) => @add(recipe)
  }

  @picks.push(id)
  if curve_from(@tool, @picks) is some(recipe) { _ = @add(recipe) }
}

// Does what the tool is for, now that it has all of its picks.
fn Draft.finish(edit self) -> Progress {
  match @tool {
    :move | :point | :line | :ray | :segment | :circle | :compass => :drew
    :assert(kind) => {
      index = @sheet.assert(Conjecture { kind, objects: @picks }) catch _ {
        panic("picks fit their slots")
      }

      :asserted(index)
    }
    :answer(_) => :answered(@picks[0])
    :side(crossing) => {
      is_chosen = @sheet.choose_side(crossing, @picks[0], @picks[1], @picks[2])
      if is_chosen { :chose_side } else { :refused(:not_told_apart) }
    }

    // The point becomes what the Point tool would have made there.
    :attach(point) => :to_attach(point, @sheet.construction.steps[@picks[0]].recipe)
  }
}

fn Draft.add(edit self, recipe: Recipe) -> Id {
  name = if recipe.sort() == :point { next_name(@sheet.construction) } else { "" }
  @sheet.add(Step { recipe, name }) catch _ { panic("picks fit their slots") }
}

fn curve_from(tool: Tool, picks: [Id]) -> Recipe? {
  match (tool, picks) {
    (:line, [from, to]) => Recipe.line(from, to)
    (:ray, [from, to]) => Recipe.ray(from, to)
    (:segment, [from, to]) => Recipe.segment(from, to)
    (:circle, [center, through]) => Recipe.circle(center, center, through)
    (:compass, [from, to, center]) => Recipe.circle(center, from, to)
    else => none
  }
}

// Two lengths or two angles may share points, and a compass may be centered on an end of its
// length. Otherwise all of a tool's picks have to differ.
fn Draft.is_picked_twice(self, pick: Id) -> Bool {
  term: Term = match @tool {
    :assert(kind) if term_of(kind) is :length | :angle => term_of(kind)
    :compass => :length
    else => return @picks.has(pick)
  }

  @picks.last_items(@picks.size % term.size).has(pick)
}

fn Draft.would_repeat(self, pick: Id) -> Bool {
  if @tool == :point { return true }
  curve = curve_from(@tool, @picks + [pick]) else return false
  @sheet.construction.steps.any(step => step.recipe == curve or step.recipe == reversed(curve))
}

// The same curve, made from its two points in the other order. A ray has only one order.
fn reversed(curve: Recipe) -> Recipe {
  match curve {
    :line(from, to) => :line(to, from)
    :segment(from, to) => :segment(to, from)
    :circle(center, from, to) => :circle(center, to, from)
    else => curve
  }
}
