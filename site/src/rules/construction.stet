// A construction is a list of steps, each of which makes one object from earlier ones. It holds no
// positions but those of its movable points. figure.stet works out the rest.
import ./recipe { Id, Recipe, Side, Sort }

// A point has a name. A line or a circle is called after its points, and its own name is empty.
pub data Step { recipe: Recipe, name: Text = "", is_hidden: Bool = false }

pub type Refusal = wrong_parents | name_taken | name_missing

// Other files can't write `steps`, so these rules hold of every construction that there is.
pub type Construction { pub readonly steps: List<Step> }
  // No step depends on a later one, or on itself.
  claim every id, step in @steps {
    every parent in step.recipe.parents() { parent < id }
  }
  // Curves are made from points, and crossings and riders from curves.
  claim every step in @steps { has_right_parents(step.recipe, @steps) }
  // Every point has a name, and no two share one.
  claim every step in @steps { step.recipe.sort() != :point or not step.name.is_empty() }
  claim every id, step in @steps {
    every earlier in 0..id { step.name.is_empty() or step.name != @steps[earlier].name }
  }

pub fn Construction.new() -> Construction { Construction { steps: [] } }

fn is_point(steps: [Step], id: Id) -> Bool { id < steps.size and steps[id].recipe.sort() == :point }
fn is_curve(steps: [Step], id: Id) -> Bool { id < steps.size and steps[id].recipe.sort() != :point }

pub fn has_right_parents(recipe: Recipe, steps: [Step]) -> Bool {
  match recipe {
    :free(_) => true
    :rider(curve, _) => is_curve(steps, curve)
    :crossing(one, other, :away_from(known) | :toward(known)) => {
      is_curve(steps, one) and is_curve(steps, other) and is_point(steps, known)
    }
    :crossing(one, other, :on(side)) => {
      is_curve(steps, one)
        and is_curve(steps, other)
        and is_point(steps, side.from)
        and is_point(steps, side.to)
        and is_point(steps, side.marker)
    }
    :crossing(one, other, _) => is_curve(steps, one) and is_curve(steps, other)
    :line(from, to) | :ray(from, to) | :segment(from, to) => {
      is_point(steps, from) and is_point(steps, to)
    }
    :circle(center, from, to) => {
      is_point(steps, center) and is_point(steps, from) and is_point(steps, to)
    }
  }
}

pub fn Construction.sort_of(self, id: Id) -> Sort { @steps[id].recipe.sort() }

pub fn Construction.free_points(self) -> List<Id> {
  List<Id>.filled_by(@steps.size, id => id).filter(id => @steps[id].recipe is :free(_))
}

pub fn Construction.has_name(self, name: Str) -> Bool { @steps.any(step => step.name == name) }

// Only a crossing that's on a circle has a twin to be told apart from.
pub fn Construction.is_crossing_on_circle(self, id: Id) -> Bool {
  @steps[id].recipe is :crossing(one, other, _)
    and (@sort_of(one) == :circle or @sort_of(other) == :circle)
}

pub fn Construction.has_sides(self) -> Bool {
  @steps.any(step => step.recipe is :crossing(_, _, :on(_)))
}

// Adds a last step, and returns its id.
pub fn Construction.add(edit self, step: Step) -> Id {
  claim if succeeds {
    identical(@steps, old @steps + [step]) and result == old @steps.size
  }

  claim if fails { identical(self, old self) }
  claim succeeds
    == (has_right_parents(step.recipe, old @steps)
      and if step.name.is_empty() {
        step.recipe.sort() != :point
      } else {
        not old @has_name(step.name)
      })

  if not has_right_parents(step.recipe, @steps) { fail Refusal.wrong_parents }
  if step.recipe.sort() == :point and step.name.is_empty() { fail Refusal.name_missing }
  if not step.name.is_empty() and @has_name(step.name) { fail Refusal.name_taken }
  @steps.push(step)
  @steps.size - 1
}

pub fn Construction.rename(edit self, id: Id, name: Str) {
  require id < @steps.size
  claim @steps.size == old @steps.size
  claim every i, step in @steps { identical(step.recipe, (old @steps)[i].recipe) }
  claim if succeeds { @steps[id].name == name } else { identical(self, old self) }

  if name == @steps[id].name { return }
  if name.is_empty() { fail Refusal.name_missing }
  if @has_name(name) { fail Refusal.name_taken }
  @steps[id].name = name
}

// Puts a movable point somewhere else.
pub data Move { id: Id, to: Recipe }

// A move that no drag could make is ignored.
pub fn Construction.move(edit self, move: Move) {
  claim @steps.size == old @steps.size
  claim every id, step in old @steps {
    if id == move.id and step.recipe.can_move_to(move.to) {
      identical(@steps[id], Step { ..step, recipe: move.to })
    } else {
      identical(@steps[id], step)
    }
  }

  if move.id < @steps.size and @steps[move.id].recipe.can_move_to(move.to) {
    @steps[move.id].recipe = move.to
  }
}

pub fn Construction.set_hidden(edit self, id: Id, is_hidden: Bool) {
  @steps[id].is_hidden = is_hidden
}

// Makes a crossing mean the one on this side, whichever it meant before.
pub fn Construction.set_side(edit self, id: Id, side: Side) {
  require id < @steps.size
  claim if fails { identical(self, old self) }
  claim @steps.size == old @steps.size
  claim every i, step in old @steps {
    if succeeds and i == id {
      step.recipe is :crossing(a, b, _)
        and identical(@steps[i], Step { ..step, recipe: :crossing(a, b, :on(side)) })
    } else {
      identical(@steps[i], step)
    }
  }

  :crossing(one, other, _) = @steps[id].recipe else fail Refusal.wrong_parents
  recipe: Recipe = :crossing(one, other, :on(side))
  if not has_right_parents(recipe, @steps[..id]) { fail Refusal.wrong_parents }
  @steps[id].recipe = recipe
}

// Makes a crossing that's named by its order or its side mean its twin.
pub fn Construction.swap_crossing(edit self, id: Id) {
  match @steps[id].recipe {
    :crossing(one, other, :first) => @steps[id].recipe = :crossing(one, other, :second)
    :crossing(one, other, :second) => @steps[id].recipe = :crossing(one, other, :first)
    :crossing(one, other, :on(side)) => {
      @steps[id].recipe = :crossing(one, other, :on(Side { ..side, is_same: not side.is_same }))
    }
    else => {}
  }
}
