// Makes a free point into a rider or a crossing. Its curves may have been drawn after it, so some
// steps may have to change places.
import ./construction { Construction, Step, has_right_parents }
import ./dependence { built_on, is_built_on }
import ./figure { Figure }
import ./recipe { Id, Recipe }
import ./renumbering {
  are_distinct, carried_in_place, is_carried, is_same_place, keeps_right_parents, renumbered,
}

// `ids` has each step's new id under its old one.
pub data Attached { construction: Construction, ids: List<Id> }

// A point can't be made from anything that's built on it.
pub spec fn can_attach(construction: Construction, point: Id, to: Recipe) -> Bool {
  point < construction.steps.size
    and construction.steps[point].recipe is :free(_)
    and to is :rider(_, _) | :crossing(_, _, _)
    and has_right_parents(to, construction.steps)
    and every parent in to.parents() { not is_built_on(construction, parent, point) }
}

pub fn attached(construction: Construction, point: Id, to: Recipe) -> Attached? {
  claim never panics
  claim (result is not none) == can_attach(construction, point, to)

  // No step is lost, and each keeps its name and its hiding. Only the point is made in a new way.
  claim if result is some(Attached { construction: after, ids }) {
    after.steps.size == construction.steps.size
      and ids.size == construction.steps.size
      and are_distinct(ids)
      and every id, step in construction.steps {
        ids[id] < after.steps.size and identical(after.steps[ids[id]], Step {
          ..step,
          recipe: renumbered(if id == point { to } else { step.recipe }, ids),
        })
      }
  }

  steps = construction.steps
  is_built = built_on(construction, point)
  prove is_built.size == steps.size
  if steps.get(point)?.recipe is not some(:free(_))
      or to is not :rider(_, _) | :crossing(_, _, _)
      or not has_right_parents(to, steps)
      or to.parents().any(parent => is_built[parent]) {
    return none
  }

  // The point and what's built on it wait for its last parent. Otherwise the order is kept.
  is_late = List.filled_by(steps.size, id => {
    is_built[id] or (id > point and to.parents().all(parent => parent < id))
  })

  (order, ids) = late_ones_last(is_late)
  var made = Construction()
  for count, id in order {
    invariant made.steps.size == count and every place in 0..count {
      identical(made.steps[place], Step {
        ..steps[order[place]],
        recipe: renumbered(
          if order[place] == point { to } else { steps[order[place]].recipe },
          ids,
        ),
      })
    }

    was = if id == point { to } else { steps[id].recipe }
    recipe = renumbered(was, ids)

    // Its parents have been added, and its name hasn't.
    prove has_right_parents(was, steps)
    prove every parent in was.parents() { ids[parent] < count }
    prove every parent in was.parents() {
      made.sort_of(ids[parent]) == construction.sort_of(parent)
    }

    proof keeps_right_parents(was, ids, construction, made)
    prove steps[id].name.is_empty() or not made.has_name(steps[id].name)
    prove recipe.sort() == construction.sort_of(id)
    prove recipe.sort() != :point or not steps[id].name.is_empty()
    prove has_right_parents(recipe, made.steps)
    _ = made.add(Step { ..steps[id], recipe }) catch _ { panic("a step comes after its parents") }
  }

  Attached { construction: made, ids }
}

// The old ids in their new order, and the new ids in the old order.
fn late_ones_last(is_late: [Bool]) -> (List<Id>, List<Id>) {
  claim never panics
  claim result.0.size == is_late.size and result.1.size == is_late.size
  claim every place, id in result.0 { id < is_late.size and result.1[id] == place }
  claim every id, place in result.1 { place < is_late.size and result.0[place] == id }
  claim every one in 0..is_late.size {
    every other in 0..is_late.size {
      if (not is_late[one] and is_late[other]) or (is_late[one] == is_late[other] and one < other) {
        result.1[one] < result.1[other]
      }
    }
  }

  all = List<Id>.filled_by(is_late.size, id => id)
  spec before = all
  order = all.sorted_by(id => (is_late[id], id))
  prove every id in 0..is_late.size { before[id] == id and order.has(id) }
  (order, List<Id>.filled_by(is_late.size, id => order.find(id) else panic("no step is left out")))
}

// Attaching moves only the point and what's built on it.
pub proof fn moves_nothing_else(before: Construction, point: Id, to: Recipe, id: Id) {
  require id < before.steps.size, not is_built_on(before, id, point)
  claim if attached(before, point, to) is some(Attached { construction: after, ids }) {
    is_same_place(Figure.of(before).shapes[id], Figure.of(after).shapes[ids[id]])
  }

  if attached(before, point, to) is some(Attached { construction: after, ids }) {
    carried_in_place(before, after, ids, id)
  }
}
