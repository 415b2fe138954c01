// Makes a free point into a rider or a crossing. Its curves may have been drawn after it, so some
// steps may have to change places.
import ./construction { Construction, Move, Step, has_right_parents }
import ./dependence { built_on, is_built_on }
import ./figure { Figure }
import ./recipe { Id, Recipe }
import ./renumbering { are_distinct, carried_in_place, is_carried, is_same_place, renumbered }

// `ids` has each step's new id under its old one.
pub data Attached { construction: Construction, ids: List<Id> }

// A point can't be made from anything that's built on it.
pub spec fn can_attach(construction: Construction, point: Id, to: Recipe) -> Bool {
  point < construction.steps.size
    and construction.steps[point].recipe is :free(_)
    and to is :rider(_, _) | :crossing(_, _, _)
    and has_right_parents(to, construction.steps)
    and every parent in to.parents() { not is_built_on(construction, parent, point) }
}

pub fn attached(construction: Construction, point: Id, to: Recipe) -> Attached? {
  claim (result is not none) == can_attach(construction, point, to)

  // No step is lost, and each keeps its name and its hiding. Only the point is made in a new way.
  claim if result is some(Attached { construction: after, ids }) {
    after.steps.size == construction.steps.size
      and ids.size == construction.steps.size
      and are_distinct(ids)
      and every id, step in construction.steps {
        ids[id] < after.steps.size and identical(after.steps[ids[id]], Step {
          ..step,
          recipe: renumbered(if id == point { to } else { step.recipe }, ids),
        })
      }
  }

  steps = construction.steps
  is_built = built_on(construction, point)
  if steps.get(point)?.recipe is not some(:free(_))
      or to is not :rider(_, _) | :crossing(_, _, _)
      or not has_right_parents(to, steps)
      or to.parents().any(parent => is_built[parent]) {
    return none
  }

  // The point and what's built on it wait for its last parent. Otherwise the order is kept.
  is_late = List.filled_by(steps.size, id => {
    is_built[id] or (id > point and to.parents().all(parent => parent < id))
  })

  order = List<Id>.filled_by(steps.size, id => id).sorted_by(id => is_late[id])
  ids = List<Id>.filled_by(steps.size, id => order.find(id) else panic("no step is left out"))
  var made = Construction()
  for count, id in order {
    invariant made.steps.size == count and every place in 0..count {
      identical(made.steps[place], Step {
        ..steps[order[place]],
        recipe: renumbered(
          if order[place] == point { to } else { steps[order[place]].recipe },
          ids,
        ),
      })
    }

    recipe = renumbered(if id == point { to } else { steps[id].recipe }, ids)
    _ = made.add(Step { ..steps[id], recipe }) catch _ { panic("a step comes after its parents") }
  }

  Attached { construction: made, ids }
}

// Attaching moves only the point and what's built on it.
pub proof fn moves_nothing_else(before: Construction, point: Id, to: Recipe, id: Id) {
  require id < before.steps.size, not is_built_on(before, id, point)
  claim if attached(before, point, to) is some(Attached { construction: after, ids }) {
    is_same_place(Figure.of(before).shapes[id], Figure.of(after).shapes[ids[id]])
  }

  if attached(before, point, to) is some(Attached { construction: after, ids }) {
    carried_in_place(before, after, ids, id)
  }
}

// The construction from before a point was attached, with its points where `later` has them. Their
// order may have changed, so they're matched by name.
pub fn laid_over(earlier: Construction, later: Construction) -> Construction {
  figure = Figure.of(later)
  var moved = earlier
  for id, step in earlier.steps {
    if not step.recipe.is_movable() { continue }
    twin = later.steps.find_where(other => other.name == step.name) else continue
    to: Recipe = match (step.recipe, later.steps[twin].recipe) {
      (:rider(curve, _), :rider(_, along)) => :rider(curve, along)
      else => :free(figure.point(twin) else continue)
    }

    moved.move(Move { id, to })
  }

  moved
}
