// Deletes a step along with all that's built on it. The steps that are left close up.
import ./construction { Construction, Step, has_right_parents }
import ./dependence { built_on, is_built_on }
import ./recipe { Id, Recipe, Side }

// A step's id once the doomed ones have gone.
pub fn new_id(doomed: [Bool], id: Id) -> Id { doomed[..id].count(is_doomed => not is_doomed) }

pub fn renumbered(recipe: Recipe, doomed: [Bool]) -> Recipe {
  require every parent in recipe.parents() { parent < doomed.size }

  // A step that's kept is made from the same objects as before.
  claim result.sort() == recipe.sort() and result.extent() == recipe.extent()
  claim result.parents() == recipe.parents().map(parent => new_id(doomed, parent))

  // It's put in the same place on them, and means the same one of two crossings.
  claim match (recipe, result) {
    (:free(at), :free(now)) => identical(at, now)
    (:rider(_, along), :rider(_, now)) => identical(along, now)
    (:crossing(_, _, :away_from(_)), :crossing(_, _, now)) => now is :away_from(_)
    (:crossing(_, _, :toward(_)), :crossing(_, _, now)) => now is :toward(_)
    (:crossing(_, _, :on(side)), :crossing(_, _, now)) =>
      now is :on(kept) and kept.is_same == side.is_same
    (:crossing(_, _, branch), :crossing(_, _, now)) => branch == now
    else => recipe.sort() != :point
  }

  match recipe {
    :free(_) => recipe
    :rider(curve, along) => :rider(new_id(doomed, curve), along)
    :crossing(one, other, :away_from(known)) => {
      :crossing(new_id(doomed, one), new_id(doomed, other), :away_from(new_id(doomed, known)))
    }
    :crossing(one, other, :toward(known)) => {
      :crossing(new_id(doomed, one), new_id(doomed, other), :toward(new_id(doomed, known)))
    }
    :crossing(one, other, :on(Side { from, to, marker, is_same })) => {
      side = Side {
        from: new_id(doomed, from),
        to: new_id(doomed, to),
        marker: new_id(doomed, marker),
        is_same,
      }

      :crossing(new_id(doomed, one), new_id(doomed, other), :on(side))
    }
    :crossing(one, other, branch) => :crossing(new_id(doomed, one), new_id(doomed, other), branch)
    :line(from, to) => :line(new_id(doomed, from), new_id(doomed, to))
    :ray(from, to) => :ray(new_id(doomed, from), new_id(doomed, to))
    :segment(from, to) => :segment(new_id(doomed, from), new_id(doomed, to))
    :circle(center, from, to) =>
      :circle(new_id(doomed, center), new_id(doomed, from), new_id(doomed, to))
  }
}

pub fn without(construction: Construction, base: Id) -> Construction {
  claim never panics

  spec gone = built_on(construction, base)
  claim result.steps.size == new_id(gone, construction.steps.size)
  claim every id, step in construction.steps {
    is_built_on(construction, id, base)
      or (new_id(gone, id) < result.steps.size and identical(result.steps[new_id(gone, id)], Step {
        ..step,
        recipe: renumbered(step.recipe, gone),
      }))
  }

  doomed = built_on(construction, base)
  var kept = Construction()
  for id, step in construction.steps {
    // The names so far are those of earlier steps, so this one's is free.
    invariant every made in kept.steps {
      any earlier in 0..id { made.name == construction.steps[earlier].name }
    }

    // Its parents have been kept, and are of the same sorts.
    invariant kept.steps.size == new_id(doomed, id)
    invariant every earlier in 0..id {
      doomed[earlier]
        or (new_id(doomed, earlier) < kept.steps.size
          and kept.sort_of(new_id(doomed, earlier)) == construction.sort_of(earlier))
    }

    if doomed[id] { continue }
    prove every parent in step.recipe.parents() {
      new_id(doomed, parent) < kept.steps.size
        and kept.sort_of(new_id(doomed, parent)) == construction.sort_of(parent)
    }

    proof keeps_right_parents(step.recipe, doomed, construction, kept)
    prove step.name.is_empty() or not kept.has_name(step.name)
    _ = kept.add(Step { ..step, recipe: renumbered(step.recipe, doomed) }) catch _ {
      panic("a step that's kept has all of its parents")
    }
  }

  kept
}

proof fn keeps_right_parents(
  recipe: Recipe,
  doomed: [Bool],
  before: Construction,
  after: Construction,
) {
  require has_right_parents(recipe, before.steps), doomed.size == before.steps.size
  require every parent in recipe.parents() {
    new_id(doomed, parent) < after.steps.size
      and after.sort_of(new_id(doomed, parent)) == before.sort_of(parent)
  }

  claim has_right_parents(renumbered(recipe, doomed), after.steps)
}
