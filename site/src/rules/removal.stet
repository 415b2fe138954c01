// Deletes a step along with all that's built on it. The steps that are left close up.
import ./construction { Construction, Step }
import ./dependence { built_on, is_built_on }
import ./recipe { Id }
import ./renumbering { keeps_right_parents, renumbered }

// A step's id once the doomed ones have gone.
pub fn new_id(doomed: [Bool], id: Id) -> Id { doomed[..id].count(is_doomed => not is_doomed) }

pub fn new_ids(doomed: [Bool]) -> List<Id> {
  claim result.size == doomed.size and every id, now in result { now == new_id(doomed, id) }

  List.filled_by(doomed.size, id => new_id(doomed, id))
}

pub fn without(construction: Construction, base: Id) -> Construction {
  claim never panics

  spec gone = built_on(construction, base)
  claim result.steps.size == new_id(gone, construction.steps.size)
  claim every id, step in construction.steps {
    is_built_on(construction, id, base)
      or (new_id(gone, id) < result.steps.size and identical(result.steps[new_id(gone, id)], Step {
        ..step,
        recipe: renumbered(step.recipe, new_ids(gone)),
      }))
  }

  doomed = built_on(construction, base)
  ids = new_ids(doomed)
  var kept = Construction()
  for id, step in construction.steps {
    // The names so far are those of earlier steps, so this one's is free.
    invariant every made in kept.steps {
      any earlier in 0..id { made.name == construction.steps[earlier].name }
    }

    // Its parents have been kept, and are of the same sorts.
    invariant kept.steps.size == new_id(doomed, id)
    invariant every earlier in 0..id {
      doomed[earlier]
        or (new_id(doomed, earlier) < kept.steps.size
          and kept.sort_of(new_id(doomed, earlier)) == construction.sort_of(earlier))
    }

    if doomed[id] { continue }
    prove every parent in step.recipe.parents() {
      new_id(doomed, parent) < kept.steps.size
        and kept.sort_of(new_id(doomed, parent)) == construction.sort_of(parent)
    }

    proof keeps_right_parents(step.recipe, ids, construction, kept)
    prove step.name.is_empty() or not kept.has_name(step.name)
    _ = kept.add(Step { ..step, recipe: renumbered(step.recipe, ids) }) catch _ {
      panic("a step that's kept has all of its parents")
    }
  }

  kept
}
