// Why a position that breaks a conjecture goes on breaking it while the student works.
import ./conjecture { Conjecture, same_shapes_same_outcome }
import ./construction { Construction, Move }
import ./dependence { is_built_on }
import ./figure { Figure, same_steps_same_shape }
import ./position { places_all, posed, recipe_in }
import ./recipe { Id, Recipe }
import ./renumbering {
  are_distinct, carried_bases, carried_in_place, is_carried, is_renumbered, same_moves,
}

pub spec fn refutes(position: [Move], conjecture: Conjecture, construction: Construction) -> Bool {
  places_all(position, construction, conjecture.objects)
    and conjecture.judge(Figure.of(posed(construction, position))) == :broken
}

// Whether `later` starts with the steps of `earlier`, wherever their points have been dragged.
pub spec fn carries_on(earlier: Construction, later: Construction) -> Bool {
  earlier.steps.size <= later.steps.size and every id, step in earlier.steps {
    identical(step.recipe, later.steps[id].recipe)
      or step.recipe.can_move_to(later.steps[id].recipe)
  }
}

pub proof fn still_refutes(
  position: [Move],
  conjecture: Conjecture,
  earlier: Construction,
  later: Construction,
) {
  require conjecture.fits(earlier), carries_on(earlier, later)
  require refutes(position, conjecture, earlier)
  claim refutes(position, conjecture, later)

  prove every object in conjecture.objects {
    every base in 0..later.steps.size {
      is_built_on(earlier, object, base) == is_built_on(later, object, base)
    }
  } by {
    same_bases(earlier, later, object)
  }

  // Once both are posed, they agree on every step that the objects are built on.
  spec one = posed(earlier, position)
  spec other = posed(later, position)
  prove every object in conjecture.objects {
    identical(Figure.of(one).shapes[object], Figure.of(other).shapes[object])
  } by {
    same_bases(earlier, one, object)
    prove every base in 0..=object {
      if is_built_on(earlier, object, base) {
        identical(one.steps[base].recipe, other.steps[base].recipe)
      }
    } by {
      start_is_forgotten(position, base, earlier.steps[base].recipe, later.steps[base].recipe)
    }

    same_steps_same_shape(one, other, object)
  }

  same_shapes_same_outcome(conjecture, Figure.of(one), Figure.of(other))
}

// Neither a drag nor a new step changes what a step is built on.
proof fn same_bases(earlier: Construction, later: Construction, id: Id) {
  require carries_on(earlier, later), id < earlier.steps.size
  claim every base: Id {
    is_built_on(earlier, id, base) == is_built_on(later, id, base)
  }

  decreases id

  prove every parent in earlier.steps[id].recipe.parents() {
    every base: Id {
      is_built_on(earlier, parent, base) == is_built_on(later, parent, base)
    }
  } by {
    same_bases(earlier, later, parent)
  }
}

// A point that a position places ends up in the same spot wherever it was.
proof fn start_is_forgotten(position: [Move], id: Id, one: Recipe, other: Recipe) {
  claim if one.can_move_to(other)
      and any move in position { move.id == id and one.can_move_to(move.to) } {
    identical(recipe_in(position, id, one), recipe_in(position, id, other))
  }

  if position.size > 0 {
    start_is_forgotten(position[..position.size - 1], id, one, other)
  }
}

// Nor do new ids rescue a conjecture, so long as its objects are made as they were.
pub proof fn refutes_renumbered(
  position: [Move],
  conjecture: Conjecture,
  earlier: Construction,
  new_position: [Move],
  new_conjecture: Conjecture,
  later: Construction,
  ids: [Id],
) {
  require are_distinct(ids), is_renumbered(position, new_position, ids)
  require every object in conjecture.objects { is_carried(earlier, later, ids, object) }
  require new_conjecture.kind == conjecture.kind
  require new_conjecture.objects == conjecture.objects.map(id => ids[id])
  require refutes(position, conjecture, earlier)
  claim refutes(new_position, new_conjecture, later)

  prove every object in conjecture.objects {
    every base in 0..later.steps.size {
      if later.steps[base].recipe.is_movable() and is_built_on(later, ids[object], base) {
        any move in new_position {
          move.id == base and later.steps[base].recipe.can_move_to(move.to)
        }
      }
    }
  } by {
    carried_bases(earlier, later, ids, object, base)
  }

  prove places_all(new_position, later, new_conjecture.objects)

  spec one = posed(earlier, position)
  spec other = posed(later, new_position)
  prove every object in conjecture.objects {
    identical(Figure.of(one).shapes[object], Figure.of(other).shapes[ids[object]])
  } by {
    same_bases(earlier, one, object)
    prove every base in 0..=object {
      if is_built_on(earlier, object, base) {
        identical(
          other.steps[ids[base]].recipe,
          renumbering.renumbered(one.steps[base].recipe, ids),
        )
      }
    } by {
      same_moves(position, new_position, ids, base, earlier.steps[base].recipe)
    }

    carried_in_place(one, other, ids, object)
  }

  prove identical(
    conjecture.objects.map(id => Figure.of(one).shapes[id]),
    new_conjecture.objects.map(id => Figure.of(other).shapes[id]),
  )
}
