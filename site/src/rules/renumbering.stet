// When steps close up or change places, whatever refers to them has to follow. Here, `ids` has each
// step's new id under its old one.
import ./construction { Construction, Move, has_right_parents }
import ./dependence { is_built_on }
import ./figure { Figure, Shape }
import ./position { Position, recipe_in }
import ./recipe { Id, Recipe, Side }

pub fn renumbered(recipe: Recipe, ids: [Id]) -> Recipe {
  require every parent in recipe.parents() { parent < ids.size }

  // It's made from the same objects as before.
  claim result.sort() == recipe.sort() and result.extent() == recipe.extent()
  claim result.parents() == recipe.parents().map(parent => ids[parent])

  // It's put in the same place on them, and means the same one of two crossings.
  claim match (recipe, result) {
    (:free(at), :free(now)) => identical(at, now)
    (:rider(_, along), :rider(_, now)) => identical(along, now)
    (:crossing(_, _, :away_from(_)), :crossing(_, _, now)) => now is :away_from(_)
    (:crossing(_, _, :toward(_)), :crossing(_, _, now)) => now is :toward(_)
    (:crossing(_, _, :on(side)), :crossing(_, _, now)) =>
      now is :on(kept) and kept.is_same == side.is_same
    (:crossing(_, _, branch), :crossing(_, _, now)) => branch == now
    else => recipe.sort() != :point
  }

  match recipe {
    :free(_) => recipe
    :rider(curve, along) => :rider(ids[curve], along)
    :crossing(one, other, branch) => :crossing(ids[one], ids[other], match branch {
      :first | :second => branch
      :away_from(known) => :away_from(ids[known])
      :toward(known) => :toward(ids[known])
      :on(Side { from, to, marker, is_same }) => {
        :on(Side { from: ids[from], to: ids[to], marker: ids[marker], is_same })
      }
    })
    :line(from, to) => :line(ids[from], ids[to])
    :ray(from, to) => :ray(ids[from], ids[to])
    :segment(from, to) => :segment(ids[from], ids[to])
    :circle(center, from, to) => :circle(ids[center], ids[from], ids[to])
  }
}

pub fn renumbered_position(position: [Move], ids: [Id]) -> Position {
  claim is_renumbered(position, result, ids)

  position.map(move => Move { id: ids[move.id], to: renumbered(move.to, ids) })
}

pub spec fn is_renumbered(position: [Move], now: [Move], ids: [Id]) -> Bool {
  now.size == position.size and every i, move in position {
    move.id < ids.size
      and (every parent in move.to.parents() { parent < ids.size })
      and identical(now[i], Move { id: ids[move.id], to: renumbered(move.to, ids) })
  }
}

// Whether `later` has this step, and all that it's built on, made in the same way under new ids.
pub spec fn is_carried(earlier: Construction, later: Construction, ids: [Id], id: Id) -> Bool {
  id < ids.size and ids.size == earlier.steps.size and every base in 0..=id {
    if is_built_on(earlier, id, base) {
      ids[base] < later.steps.size
        and identical(later.steps[ids[base]].recipe, renumbered(earlier.steps[base].recipe, ids))
    }
  }
}

// Two undefined shapes may give different ids for their cause.
pub spec fn is_same_place(one: Shape, other: Shape) -> Bool {
  identical(one, other) or (not one.is_defined() and not other.is_defined())
}

// New ids move nothing.
pub proof fn carried_in_place(earlier: Construction, later: Construction, ids: [Id], id: Id) {
  require is_carried(earlier, later, ids, id)
  claim is_same_place(Figure.of(earlier).shapes[id], Figure.of(later).shapes[ids[id]])
  decreases id

  prove identical(later.steps[ids[id]].recipe, renumbered(earlier.steps[id].recipe, ids))
  prove every parent in earlier.steps[id].recipe.parents() {
    is_same_place(Figure.of(earlier).shapes[parent], Figure.of(later).shapes[ids[parent]])
  } by {
    carried_in_place(earlier, later, ids, parent)
  }
}

pub spec fn are_distinct(ids: [Id]) -> Bool {
  every one in 0..ids.size {
    every other in 0..ids.size { one == other or ids[one] != ids[other] }
  }
}

// A step that's carried over is built on nothing new.
pub proof fn carried_bases(
  earlier: Construction,
  later: Construction,
  ids: [Id],
  id: Id,
  base: Id,
) {
  require is_carried(earlier, later, ids, id)
  claim if is_built_on(later, ids[id], base) {
    any was in 0..=id { ids[was] == base and is_built_on(earlier, id, was) }
  }

  decreases id

  prove every parent in earlier.steps[id].recipe.parents() {
    if is_built_on(later, ids[parent], base) {
      any was in 0..=id { ids[was] == base and is_built_on(earlier, id, was) }
    }
  } by {
    carried_bases(earlier, later, ids, parent, base)
  }
}

// A renumbered position puts each point where it did.
pub proof fn same_moves(position: [Move], now: [Move], ids: [Id], id: Id, drawn: Recipe) {
  require is_renumbered(position, now, ids), are_distinct(ids), id < ids.size
  require every parent in drawn.parents() { parent < ids.size }
  claim identical(
    recipe_in(now, ids[id], renumbered(drawn, ids)),
    renumbered(recipe_in(position, id, drawn), ids),
  )

  if position.size > 0 {
    same_moves(position[..position.size - 1], now[..now.size - 1], ids, id, drawn)
  }
}

pub proof fn keeps_right_parents(
  recipe: Recipe,
  ids: [Id],
  before: Construction,
  after: Construction,
) {
  require has_right_parents(recipe, before.steps), ids.size == before.steps.size
  require every parent in recipe.parents() {
    ids[parent] < after.steps.size and after.sort_of(ids[parent]) == before.sort_of(parent)
  }

  claim has_right_parents(renumbered(recipe, ids), after.steps)
}
