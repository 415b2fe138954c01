// When steps close up or change places, whatever refers to them has to follow. Here, `ids` has each
// step's new id under its old one.
import ./construction { Move }
import ./position { Position }
import ./recipe { Id, Recipe, Side }

pub fn renumbered(recipe: Recipe, ids: [Id]) -> Recipe {
  require every parent in recipe.parents() { parent < ids.size }

  // It's made from the same objects as before.
  claim result.sort() == recipe.sort() and result.extent() == recipe.extent()
  claim result.parents() == recipe.parents().map(parent => ids[parent])

  // It's put in the same place on them, and means the same one of two crossings.
  claim match (recipe, result) {
    (:free(at), :free(now)) => identical(at, now)
    (:rider(_, along), :rider(_, now)) => identical(along, now)
    (:crossing(_, _, :away_from(_)), :crossing(_, _, now)) => now is :away_from(_)
    (:crossing(_, _, :toward(_)), :crossing(_, _, now)) => now is :toward(_)
    (:crossing(_, _, :on(side)), :crossing(_, _, now)) =>
      now is :on(kept) and kept.is_same == side.is_same
    (:crossing(_, _, branch), :crossing(_, _, now)) => branch == now
    else => recipe.sort() != :point
  }

  match recipe {
    :free(_) => recipe
    :rider(curve, along) => :rider(ids[curve], along)
    :crossing(one, other, branch) => :crossing(ids[one], ids[other], match branch {
      :first | :second => branch
      :away_from(known) => :away_from(ids[known])
      :toward(known) => :toward(ids[known])
      :on(Side { from, to, marker, is_same }) => {
        :on(Side { from: ids[from], to: ids[to], marker: ids[marker], is_same })
      }
    })
    :line(from, to) => :line(ids[from], ids[to])
    :ray(from, to) => :ray(ids[from], ids[to])
    :segment(from, to) => :segment(ids[from], ids[to])
    :circle(center, from, to) => :circle(ids[center], ids[from], ids[to])
  }
}

pub fn renumbered_position(position: [Move], ids: [Id]) -> Position {
  position.map(move => Move { id: ids[move.id], to: renumbered(move.to, ids) })
}
