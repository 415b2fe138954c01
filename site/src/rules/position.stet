// A position says where some of a construction's movable points are, and a shake makes a new one.
import random
import ./construction { Construction, Move, Step }
import ./dependence { built_on, is_built_on }
import ./geometry { Extent, Point, full_turn }
import ./recipe { Id, Recipe }

pub type Position = List<Move>

// The position that moves no point.
pub const as_drawn: Position = []

// Where a position puts step `id`. Its last move counts, and with none it stays as it's drawn.
pub spec fn recipe_in(position: [Move], id: Id, drawn: Recipe) -> Recipe {
  claim identical(result, drawn) or drawn.can_move_to(result)

  move = position.last() else return drawn
  if move.id == id and drawn.can_move_to(move.to) { return move.to }
  recipe_in(position[..position.size - 1], id, drawn)
}

// The same construction, with its points in another position.
pub fn posed(construction: Construction, position: [Move]) -> Construction {
  claim result.steps.size == construction.steps.size
  claim every id, step in construction.steps {
    identical(result.steps[id], Step { ..step, recipe: recipe_in(position, id, step.recipe) })
  }

  var moved = construction
  for move in position { moved.move(move) }
  moved
}

// Whether a position says where to put every movable point that any of these objects is built on.
pub spec fn places_all(position: [Move], construction: Construction, objects: [Id]) -> Bool {
  every id, step in construction.steps {
    if step.recipe.is_movable()
        and any object in objects { is_built_on(construction, object, id) } {
      any move in position { move.id == id and step.recipe.can_move_to(move.to) }
    }
  }
}

// The present position of every movable point that any of these objects is built on.
pub fn position_behind(construction: Construction, objects: [Id]) -> Position {
  claim places_all(result, construction, objects)
  claim identical(posed(construction, result), construction)
  claim every move in result {
    move.id < construction.steps.size and identical(move.to, construction.steps[move.id].recipe)
  }

  var position = List<Move>()
  for id, step in construction.steps {
    if not step.recipe.is_movable() { continue }
    is_built = built_on(construction, id)
    if objects.any(object => is_built[object]) { position.push(Move { id, to: step.recipe }) }
  }

  position
}

// At a strength of 1, a free point may move by the whole width of the figure.
pub fn shaken(
  construction: Construction,
  position: [Move],
  strength: F64,
  edit rng: random.Rng,
) -> Position {
  claim result.size == position.size
  claim every i, move in position {
    result[i].id == move.id and move.to.can_move_to(result[i].to) == move.to.is_movable()
  }

  reach = strength * width_of(position)
  position.map(move => {
    swing = 2.0 * rng.float() - 1.0
    to: Recipe = match move.to {
      :free(at) => :free(at.plus(Point.at_angle(rng.float() * full_turn).times(swing * reach)))
      :rider(curve, along) => {
        stride = if construction.sort_of(curve) == :circle {
          full_turn / 2.0
        } else {
          max(along.abs(), 1.0)
        }

        extent = construction.steps[curve].recipe.extent()
        :rider(curve, turned_back(along + swing * strength * stride, extent))
      }
      else => move.to
    }

    Move { id: move.id, to }
  })
}

// A shake bounces off an end. If it stopped there, many trials would be the same one.
fn turned_back(along: F64, extent: Extent) -> F64 {
  match extent {
    :line => along
    :ray => along.abs()
    :segment => 1.0 - (along.floor_mod(2.0) - 1.0).abs()
  }
}

// How far the free points spread from the first of them. It's at least 1, so that points which
// were piled up are shaken apart.
fn width_of(position: [Move]) -> F64 {
  points = position.filter_map(move => if move.to is :free(at) { some(at) } else { none })
  var width = 1.0
  for point in points { width = max(width, point.distance_to(points[0])) }
  width
}

// A position that's this share of the way from the construction's own to `goal`.
pub fn partway(construction: Construction, goal: [Move], share: F64) -> Position {
  goal.map(move => match (construction.steps[move.id].recipe, move.to) {
    (:free(from), :free(to)) => Move { id: move.id, to: :free(from.toward(to, share)) }
    (:rider(curve, from), :rider(_, to)) => Move {
      id: move.id,
      to: :rider(curve, from + (to - from) * share),
    }
    else => move
  })
}
