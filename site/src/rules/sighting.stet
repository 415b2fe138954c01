// Where a claim's points were when it failed, by their names. memory.stet says what that's for.
import ./construction { Construction, Move }
import ./dependence { bases_of }
import ./figure { Figure, Shape, shape_of }
import ./geometry { Point }
import ./position { Position }
import ./recipe { Id, Recipe }

// Only a rider has an `along`.
data Place { at: Point, along: F64? }

pub type Sighting { places: Map<Text, Place> }

// Notes every point that these objects are built on, since a crossing may later be set free.
pub fn Sighting.of(failing: Construction, objects: [Id]) -> Sighting {
  figure = Figure.of(failing)
  var places = Map<Text, Place>()
  for id in bases_of(failing, objects) {
    step = failing.steps[id]
    along: F64? = if step.recipe is :rider(_, slid) { slid } else { none }
    places[step.name] = Place { at: figure.point(id) else continue, along }
  }

  Sighting { places }
}

pub fn Sighting.swap_names(edit self, one: Str, other: Str) {
  (first, second) = (@places.swap_remove(one), @places.swap_remove(other))
  if first is some(place) { @places[other] = place }
  if second is some(place) { @places[one] = place }
}

// Puts each free point where it was, and each rider as far along its curve. A point that has been
// attached since stays as it's drawn.
pub fn Sighting.slid_back(self, construction: Construction) -> Position {
  var position = List<Move>()
  for id, step in construction.steps {
    match (step.recipe, @places.get(step.name)) {
      (:free(_), some(place)) => position.push(Move { id, to: :free(place.at) })
      (:rider(curve, _), some(Place { along: some(along), .. })) => {
        position.push(Move { id, to: :rider(curve, along) })
      }
      else => {}
    }
  }

  position
}

// Drags each point in turn as near as it can go to where it was, whatever it now slides on.
pub fn Sighting.dragged_back(self, construction: Construction) -> Position {
  var position = List<Move>(), shapes = List<Shape>()
  for id, step in construction.steps {
    to: Recipe = match (step.recipe, @places.get(step.name)) {
      (:free(_), some(place)) => :free(place.at)
      (:rider(curve, _), some(place)) if shapes[curve] is :curve(track) => {
        :rider(curve, track.along_to(place.at))
      }
      else => step.recipe
    }

    if to.is_movable() { position.push(Move { id, to }) }
    shapes.push(shape_of(id, to, shapes))
  }

  position
}
