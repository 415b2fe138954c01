// Gives a crossing the side that it's drawn on.
import ./construction { Construction, Step }
import ./figure { Figure, same_crossing, same_start }
import ./recipe { Id, Side }

// The construction with this crossing on its present side of the line through `from` and `to`. It's
// none if the crossing would vanish, or if these aren't points that come before it.
pub fn with_side(
  construction: Construction,
  id: Id,
  from: Id,
  to: Id,
  marker: Id,
) -> Construction? {
  // Nothing moves.
  claim if result is some(made) {
    identical(Figure.of(made).shapes, Figure.of(construction).shapes)
  }

  // The crossing has that side in place of any earlier choice, and no other step changes.
  claim if result is some(made) {
    made.steps.size == construction.steps.size and every i, step in construction.steps {
      if i == id {
        step.recipe is :crossing(a, b, _) and any is_same: Bool {
          identical(made.steps[i], Step {
            ..step,
            recipe: :crossing(a, b, :on(Side { from, to, marker, is_same })),
          })
        }
      } else {
        identical(made.steps[i], step)
      }
    }
  }

  if id >= construction.steps.size { return none }
  drawn = try Figure.of(construction).point(id)
  for is_same in [true, false] {
    var chosen = copy construction
    chosen.set_side(id, Side { from, to, marker, is_same }) catch _ { return none }
    if Figure.of(chosen).point(id) == drawn {
      proof same_start(construction, chosen, id)
      proof same_crossing(construction, chosen, id)
      proof same_start(construction, chosen, chosen.steps.size)
      return chosen
    }
  }

  none
}
