// Gives a crossing the side that it's drawn on.
import ./construction { Construction }
import ./figure { Figure }
import ./recipe { Id, Side }

// The construction with this crossing on its present side of the line through `from` and `to`. It's
// none if the crossing would vanish, or if these aren't points that come before it.
pub fn with_side(
  construction: Construction,
  id: Id,
  from: Id,
  to: Id,
  marker: Id,
) -> Construction? {
  if id >= construction.steps.size { return none }
  drawn = try Figure.of(construction).point(id)
  for is_same in [true, false] {
    var chosen = copy construction
    chosen.set_side(id, Side { from, to, marker, is_same }) catch _ { return none }
    if Figure.of(chosen).point(id) == drawn { return chosen }
  }

  none
}
