// Starts choosing which side of a line a crossing is on.
import ../rules/recipe { Id }
import ../state/hand
import ../state/scene

pub view SideButton(crossing: Id) {
  <button
    type="button"
    class="small"
    disabled={not scene.figure.shapes[crossing].is_defined() or not hand.can_choose_side(crossing)}
    aria-describedby="step-{crossing}"
    on.click={hand.choose_from_panel(:side(crossing))}
  >
    "Choose its side"
  </button>
}
