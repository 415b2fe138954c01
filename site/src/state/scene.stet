// What's on the board right now.
import ../layout/screen
import ../rules/figure { Figure }
import ../rules/recipe { Id }
import ./camera
import ./hand
import ./review

pub live construction = if review.current is none {
  hand.draft.sheet.construction
} else {
  review.construction
}

pub live figure = Figure.of(@construction)
pub live on_screen = @figure.shapes.map(shape => screen.project_shape(shape, camera.placement))

// The step whose row in the list is under the pointer.
var pointed_out: Id? = none

pub fn point_out(id: Id?) { @pointed_out = id }

pub fn is_lit(id: Id) -> Bool {
  @pointed_out == id or hand.hovered == id or hand.draft.picks.has(id)
}
