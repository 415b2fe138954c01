// What's on the board right now.
import ../layout/screen
import ../rules/recipe { Id }
import ./camera
import ./hand

pub live construction = hand.draft.sheet.construction
pub live figure = hand.figure
pub live on_screen = @figure.shapes.map(shape => screen.project_shape(shape, camera.placement))

pub fn is_lit(id: Id) -> Bool { hand.hovered == id or hand.draft.picks.has(id) }
