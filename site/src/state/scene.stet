// What's on the board right now.
import ../layout/screen
import ./camera
import ./hand

pub live construction = hand.sheet.construction
pub live figure = hand.figure
pub live on_screen = @figure.shapes.map(shape => screen.project_shape(shape, camera.placement))
