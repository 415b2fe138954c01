// What's on the board right now.
import ../layout/screen
import ../rules/figure { Figure }
import ./camera
import ./work

pub live construction = work.sheet.construction
pub live figure = Figure.of(@construction)
pub live on_screen = @figure.shapes.map(shape => screen.project_shape(shape, camera.placement))
