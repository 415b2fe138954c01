// Which part of the plane the board shows.
import extra/gestures { Placement }
import ../layout/screen
import ../rules/figure { Figure }
import ../rules/geometry { Point }
import ./work

pub var board = Point(1.0, 1.0)
pub var placement = Placement { scale: screen.usual_scale }

pub fn show_all() {
  @placement = screen.fit(Figure.of(work.sheet.construction).shapes, @board)
}

// A change of height alone, as when a phone's keyboard opens, leaves the view as it is.
pub fn resize(size: Point) {
  is_new_width = size.x != @board.x
  @board = size
  if is_new_width { show_all() }
}
