// Which part of the plane the board shows.
import extra/gestures { Motion, Placement }
import ../layout/screen
import ../rules/figure { Figure }
import ../rules/geometry { Point }
import ./work

pub var board = Point(1.0, 1.0)
pub var placement = Placement { scale: screen.usual_scale }

// However small the figure is, the view has this many units each way, to leave room to build in.
const least_units_shown = 7.0

pub fn show_all() {
  room = screen.clear_area(@board)
  shapes = Figure.of(work.sheet.construction).shapes
  @placement = screen.fit(shapes, room, min(room.x, room.y) / least_units_shown)
}

// Shows everything, but only if none of the figure's points is in view.
pub fn find_figure() {
  points = Figure.of(work.sheet.construction).shapes.filter_map(shape => shape.as_point())
  if not points.any(point => screen.is_in_view(point, @placement, @board))
      and not points.is_empty() {
    show_all()
  }
}

// A change of height alone, as when a phone's keyboard opens, leaves the view as it is.
pub fn resize(size: Point) {
  is_new_width = size.x != @board.x
  @board = size
  if is_new_width { show_all() }
}

pub fn point_under(spot: Point) -> Point {
  (x, y) = @placement.point_under(spot.x, spot.y)
  Point(x, y)
}

// A motion is measured from the board's corner.
pub fn follow(motion: Motion) {
  centered = Motion { ..motion, x: motion.x - @board.x / 2.0, y: motion.y - @board.y / 2.0 }
  @placement.follow(centered, min_scale: screen.least_scale, max_scale: screen.most_scale)
}

pub fn zoom(factor: F64) {
  follow(Motion { x: @board.x / 2.0, y: @board.y / 2.0, scale: factor })
}

pub fn place(placement: Placement) { @placement = placement }
