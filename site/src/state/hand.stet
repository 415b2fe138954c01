// What the person is in the middle of doing to the figure. Spots are on the screen.
import ../rules/aim { Aim }
import ../rules/construction { Move }
import ../rules/figure { Figure }
import ../rules/geometry { Point }
import ../rules/recipe { Id, Recipe }
import ../rules/sheet { Sheet }
import ./camera
import ./work

// A point is held by the spot where it was pressed, so that it doesn't jump to the pointer.
pub type Grip = nothing | paper | point(id: Id, offset: Point)

// Where the person is pointing, and within how many pixels.
pub data Cursor { at: Point, reach: F64 }

pub var grip = Grip.nothing
pub var cursor: Cursor? = none

// Unfinished work is done on a copy of the sheet, so giving up leaves nothing behind.
var draft: Sheet? = none

pub live is_busy = @draft is not none
pub live sheet = @draft else work.sheet
pub live figure = Figure.of(@sheet.construction)

// The point that's held, or that a press would pick up.
pub live hovered: Id? = match (@grip, @cursor) {
  (:point(id, _), _) => id
  (_, some(cursor)) => aim(cursor).movable_point()
  else => none
}

fn aim(cursor: Cursor) -> Aim {
  Aim {
    construction: @sheet.construction,
    figure: @figure,
    spot: camera.point_under(cursor.at),
    reach: cursor.reach / camera.placement.scale,
  }
}

pub fn point_at(cursor: Cursor?) { @cursor = cursor }

pub fn cancel() {
  @draft = none
  @grip = :nothing
}

pub fn press(cursor: Cursor) {
  @grip = :paper
  if aim(cursor).movable_point() is some(id) and @figure.point(id) is some(point) {
    @grip = :point(id, point.minus(camera.point_under(cursor.at)))
  }
}

// A second finger turns whatever the first was doing into a pinch.
pub fn hold_paper() {
  if @grip is :point(_, _) { cancel() }
  @grip = :paper
}

pub fn drag(cursor: Cursor) {
  :point(id, offset) = @grip else return
  spot = camera.point_under(cursor.at).plus(offset)
  to: Recipe = match @sheet.construction.steps[id].recipe {
    :rider(curve, _) => :rider(curve, (@figure.curve(curve) else return).along_to(spot))
    else => :free(spot)
  }

  var moved = @sheet
  moved.move(Move { id, to })
  moved.note_failures_here()
  @draft = moved
}

pub fn release() {
  if @draft is some(moved) { work.commit(moved) }
  @grip = :nothing
}
