// Lets the keyboard do whatever a pointer can: the arrows move a crosshair, and Enter presses.
import extra/gestures { Motion }
import ../rules/geometry { Point }
import ./camera
import ./hand { Cursor }
import ./review

// A stride is shorter than the reach, so nothing can fall between two of the crosshair's stops.
const stride = 10.0
const long_stride = 50.0
const reach = 13.0

// This is none until a key is used on the board.
var aimed: Point? = none

// The board may have shrunk since the crosshair last moved.
pub live spot = @aimed.map(at => Point(within(at.x, camera.board.x), within(at.y, camera.board.y)))

fn within(offset: F64, room: F64) -> F64 {
  limit = max(room / 2.0 - 1.0, 0.0)
  offset.clamp(-limit, limit)
}

table direction(key: Str) -> Point? {
  "ArrowLeft"  => Point(-1.0, 0.0)
  "ArrowRight" => Point(1.0, 0.0)
  "ArrowUp"    => Point(0.0, -1.0)
  "ArrowDown"  => Point(0.0, 1.0)
  else         => none
}

pub fn press(event: KeyEvent) {
  if event.ctrl or event.meta or event.alt { return }
  if direction(event.key) is some(way) {
    move_by(way.times(if event.shift { long_stride } else { stride }))
  } else if event.key is "Enter" | " " and not event.repeat and review.current is none {
    click()
  } else {
    return
  }

  event.prevent_default()
}

// A point that the crosshair was carrying goes back to where it was.
pub fn put_away() {
  if @spot is not none and hand.grip is :point(_, _) { hand.cancel() }
  @aimed = none
}

fn cursor() -> Cursor { Cursor { at: @spot else Point(0.0, 0.0), reach } }

// At the board's edge, the paper moves instead.
fn move_by(way: Point) {
  to = cursor().at.plus(way)
  if to.x.abs() < camera.board.x / 2.0 and to.y.abs() < camera.board.y / 2.0 {
    @aimed = to
  } else {
    camera.follow(Motion { x: 0.0, y: 0.0, dx: -way.x, dy: -way.y })
  }

  hand.point_at(cursor())
  hand.drag(cursor())
}

// A point that's picked up is carried until the next click.
fn click() {
  @aimed = cursor().at
  if hand.grip is :point(_, _) { return hand.release(cursor()) }
  hand.press(cursor())
  if hand.grip is not :point(_, _) { hand.release(cursor()) }
}
