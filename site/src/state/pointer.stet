// Turns the board's pointer events into presses, drags and pinches.
import extra/gestures { Motion }
import ../rules/geometry { Point }
import ./camera
import ./crosshair
import ./hand { Cursor }
import ./review

const mouse_reach = 13.0
const finger_reach = 22.0

var pointers = gestures.Pointers.new()

fn cursor_of(event: PointerEvent) -> Cursor {
  Cursor {
    at: Point(event.x - event.width / 2.0, event.y - event.height / 2.0),
    reach: if event.touch { finger_reach } else { mouse_reach },
  }
}

pub fn press(event: PointerEvent) {
  if event.button != 0 { return }
  crosshair.put_away()
  @pointers.press(event)
  hand.point_at(cursor_of(event))

  // A trial's position can be looked at, but not drawn on.
  if @pointers.count() == 1 and review.current is none {
    hand.press(cursor_of(event))
  } else {
    hand.hold_paper()
  }
}

pub fn move(event: PointerEvent) {
  hand.point_at(cursor_of(event))
  motion = @pointers.move(event) else return
  if hand.grip == :paper { camera.follow(motion) } else { hand.drag(cursor_of(event)) }
}

pub fn lift(event: PointerEvent) {
  @pointers.lift(event)
  if @pointers.count() == 0 { hand.release(cursor_of(event)) }
}

pub fn cancel(event: PointerEvent) {
  @pointers.cancel(event)
  hand.cancel()
}

pub fn wheel(event: PointerEvent) {
  event.prevent_default()
  camera.follow(gestures.wheel(event))
}
