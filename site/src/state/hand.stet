// What the person is in the middle of doing to the figure.
import ../rules/aim { Aim }
import ../rules/construction { Move }
import ../rules/figure { Figure, Shape }
import ../rules/geometry { Point }
import ../rules/position { as_drawn }
import ../rules/recipe { Id, Recipe }
import ../rules/tools { Draft, Tool }
import ../words/prompts
import ./camera
import ./edits
import ./progress { submit_answer }
import ./review
import ./work

// A point is held by the spot where it was pressed, so that it doesn't jump to the pointer. A
// stroke is a drag with a tool, which picks at both of its ends.
pub type Grip =
  | nothing
  | paper
  | point(id: Id, offset: Point)
  | stroke(start: Cursor, has_picked: Bool)

// Where on the screen the person is pointing, and within how many pixels.
pub data Cursor { at: Point, reach: F64 }

pub var tool = Tool.move
pub var grip = Grip.nothing
pub var cursor: Cursor? = none

// Why the last press did nothing.
pub var notice: Text? = none

// Unfinished work is done on a copy of the sheet, so giving up leaves nothing behind.
var unfinished: Draft? = none

pub live is_busy = @unfinished is not none
pub live draft = @unfinished else Draft { tool: @tool, sheet: work.sheet }
live figure = Figure.of(@draft.sheet.construction)

// The object that's held, or that a press would pick.
pub live hovered: Id? = match (@grip, @cursor) {
  (:point(id, _), _) => id
  (_, none) => none
  _ if review.current is not none => none
  (_, some(cursor)) if @tool == :move => aim(cursor).movable_point()
  (_, some(cursor)) => if @draft.target(aim(cursor)) is some(:existing(id)) { id } else { none }
}

// What a press would add to the figure.
pub live preview: List<Shape> = if @grip is :nothing | :stroke(_, _) and @cursor is some(cursor) {
  @draft.preview(aim(cursor))
} else {
  []
}

fn aim(cursor: Cursor) -> Aim {
  Aim {
    construction: @draft.sheet.construction,
    figure: @figure,
    spot: camera.point_under(cursor.at),
    reach: cursor.reach / camera.placement.scale,
  }
}

pub fn point_at(cursor: Cursor?) { @cursor = cursor }

pub fn cancel() { (@unfinished, @grip, @notice) = (none, :nothing, none) }

pub fn put_away() {
  cancel()
  @tool = :move
}

// Drops whatever refers to the sheet as it was before a change.
pub fn let_go_of_sheet() {
  if @tool.is_tied_to_sheet() { put_away() } else { cancel() }
}

pub fn choose(tool: Tool) {
  cancel()
  review.close()
  @tool = tool
}

// A crossing can be given a side only while it's there in the student's own figure.
pub fn can_choose_side(id: Id) -> Bool { @figure.shapes[id].is_defined() }

// The board gets the focus, so that the keyboard can go straight on to pick.
pub fn choose_from_panel(tool: Tool) {
  choose(tool)
  Window.focus("paper")
}

// Drops a half-drawn object. If there's none, it puts the tool away.
pub fn give_up() {
  choose(if @is_busy and not @tool.is_used_once() { @tool } else { :move })
}

pub fn press(cursor: Cursor) {
  @notice = none
  aimed = aim(cursor)
  can_grab = @tool == :move or (@tool == :point and aimed.any_point() is :existing(_))
  if can_grab and aimed.movable_point() is some(id) and @figure.point(id) is some(point) {
    @grip = :point(id, point.minus(aimed.spot))
  } else if @tool != :move {
    @grip = :stroke(cursor, false)
  } else if aimed.object(:point) is some(id) {
    @notice = "{aimed.construction.steps[id].name} is a crossing, so it follows its curves."
  } else {
    @grip = :paper
  }
}

// A second finger turns whatever the first was doing into a pinch.
pub fn hold_paper() {
  if @grip is :point(_, _) | :stroke(_, true) { cancel() }
  @grip = :paper
}

pub fn drag(cursor: Cursor) {
  match @grip {
    :point(id, offset) => move_point(id, camera.point_under(cursor.at).plus(offset))
    :stroke(start, false)
        if @draft.picks_left() > 1 and start.at.distance_to(cursor.at) > 2.0 * start.reach => {
      @grip = if pick(start) { :stroke(start, true) } else { :nothing }
    }
    else => {}
  }
}

pub fn release(cursor: Cursor) {
  match replace(edit @grip, :nothing) {
    :point(_, _) => work.commit(@draft.sheet)
    :stroke(_, _) => _ = pick(cursor)
    else => {}
  }
}

fn move_point(id: Id, spot: Point) {
  to: Recipe = match @draft.sheet.construction.steps[id].recipe {
    :rider(curve, _) => :rider(curve, (@figure.curve(curve) else return).along_to(spot))
    else => :free(spot)
  }

  var moved = @draft
  moved.sheet.move(Move { id, to })
  moved.sheet.note_failures_at(as_drawn)
  if moved.sheet.assertions != @draft.sheet.assertions { work.learn_from(moved.sheet) }
  @unfinished = moved
}

// Returns false if the pick was a slip.
fn pick(cursor: Cursor) -> Bool {
  var next = @draft
  reached = next.pick(aim(cursor)) catch slip {
    @notice = prompts.explain(slip)
    return false
  }

  match reached {
    :unfinished => @unfinished = next
    :drew | :chose_side => work.commit(next.sheet)
    :asserted(index) => {
      work.commit(next.sheet)
      review.shake(index)
    }
    :answered(id) => {
      work.commit(next.sheet)
      submit_answer(id)
    }
    :to_attach(point, to) => edits.attach(point, to)
    :refused(slip) => (@unfinished, @notice) = (none, prompts.explain(slip))
  }

  true
}
