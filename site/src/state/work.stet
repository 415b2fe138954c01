// The sheet that's being worked on, and its history.
import extra/undo
import ../lessons/examples
import ../rules/sheet { Sheet }
import ./camera
import ./hand
import ./review

pub var sheet = examples.Example.two_triangles.build()
var history = undo.History<Sheet>.new()

// This decides the shakes.
var seed = 0

pub live reports = @sheet.reports(@seed)
pub live can_undo = @history.can_undo() or hand.is_busy
pub live can_redo = @history.can_redo()

task start { settle() }

// Makes `changed` the sheet, as one step that can be undone.
pub fn commit(take changed: Sheet) {
  @history.change(edit @sheet, it => it = copy changed)
  settle()
}

// Puts another sheet on the board. Undo brings back the one that it replaces.
pub fn open(take other: Sheet) {
  commit(other)
  camera.show_all()
  hand.choose(if @sheet.construction.steps.is_empty() { :point } else { :move })
}

// If something is half done, that's what is undone.
pub fn step_back() {
  if not hand.is_busy { @history.undo(edit @sheet) }
  settle()
}

pub fn step_forward() {
  @history.redo(edit @sheet)
  settle()
}

pub fn draw_new_shakes() {
  @seed = Random.below(1 << 30)
  settle()
}

// Whatever was under way refers to the sheet as it was, so every change ends it.
fn settle() {
  hand.cancel()
  review.close()
  @sheet.note_failed_trials(@seed)
}
