// The sheet that's being worked on, its history and its trials.
import extra/undo
import ../lessons/lesson { Lesson }
import ../rules/sheet { Sheet }
import ./camera
import ./hand
import ./review

data Document { sheet: Sheet, lesson: Lesson? }

var document = start_from(Lesson.example(:two_triangles))
var history = undo.History<Document>.new()

// This decides the shakes.
var seed = 0

pub live sheet = @document.sheet
pub live lesson = @document.lesson
pub live reports = @sheet.reports(@seed)

pub live is_challenge_met =
  @lesson is some(:challenge(challenge)) and challenge.is_met(@sheet, @reports)

pub live can_undo = @history.can_undo() or hand.is_busy
pub live can_redo = @history.can_redo()

task start { settle() }

fn start_from(chosen: Lesson?) -> Document {
  Document { sheet: chosen?.sheet() else Sheet(), lesson: chosen }
}

// Makes `changed` the sheet, as one step that can be undone.
pub fn commit(take changed: Sheet) {
  is_intact = @lesson?.is_intact_on(changed) else false
  record(Document { sheet: changed, lesson: if is_intact { @lesson } else { none } })
}

// Puts a lesson or a blank sheet on the board. Undo brings back what it replaces.
pub fn open(chosen: Lesson?) {
  record(start_from(chosen))
  camera.show_all()
  hand.choose(if @sheet.construction.steps.is_empty() { :point } else { :move })
}

fn record(next: Document) {
  @history.change(edit @document, it => it = copy next)
  settle()
}

// If something is half done, that's what is undone.
pub fn step_back() {
  if not hand.is_busy { @history.undo(edit @document) }
  settle()
  camera.find_figure()
}

pub fn step_forward() {
  @history.redo(edit @document)
  settle()
  camera.find_figure()
}

pub fn draw_new_shakes() {
  @seed = Random.below(1 << 30)
  settle()
}

// Whatever was under way refers to the sheet as it was, so every change ends it.
fn settle() {
  hand.cancel()
  if hand.tool is :answer(_) { hand.put_away() }
  review.close()
  @document.sheet.note_failed_trials(@seed)
}
