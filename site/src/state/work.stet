// The sheet that's being worked on, its history and its trials.
import storage
import extra/undo
import ../lessons/document { Document }
import ../lessons/lesson { Lesson }
import ../rules/sheet { Sheet }
import ./camera
import ./hand
import ./review
import ./scene

// Each tab keeps its own sheet through a reload, and a new tab starts from the last that changed.
live latest = storage.slot("sheet", Document.start_from(Lesson.example(:two_triangles)))
live own = storage.slot("sheet", Document.start_from(none), area: :session)

pub var document = @own.found else @latest.value
var history = undo.History<Document>.new()

// This decides the shakes.
var seed = 0

pub live sheet = @document.sheet
pub live lesson = @document.lesson
pub live reports = @sheet.reports(@seed)

pub live is_challenge_met =
  @lesson is some(:challenge(challenge)) and challenge.is_met(@sheet, @reports)

pub live can_undo = @history.can_undo() or hand.is_busy
pub live can_redo = @history.can_redo()

task start {
  tidy()
  @own.set(@document)
}

// Makes `changed` the sheet, as one step that can be undone.
pub fn commit(take changed: Sheet) { record(Document { sheet: changed, lesson: @lesson }) }

// Puts a lesson or a blank sheet on the board. Undo brings back what it replaces.
pub fn open(chosen: Lesson?) { open_document(Document.start_from(chosen)) }

pub fn open_document(other: Document) {
  record(other)
  camera.show_all()
  hand.choose(if @sheet.construction.steps.is_empty() { :point } else { :move })
}

fn record(next: Document) {
  @history.change(edit @document, it => it = copy next)
  settle()
}

// If something is half done, that's what is undone.
pub fn step_back() {
  if not hand.is_busy { @history.undo(edit @document) }
  settle()
  camera.find_figure()
}

pub fn step_forward() {
  @history.redo(edit @document)
  settle()
  camera.find_figure()
}

pub fn draw_new_shakes() {
  @seed = Random.below(1 << 30)
  settle()
}

// Whatever was under way refers to the sheet as it was, so every change ends it.
fn settle() {
  hand.cancel()
  if hand.tool is :answer(_) { hand.put_away() }
  review.close()
  scene.point_out(none)
  tidy()
  @own.set(@document)
  @latest.set(@document)
}

fn tidy() {
  @document.end_broken_lesson()
  @document.sheet.note_failed_trials(@seed)
}
