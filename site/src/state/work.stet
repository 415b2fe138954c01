// The sheet that's being worked on, and its history. Every change to it comes through here.
import extra/undo
import ../lessons/document { Document }
import ../lessons/lesson { Lesson }
import ../lessons/version { Change, Version, within_sheet }
import ../rules/sheet { Sheet }
import ./camera
import ./failures
import ./hand
import ./progress
import ./review
import ./saving
import ./scene
import ./shelf

var current = Version(saving.first_document())
var history = undo.History<Version>.new()

pub live document = @current.document
pub live sheet = @document.sheet
pub live lesson = @document.lesson
pub live reports = @sheet.reports(failures.seed)

pub live can_undo = @history.can_undo() or hand.is_busy
pub live can_redo = @history.can_redo()

task start {
  check_lesson_and_claims()
  saving.keep_for_reload(@document)
}

// Makes `changed` the sheet, as one step that can be undone.
pub fn commit(take changed: Sheet) { commit_document(Document { ..@document, sheet: changed }) }

pub fn commit_document(take changed: Document) { add_to_history(@current.edited_to(changed)) }

// Puts a lesson or a blank sheet on the board. Undo brings back what it replaces.
pub fn open(chosen: Lesson?) { open_document(Document.start_from(chosen)) }

pub fn open_document(other: Document) {
  add_to_history(@current.replaced_by(other))
  reset_view_and_tool()
}

// Takes a sheet out of the gallery, and out of reach of Undo, Redo, a reload and a new tab.
pub fn discard(unwanted: Document) {
  shelf.remove(unwanted)
  if shelf.have_same_contents(@document, unwanted) {
    drop_open_sheet()
  } else {
    @history = within_sheet(@history, @current)
  }

  saving.keep_from_new_tabs(unwanted, @document)
}

// Leaves a blank sheet with no history. Saving that as a change would put the old sheet back in the
// gallery, and start new tabs from the blank one.
fn drop_open_sheet() {
  dropped = replace(edit @current, Version(Document.start_from(none)))
  @history.clear()
  catch_up(:another_sheet, dropped.document)
  saving.keep_for_reload(@document)
  reset_view_and_tool()
}

// If something is half done, that's what is undone.
pub fn step_back() {
  before = @current
  if not hand.is_busy { @history.undo(edit @current) }
  catch_up_and_save(before)
  camera.find_figure()
}

pub fn step_forward() {
  before = @current
  @history.redo(edit @current)
  catch_up_and_save(before)
  camera.find_figure()
}

pub fn draw_new_shakes() {
  failures.choose_new_seed()
  catch_up_and_save(@current)
}

// Keeps the failures that a drag has found on its own copy of the sheet, even if it's given up.
pub fn learn_from(dragged: Sheet) {
  before = @current
  failures.learn(dragged)
  check_lesson_and_claims()
  saving.save(:same_sheet, before.document, @document)
}

fn add_to_history(next: Version) {
  before = @current
  @history.change(edit @current, it => it = copy next)
  catch_up_and_save(before)
}

fn catch_up_and_save(take before: Version) {
  change = @current.change_since(before)
  catch_up(change, before.document)
  saving.save(change, before.document, @document)
}

// Brings the rest of the page up to date with a change.
fn catch_up(change: Change, before: Document) {
  // Whatever was under way refers to the sheet as it was.
  hand.let_go_of_sheet()
  review.close()
  scene.point_out(none)

  failures.follow(change, before.sheet, @sheet)
  check_lesson_and_claims()
}

// What this finds is part of the present version, so it's no step to undo.
fn check_lesson_and_claims() {
  @current.document.end_broken_lesson()
  failures.note_on(edit @current.document.sheet)
  progress.note(@document, @reports)
}

fn reset_view_and_tool() {
  camera.show_all()
  hand.choose(if @sheet.construction.steps.is_empty() { :point } else { :move })
}
