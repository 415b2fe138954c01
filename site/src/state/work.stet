// The sheet that's being worked on, its history and its trials.
import storage
import extra/undo
import ../lessons/document { Document }
import ../lessons/lesson { Lesson }
import ../rules/memory { Memory }
import ../rules/sheet { Sheet }
import ./camera
import ./hand
import ./progress
import ./review
import ./scene
import ./shelf

// Each tab keeps its own sheet through a reload, and a new tab starts from the last that changed.
live latest = storage.slot("sheet", Document.start_from(Lesson.example(:two_triangles)))
live own = storage.slot("sheet", Document.start_from(none), area: :session)

// `number` goes up when another sheet is opened, which tells that from a change to this one.
data Version { document: Document, number: Int = 0 }

var current = Version { document: @own.found else @latest.value }
var history = undo.History<Version>.new()

// Whether the last change made this sheet just like a kept one, which the next mustn't drop.
var has_twin = false

// This decides the shakes.
var seed = 0

var failures = Memory()

pub live document = @current.document
pub live sheet = @document.sheet
pub live lesson = @document.lesson
pub live reports = @sheet.reports(@seed)

pub live can_undo = @history.can_undo() or hand.is_busy
pub live can_redo = @history.can_redo()

task start {
  tidy()
  @own.set(@document)
}

// Makes `changed` the sheet, as one step that can be undone.
pub fn commit(take changed: Sheet) { commit_document(Document { ..@document, sheet: changed }) }

pub fn commit_document(take changed: Document) { record(Version { ..@current, document: changed }) }

// Puts a lesson or a blank sheet on the board. Undo brings back what it replaces.
pub fn open(chosen: Lesson?) { open_document(Document.start_from(chosen)) }

pub fn open_document(other: Document) {
  record(
    if other == @document {
      @current
    } else {
      Version { document: other, number: @current.number + 1 }
    }
  )
  camera.show_all()
  hand.choose(if @sheet.construction.steps.is_empty() { :point } else { :move })
}

// Takes a sheet out of the gallery, and out of reach of Undo, Redo, a reload and a new tab.
pub fn discard(unwanted: Document) {
  shelf.remove(unwanted)
  if shelf.is_same_sheet(@document, unwanted) {
    @history.clear()
    @failures.turn(@sheet, Sheet())
    @current = Version { document: Document.start_from(none) }
    @own.set(@document)
    open(none)
  } else {
    @history = history_within(@history, @current)
  }

  if shelf.is_same_sheet(@latest.value, unwanted) { @latest.set(@document) }
}

// The part of a history that doesn't leave the sheet which `now` is a version of.
fn history_within(whole: undo.History<Version>, now: Version) -> undo.History<Version> {
  var part = undo.History<Version>.new(), walked = copy whole, version = copy now
  var versions: List<Version> = [now]
  while walked.redo(edit version) and version.number == now.number { versions.push(version) }
  undone = versions.size - 1

  (walked, version) = (whole, now)
  while walked.undo(edit version) and version.number == now.number {
    versions.insert(0, copy version)
  }

  version = copy versions[0]
  for next in versions[1..] { part.record(replace(edit version, next)) }
  for _ in 0..undone { part.undo(edit version) }
  part
}

fn record(next: Version) {
  before = @current
  @history.change(edit @current, it => it = copy next)
  settle(before)
}

// If something is half done, that's what is undone.
pub fn step_back() {
  before = @current
  if not hand.is_busy { @history.undo(edit @current) }
  settle(before)
  camera.find_figure()
}

pub fn step_forward() {
  before = @current
  @history.redo(edit @current)
  settle(before)
  camera.find_figure()
}

pub fn draw_new_shakes() {
  @seed = Random.below(1 << 30)
  settle(@current)
}

// Keeps the failures that a drag has found on its own copy of the sheet, even if it's given up.
pub fn learn_from(dragged: Sheet) {
  before = @current
  @failures.learn(dragged)
  tidy()
  save(before)
}

// Whatever was under way refers to the sheet as it was, so every change ends it.
fn settle(take before: Version) {
  hand.let_go_of_sheet()
  review.close()
  scene.point_out(none)
  if before.number == @current.number {
    @failures.follow(before.document.sheet, @sheet)
  } else {
    @failures.turn(before.document.sheet, @sheet)
  }

  tidy()
  save(before)
}

fn save(before: Version) {
  if @current == before { return }
  @own.set(@document)
  @latest.set(@document)
  if before.number != @current.number {
    shelf.put(before.document)
  } else if not @has_twin {
    shelf.remove(before.document)
  }

  @has_twin = before.number == @current.number and shelf.has(@document)
  shelf.put(@document)
}

fn tidy() {
  @current.document.end_broken_lesson()
  @current.document.sheet.note_failed_trials(@seed)
  @failures.remind(edit @current.document.sheet)
  progress.note(@document, @reports)
}
