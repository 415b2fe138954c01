// Each tab keeps its own sheet through a reload, and a new tab starts from the last that changed.
import storage
import ../lessons/document { Document }
import ../lessons/lesson { Lesson }
import ../lessons/version { Change }
import ./shelf

live latest = storage.slot("sheet", Document.start_from(Lesson.example(:two_triangles)))
live own = storage.slot("sheet", Document.start_from(none), area: :session)

pub fn first_document() -> Document { @own.found else @latest.value }

pub fn keep_for_reload(document: Document) { @own.set(document) }

// Saves the open sheet for this tab, for new tabs and in the gallery, if it has changed.
pub fn save(change: Change, before: Document, after: Document) {
  if change == :same_sheet and after == before { return }
  @own.set(after)
  @latest.set(after)
  shelf.follow(change, before, after)
}

// If a new tab would start from the unwanted sheet, it now starts from the open one.
pub fn keep_from_new_tabs(unwanted: Document, open: Document) {
  if shelf.have_same_contents(@latest.value, unwanted) { @latest.set(open) }
}
