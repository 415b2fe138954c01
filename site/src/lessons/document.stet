// A sheet and the lesson that it started from. This is what's saved, shared and undone.
import codec
import json { Json }
import ../rules/construction { Move }
import ../rules/names { longest_name }
import ../rules/recipe { Id, Recipe }
import ../rules/sheet { Sheet }
import ./lesson { Lesson }

// A stranger's link mustn't be able to keep the page busy with trials for minutes.
pub const most_shared_steps = 500
pub const most_shared_claims = 30

// A borrowed sheet began as someone else's work on a challenge.
pub data Document { sheet: Sheet, lesson: Lesson?, is_borrowed: Bool = false }
pub Document is Json

pub fn Document.start_from(chosen: Lesson?) -> Document {
  Document { sheet: chosen?.sheet() else Sheet(), lesson: chosen }
}

pub fn Document.remove(edit self, id: Id) {
  // A lesson ends just when one of its own steps is deleted.
  spec is_given = old @lesson is some(begun) and id < begun.sheet().construction.steps.size
  claim if is_given { @lesson is none } else { @lesson == old @lesson }

  @sheet.remove(id)
  if @is_given(id) { @lesson = none }
}

// Whether this is one of the steps that the lesson came with.
fn Document.is_given(self, id: Id) -> Bool {
  @lesson is some(begun) and id < begun.sheet().construction.steps.size
}

// A challenge's givens have to stay free, or an answer could be fitted to a special case.
pub fn Document.is_attachable(self, id: Id) -> Bool {
  @sheet.construction.steps[id].recipe is :free(_)
    and not (@lesson is some(:challenge(_)) and @is_given(id))
}

pub fn Document.attach(edit self, point: Id, to: Recipe) {
  // A lesson ends just when one of its own points is attached.
  spec is_given = old @lesson is some(begun) and point < begun.sheet().construction.steps.size
  claim if succeeds and is_given { @lesson is none } else { @lesson == old @lesson }

  @sheet.attach(point, to)
  if @is_given(point) { @lesson = none }
}

// A link or a save may name a lesson whose steps it doesn't have.
pub fn Document.end_broken_lesson(edit self) {
  if @lesson?.is_intact_on(@sheet) == false { @lesson = none }
}

// Whether anything has been done to a lesson or a blank sheet, besides dragging and shaking it.
pub fn Document.has_own_work(self) -> Bool {
  given = @lesson?.start_of(@sheet) else Sheet()
  var undragged = copy @sheet.construction
  for id, step in given.construction.steps { undragged.move(Move { id, to: step.recipe }) }
  undragged != given.construction or @sheet.conjectures() != given.conjectures()
}

pub fn Document.is_shareable(self) -> Bool {
  claim result
    == (@sheet.construction.steps.size <= 500
      and @sheet.assertions.size <= 30
      and every step in @sheet.construction.steps { step.name.char_count() <= 12 })

  @sheet.construction.steps.size <= most_shared_steps
    and @sheet.assertions.size <= most_shared_claims
    and @sheet.construction.steps.all(step => step.name.char_count() <= longest_name)
}

// The part of a link that comes after the #.
pub fn Document.to_fragment(self) -> Text { codec.base64_url(json.encode(self)) }

pub fn Document.from_fragment(fragment: Str) -> Document? {
  claim if result is some(opened) {
    opened.sheet.construction.steps.size <= 500
      and opened.sheet.assertions.size <= 30
      and every step in opened.sheet.construction.steps { step.name.char_count() <= 12 }
  }

  document = try json.try_decode<Document>(try (try codec.from_base64(fragment)).utf8())
  if document.is_shareable() { document } else { none }
}

// Decides whose the sheet in a link is. What the link itself says of that was true of its sender.
pub fn Document.received(self, is_already_own: Bool) -> Document {
  has_more_steps = @lesson is some(:challenge(challenge))
    and @sheet.construction.steps.size > challenge.givens().construction.steps.size
  Document { ..self, is_borrowed: has_more_steps and not is_already_own }
}
