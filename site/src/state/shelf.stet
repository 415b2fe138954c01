// Every sheet that has been worked on in this browser, so that opening another loses nothing.
import codec
import json { Json }
import sha256
import storage
import ../lessons/document { Document }
import ../lessons/lesson { Lesson }
import ../rules/conjecture { Conjecture }
import ../rules/construction { Step }

data Kept { document: Document, changed: Moment }
Kept is Json

live store = storage.records<Kept>("sheets")

// The newest comes first.
pub live documents =
  @store.all.values().sorted_by(kept => -kept.changed.ms()).map(kept => kept.document)

pub fn put(document: Document) {
  if document.has_own_work() {
    @store.set(key_of(document), Kept { document, changed: Clock.now() })
  }
}

pub fn remove(document: Document) { @store.remove(key_of(document)) }

// A sheet is known by what a person put in it. So one that's opened twice is kept once, and one
// that two tabs change in different ways is kept twice.
data Contents { steps: List<Step>, conjectures: List<Conjecture>, lesson: Lesson? }
Contents is Json

fn key_of(document: Document) -> Text {
  Document { sheet, lesson } = document
  contents = Contents { steps: sheet.construction.steps, conjectures: sheet.conjectures(), lesson }
  codec.hex(sha256.sha256(json.encode(contents)))
}
