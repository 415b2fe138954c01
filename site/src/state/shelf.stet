// Every sheet that has been worked on in this browser, so that opening another loses nothing.
import codec
import json { Json }
import sha256
import storage
import ../lessons/document { Document }
import ../lessons/lesson { Lesson }
import ../lessons/version { Change }
import ../rules/conjecture { Conjecture }
import ../rules/construction { Step }

data Kept { document: Document, changed: Moment }
Kept is Json

live store = storage.records<Kept>("sheets")
pub live is_loading = @store.is_loading and not @store.is_unavailable

// The keys that sheets had when links to them were copied here. They may have changed since.
data Linked { keys: List<Text> = [] }
Linked is Json

live linked = storage.slot("linked", Linked {})

// The newest comes first.
pub live documents =
  @store.all.values().sorted_by(kept => -kept.changed.ms()).map(kept => kept.document)

// Whether the last edit made the open sheet just like one that was kept already. They then share
// one place, which the next edit mustn't empty.
var shares_its_place = false

// Keeps up with the open sheet. A sheet that's left stays, and one that's edited is kept just as
// it now is.
pub fn follow(change: Change, before: Document, after: Document) {
  match change {
    :another_sheet => {
      put(before)
      @shares_its_place = false
    }
    :same_sheet => {
      if not @shares_its_place { remove(before) }
      @shares_its_place = @store.all.has(key_of(after))
    }
  }

  put(after)
}

fn put(document: Document) {
  if document.has_own_work() {
    @store.set(key_of(document), Kept { document, changed: Clock.now() })
  }
}

pub fn remove(document: Document) { @store.remove(key_of(document)) }

pub fn note_link(document: Document) {
  key = key_of(document)
  @linked.change(it => if not it.keys.has(key) { it.keys.push(key) })
}

// Whether a link holds one of the student's own sheets. The open one may not have been kept yet.
pub fn is_own(shared: Document, open: Document) -> Bool {
  key = key_of(Document { ..shared, is_borrowed: false })
  @store.all.has(key) or @linked.value.keys.has(key) or key == key_of(open)
}

pub fn have_same_contents(one: Document, other: Document) -> Bool { key_of(one) == key_of(other) }

// A sheet is known by what a person put in it. So one that's opened twice is kept once, and one
// that two tabs change in different ways is kept twice. A borrowed one is kept apart from any own
// sheet that's just like it.
data Contents { steps: List<Step>, conjectures: List<Conjecture>, lesson: Lesson? }
Contents is Json

fn key_of(document: Document) -> Text {
  Document { sheet, lesson, is_borrowed } = document
  contents = Contents { steps: sheet.construction.steps, conjectures: sheet.conjectures(), lesson }
  digest = codec.hex(sha256.sha256(json.encode(contents)))
  if is_borrowed { "borrowed-{digest}" } else { digest }
}
