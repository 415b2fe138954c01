// Changes to the sheet that are made from the side panel.
import unicode
import widgets/toasts
import ../rules/recipe { Id, Recipe }
import ./work

pub fn rename(id: Id, typed: Str) {
  name = unicode.trim(typed)
  var sheet = work.sheet
  sheet.rename(id, name) catch refusal {
    why = if refusal == :name_taken {
      "Another point is called {name}."
    } else {
      "A point needs a name."
    }

    return toasts.show(why, kind: :warning)
  }

  work.commit(sheet)
}

pub fn delete(id: Id) {
  var document = work.document
  document.remove(id)
  steps = work.sheet.construction.steps.size - document.sheet.construction.steps.size
  claims = work.sheet.assertions.size - document.sheet.assertions.size
  if steps + claims > 1 {
    also = if claims > 0 { " and {claims.with_noun("claim", "claims")}" } else { "" }
    toasts.show("Deleted {steps.with_noun("step", "steps")}{also}. Undo brings them back.")
  }

  work.commit_document(document)
}

pub fn attach(point: Id, to: Recipe) {
  var document = work.document
  document.attach(point, to) catch _ { panic("a pick looks through what's built on the point") }
  work.commit_document(document)
}

pub fn withdraw(index: Size) {
  var sheet = work.sheet
  sheet.withdraw(index)
  work.commit(sheet)
}

pub fn set_hidden(id: Id, is_hidden: Bool) {
  var sheet = work.sheet
  sheet.set_hidden(id, is_hidden)
  work.commit(sheet)
}
