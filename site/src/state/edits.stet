// Changes to the sheet that are made from the side panel.
import unicode
import widgets/toasts
import ../rules/recipe { Id }
import ./work

pub fn rename(id: Id, typed: Str) {
  name = unicode.trim(typed)
  var sheet = work.sheet
  sheet.rename(id, name) catch refusal {
    why = if refusal == :name_taken {
      "Another point is called {name}."
    } else {
      "A point needs a name."
    }

    return toasts.show(why, kind: :warning)
  }

  work.commit(sheet)
}
