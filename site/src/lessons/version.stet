// A document as it stood at one place in a tab's history, which may pass through several sheets.
import extra/undo { History }
import ./document { Document }

// An edit can change anything in a document, so versions of one sheet are known by their `number`.
pub type Version { pub document: Document, number: Int = 0 }

// What lies between two versions.
pub type Change = same_sheet | another_sheet

pub fn Version.new(take document: Document) -> Version { Version { document } }

pub fn Version.edited_to(self, take document: Document) -> Version {
  Version { document, number: @number }
}

// Opening the very document that's open already changes nothing.
pub fn Version.replaced_by(self, take document: Document) -> Version {
  number = if document == @document { @number } else { @number + 1 }
  Version { document, number }
}

pub fn Version.change_since(self, before: Version) -> Change {
  if @number == before.number { :same_sheet } else { :another_sheet }
}

// The part of a history that stays on the sheet which `now` is a version of. A History can neither
// show its steps nor drop just some, so they're read by undoing and redoing, and recorded afresh.
pub fn within_sheet(whole: History<Version>, now: Version) -> History<Version> {
  var part = History<Version>.new(), walked = copy whole, version = copy now
  var versions: List<Version> = [now]
  while walked.redo(edit version) and version.change_since(now) == :same_sheet {
    versions.push(version)
  }

  undone = versions.size - 1
  (walked, version) = (whole, now)
  while walked.undo(edit version) and version.change_since(now) == :same_sheet {
    versions.insert(0, copy version)
  }

  version = copy versions[0]
  for next in versions[1..] { part.record(replace(edit version, next)) }
  for _ in 0..undone { part.undo(edit version) }
  part
}
