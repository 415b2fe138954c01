// Where a tab has seen claims fail. Undo doesn't take that back, and nor does anything else.
import ./position { Position }
import ./sheet { Sheet }

pub type Memory { positions: List<Position> = [] }

pub fn Memory.new() -> Memory { Memory {} }

pub fn Memory.learn(edit self, sheet: Sheet) {
  for assertion in sheet.assertions {
    if assertion.counterexample is some(known) { @remember(known) }
  }
}

fn Memory.remember(edit self, failure: Position) {
  if not @positions.has(failure) { @positions.push(failure) }
}

// Takes in the open sheet's failures, and fails each of its claims that a known position breaks.
pub fn Memory.remind(edit self, edit sheet: Sheet) {
  @learn(sheet)
  sheet.note_failures_in(@positions)
}

// Keeps up with a change to the open sheet, or with its Undo or Redo.
pub fn Memory.follow(edit self, before: Sheet, after: Sheet) {
  for known in before.failures_if_freed(after) { @remember(known) }
}
