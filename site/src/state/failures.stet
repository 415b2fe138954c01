// Where this tab looks for failures: in its present shakes, and wherever it has seen one before.
import ../lessons/version { Change }
import ../rules/memory { Memory }
import ../rules/sheet { Sheet }

// This decides the shakes.
pub var seed = 0

var memory = Memory()

pub fn choose_new_seed() { @seed = Random.below(1 << 30) }

// Gives each claim a counterexample, if the shakes or the memory have one.
pub fn note_on(edit sheet: Sheet) {
  sheet.note_failed_trials(@seed)
  @memory.remind(edit sheet)
}

pub fn learn(sheet: Sheet) { @memory.learn(sheet) }

pub fn follow(change: Change, before: Sheet, after: Sheet) {
  match change {
    :same_sheet => @memory.follow(before, after)
    :another_sheet => @memory.turn(before, after)
  }
}
