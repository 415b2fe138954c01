// Where a tab has seen claims fail. Undo doesn't take that back, and nor does anything else.
import ./construction { Construction }
import ./position { Position, posed }
import ./sheet { Sheet }
import ./sighting { Sighting }

// A position is tried on any sheet. A name means a point only on its own sheet, so `sightings` are
// those of the open one, and the others' are set aside under their figures as they were left.
pub type Memory {
  positions: List<Position> = [],
  sightings: List<Sighting> = [],
  set_aside: List<(Construction, List<Sighting>)> = [],
}

pub fn Memory.new() -> Memory { Memory {} }

pub fn Memory.learn(edit self, sheet: Sheet) {
  for assertion in sheet.assertions {
    known = assertion.counterexample else continue
    if not @positions.has(known) { @positions.push(known) }
    sighting = Sighting.of(posed(sheet.construction, known), assertion.conjecture.objects)
    if not @sightings.has(sighting) { @sightings.push(sighting) }
  }
}

// Takes in the open sheet's failures, and fails each of its claims that a known position breaks.
pub fn Memory.remind(edit self, edit sheet: Sheet) {
  @learn(sheet)
  sheet.note_failures_in(@positions)
  for sighting in @sightings {
    sheet.note_failures_at(sighting.slid_back(sheet.construction))
    sheet.note_failures_at(sighting.dragged_back(sheet.construction))
  }

  // The next change may be one that clears what has just been found.
  @learn(sheet)
}

// Keeps up with a change to the open sheet, or with its Undo or Redo. Only renaming both takes a
// name away and brings one.
pub fn Memory.follow(edit self, before: Sheet, after: Sheet) {
  (was, now) = (names_on(before), names_on(after))
  gone = was.first_where(name => not now.has(name)) else return
  new = now.first_where(name => not was.has(name)) else return
  for edit sighting in @sightings { sighting.swap_names(gone, new) }
}

fn names_on(sheet: Sheet) -> List<Text> {
  sheet.construction.steps.map(step => step.name).filter(name => not name.is_empty())
}

// Keeps up when another sheet takes the open one's place.
pub fn Memory.turn(edit self, left: Sheet, opened: Sheet) {
  if not @sightings.is_empty() {
    @set_aside.push((left.construction, replace(edit @sightings, [])))
  }

  for (construction, sightings) in @set_aside {
    if construction == opened.construction { @sightings.extend(sightings) }
  }

  @set_aside.retain(((construction, _)) => construction != opened.construction)
}
