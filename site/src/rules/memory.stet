// Where a tab has seen claims fail. Undo doesn't take that back, and nor does anything else.
//
// To try such a position again, its points have to be matched with those of the sheet as it is now.
// No one way of matching outlasts every change, so there are four, which are tried in this order.
// A wrong match does no harm, since a claim fails only where it's measured to be false.
//
// 1. By order, among the points that the claim is built on. This outlasts a deletion, which changes
//    their ids, and it serves for the same figure on another sheet, whatever its names.
// 2. By id, on a sheet that has a chosen side. A side may bring more points into the claim, which
//    upsets their order but not their ids. This serves on another sheet too.
// 3. By name, with each gold point slid as far along its curve. Attaching a point changes ids,
//    order and which points move, and only names outlast that. The point stays where it's been
//    attached.
// 4. By name, with each gold point dragged as near as it can go to where it was. This finds a
//    failure that came from where the attached point itself was.
import ./conjecture { Conjecture }
import ./construction { Construction, Move }
import ./figure { Figure }
import ./position { Position, posed, position_behind }
import ./sheet { Sheet, is_refuted }
import ./sighting { Sighting }

// Each failure is kept twice: as a position, for matching by order and by id on any sheet, and as a
// sighting, for matching by name. A name means a point only on its own sheet, so `sightings` are
// those of the open one, and the others' are set aside under their figures as they were left.
pub type Memory {
  positions: List<Position> = [],
  sightings: List<Sighting> = [],
  set_aside: List<(Construction, List<Sighting>)> = [],
}

pub fn Memory.new() -> Memory { Memory {} }

pub fn Memory.learn(edit self, sheet: Sheet) {
  for assertion in sheet.assertions {
    known = assertion.counterexample else continue
    if not @positions.has(known) { @positions.push(known) }
    sighting = Sighting.of(posed(sheet.construction, known), assertion.conjecture.objects)
    if not @sightings.has(sighting) { @sightings.push(sighting) }
  }
}

// Takes in the open sheet's failures, and fails each of its claims that a known position breaks.
pub fn Memory.remind(edit self, edit sheet: Sheet) {
  @learn(sheet)
  recall_by_order_or_id(edit sheet, @positions)
  recall_by_name(edit sheet, @sightings)

  // The next change may be one that clears what has just been found.
  @learn(sheet)
}

// Each claim has its own points, so each is matched by itself.
fn recall_by_order_or_id(edit sheet: Sheet, seen: [Position]) {
  spec construction = old sheet.construction
  claim identical(sheet.construction, construction)
  claim sheet.assertions.size == old sheet.assertions.size
  claim every index, assertion in old sheet.assertions {
    if assertion.counterexample is none and is_broken_in(seen, assertion.conjecture, construction) {
      sheet.assertions[index].conjecture == assertion.conjecture
        and is_refuted(sheet.assertions[index], construction)
    } else {
      identical(sheet.assertions[index], assertion)
    }
  }

  for index in 0..sheet.assertions.size {
    if sheet.assertions[index].counterexample is not none { continue }
    found = first_to_break(seen, sheet.assertions[index].conjecture, sheet.construction)
    sheet.note_failures_at(found else continue, only: index)
  }
}

spec fn is_broken_in(seen: [Position], conjecture: Conjecture, construction: Construction) -> Bool {
  drawn = position_behind(construction, conjecture.objects)
  any known in seen {
    conjecture.judge(Figure.of(posed(construction, by_order(drawn, known)))) == :broken
      or (construction.has_sides()
        and conjecture.judge(Figure.of(posed(construction, known))) == :broken)
  }
}

fn first_to_break(
  seen: [Position],
  conjecture: Conjecture,
  construction: Construction,
) -> Position? {
  claim (result is not none) == is_broken_in(seen, conjecture, construction)
  claim if result is some(found) {
    conjecture.judge(Figure.of(posed(construction, found))) == :broken
  }

  drawn = position_behind(construction, conjecture.objects)
  for known in seen {
    in_order = by_order(drawn, known)
    if breaks(in_order, conjecture, construction) { return in_order }

    // A position names its points by id, so that takes no matching.
    if construction.has_sides() and breaks(known, conjecture, construction) { return known }
  }

  none
}

fn breaks(position: [Move], conjecture: Conjecture, construction: Construction) -> Bool {
  conjecture.judge(Figure.of(posed(construction, position))) == :broken
}

// Puts the first point of `drawn` where `seen` has its first, and so on.
fn by_order(drawn: [Move], seen: [Move]) -> Position {
  claim result.size == drawn.size
  claim every i, move in drawn {
    result[i].id == move.id and move.to.can_move_to(result[i].to) == move.to.is_movable()
  }

  claim every i, move in seen {
    if i < drawn.size and drawn[i].to.can_move_to(move.to) { identical(result[i].to, move.to) }
  }

  List.filled_by(drawn.size, i => match (drawn[i].to, seen.get(i)?.to) {
    (:free(_), some(:free(at))) => Move { id: drawn[i].id, to: :free(at) }
    (:rider(curve, _), some(:rider(_, along))) => Move { id: drawn[i].id, to: :rider(curve, along) }
    else => drawn[i]
  })
}

fn recall_by_name(edit sheet: Sheet, seen: [Sighting]) {
  for sighting in seen {
    sheet.note_failures_at(sighting.slid_back(sheet.construction))
    sheet.note_failures_at(sighting.dragged_back(sheet.construction))
  }
}

// Keeps up with a change to the open sheet, or with its Undo or Redo. Only renaming both takes a
// name away and brings one.
pub fn Memory.follow(edit self, before: Sheet, after: Sheet) {
  (was, now) = (names_on(before), names_on(after))
  gone = was.first_where(name => not now.has(name)) else return
  new = now.first_where(name => not was.has(name)) else return
  for edit sighting in @sightings { sighting.swap_names(gone, new) }
}

fn names_on(sheet: Sheet) -> List<Text> {
  sheet.construction.steps.map(step => step.name).filter(name => not name.is_empty())
}

// Keeps up when another sheet takes the open one's place.
pub fn Memory.turn(edit self, left: Sheet, opened: Sheet) {
  if not @sightings.is_empty() {
    @set_aside.push((left.construction, replace(edit @sightings, [])))
  }

  for (construction, sightings) in @set_aside {
    if construction == opened.construction { @sightings.extend(sightings) }
  }

  @set_aside.retain(((construction, _)) => construction != opened.construction)
}
