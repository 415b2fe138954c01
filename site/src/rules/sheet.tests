import random
import ../words/claims
import ./fixtures {
  ancestors, at, attempts, broken_by_a_drag, build, rarely_false, sheet_of, tangle_of_claims,
  two_circles,
}
import ./position { as_drawn }

test "a claim that's made twice is listed once, and one about nothing is refused" {
  var sheet = sheet_of(two_circles())
  expect sheet.assert(Conjecture { kind: :lies_on, objects: [5, 3] }) == 0
  expect sheet.assert(Conjecture { kind: :lies_on, objects: [5, 4] }) == 1
  expect sheet.assert(Conjecture { kind: :lies_on, objects: [5, 3] }) == 0
  expect sheet.assert(Conjecture { kind: :lies_on, objects: [5, 9] }) fails :wrong_parents
  expect sheet.assertions.size == 2
}

test "a claim that a drag has broken stays failed, though the shakes miss that position" {
  var sheet = rarely_false()
  seed = each(0..5)
  expect sheet.report(0, seed).verdict() == :survived
  sheet.move(Move { id: 2, to: at(0.0, 2000.0) })
  if each(true, false) { sheet.note_failures_at(as_drawn) } else { sheet.note_failed_trials(seed) }
  sheet.move(Move { id: 2, to: at(0.0, 2.0) })
  expect sheet.report(0, seed).count(:broken) == 1
}

test "deleting a step drops the claims about it, and the others keep their counterexamples" {
  var sheet =
    sheet_of(build([at(9.0, 9.0), at(0.0, 0.0), at(1.0, 0.0), :line(1, 2), :rider(3, 0.4)]))
  _ = sheet.assert(Conjecture { kind: :lies_on, objects: [0, 3] })
  _ = sheet.assert(Conjecture { kind: :equal_lengths, objects: [1, 4, 4, 2] })
  sheet.note_failures_at(as_drawn)
  sheet.remove(0)
  expect sheet.assertions == [
    Assertion {
      conjecture: Conjecture { kind: :equal_lengths, objects: [0, 3, 3, 1] },
      counterexample: [
        Move { id: 0, to: at(0.0, 0.0) },
        Move { id: 1, to: at(1.0, 0.0) },
        Move { id: 3, to: :rider(2, 0.4) },
      ],
    },
  ]
}

test "a failure that's been noted isn't counted twice" {
  var sheet = rarely_false()
  sheet.move(Move { id: 2, to: at(0.0, 1024.5) })
  before = sheet.report(0, 0)
  sheet.note_failed_trials(0)
  expect before.verdict() == :failed and sheet.report(0, 0) == before
}

test "a loaded counterexample that isn't one doesn't stop a real one being kept" {
  var saved = rarely_false().stand_in()
  objects = saved.assertions[0].conjecture.objects
  saved.assertions[0].counterexample = position_behind(rarely_false().construction, objects)
  var sheet = Sheet.from_stand_in(saved) else panic("the sheet was refused")
  sheet.note_failed_trials(0)
  expect sheet.report(0, 0).verdict() == :survived
  sheet.move(Move { id: 2, to: at(0.0, 2000.0) })
  sheet.note_failures_at(as_drawn)
  sheet.move(Move { id: 2, to: at(0.0, 2.0) })
  expect sheet.report(0, 0).verdict() == :failed
}

test "after any deletion, a sheet can be loaded again and its failed claims still fail" {
  before = tangle_of_claims(each(0..10))
  expect before.assertions.any(made => made.counterexample is not none)
  for base in 0..before.construction.steps.size {
    spared = before.assertions.filter(made => {
      made.conjecture.objects.all(id => not ancestors(before.construction, id).has(base))
    })

    var after = copy before
    after.remove(base)
    expect Sheet.from_stand_in(after.stand_in()) == after
    expect after.assertions.map(made => made.is_known_false(after.construction))
      == spared.map(made => made.counterexample is not none)
  }
}

test "a kept position outlasts sides that bring in a point and leave it out again" {
  var sheet = broken_by_a_drag()
  for (marker, placed) in [(3, 5), (0, 4)] {
    expect sheet.choose_side(13, 8, 10, marker)
    expect sheet.report(0, 0).failures() == [199]
    expect sheet.assertions[0].counterexample?.size == placed
    expect Sheet.from_stand_in(sheet.stand_in()) == sheet
  }
}

test "any choice of side is refused or moves nothing, and keeps just the failures that still fail" {
  var rng = random.new(0), chosen = 0
  for seed in 0..200 {
    var sheet = tangle_of_claims(seed)
    figure = Figure.of(sheet.construction)
    points = List.filled_by(30, id => id).filter(id => sheet.construction.sort_of(id) == :point)
    for _ in 0..100 {
      before = copy sheet
      [id, from, to, marker] =
        List.filled_by(4, _ => points[rng.below(points.size)])[..] else continue
      if not sheet.choose_side(id, from, to, marker) {
        expect sheet == before
        continue
      }

      chosen += 1
      expect Figure.of(sheet.construction) == figure
      expect Sheet.from_stand_in(sheet.stand_in()) == sheet
      expect sheet.assertions.map(made => made.is_known_false(sheet.construction))
        == before.assertions.map(made => made.is_known_false(sheet.construction))
    }
  }

  expect chosen > 10
}

test "after any attachment, a sheet can be loaded again and just its other failed claims are kept" {
  var kept = 0, dropped = 0
  for seed in 0..10 {
    before = tangle_of_claims(seed)
    for (point, to) in attempts(before.construction) {
      var after = copy before
      after.attach(point, to) catch _ {
        expect after == before
        continue
      }

      expect Sheet.from_stand_in(after.stand_in()) == after
      expect statements(after) == statements(before)
      for index, made in before.assertions {
        if made.counterexample is none { continue }
        if made.conjecture.objects.any(id => ancestors(before.construction, id).has(point)) {
          dropped += 1
          expect after.assertions[index].counterexample is none
        } else {
          kept += 1
          expect after.assertions[index].is_known_false(after.construction)
        }
      }
    }
  }

  expect kept > 100 and dropped > 100
}

fn statements(sheet: Sheet) -> List<Text> {
  sheet.conjectures().map(conjecture => claims.statement(conjecture, sheet.construction))
}
