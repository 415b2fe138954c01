import ../rules/conjecture { Conjecture }
import ../rules/construction { Move }
import ./challenges { fleeting_midpoint, fragile_bisector }
import ./document { checked }
import ./script { Script }
import ./solutions { Solution }

fn after(documents: [Document]) -> List<Challenge> {
  var badges = Badges()
  for document in documents {
    badges.note(document, document.sheet.reports(0))
    badges = json.decode<Badges>(json.encode(badges))
  }

  Challenge.all.filter(challenge => badges.has(challenge))
}

fn slid(take document: Document, id: Id, along: F64) -> Document {
  :rider(curve, _) = document.sheet.construction.steps[id].recipe else panic("it doesn't slide")
  document.sheet.move(Move { id, to: :rider(curve, along) })
  document
}

test "an answer earns its own challenge's badge, and no other" {
  challenge = each(Challenge.all)
  expect after([checked(challenge, Solution.of(challenge))]) == [challenge]
}

test "an answer that's missing neither earns a badge nor loses one" {
  there = checked(:midpoint, fleeting_midpoint())
  missing = slid(there, 3, 0.25)
  expect after([missing]).is_empty() and after([there, missing]) == [:midpoint]
}

test "a false claim about an answer takes no badge unless it's a goal" {
  var document = checked(:bisector, fragile_bisector())
  _ = document.sheet.assert(Conjecture {
    kind: :collinear,
    objects: [0, 1, fragile_bisector().answer],
  })

  expect after([document, document]) == [:bisector]
}

test "a failure counts even once the lesson has ended" {
  sound = checked(:bisector, fragile_bisector())
  expect after([sound, Document { ..slid(sound, 5, 2.5), lesson: none }]).is_empty()
}

test "a badge that two answers have earned goes when both have failed" {
  first = fragile_bisector()
  var script = Script { sheet: first.sheet }
  twin = script.crossing("H", first.answer - 2, first.answer - 1, branch: :second)
  (one, other) =
    (checked(:bisector, first), checked(:bisector, Solution { sheet: script.sheet, answer: twin }))
  expect after([one, other, slid(one, 5, 2.5)]) == [:bisector]
  expect after([one, other, slid(one, 5, 2.5), slid(other, 5, 2.5)]).is_empty()
}

test "one failed goal takes the badge, though the other holds or has been withdrawn" {
  // The line from A through E turns round when C is dragged far past B, and F then leaves B.
  var script = Script { sheet: Challenge.equilateral.givens() }
  gold = script.rider("C", 2, -0.75)
  e = script.crossing("E", 2, script.circle(1, gold), branch: :away_from(gold))
  rim = script.circle(0, 1)
  f = script.crossing("F", rim, script.line(0, e), branch: :second)
  answer = script.crossing("X", rim, script.circle(f, 0))
  sound = checked(:equilateral, Solution { sheet: script.sheet, answer })
  var broken = slid(sound, gold, 2.5)
  expect broken.sheet.reports(0).map(report => report.verdict()) == [:survived, :failed]
  if each(true, false) { broken.sheet.withdraw(0) }
  expect after([sound]) == [:equilateral] and after([sound, broken]).is_empty()
}

test "a badge that was saved before there were rays stands, and falls with its answer on lines" {
  print = "caf3e2c377c66e19cbbc0b4afb2094914c3bf4699a2014dd62d9fc3cf2d9a2b3"
  var badges = json.decode<Badges>(
    json.fill(`{"earned":[{"challenge":"bisector","fingerprint":?}],"failed":[]}`, print)
  )
  expect badges.has(:bisector)
  broken = slid(checked(:bisector, fragile_bisector()), 5, 2.5)
  badges.note(broken, broken.sheet.reports(0))
  expect not badges.has(:bisector)
}
