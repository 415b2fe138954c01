import random
import ../rules/conjecture { Conjecture, accepts }
import ../rules/construction { Move, Step }
import ../rules/figure { Figure }
import ../rules/position
import ../rules/recipe { Recipe }
import ../rules/renumbering { renumbered }
import ../rules/trials
import ./samples { checked, fleeting_midpoint, fragile_bisector, near_misses }
import ./script { Script }
import ./solutions { Solution }

fn after(documents: [Document]) -> List<Challenge> {
  var badges = Badges()
  for document in documents {
    badges.note(document, document.sheet.reports(0))
    badges = json.decode<Badges>(json.encode(badges))
  }

  Challenge.all.filter(challenge => badges.has(challenge))
}

fn slid(take document: Document, id: Id, along: F64) -> Document {
  :rider(curve, _) = document.sheet.construction.steps[id].recipe else panic("it doesn't slide")
  document.sheet.move(Move { id, to: :rider(curve, along) })
  document
}

test "an answer earns its own challenge's badge, and no other" {
  challenge = each(Challenge.all)
  expect after([checked(challenge, Solution.of(challenge))]) == [challenge]
}

test "an answer that's missing neither earns a badge nor loses one" {
  there = checked(:midpoint, fleeting_midpoint())
  missing = slid(there, 3, 0.25)
  expect after([missing]).is_empty() and after([there, missing]) == [:midpoint]
}

test "a false claim about an answer takes no badge unless it's a goal" {
  var document = checked(:bisector, fragile_bisector())
  _ = document.sheet.assert(Conjecture {
    kind: :collinear,
    objects: [0, 1, fragile_bisector().answer],
  })

  expect after([document, document]) == [:bisector]
}

test "a failure counts even once the lesson has ended" {
  sound = checked(:bisector, fragile_bisector())
  expect after([sound, Document { ..slid(sound, 5, 2.5), lesson: none }]).is_empty()
}

test "a badge that two answers have earned goes when both have failed" {
  first = fragile_bisector()
  var script = Script { sheet: first.sheet }
  twin = script.crossing("H", first.answer - 2, first.answer - 1, branch: :second)
  (one, other) =
    (checked(:bisector, first), checked(:bisector, Solution { sheet: script.sheet, answer: twin }))
  expect after([one, other, slid(one, 5, 2.5)]) == [:bisector]
  expect after([one, other, slid(one, 5, 2.5), slid(other, 5, 2.5)]).is_empty()
}

test "one failed goal takes the badge, though the other holds or has been withdrawn" {
  // The line from A through E turns round when C is dragged far past B, and F then leaves B.
  var script = Script { sheet: Challenge.equilateral.givens() }
  gold = script.rider("C", 2, -0.75)
  e = script.crossing("E", 2, script.circle(1, gold), branch: :away_from(gold))
  rim = script.circle(0, 1)
  f = script.crossing("F", rim, script.line(0, e), branch: :second)
  answer = script.crossing("X", rim, script.circle(f, 0))
  sound = checked(:equilateral, Solution { sheet: script.sheet, answer })
  var broken = slid(sound, gold, 2.5)
  expect broken.sheet.reports(0).map(report => report.verdict()) == [:survived, :failed]
  if each(true, false) { broken.sheet.withdraw(0) }
  expect after([sound]) == [:equilateral] and after([sound, broken]).is_empty()
}

test "a badge that was saved before there were rays stands, and falls with its answer on lines" {
  print = "caf3e2c377c66e19cbbc0b4afb2094914c3bf4699a2014dd62d9fc3cf2d9a2b3"
  var badges = json.decode<Badges>(
    json.fill(`{"earned":[{"challenge":"bisector","fingerprint":?}],"failed":[]}`, print)
  )
  expect badges.has(:bisector)
  broken = slid(checked(:bisector, fragile_bisector()), 5, 2.5)
  badges.note(broken, broken.sheet.reports(0))
  expect not badges.has(:bisector)
}

// Adds every curve that the challenge's given points make, and returns those and the points.
fn add_decoys(challenge: Challenge, edit sheet: Sheet) -> List<Id> {
  points = List<Id>.filled_by(challenge.given_points(), id => id)
  var found = copy points
  for from in points {
    for to in points.filter(id => id != from) {
      circles = points.map(center => Recipe.circle(center, from, to))
      for recipe in circles + [:line(from, to), :ray(from, to), :segment(from, to)] {
        found.push(sheet.add(Step { recipe }))
      }
    }
  }

  found
}

// The same figure and claims on a blank sheet. The free points keep their order, and all else is
// drawn in any order that it could be.
fn redrawn(sheet: Sheet, edit rng: random.Rng) -> Document {
  steps = sheet.construction.steps
  var waiting = List<Id>.filled_by(steps.size, id => id), ids = copy waiting, made = Sheet()
  while not waiting.is_empty() {
    next_free = waiting.first_where(id => steps[id].recipe is :free(_))
    ready = waiting.filter(id => match steps[id].recipe {
      :free(_) => next_free == id
      else => not steps[id].recipe.parents().any(parent => waiting.has(parent))
    })

    id = ready[rng.below(ready.size)]
    ids[id] = made.add(Step { ..steps[id], recipe: renumbered(steps[id].recipe, ids) })
    waiting.retain(other => other != id)
  }

  for Conjecture { kind, objects } in sheet.conjectures() {
    _ = made.assert(Conjecture { kind, objects: objects.map(id => ids[id]) })
  }

  Document { sheet: made, lesson: none }
}

// Each claim that's like this one, but has one of `others` in place of an object.
fn variations(goal: Conjecture, others: [Id], sheet: Sheet) -> List<Conjecture> {
  var found = List<Conjecture>()
  for place, slot in goal.kind.slots {
    for id in others.filter(id => accepts(slot, sheet.construction.sort_of(id))) {
      var varied = copy goal
      varied.objects[place] = id
      found.push(varied)
    }
  }

  found
}

test "no claims take a right answer's badge, in whatever order their sheet was drawn" {
  challenge = each(Challenge.all)
  solution = Solution.of(challenge)
  var sheet = copy solution.sheet, rng = random.new(0)
  decoys = add_decoys(challenge, edit sheet)
  for goal in challenge.goals(solution.answer) {
    for varied in variations(goal, decoys, sheet) { _ = sheet.assert(varied) }
  }

  elsewhere = List.filled_by(20, _ => redrawn(sheet, edit rng))
  expect after([checked(challenge, solution)] + elsewhere) == [challenge]
}

// Whether two claims measure the same thing, going by a few shakes.
fn measure_alike(one: Conjecture, other: Conjecture, sheet: Sheet) -> Bool {
  trials.positions_to_try(sheet.construction, one, 0)[195..].all(shake => {
    figure = Figure.of(position.posed(sheet.construction, shake))
    (one.measure(figure)?.gap() else 0.0).is_near(other.measure(figure)?.gap() else 0.0, 1e-9)
  })
}

// Ways to make a claim: with its picks in the other order, or with any curve that's like a given.
fn restatements(goal: Conjecture, decoys: [Id], answer: Id, sheet: Sheet) -> List<Conjecture> {
  (picks, half) = (goal.objects, goal.objects.size / 2)
  orders = [
    picks.reversed(),
    picks[half..] + picks[..half],
    picks[..half].reversed() + picks[half..],
  ]
  curves = decoys.filter(id => sheet.construction.sort_of(id) != :point)
  (
    orders.map(objects => Conjecture { ..goal, objects }) + variations(goal, curves, sheet) + [goal]
  ).filter(said => {
    said.fits(sheet.construction) and said.objects.has(answer) and measure_alike(goal, said, sheet)
  })
}

test "an answer's failure takes its badge, however the sheet was drawn and the claim was picked" {
  challenge = each(Challenge.all)
  solution = Solution.of(challenge)
  var script = Script { sheet: solution.sheet }, rng = random.new(0)
  wrong_answers = near_misses(challenge, edit script, solution.answer)
  decoys = add_decoys(challenge, edit script.sheet)
  for answer in wrong_answers {
    failing = challenge.goals(answer)
        .first_where(goal => { goal.judge(Figure.of(script.sheet.construction)) == :broken })
      else panic("it misses a goal")

    for said in restatements(failing, decoys, answer, script.sheet) {
      for _ in 0..5 {
        // It's as if the shakes had missed the failure at first.
        var badges = Badges { earned: Set.of([Answer.of(challenge, script.sheet, answer)]) }
        var sheet = copy script.sheet
        _ = sheet.assert(said)
        document = redrawn(sheet, edit rng)
        badges.note(document, document.sheet.reports(0))
        expect (said, badges.has(challenge)) == (said, false)
      }
    }
  }
}
