import ../rules/conjecture { accepts }
import ../rules/construction { Move }
import ../rules/fixtures { at }
import ../rules/position { as_drawn }
import ./samples { fleeting_midpoint, near_misses }
import ./solutions { Solution }

fn passes(challenge: Challenge, edit sheet: Sheet, answer: Id, seed: Int) -> Bool {
  challenge.submit(edit sheet, answer)
  challenge.is_met(sheet, sheet.reports(seed))
}

test "each challenge is met by its solution, and not by a given" {
  challenge = each(Challenge.all)
  solution = Solution.of(challenge)
  var sheet = copy solution.sheet
  for id, step in challenge.givens().construction.steps {
    if accepts(challenge.answer, step.recipe.sort()) {
      expect not passes(challenge, edit sheet, id, 0)
    }
  }

  for seed in 0..10 { expect passes(challenge, edit sheet, solution.answer, seed) }
  expect sheet.assertions.size == challenge.goals(solution.answer).size
}

test "a midpoint isn't met by a point that's placed exactly, or that's only equally far" {
  var script = Script { sheet: Challenge.midpoint.givens() }
  answer = if each(true, false) {
    script.rider("M", 2, 0.5)
  } else {
    script.crossing("X", script.circle(a, b), script.circle(b, a))
  }

  expect not passes(:midpoint, edit script.sheet, answer, 0)
}

test "an answer that's constructed to meet only part of a task fails on the rest" {
  challenge = each(Challenge.all)
  solution = Solution.of(challenge)
  var script = Script { sheet: solution.sheet }
  for answer in near_misses(challenge, edit script, solution.answer) {
    expect not passes(challenge, edit script.sheet, answer, 0)
    verdicts = script.sheet.reports(0).map(report => report.verdict())
    expect verdicts.filter(verdict => verdict != :survived) == [:failed]
  }
}

test "a solution still passes after its givens have been dragged" {
  challenge = each(Challenge.all)
  solution = Solution.of(challenge)
  var sheet = copy solution.sheet
  move = each(Move { id: a, to: at(9.0, -4.0) }, Move { id: c, to: at(-30.0, 20.0) })
  sheet.move(move)

  // Moving A there puts C inside Tangent's circle, so that no line from C can touch it.
  is_missing = challenge == :tangent and move.id == a
  expect passes(challenge, edit sheet, solution.answer, 0) == not is_missing
  expect challenge.has_survivor(sheet, sheet.reports(0))
}

test "an answer that's never there doesn't pass" {
  var script = Script { sheet: Challenge.midpoint.givens() }
  circle = script.circle(a, b)
  answer = script.crossing("X", circle, circle)
  expect not passes(:midpoint, edit script.sheet, answer, 0)
}

test "checking the same answer again doesn't forget where it failed" {
  var script = Script { sheet: Challenge.midpoint.givens() }
  answer = script.rider("M", 2, 0.4)
  Challenge.midpoint.submit(edit script.sheet, answer)
  script.sheet.note_failures_at(as_drawn)
  var again = copy script.sheet
  expect Challenge.midpoint.submit(edit again, answer) == [0, 1]
  expect again.assertions[0].counterexample is not none
  expect again == script.sheet
}

test "a new answer replaces the last one's goals, and leaves the student's own claims" {
  var script = Script { sheet: Challenge.midpoint.givens() }
  (first, second) = (script.rider("M", 2, 0.4), script.rider("N", 2, 0.6))
  script.assert(:lies_on, [first, 2])
  for answer in [first, second] { Challenge.midpoint.submit(edit script.sheet, answer) }
  expect script.sheet.assertions.map(made => made.conjecture)
    == [Conjecture { kind: :lies_on, objects: [first, 2] }] + Challenge.midpoint.goals(second)
}

// The givens, with A at the origin and B to its right.
fn on_a_grid(challenge: Challenge, b_x: F64, c_x: F64, c_y: F64) -> Script {
  var sheet = challenge.givens()
  for id, to in [at(0.0, 0.0), at(b_x, 0.0), at(c_x, c_y)] { sheet.move(Move { id, to }) }
  Script { sheet }
}

// Which points of a grid meet all of a challenge's goals as they're drawn.
fn right_points(challenge: Challenge, givens: Script, row_height: F64 = 1.0) -> List<(Int, Int)> {
  var found = List<(Int, Int)>()
  for x in -6..=6 {
    for y in -6..=6 {
      var script = copy givens
      answer = script.free("X", F64(x), F64(y) * row_height)
      figure = Figure.of(script.sheet.construction)
      if challenge.goals(answer).all(wanted => wanted.judge(figure) == :held) { found.push((x, y)) }
    }
  }

  found
}

test "the goals for a point hold of just the points that the task describes" {
  pair = on_a_grid(:midpoint, 4.0, 0.0, 0.0)
  expect right_points(:equilateral, pair, row_height: 3.0.sqrt()) == [(2, -2), (2, 2)]
  expect right_points(:midpoint, pair) == [(2, 0)]
  expect right_points(:square_corner, pair) == [(4, -4), (4, 4)]
  expect right_points(:bisector, on_a_grid(:bisector, 4.0, -3.0, 4.0))
    == [(-3, -6), (-2, -4), (-1, -2), (1, 2), (2, 4), (3, 6)]
  expect right_points(:tangent, on_a_grid(:tangent, 5.0, 7.0, 1.0)) == [(3, 4), (4, -3)]
}

test "an answer that has survived meets its challenge only while it's there" {
  var solution = fleeting_midpoint()
  along = each(0.25, 0.75)
  solution.sheet.move(Move { id: 3, to: :rider(2, along) })
  expect passes(:midpoint, edit solution.sheet, solution.answer, 0) == (along > 0.5)
  expect Challenge.midpoint.has_survivor(solution.sheet, solution.sheet.reports(0))
}

test "Euclid's bisector survives on rays and fails on lines, whichever shakes are drawn" {
  has_line_arms = each(true, false)
  var script = Script { sheet: Challenge.bisector.givens(has_line_arms: has_line_arms) }
  d = script.rider("D", 3, each(0.01, 0.75, 3.0))
  e = script.crossing("E", 4, script.circle(a, d), branch: :second)
  answer = script.crossing("F", script.circle(d, e), script.circle(e, d), branch: :second)
  for seed in 0..50 {
    expect passes(:bisector, edit script.sheet, answer, seed) == not has_line_arms
    expect has_line_arms or script.sheet.report(0, seed).count(:held) >= 195
  }
}

test "every challenge's given curve is made from A and B" {
  challenge = each(Challenge.all)
  curve = challenge.givens().construction.steps[challenge.given_curve()].recipe
  expect [Recipe.line(a, b), :ray(a, b), :circle(a, a, b)].has(curve)
}
