import ../rules/conjecture { accepts }
import ./solutions { Solution }

fn passes(challenge: Challenge, edit sheet: Sheet, answer: Id, seed: Int) -> Bool {
  challenge.submit(edit sheet, answer)
  challenge.is_met(sheet, sheet.reports(seed))
}

test "each challenge is met by its solution, and not by a given" {
  challenge = each(Challenge.all)
  solution = Solution.of(challenge)
  var sheet = copy solution.sheet
  for id, step in challenge.givens().construction.steps {
    if accepts(challenge.answer, step.recipe.sort()) {
      expect not passes(challenge, edit sheet, id, 0)
    }
  }

  for seed in 0..10 { expect passes(challenge, edit sheet, solution.answer, seed) }
  expect sheet.assertions.size == challenge.goals(solution.answer).size
}

test "a midpoint isn't met by a point that's placed exactly, or that's only equally far" {
  var script = Script { sheet: Challenge.midpoint.givens() }
  answer = if each(true, false) {
    script.rider("M", 2, 0.5)
  } else {
    script.crossing("X", script.circle(a, b), script.circle(b, a))
  }

  expect not passes(:midpoint, edit script.sheet, answer, 0)
}
