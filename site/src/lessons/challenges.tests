import ../rules/conjecture { accepts }

fn chord(edit script: Script, one: Id, other: Id, name: Str) -> Id {
  first = script.crossing("{name}1", one, other)
  script.line(first, script.crossing("{name}2", one, other, branch: :second))
}

fn bisect(edit script: Script, from: Id, to: Id, name: Str) -> Id {
  (one, other) = (script.circle(from, to), script.circle(to, from))
  chord(edit script, one, other, name)
}

// The textbook's solutions.
fn solve(edit script: Script, challenge: Challenge) -> Id {
  match challenge {
    :equilateral => script.crossing("X", script.circle(a, b), script.circle(b, a))
    :midpoint => script.crossing("X", 2, bisect(edit script, a, b, "P"))
    :perpendicular => {
      (one, other) = (script.circle(a, c), script.circle(b, c))
      chord(edit script, one, other, "P")
    }
    :bisector => {
      d = script.crossing("D", 4, script.circle(a, b), branch: :second)
      script.crossing("X", script.circle(b, a), script.circle(d, a), branch: :other_than(a))
    }
    :square_corner => {
      circle = script.circle(b, a)
      d = script.crossing("D", 2, circle, branch: :second)
      script.crossing("X", circle, bisect(edit script, a, d, "P"))
    }
    :parallel => {
      d = script.crossing("D", 3, script.circle(a, c), branch: :second)
      script.line(
        c,
        script.crossing("E", script.circle(c, a), script.circle(d, a), branch: :other_than(a)),
      )
    }
    :circumcircle => {
      (one, other) = (bisect(edit script, a, b, "P"), bisect(edit script, b, c, "Q"))
      script.circle(script.crossing("O", one, other), a)
    }
    :tangent => {
      middle = script.crossing("M", script.line(a, c), bisect(edit script, a, c, "P"))
      script.crossing("X", 3, script.circle(middle, a))
    }
  }
}

fn passes(challenge: Challenge, edit sheet: Sheet, answer: Id, seed: Int) -> Bool {
  challenge.submit(edit sheet, answer)
  challenge.is_met(sheet, sheet.reports(seed))
}

test "each challenge is met by its solution, and not by a given" {
  challenge = each(Challenge.all)
  var script = Script { sheet: challenge.givens() }
  answer = solve(edit script, challenge)
  for id, step in challenge.givens().construction.steps {
    if accepts(challenge.answer, step.recipe.sort()) {
      expect not passes(challenge, edit script.sheet, id, 0)
    }
  }

  for seed in 0..10 { expect passes(challenge, edit script.sheet, answer, seed) }
  expect script.sheet.assertions.size == challenge.goals(answer).size
}

test "a midpoint isn't met by a point that's placed exactly, or that's only equally far" {
  var script = Script { sheet: Challenge.midpoint.givens() }
  answer = if each(true, false) {
    script.rider("M", 2, 0.5)
  } else {
    solve(edit script, :equilateral)
  }

  expect not passes(:midpoint, edit script.sheet, answer, 0)
}
