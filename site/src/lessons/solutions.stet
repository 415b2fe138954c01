// A textbook solution to each challenge.
import ../rules/recipe { Id }
import ../rules/sheet { Sheet }
import ./challenges { Challenge, a, b, c }
import ./script { Script }

pub data Solution { sheet: Sheet, answer: Id }

pub fn Solution.of(challenge: Challenge) -> Solution {
  var script = Script { sheet: challenge.givens() }
  answer = solve(edit script, challenge)
  Solution { sheet: script.sheet, answer }
}

// The line through both crossings of two circles, which get a letter of `names` each.
fn chord(edit script: Script, one: Id, other: Id, names: Str) -> Id {
  first = script.crossing(names[..1], one, other)
  script.line(first, script.crossing(names[1..], one, other, branch: :second))
}

fn bisect(edit script: Script, from: Id, to: Id, names: Str) -> Id {
  (one, other) = (script.circle(from, to), script.circle(to, from))
  chord(edit script, one, other, names)
}

// Returns the answer.
fn solve(edit script: Script, challenge: Challenge) -> Id {
  given_curve = challenge.given_curve()
  match challenge {
    :equilateral => script.crossing("X", script.circle(a, b), script.circle(b, a))
    :midpoint => script.crossing("X", given_curve, bisect(edit script, a, b, "PQ"))
    :perpendicular => {
      (one, other) = (script.circle(a, c), script.circle(b, c))
      chord(edit script, one, other, "PQ")
    }
    :bisector => {
      ray_ac = script.sheet.construction.steps.find_where(step => step.recipe == :ray(a, c))
        else panic("both arms are given")
      d = script.crossing("D", ray_ac, script.circle(a, b), branch: :second)
      script.crossing("X", script.circle(b, a), script.circle(d, a), branch: :away_from(a))
    }
    :square_corner => {
      circle = script.circle(b, a)
      d = script.crossing("D", given_curve, circle, branch: :second)
      script.crossing("X", circle, bisect(edit script, a, d, "PQ"))
    }
    :parallel => {
      d = script.crossing("D", given_curve, script.circle(a, c), branch: :second)
      script.line(
        c,
        script.crossing("E", script.circle(c, a), script.circle(d, a), branch: :away_from(a)),
      )
    }
    :circumcircle => {
      (one, other) = (bisect(edit script, a, b, "PQ"), bisect(edit script, b, c, "RS"))
      script.circle(script.crossing("O", one, other), a)
    }
    :tangent => {
      middle = script.crossing("M", script.line(a, c), bisect(edit script, a, c, "PQ"))
      script.crossing("X", given_curve, script.circle(middle, a))
    }
  }
}
