// The answers, documents and links that several files' tests share.
import codec
import ../rules/recipe { Id }
import ./challenges { Challenge, a, b, c }
import ./document { Document }
import ./lesson { Lesson }
import ./script { Script }
import ./solutions { Solution }

// Adds to a challenge's solution, and returns answers that each meet all of its task but one part.
pub fn near_misses(challenge: Challenge, edit script: Script, answer: Id) -> List<Id> {
  match challenge {
    :equilateral => [
      rider_on(script.circle(a, b), edit script),
      rider_on(script.circle(b, a), edit script),
    ]
    :midpoint => [
      rider_on(script.line(a, b), edit script),
      script.crossing("Y", script.circle(a, b), script.circle(b, a)),
    ]
    :perpendicular => [script.line(a, c), axis(a, b, edit script)]
    :bisector => [rider_on(axis(b, c, edit script), edit script)]
    :square_corner => [
      rider_on(script.circle(b, a), edit script),
      rider_on(script.line(b, answer), edit script),
    ]
    :parallel => [script.line(a, c), challenge.given_curve()]
    :circumcircle => [(a, b), (b, c), (c, a)].map(((one, other)) => {
      script.circle(rider_on(axis(one, other, edit script), edit script), one)
    })
    // The solution's last curve is the circle that has AC as a diameter.
    :tangent => [rider_on(challenge.given_curve(), edit script), rider_on(answer - 1, edit script)]
  }
}

fn rider_on(curve: Id, edit script: Script) -> Id { script.rider("R{curve}", curve, 0.7) }

// The perpendicular bisector of two points.
fn axis(from: Id, to: Id, edit script: Script) -> Id {
  (one, other) = (script.circle(from, to), script.circle(to, from))
  first = script.crossing("P{one}", one, other)
  script.line(first, script.crossing("Q{one}", one, other, branch: :second))
}

// A midpoint that vanishes when the gold point, which is step 3, is less than halfway to B.
pub fn fleeting_midpoint() -> Solution {
  var script = Script { sheet: Challenge.midpoint.givens() }
  gold = script.rider("C", 2, 0.75)
  (one, other) = (script.circle(a, gold), script.compass(a, gold, b))
  first = script.crossing("D", one, other)
  chord = script.line(first, script.crossing("E", one, other, branch: :second))
  answer = script.crossing("F", 2, chord)
  Solution { sheet: script.sheet, answer }
}

// Half an angle on the lines that it once had, but only until the gold point, which is step 5, is
// twice as far along as B. No shake takes it so far from where it starts.
pub fn fragile_bisector(along: F64 = -0.75) -> Solution {
  var script = Script { sheet: Challenge.bisector.givens(has_line_arms: true) }
  gold = script.rider("D", 3, along)
  e = script.crossing("E", 3, script.circle(b, gold), branch: :away_from(gold))
  f = script.crossing("F", 4, script.circle(a, e), branch: :second)
  answer = script.crossing("G", script.circle(e, f), script.circle(f, e))
  Solution { sheet: script.sheet, answer }
}

// A challenge's sheet, with this solution's answer checked.
pub fn checked(challenge: Challenge, solution: Solution) -> Document {
  var sheet = copy solution.sheet
  challenge.submit(edit sheet, solution.answer)
  Document { sheet, lesson: Lesson.challenge(challenge) }
}

// A line, and this many points that are each claimed to lie on it.
pub fn with_claims(count: Int) -> Document {
  var script = Script {}
  line = script.line(script.free("A", 0.0, 0.0), script.free("B", 1.0, 0.0))
  for number in 0..count {
    script.assert(:lies_on, [script.rider("P{number}", line, F64(number + 2)), line])
  }

  Document { sheet: script.sheet, lesson: none }
}

// A link to Half an angle with only its givens, as the page wrote it before there were rays.
pub const link_with_line_arms = codec.base64_url(
  [
    `{"sheet":{"steps":[`,
    `{"recipe":{"free":{"x":-1.1,"y":0.5}},"name":"A","is_hidden":false},`,
    `{"recipe":{"free":{"x":1.1,"y":0.5}},"name":"B","is_hidden":false},`,
    `{"recipe":{"free":{"x":0.5,"y":-1.2}},"name":"C","is_hidden":false},`,
    `{"recipe":{"line":[0,1]},"name":"","is_hidden":false},`,
    `{"recipe":{"line":[0,2]},"name":"","is_hidden":false}],`,
    `"assertions":[]},"lesson":{"challenge":"bisector"},"is_borrowed":false}`,
  ].join("")
)
