// Things to construct. An answer is checked by making claims about it, so one that's only placed
// by eye is shown failing.
import json { Json }
import ../rules/conjecture { Conjecture, Kind, Slot }
import ../rules/construction { Construction }
import ../rules/figure { Figure }
import ../rules/recipe { Id, Recipe }
import ../rules/sheet { Sheet }
import ../rules/trials { Report }
import ./script { Script }

pub table Challenge | title: Str             | answer: Slot {
  equilateral       | "Equilateral triangle" | :point
  midpoint          | "Midpoint"             | :point
  perpendicular     | "Perpendicular"        | :line
  bisector          | "Half an angle"        | :point
  square_corner     | "Corner of a square"   | :point
  parallel          | "Parallel"             | :line
  circumcircle      | "Circle through three" | :circle
  tangent           | "Tangent"              | :point
}

pub Challenge is Json

// Points go in brackets, under the names that they start with.
pub table task_of(challenge: Challenge) -> Str {
  :equilateral   => "Construct a point that makes an equilateral triangle with [A] and [B]."
  :midpoint      => "Construct the point that's halfway between [A] and [B]."
  :perpendicular => "Construct the line through [C] that's at right angles to [AB]."
  :bisector      => "Construct a point on the line that cuts angle [BAC] in half."
  :square_corner => "[AB] is one side of a square. Construct the corner that comes after [B]."
  :parallel      => "Construct the line through [C] that never meets [AB]."
  :circumcircle  => "Construct the circle that goes through [A], [B] and [C]."
  :tangent       => "Construct a point where a line from [C] would just touch the circle."
}

// The givens always come in this order, so that the goals can refer to them.
pub const a: Id = 0
pub const b: Id = 1
pub const c: Id = 2
pub const given_curve: Id = 3

pub fn Challenge.given_points(self) -> Size {
  if self is :equilateral | :midpoint | :square_corner { 2 } else { 3 }
}

// Half an angle's arms were lines before there were rays, and sheets from then keep them.
pub fn Challenge.givens(self, has_line_arms: Bool = false) -> Sheet {
  var script = Script {}
  script.free("A", -1.1, 0.5)
  script.free("B", if self == :tangent { 0.1 } else { 1.1 }, 0.5)
  if @given_points() == 3 { script.free("C", 0.5, -1.2) }
  match self {
    :bisector if has_line_arms => for end in [b, c] { script.line(a, end) }
    :bisector => for end in [b, c] { script.ray(a, end) }
    :circumcircle => script.polygon([a, b, c])
    :tangent => script.circle(a, b)
    else => script.line(a, b)
  }

  script.sheet
}

// What has to be true of the answer.
pub fn Challenge.goals(self, answer: Id) -> List<Conjecture> {
  // With no goals, or one that left the answer out, anything could pass.
  claim not result.is_empty() and every wanted in result { wanted.objects.has(answer) }

  match self {
    :equilateral => [
      goal(:equal_lengths, [a, answer, a, b]),
      goal(:equal_lengths, [b, answer, a, b]),
    ]
    :midpoint => [goal(:equal_lengths, [a, answer, answer, b]), goal(:collinear, [a, answer, b])]
    :perpendicular => [goal(:perpendicular, [answer, given_curve]), goal(:lies_on, [c, answer])]
    :bisector => [goal(:equal_angles, [b, a, answer, answer, a, c])]
    :square_corner => [goal(:right_angle, [a, b, answer]), goal(:equal_lengths, [a, b, b, answer])]
    :parallel => [goal(:parallel, [answer, given_curve]), goal(:lies_on, [c, answer])]
    :circumcircle => [a, b, c].map(corner => goal(:lies_on, [corner, answer]))
    :tangent => [goal(:right_angle, [a, answer, c]), goal(:lies_on, [answer, given_curve])]
  }
}

fn goal(kind: Kind, objects: [Id]) -> Conjecture { Conjecture { kind, objects } }

// Whether a conjecture on any sheet is one of the goals of `answer`. There the first few free
// points are the givens, and the given curve is any that's made from them as it is.
pub fn Challenge.asks(
  self,
  conjecture: Conjecture,
  construction: Construction,
  answer: Id,
) -> Bool {
  free = construction.free_points()
  if free.size < @given_points() { return false }
  givens = free[..@given_points()]

  // Each object gets the id that it would have in the challenge.
  asked_of = given_curve + 1
  var objects = List<Id>()
  for id in conjecture.objects {
    if id == answer {
      objects.push(asked_of)
    } else if @is_given_curve(construction.steps[id].recipe, givens) {
      objects.push(given_curve)
    } else {
      objects.push(givens.find(id) else return false)
    }
  }

  said = Conjecture { kind: conjecture.kind, objects }.in_order()
  @goals(asked_of).any(wanted => wanted.in_order() == said)
}

// A goal asks only which way line AB runs, so a ray or a segment will do.
fn Challenge.is_given_curve(self, recipe: Recipe, givens: [Id]) -> Bool {
  match recipe {
    :circle(center, from, to) if self == :tangent =>
      center == givens[a] and [from, to].sorted() == givens[..=b]
    :line(from, to) | :ray(from, to) | :segment(from, to) if self != :tangent =>
      [from, to].sorted() == givens[..=b]
    else => false
  }
}

// Claims the goals of `answer`, in place of those of any earlier answer, and returns their indexes.
pub fn Challenge.submit(self, edit sheet: Sheet, answer: Id) -> ignorable List<Size> {
  for earlier in 0..sheet.construction.steps.size {
    // Withdrawing this answer's own goals would lose their counterexamples.
    if earlier == answer { continue }
    indexes = @indexes_of_goals(sheet, earlier) else continue
    for index in reverse indexes.sorted() { sheet.withdraw(index) }
  }

  @goals(answer).map(conjecture => {
    sheet.assert(conjecture) catch _ { panic("a challenge ends if its givens are deleted") }
  })
}

// Where the goals of `answer` are among the sheet's assertions, if all of them are there.
fn Challenge.indexes_of_goals(self, sheet: Sheet, answer: Id) -> List<Size>? {
  goals = @goals(answer)
  indexes: List<Size> =
    goals.filter_map(wanted => sheet.assertions.find_where(made => made.conjecture == wanted))
  if indexes.size == goals.size { indexes } else { none }
}

pub fn Challenge.is_met(self, sheet: Sheet, reports: [Report]) -> Bool {
  require reports.size == sheet.assertions.size

  // One object has to meet all of the goals, both in the trials and as it's drawn.
  claim if result {
    any answer in 0..sheet.construction.steps.size {
      every wanted in @goals(answer) {
        any index, made in sheet.assertions {
          made.conjecture == wanted
            and reports[index].verdict() == :survived
            and made.conjecture.judge(Figure.of(sheet.construction)) == :held
        }
      }
    }
  }

  any answer in 0..sheet.construction.steps.size { @is_met_by(answer, sheet, reports) }
}

pub fn Challenge.is_met_by(self, answer: Id, sheet: Sheet, reports: [Report]) -> Bool {
  require reports.size == sheet.assertions.size

  // The claims about badges rest on this one.
  claim if result {
    every wanted in @goals(answer) {
      any index, made in sheet.assertions {
        made.conjecture == wanted
          and reports[index].verdict() == :survived
          and made.conjecture.judge(Figure.of(sheet.construction)) == :held
      }
    }
  }

  indexes = @surviving_goals(answer, sheet, reports) else return false
  figure = Figure.of(sheet.construction)
  indexes.all(index => sheet.assertions[index].conjecture.judge(figure) == :held)
}

// Whether some object's goals have all survived, though they may not hold as drawn.
pub fn Challenge.has_survivor(self, sheet: Sheet, reports: [Report]) -> Bool {
  any answer in 0..sheet.construction.steps.size {
    @surviving_goals(answer, sheet, reports) is not none
  }
}

fn Challenge.surviving_goals(self, answer: Id, sheet: Sheet, reports: [Report]) -> List<Size>? {
  indexes = try @indexes_of_goals(sheet, answer)
  if indexes.all(index => reports[index].verdict() == :survived) { indexes } else { none }
}
