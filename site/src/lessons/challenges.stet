// Things to construct. An answer is checked by making claims about it, so one that's only placed
// by eye is shown failing.
import json { Json }
import ../rules/conjecture { Conjecture, Kind, Slot }
import ../rules/construction { Construction }
import ../rules/figure { Figure }
import ../rules/recipe { Id, Recipe }
import ../rules/sheet { Sheet }
import ../rules/trials { Report }
import ./script { Script }

pub table Challenge | title: Str             | answer: Slot {
  equilateral       | "Equilateral triangle" | :point
  midpoint          | "Midpoint"             | :point
  perpendicular     | "Perpendicular"        | :line
  bisector          | "Half an angle"        | :point
  square_corner     | "Corner of a square"   | :point
  parallel          | "Parallel"             | :line
  circumcircle      | "Circle through three" | :circle
  tangent           | "Tangent"              | :point
}

pub Challenge is Json

// Points go in brackets, under the names that they start with.
pub table task_of(challenge: Challenge) -> Str {
  :equilateral   => "Construct a point that makes an equilateral triangle with [A] and [B]."
  :midpoint      => "Construct the point that's halfway between [A] and [B]."
  :perpendicular => "Construct the line through [C] that's at right angles to [AB]."
  :bisector      => "Construct a point on the line that cuts angle [BAC] in half."
  :square_corner => "[AB] is one side of a square. Construct the corner that comes after [B]."
  :parallel      => "Construct the line through [C] that never meets [AB]."
  :circumcircle  => "Construct the circle that goes through [A], [B] and [C]."
  :tangent       => "Construct a point where a line from [C] would just touch the circle."
}

// On a challenge's own sheet, the given points come first. Only some challenges have a C.
pub const a: Id = 0
pub const b: Id = 1
pub const c: Id = 2

pub fn Challenge.given_points(self) -> Size {
  if self is :equilateral | :midpoint | :square_corner { 2 } else { 3 }
}

// The line, ray or circle that's made from A and B. It comes straight after the points.
pub fn Challenge.given_curve(self) -> Id { @given_points() }

// On any sheet, the first free points stand for the given ones. There may be too few.
pub fn Challenge.given_points_on(self, construction: Construction) -> List<Id> {
  construction.free_points().first_items(@given_points())
}

// Half an angle's arms were lines before there were rays, and sheets from then keep them.
pub fn Challenge.givens(self, has_line_arms: Bool = false) -> Sheet {
  var script = Script {}
  script.free("A", -1.1, 0.5)
  script.free("B", if self == :tangent { 0.1 } else { 1.1 }, 0.5)
  if @given_points() == 3 { script.free("C", 0.5, -1.2) }
  match self {
    :bisector if has_line_arms => for end in [b, c] { script.line(a, end) }
    :bisector => for end in [b, c] { script.ray(a, end) }
    :circumcircle => script.polygon([a, b, c])
    :tangent => script.circle(a, b)
    else => script.line(a, b)
  }

  script.sheet
}

// A goal speaks of its objects by their roles, since their ids differ from sheet to sheet.
type Role = a | b | c | given_curve | answer
type Goal = (Kind, List<Role>)

// What has to be true of the answer.
table goals_of(challenge: Challenge) -> List<Goal> {
  :equilateral   => [(:equal_lengths, [:a, :answer, :a, :b]), (:equal_lengths, [:b, :answer, :a, :b])]
  :midpoint      => [(:equal_lengths, [:a, :answer, :answer, :b]), (:collinear, [:a, :answer, :b])]
  :perpendicular => [(:perpendicular, [:answer, :given_curve]), (:lies_on, [:c, :answer])]
  :bisector      => [(:equal_angles, [:b, :a, :answer, :answer, :a, :c])]
  :square_corner => [(:right_angle, [:a, :b, :answer]), (:equal_lengths, [:a, :b, :b, :answer])]
  :parallel      => [(:parallel, [:answer, :given_curve]), (:lies_on, [:c, :answer])]
  :circumcircle  => [(:lies_on, [:a, :answer]), (:lies_on, [:b, :answer]), (:lies_on, [:c, :answer])]
  :tangent       => [(:right_angle, [:a, :answer, :c]), (:lies_on, [:answer, :given_curve])]
}

// The goals, as they're claimed of `answer` on the challenge's own sheet.
pub fn Challenge.goals(self, answer: Id) -> List<Conjecture> {
  // With no goals, or one that left the answer out, anything could pass.
  claim not result.is_empty() and every wanted in result { wanted.objects.has(answer) }

  goals_of(self).map(((kind, roles)) => {
    Conjecture { kind, objects: roles.map(role => @id_of(role, answer)) }
  })
}

fn Challenge.id_of(self, role: Role, answer: Id) -> Id {
  match role {
    :a => a
    :b => b
    :c => c
    :given_curve => @given_curve()
    :answer => answer
  }
}

// Whether a conjecture on any sheet is one of the goals of `answer`, however it was picked.
pub fn Challenge.asks(
  self,
  conjecture: Conjecture,
  construction: Construction,
  answer: Id,
) -> Bool {
  points = @given_points_on(construction)
  if points.size < @given_points() { return false }

  var cast = Map<Role, Id>()
  for id in conjecture.objects {
    role = if id == answer { some(Role.answer) } else { @given_role(id, construction, points) }
    cast[role else return false] = id
  }

  goals_of(self).any(((kind, roles)) => {
    objects = roles.filter_map(role => cast.get(role))
    objects.size == roles.size and Conjecture { kind, objects }.in_order() == conjecture.in_order()
  })
}

// Which of the givens this step stands for, on a sheet where `points` stand for A, B and any C.
fn Challenge.given_role(self, id: Id, construction: Construction, points: [Id]) -> Role? {
  if points.find(id) is some(place) { return [Role.a, :b, :c][place] }
  ends = [points[a], points[b]]
  is_given_curve = match construction.steps[id].recipe {
    :circle(center, from, to) => {
      self == :tangent and center == points[a] and [from, to].sorted() == ends
    }

    // A goal asks only which way line AB runs, so a ray or a segment will do.
    :line(from, to) | :ray(from, to) | :segment(from, to) => {
      self != :tangent and [from, to].sorted() == ends
    }
    else => false
  }

  if is_given_curve { Role.given_curve } else { none }
}

// Claims the goals of `answer`, in place of those of any earlier answer, and returns their indexes.
pub fn Challenge.submit(self, edit sheet: Sheet, answer: Id) -> ignorable List<Size> {
  for earlier in 0..sheet.construction.steps.size {
    // Withdrawing this answer's own goals would lose their counterexamples.
    if earlier == answer { continue }
    indexes = @indexes_of_goals(sheet, earlier) else continue
    for index in reverse indexes.sorted() { sheet.withdraw(index) }
  }

  @goals(answer).map(conjecture => {
    sheet.assert(conjecture) catch _ { panic("a challenge ends if its givens are deleted") }
  })
}

// Where the goals of `answer` are among the sheet's assertions, if all of them are there.
fn Challenge.indexes_of_goals(self, sheet: Sheet, answer: Id) -> List<Size>? {
  goals = @goals(answer)
  indexes: List<Size> =
    goals.filter_map(wanted => sheet.assertions.find_where(made => made.conjecture == wanted))
  if indexes.size == goals.size { indexes } else { none }
}

// Whether this one object meets all of the goals, both in the trials and as it's drawn.
spec fn meets_goals(challenge: Challenge, answer: Id, sheet: Sheet, reports: [Report]) -> Bool {
  every wanted in challenge.goals(answer) {
    any index, made in sheet.assertions {
      made.conjecture == wanted
        and reports[index].verdict() == :survived
        and made.conjecture.judge(Figure.of(sheet.construction)) == :held
    }
  }
}

pub fn Challenge.is_met(self, sheet: Sheet, reports: [Report]) -> Bool {
  require reports.size == sheet.assertions.size
  claim if result {
    any answer in 0..sheet.construction.steps.size { meets_goals(self, answer, sheet, reports) }
  }

  any answer in 0..sheet.construction.steps.size { @is_met_by(answer, sheet, reports) }
}

pub fn Challenge.is_met_by(self, answer: Id, sheet: Sheet, reports: [Report]) -> Bool {
  require reports.size == sheet.assertions.size

  // The claims about badges rest on this one.
  claim if result { meets_goals(self, answer, sheet, reports) }

  indexes = @surviving_goals(answer, sheet, reports) else return false
  figure = Figure.of(sheet.construction)
  indexes.all(index => sheet.assertions[index].conjecture.judge(figure) == :held)
}

// Whether some object's goals have all survived, though they may not hold as drawn.
pub fn Challenge.has_survivor(self, sheet: Sheet, reports: [Report]) -> Bool {
  any answer in 0..sheet.construction.steps.size {
    @surviving_goals(answer, sheet, reports) is not none
  }
}

fn Challenge.surviving_goals(self, answer: Id, sheet: Sheet, reports: [Report]) -> List<Size>? {
  indexes = try @indexes_of_goals(sheet, answer)
  if indexes.all(index => reports[index].verdict() == :survived) { indexes } else { none }
}
