import ./fixtures { at, build, sheet_of, textbook_tangle, two_circles }
import ./geometry { Extent, Point }

type Small = Int where -2 <= it <= 2

fn click(edit draft: Draft, x: F64, y: F64) -> ignorable Progress {
  construction = draft.sheet.construction
  draft.pick(Aim { construction, figure: Figure.of(construction), spot: Point(x, y), reach: 0.3 })
}

fn recipes(draft: Draft) -> List<Recipe> { draft.sheet.construction.steps.map(step => step.recipe) }

test "the compass takes a radius and then a center, which may be an end of the radius" {
  var draft = Draft { tool: :compass, sheet: Sheet() }
  expect click(edit draft, 0.0, 0.0) == :unfinished
  expect click(edit draft, 0.1, 0.0) fails :picked_twice
  click(edit draft, 2.0, 0.0)
  expect click(edit draft, 2.0, 0.0) == :drew
  expect recipes(draft) == [at(0.0, 0.0), at(2.0, 0.0), :circle(1, 0, 1)]
}

test "a line isn't drawn twice, even backward" {
  var draft = Draft { tool: :line, sheet: sheet_of(two_circles()) }
  click(edit draft, 8.0, 0.0)
  expect click(edit draft, 0.0, 0.0) fails :already_drawn
}

test "a claim can name a crossing, but can't be about blank paper" {
  var draft = Draft { tool: :assert(:lies_on), sheet: sheet_of(two_circles()) }
  expect click(edit draft, 1.0, 1.0) fails :nothing_there
  click(edit draft, 4.0, 3.0)
  expect click(edit draft, 0.0, 5.0) == :asserted(0)
  expect draft.sheet.assertions[0].conjecture == Conjecture { kind: :lies_on, objects: [9, 3] }
}

test "an answer can't be a point that's made up on the spot" {
  var draft = Draft { tool: :answer(:point), sheet: sheet_of(two_circles()) }
  expect click(edit draft, 1.0, each(0.0, 1.0)) fails :nothing_there
  expect click(edit draft, 4.0, -3.0) == :answered(5)
}

test "names go on past Z" {
  var sheet = Sheet()
  for x in 0..28 {
    var draft = Draft { tool: :point, sheet }
    click(edit draft, F64(x), 0.0)
    sheet = draft.sheet
  }

  expect sheet.construction.steps[25..].map(step => step.name) == ["Z", "A1", "B1"]
}

test "no clicks with any tools can panic" (uses: List<(Tool, List<(Small, Small)>)>) {
  var sheet = Sheet()
  for (tool, spots) in uses {
    var draft = Draft { tool, sheet: copy sheet }
    for (x, y) in spots {
      _ = click(edit draft, F64(x), F64(y)) catch _ { continue }
    }

    if draft.picks_left() == 0 { sheet = draft.sheet }
  }
}

test "a side takes only named points that come first, even from under a later one" {
  // Lines AF and AC cross on top of A.
  var draft = Draft { tool: :side(5), sheet: sheet_of(two_circles()) }
  _ = draft.add(:crossing(6, 8, :first))
  expect click(edit draft, 4.0, 3.0) fails :nothing_there
  for (x, y) in [(4.0, -3.0), (8.0, -6.0)] { expect click(edit draft, x, y) fails :not_before("F") }
  click(edit draft, 0.0, 0.0)
  expect draft.picks == [0]
}

test "a side is chosen by its third pick, unless the three don't tell the crossings apart" {
  // The circles about A and B cross on both sides of line AB, and both on B's side of line AC.
  sheet = sheet_of(build([
    at(0.0, 0.0), at(4.0, 0.0), at(0.0, 9.0), :circle(0, 0, 1), :circle(1, 1, 0),
    :crossing(3, 4, :first),
  ]))
  (spots, expected): (List<(F64, F64)>, Progress) = each(
    ([(0.0, 0.0), (4.0, 0.0), (0.0, 9.0)], :chose_side),
    ([(0.0, 0.0), (0.0, 9.0), (4.0, 0.0)], :refused(:not_told_apart)),
  )
  var draft = Draft { tool: :side(5), sheet }
  expect spots.map(((x, y)) => click(edit draft, x, y)) == [:unfinished, :unfinished, expected]
  expect draft.sheet.construction.has_sides() == (expected == :chose_side)
}

test "attaching names a chord's far end as the Point tool does, from under the point itself" {
  chord = build([
    at(0.0, 0.0), at(4.0, 3.0), at(9.0, 3.0), at(-4.1, 3.1), :line(3, 0), :circle(0, 0, 1),
    :line(1, 2),
  ])
  var draft = Draft { tool: :attach(3), sheet: sheet_of(chord) }
  expect click(edit draft, 4.1, 3.1) fails :nothing_to_attach_to
  expect click(edit draft, -4.1 / 2.0, 3.1 / 2.0) fails :built_on("D")
  expect click(edit draft, -4.1, 3.1) == :to_attach(3, :crossing(5, 6, :away_from(1)))
}

test "wherever a point is picked for, it's refused or can be attached within reach of that spot" {
  var accepted = 0
  for seed in 0..40 {
    sheet = sheet_of(textbook_tangle(seed))
    curves = Figure.of(sheet.construction).shapes.filter_map(shape => shape.as_curve())
    for point, step in sheet.construction.steps {
      if step.recipe is not :free(_) { continue }
      for spot in curves.flat_map(curve => [curve.point_at(0.5), curve.point_at(2.0)]) {
        var draft = Draft { tool: :attach(point), sheet: copy sheet }
        reached = click(edit draft, spot.x, spot.y) catch _ { continue }
        :to_attach(_, to) = reached else panic("one pick is enough")
        var mended = copy sheet
        mended.attach(point, to)
        after = mended.construction
        id = after.steps.find_where(made => made.name == step.name) else panic("it was lost")
        expect Figure.of(after).shapes[id].distance_to(spot) <= 0.3
        accepted += 1
      }
    }
  }

  expect accepted > 100
}

// A line, a ray or a segment between two marks on a ruler.
data Stroke { from: Small, to: Small, extent: Extent, is_hidden: Bool }
type Strokes = List<Stroke> where it.size <= 6

fn Stroke.is_inked_at(self, x: F64) -> Bool { F64(min(@from, @to)) <= x <= F64(max(@from, @to)) }

fn Stroke.passes(self, x: F64) -> Bool {
  is_ahead = (x - F64(@from)) * F64(@to - @from) > 0.0
  @from != @to
    and not @is_hidden
    and (@is_inked_at(x) or @extent == :line or (@extent == :ray and is_ahead))
}

// Step 0 is a free point that's out of the way, then come the hidden marks, and then the strokes.
const first_stroke = 6

fn along_ruler(strokes: [Stroke], unit: Point) -> Sheet {
  var recipes: List<Recipe> = [:free(unit.turned_left().times(9.0))]
  for mark in -2..=2 { recipes.push(:free(unit.times(F64(mark)))) }
  for Stroke { from, to, extent, .. } in strokes {
    recipes.push(match extent {
      :line => :line(from + 3, to + 3)
      :ray => :ray(from + 3, to + 3)
      :segment => :segment(from + 3, to + 3)
    })
  }

  var sheet = sheet_of(build(recipes))
  for id in 1..first_stroke { sheet.set_hidden(id, true) }
  for i, stroke in strokes { sheet.set_hidden(first_stroke + i, stroke.is_hidden) }
  sheet
}

// The curve that a tool takes at this spot, or the earlier of the two whose crossing it takes.
fn curve_taken(tool: Tool, sheet: Sheet, spot: Point) -> Id? {
  var draft = Draft { tool, sheet }
  reached = click(edit draft, spot.x, spot.y) catch _ { return none }
  if reached is :to_attach(_, to) { return to.parents().first() }
  picked = recipes(draft)[draft.picks[0]]
  if picked.sort() == :point { picked.parents().first() } else { draft.picks[0] }
}

test "of lines that lie along each other, every tool takes one that's inked there, if any is" (
  strokes: Strokes,
) {
  for unit in [Point(1.0, 0.0), Point(0.7, -0.9), Point(-700.1, 1300.3)] {
    sheet = along_ruler(strokes, unit)
    for halves in -6..=6 {
      x = F64(halves) / 2.0
      there = List.filled_by(strokes.size, i => i).filter(i => strokes[i].passes(x))
      inked = there.filter(i => strokes[i].is_inked_at(x))
      meant: List<Id> = (if inked.is_empty() { there } else { inked }).map(i => first_stroke + i)

      // The pick is a little off the ruler. Of several curves, the latest is taken.
      spot = unit.times(x).plus(unit.turned_left().times(0.1 / unit.length()))
      for tool in [Tool.point, :line, :attach(0), :assert(:parallel), :answer(:line)] {
        expect (tool, x, curve_taken(tool, sheet, spot)) == (tool, x, meant.last())
      }

      // For a crossing it's the earliest, even if the pick is a little past the end of its ink.
      if meant.is_empty() { continue }
      var crossed = Draft { tool: :point, sheet: copy sheet }
      [one, other] = [3.0, 4.0].map(far => {
        crossed.add(:free(unit.times(x).plus(unit.turned_left().times(far))))
      })[..] else continue

      _ = crossed.add(:line(one, other))
      beside = spot.plus(unit.times(0.1 / unit.length()))
      for tool in [Tool.point, :circle, :attach(0), :assert(:collinear), :answer(:point)] {
        expect (tool, x, curve_taken(tool, crossed.sheet, beside)) == (tool, x, meant.first())
      }
    }
  }
}

test "ink doesn't take a pick from a nearer line that only comes close to it" {
  // Line CD runs beside side AB, or crosses it at a slant.
  (c, d) = each((at(6.0, 0.01), at(9.0, 0.01)), (at(6.0, 0.03), at(11.0, 0.055)))
  sheet = sheet_of(build([at(0.0, 0.0), at(4.0, 0.0), c, d, :line(2, 3), :line(0, 1)]))
  expect curve_taken(:point, sheet, Point(2.0, 0.1)) == 4
}
