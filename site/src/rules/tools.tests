import ./figure { at, build, textbook_tangle, two_circles }
import ./geometry { Point }
import ./sheet { sheet_of }

type Small = Int where -2 <= it <= 2

fn click(edit draft: Draft, x: F64, y: F64) -> ignorable Progress {
  construction = draft.sheet.construction
  draft.pick(Aim { construction, figure: Figure.of(construction), spot: Point(x, y), reach: 0.3 })
}

fn recipes(draft: Draft) -> List<Recipe> { draft.sheet.construction.steps.map(step => step.recipe) }

test "the compass takes a radius and then a center, which may be an end of the radius" {
  var draft = Draft { tool: :compass, sheet: Sheet() }
  expect click(edit draft, 0.0, 0.0) == :unfinished
  expect click(edit draft, 0.1, 0.0) fails :picked_twice
  click(edit draft, 2.0, 0.0)
  expect click(edit draft, 2.0, 0.0) == :drew
  expect recipes(draft) == [at(0.0, 0.0), at(2.0, 0.0), :circle(1, 0, 1)]
}

test "a line isn't drawn twice, even backward" {
  var draft = Draft { tool: :line, sheet: sheet_of(two_circles()) }
  click(edit draft, 8.0, 0.0)
  expect click(edit draft, 0.0, 0.0) fails :already_drawn
}

test "a claim can name a crossing, but can't be about blank paper" {
  var draft = Draft { tool: :assert(:lies_on), sheet: sheet_of(two_circles()) }
  expect click(edit draft, 1.0, 1.0) fails :nothing_there
  click(edit draft, 4.0, 3.0)
  expect click(edit draft, 0.0, 5.0) == :asserted(0)
  expect draft.sheet.assertions[0].conjecture == Conjecture { kind: :lies_on, objects: [9, 3] }
}

test "an answer can't be a point that's made up on the spot" {
  var draft = Draft { tool: :answer(:point), sheet: sheet_of(two_circles()) }
  expect click(edit draft, 1.0, each(0.0, 1.0)) fails :nothing_there
  expect click(edit draft, 4.0, -3.0) == :answered(5)
}

test "names go on past Z" {
  var sheet = Sheet()
  for x in 0..28 {
    var draft = Draft { tool: :point, sheet }
    click(edit draft, F64(x), 0.0)
    sheet = draft.sheet
  }

  expect sheet.construction.steps[25..].map(step => step.name) == ["Z", "A1", "B1"]
}

test "no clicks with any tools can panic" (uses: List<(Tool, List<(Small, Small)>)>) {
  var sheet = Sheet()
  for (tool, spots) in uses {
    var draft = Draft { tool, sheet: copy sheet }
    for (x, y) in spots {
      _ = click(edit draft, F64(x), F64(y)) catch _ { continue }
    }

    if draft.picks_left() == 0 { sheet = draft.sheet }
  }
}

test "a side takes only named points that come first, even from under a later one" {
  // Lines AF and AC cross on top of A.
  var draft = Draft { tool: :side(5), sheet: sheet_of(two_circles()) }
  _ = draft.add(:crossing(6, 8, :first))
  expect click(edit draft, 4.0, 3.0) fails :nothing_there
  for (x, y) in [(4.0, -3.0), (8.0, -6.0)] { expect click(edit draft, x, y) fails :not_before("F") }
  click(edit draft, 0.0, 0.0)
  expect draft.picks == [0]
}

test "attaching names a chord's far end as the Point tool does, from under the point itself" {
  chord = build([
    at(0.0, 0.0), at(4.0, 3.0), at(9.0, 3.0), at(-4.1, 3.1), :line(3, 0), :circle(0, 0, 1),
    :line(1, 2),
  ])
  var draft = Draft { tool: :attach(3), sheet: sheet_of(chord) }
  expect click(edit draft, -4.1, 3.1) == :attach(3, :crossing(5, 6, :away_from(1)))
  expect click(edit draft, 4.1, 3.1) fails :nothing_to_attach_to
  expect click(edit draft, -4.1 / 2.0, 3.1 / 2.0) fails :built_on("D")
}

test "wherever a point is picked for, it's refused or can be attached within reach of that spot" {
  var accepted = 0
  for seed in 0..40 {
    sheet = sheet_of(textbook_tangle(seed))
    curves = Figure.of(sheet.construction).shapes.filter_map(shape => shape.as_curve())
    for point, step in sheet.construction.steps {
      if step.recipe is not :free(_) { continue }
      for spot in curves.flat_map(curve => [curve.point_at(0.5), curve.point_at(2.0)]) {
        var draft = Draft { tool: :attach(point), sheet: copy sheet }
        reached = click(edit draft, spot.x, spot.y) catch _ { continue }
        :attach(_, to) = reached else panic("one pick is enough")
        draft.sheet.attach(point, to)
        after = draft.sheet.construction
        id = after.steps.find_where(made => made.name == step.name) else panic("it was lost")
        expect Figure.of(after).shapes[id].distance_to(spot) <= 0.3
        accepted += 1
      }
    }
  }

  expect accepted > 100
}
