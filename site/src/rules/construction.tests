import ./geometry { Point }

fn free(name: Str) -> Step { Step { recipe: :free(Point(0.0, 0.0)), name } }

fn line_ab() -> Construction {
  var construction = Construction()
  for step in [free("A"), free("B"), Step { recipe: :line(0, 1) }] { _ = construction.add(step) }
  construction
}

test "a step can't be made from itself, a later step or the wrong sort of object" {
  var construction = line_ab()
  recipe: Recipe = each(:line(0, 3), :circle(0, 0, 9), :line(0, 2), :rider(1, 0.5))
  expect construction.add(Step { recipe, name: "C" }) fails :wrong_parents
}

test "a side can be given only to a crossing, and only by points that come before it" {
  var construction = line_ab()
  for step in [
    Step { recipe: :circle(0, 0, 1) },
    free("C"),
    Step { recipe: :crossing(2, 3, :first), name: "D" },
    free("E"),
  ] {
    _ = construction.add(step)
  }

  (id, from, to, marker): (Id, Id, Id, Id) =
    each((5, 6, 1, 4), (5, 0, 6, 4), (5, 0, 1, 6), (5, 0, 1, 5), (5, 0, 1, 2), (6, 0, 1, 4))
  expect construction.set_side(id, Side { from, to, marker, is_same: true }) fails :wrong_parents
  construction.set_side(5, Side { from: 0, to: 4, marker: 1, is_same: true })
  expect construction.steps[5].recipe.parents() == [2, 3, 0, 4, 1]
}

test "each point has a name of its own" {
  var construction = line_ab()
  expect construction.add(free("A")) fails :name_taken
  expect construction.add(free("")) fails :name_missing
  expect construction.rename(0, "B") fails :name_taken
  expect construction.rename(0, "") fails :name_missing
  construction.rename(0, "A")
  construction.rename(1, "M")
  expect construction.steps.map(step => step.name) == ["A", "M", ""]
}

test "a move can't change what a step is made from" {
  var construction = line_ab()
  construction.move(Move { id: 0, to: :rider(2, 0.5) })
  construction.move(Move { id: 2, to: :line(1, 0) })
  expect construction == line_ab()
  construction.move(Move { id: 1, to: :free(Point(1.0, 2.0)) })
  expect construction.steps[1].recipe == :free(Point(1.0, 2.0))
}
