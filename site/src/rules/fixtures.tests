// The figures, sheets and slow models that several files' tests share.
import random
import ./conjecture { Conjecture, Outcome }
import ./construction { Construction, Move, Step }
import ./geometry { Point }
import ./position { Position, as_drawn }
import ./recipe { Branch, Id, Recipe, Side }
import ./sheet { Sheet }
import ./trials { Report, run }

// Each point is named after its place, so step 0 is A, step 25 is Z and step 26 is A1.
fn name_of(id: Id) -> Text {
  letter = Char(u8(65 + id % 26))
  if id < 26 { "{letter}" } else { "{letter}{id / 26}" }
}

pub fn build(recipes: [Recipe]) -> Construction {
  var construction = Construction()
  for id, recipe in recipes {
    name = if recipe.sort() == :point { name_of(id) } else { "" }
    _ = construction.add(Step { recipe, name }) catch _ { panic("step {id} was refused") }
  }

  construction
}

pub fn at(x: F64, y: F64) -> Recipe { :free(Point(x, y)) }

// Circles of radius 5 about A and C cross at F. Steps 6 and 7 are built on F, and step 8 isn't.
pub fn two_circles() -> Construction {
  build([
    at(0.0, 0.0), at(-5.0, 0.0), at(8.0, 0.0), :circle(0, 0, 1), :circle(2, 0, 1),
    :crossing(3, 4, :first), :line(0, 5), :rider(6, 2.0), :line(0, 2),
  ])
}

pub fn side_of(from: Id, to: Id, marker: Id, is_same: Bool = true) -> Branch {
  :on(Side { from, to, marker, is_same })
}

// ABCD is a rectangle of 4 by 3, and E is on line AB. Then come lines AB, CD and BC, and the circle
// about A through C.
pub fn rectangle() -> Construction {
  build([
    at(0.0, 0.0), at(4.0, 0.0), at(4.0, 3.0), at(0.0, 3.0), at(-5.0, 0.0),
    :line(0, 1), :line(2, 3), :line(1, 2), :circle(0, 0, 2),
  ])
}

// A and B are free, D slides on their line, and F slides on their circle.
pub fn sliders(width: F64, along: F64) -> Construction {
  build([
    at(3.0, 7.0),
    at(3.0 + width, 7.0),
    :line(0, 1),
    :rider(2, along),
    :circle(0, 0, 1),
    :rider(4, 1.0),
  ])
}

// How far a move takes its point. A rider's shift along its curve is given as x.
pub fn shift(construction: Construction, move: Move) -> Point {
  match (construction.steps[move.id].recipe, move.to) {
    (:free(from), :free(to)) => to.minus(from)
    (:rider(curve, from), :rider(same, to)) if curve == same => Point(to - from, 0.0)
    else => panic("no drag could make this move")
  }
}

// Whether the largest of these is within the limit, and not far short of it.
pub fn comes_up_to(values: [F64], limit: F64) -> Bool {
  values.all(value => value <= limit) and values.any(value => value > 0.85 * limit)
}

// A construction of thirty steps of every kind, which are chosen at random.
pub fn tangle(seed: Int) -> Construction {
  var rng = random.new(seed), recipes: List<Recipe> = [at(0.0, 0.0), at(1.0, 0.0), :line(0, 1)]
  var points: List<Id> = [0, 1], curves: List<Id> = [2]
  while recipes.size < 30 {
    rng.shuffle(edit points)
    rng.shuffle(edit curves)
    (point, curve) = (points[points.size - 1], curves[curves.size - 1])
    recipe: Recipe = match rng.below(7) {
      0 => at(rng.normal(), rng.normal())
      1 => :rider(curve, rng.normal())
      2 => :line(points[0], points[1])
      3 => :circle(point, points[0], points[1])
      4 if recipes.size % 3 == 0 => :crossing(curves[0], curve, :toward(point))
      4 => :crossing(curves[0], curve, :away_from(point))
      else => :crossing(curves[0], curve, if rng.chance(0.5) { :first } else { :second })
    }

    if recipe.sort() == :point { points.push(recipes.size) } else { curves.push(recipes.size) }
    recipes.push(recipe)
  }

  build(recipes)
}

// A tangle in which two lines in three have become rays or segments, and some crossings have sides.
pub fn textbook_tangle(seed: Int) -> Construction {
  var recipes = List<Recipe>(), points = List<Id>(), rng = random.new(seed)
  for id, step in tangle(seed).steps {
    rng.shuffle(edit points)
    recipes.push(match step.recipe {
      :line(from, to) => [step.recipe, :ray(from, to), :segment(from, to)][(id + seed) % 3]
      :rider(curve, along) => :rider(curve, along.floor_mod(1.0))
      :crossing(one, other, :first) if points[..] is [from, to, marker, ..] => {
        :crossing(one, other, :on(Side { from, to, marker, is_same: rng.chance(0.5) }))
      }
      else => step.recipe
    })

    if step.recipe.sort() == :point { points.push(id) }
  }

  build(recipes)
}

// A step and all that it's made from, found the slow way.
pub fn ancestors(construction: Construction, id: Id) -> List<Id> {
  construction.steps[id].recipe.parents().flat_map(parent => ancestors(construction, parent)) + [id]
}

// Each free point, with riders and crossings on curves that are chosen at random.
pub fn attempts(construction: Construction) -> List<(Id, Recipe)> {
  all: List<Id> = List.filled_by(construction.steps.size, id => id)
  var curves = all.filter(id => construction.sort_of(id) != :point)
  var rng = random.new(0), found = List<(Id, Recipe)>()
  for point in all.filter(id => construction.steps[id].recipe is :free(_)) {
    for branch in [Branch.first, :second, :away_from(0), side_of(0, 1, 0)] {
      rng.shuffle(edit curves)
      found.push((point, :rider(curves[0], rng.float())))
      found.push((point, :crossing(curves[0], curves[1], branch)))
    }
  }

  found
}

// A report whose trials have these outcomes.
pub fn report_of(outcomes: [Outcome]) -> Report {
  corner = build([at(4.0, 0.0), at(0.0, 0.0), at(0.0, 3.0)])
  var positions = List<Position>()
  for outcome in outcomes { positions.push([Move { id: 2, to: at(lean(outcome), 3.0) }]) }
  run(corner, Conjecture { kind: :right_angle, objects: [0, 1, 2] }, positions)
}

table lean(outcome: Outcome) -> F64 {
  :held    => 0.0
  :unclear => 1e-6
  :broken  => 1.0
}

pub fn sheet_of(construction: Construction) -> Sheet {
  var sheet = Sheet()
  for step in construction.steps {
    _ = sheet.add(step) catch _ { panic("a construction's own step was refused") }
  }

  sheet
}

// Claims that C is inside a circle about A whose radius is AB doubled many times. That's false, but
// with ten doublings no shake takes C so far.
pub fn rarely_false(doublings: Int = 10) -> Sheet {
  var recipes: List<Recipe> = [at(0.0, 0.0), at(1.0, 0.0), at(0.0, 2.0), :line(0, 1), :line(0, 2)]
  var end: Id = 1
  for _ in 0..doublings {
    recipes.push(:circle(end, end, 0))
    recipes.push(:crossing(3, recipes.size - 1, :second))
    end = recipes.size - 1
  }

  recipes.push(:circle(0, 0, end))
  recipes.push(:crossing(4, recipes.size - 1, :second))
  var sheet = sheet_of(build(recipes))
  _ = sheet.assert(Conjecture { kind: :equal_angles, objects: [0, 2, recipes.size - 1, 0, 1, end] })
  sheet
}

// A tangle in which each point is claimed to lie on the last curve that was drawn before it, and to
// be as far from A as from B.
pub fn tangle_of_claims(seed: Int) -> Sheet {
  construction = tangle(seed)
  var sheet = sheet_of(construction), curve: Id = 2
  for id, step in construction.steps {
    if step.recipe.sort() == :point {
      _ = sheet.assert(Conjecture { kind: :lies_on, objects: [id, curve] })
      _ = sheet.assert(Conjecture { kind: :equal_lengths, objects: [0, id, 1, id] })
    } else {
      curve = id
    }
  }

  sheet.note_failures_at(as_drawn)
  sheet
}

// N halves angle BAC until G, which slides on line AB, is twice as far along as B. No shake takes
// it so far, but a drag has. N isn't built on the free point D.
pub fn broken_by_a_drag() -> Sheet {
  var sheet = sheet_of(build([
    at(0.0, 0.0), at(2.0, 0.0), at(1.0, -2.0), at(-3.0, 4.0), :line(0, 1), :line(0, 2),
    :rider(4, 2.5), :circle(1, 1, 6), :crossing(4, 7, :away_from(6)), :circle(0, 0, 8),
    :crossing(5, 9, :second), :circle(8, 8, 10), :circle(10, 10, 8), :crossing(11, 12, :first),
  ]))
  _ = sheet.assert(Conjecture { kind: :equal_angles, objects: [1, 0, 13, 13, 0, 2] })
  sheet.note_failures_at(as_drawn)
  sheet.move(Move { id: 6, to: :rider(4, -0.75) })
  sheet
}
