import ./construction { Step }
import ./fixtures { ancestors, at, build, side_of, tangle }
import ./geometry { crossings }

// Line AC cuts the circle about A at F, and again at G. The second of them is on the side of C.
fn diameter(f: Branch, g: Branch) -> Construction {
  build([
    at(0.0, 0.0), at(3.0, 4.0), at(9.0, 0.0), :circle(0, 0, 1), :line(0, 2),
    :crossing(3, 4, f), :crossing(3, 4, g),
  ])
}

fn equal_angles(objects: [Id]) -> Conjecture { Conjecture { kind: :equal_angles, objects } }

test "the crossing that's blamed is the one whose twin mends the claim, on either side" {
  expect crossing_to_blame(diameter(:first, :second), equal_angles([1, 0, 2, 1, 0, 5])) == 5

  // From F, A and C are in the same direction only if it's on the far side.
  expect crossing_to_blame(diameter(:second, :first), equal_angles([1, 5, 0, 1, 5, 2])) == 5
}

test "a crossing whose chosen side is the wrong one is blamed too" {
  expect crossing_to_blame(
    diameter(side_of(0, 1, 2, is_same: false), :second),
    equal_angles([1, 0, 2, 1, 0, 5]),
  ) == 5
}

test "no crossing is blamed if the claim holds, or would fail on both sides" {
  objects: List<Id> = each([1, 0, 2, 1, 0, 6], [1, 2, 0, 1, 0, 5])
  expect crossing_to_blame(diameter(:first, :second), equal_angles(objects)) is none
}

// Each place where two of the curves cross, if they do so twice.
fn meetings(figure: Figure) -> List<Meeting> {
  var found = List<Meeting>()
  for other in 0..figure.shapes.size {
    for one in 0..other {
      (first, second) = both_crossings(figure, one, other) else continue
      if first.coincides_with(second) { continue }
      found.push(Meeting { one, other, order: :first, at: first, twin: second })
      found.push(Meeting { one, other, order: :second, at: second, twin: first })
    }
  }

  found
}

fn both_crossings(figure: Figure, one: Id, other: Id) -> (Point, Point)? {
  crossings(try figure.curve(one), try figure.curve(other))
}

fn add_crossing(edit construction: Construction, meeting: Meeting, name: Str) -> Id {
  branch = meeting.branch(construction, Figure.of(construction))
  construction.add(Step { recipe: :crossing(meeting.one, meeting.other, branch), name })
}

test "twins that are named in either order start where they were picked, and stay apart" {
  var start = tangle(each(0..30)), rng = random.new(0)

  // These circles finish a parallelogram.
  corner = start.add(Step { recipe: at(rng.normal(), rng.normal()), name: "corner" })
  for end in 0..2 {
    _ = start.add(Step { recipe: :circle(end, corner, 1 - end) })
  }

  found = meetings(Figure.of(start))
  for i, meeting in found {
    var construction = copy start
    x = add_crossing(edit construction, meeting, "one")
    y = add_crossing(edit construction, found[i ^ 1], "other")
    drawn = Figure.of(construction)
    expect drawn.point(x) == meeting.at and drawn.point(y) == meeting.twin

    for _ in 0..10 {
      position = shaken(construction, position_behind(construction, [x, y]), 2.0, edit rng)
      figure = Figure.of(posed(construction, position))
      pair = (figure.point(x) else continue, figure.point(y) else continue)
      both = both_crossings(figure, meeting.one, meeting.other)
      expect both == pair or both == (pair.1, pair.0)
    }
  }
}

// A tangle in which the crossings that are named by their order have twins, each with a line to a
// point that was placed by eye.
fn tangle_of_twins(seed: Int) -> Construction {
  var construction = tangle(seed)
  by_eye = construction.add(Step { recipe: at(0.3, 0.4), name: "eye" })
  for id, step in tangle(seed).steps {
    if step.recipe is not :crossing(_, _, :first | :second) { continue }
    twin = construction.add(Step { recipe: step.recipe, name: "twin {id}" })
    construction.swap_crossing(twin)
    for end in [id, twin] { _ = construction.add(Step { recipe: :line(by_eye, end) }) }
  }

  construction
}

fn any_conjecture(construction: Construction, figure: Figure, edit rng: random.Rng) -> Conjecture {
  there =
    List<Id>.filled_by(figure.shapes.size, id => id).filter(id => figure.shapes[id].is_defined())
  kind = Kind.all[rng.below(Kind.all.size)]
  objects = kind.slots.map(slot => {
    fitting = there.filter(id => conjecture.accepts(slot, construction.sort_of(id)))
    fitting[rng.below(fitting.size)]
  })

  Conjecture { kind, objects }
}

test "a crossing is blamed just when its twin mends the claim without merging two of its points" {
  var rng = random.new(0), mended = 0, merged = 0
  for seed in 0..42 {
    // In a tangle, a crossing is hardly ever really to blame.
    (construction, draws) = match seed {
      40 => (diameter(:first, :second), 20_000)
      41 => (diameter(:second, side_of(0, 1, 2, is_same: false)), 20_000)
      else => (tangle_of_twins(seed), 200)
    }

    figure = Figure.of(construction)
    for _ in 0..draws {
      claimed = any_conjecture(construction, figure, edit rng)
      bases = Set.of(claimed.objects.flat_map(id => ancestors(construction, id)))
      var culprits = List<Id>()
      for id in bases {
        var advised = copy construction
        advised.swap_crossing(id)
        after = Figure.of(advised)
        if claimed.judge(figure) != :broken or claimed.judge(after) != :held { continue }
        spot = after.point(id) else panic("the claim is built on it")
        if bases.any(base => figure.point(base)?.coincides_with(spot) == true) {
          merged += 1
        } else {
          mended += 1
          culprits.push(id)
        }
      }

      expect (seed, claimed, crossing_to_blame(construction, claimed))
        == (seed, claimed, culprits.max())
    }
  }

  expect mended > 30 and merged > 30
}
