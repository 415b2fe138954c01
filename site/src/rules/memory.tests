import random
import extra/undo
import ../lessons/script { Script }
import ./attachment { attached }
import ./conjecture { Conjecture }
import ./construction { Move, Step }
import ./figure { Figure }
import ./fixtures { ancestors, attempts, broken_by_a_drag, sheet_of, tangle_of_claims, two_circles }
import ./geometry { Point }
import ./position { as_drawn, posed, position_behind, shaken }
import ./recipe { Id, Recipe }
import ./sheet { Assertion }

// The angles ECD and ACD are equal until the gold point E passes C, and no shake takes it so far.
// Some curves were drawn before D and some after, and some are built on other points.
fn fragile_angle() -> Sheet {
  var script = Script {}
  script.free("S", 9.0, 9.0)
  (a, b, g) =
    (script.free("A", -2.0, 0.0), script.free("B", 0.0, 0.0), script.free("G", -1.0, -3.0))
  line = script.line(a, b)
  script.crossing("C", line, script.circle(b, a), branch: :second)
  early = script.line(g, b)
  script.free("D", 3.0, -3.0)
  script.rider("E", line, -1.5)
  script.circle(a, b)
  script.ray(script.free("H", -3.0, -1.0), script.rider("K", early, 0.6))
  script.sheet
}

// A point keeps its first letter when it's renamed.
fn find(sheet: Sheet, letter: Str) -> Id? {
  sheet.construction.steps.find_where(step => step.name.starts_with(letter))
}

fn equal_angles(sheet: Sheet) -> Conjecture {
  objects = ["E", "C", "D", "A", "C", "D"].filter_map(letter => find(sheet, letter))
  Conjecture { kind: :equal_angles, objects }
}

// The sheet with E dragged past C.
fn dragged(take sheet: Sheet) -> Sheet {
  id = find(sheet, "E") else panic("it's never deleted")
  :rider(line, _) = sheet.construction.steps[id].recipe else panic("it slides")
  sheet.move(Move { id, to: :rider(line, 3.0) })
  sheet.note_failures_at(as_drawn)
  sheet
}

type Errand =
  | make_claim
  | withdraw
  | attach
  | rename
  | delete
  | choose_side
  | undo
  | redo
  | leave_and_return

// Does what it can of an errand, choosing any details at random.
fn run(errand: Errand, edit sheet: Sheet, edit rng: random.Rng) {
  steps = copy sheet.construction.steps
  [a, c, d, g, b] = ["A", "C", "D", "G", "B"].filter_map(letter => find(sheet, letter)) else return
  match errand {
    :make_claim => _ = sheet.assert(equal_angles(sheet))
    :withdraw => if not sheet.assertions.is_empty() { sheet.withdraw(0) }
    :attach => {
      var curves = List<Id>.filled_by(steps.size, id => id).filter(id => steps[id].name.is_empty())
      rng.shuffle(edit curves)
      to: Recipe = if rng.chance(0.7) {
        :rider(curves[0], 6.0 * rng.float() - 3.0)
      } else {
        :crossing(curves[0], curves[1], :first)
      }

      sheet.attach(d, to) catch _ {}
    }
    :rename => {
      id = [a, d, find(sheet, "E") else d][rng.below(3)]
      sheet.rename(id, "{steps[id].name}'")
    }
    :delete => if find(sheet, "S") is some(spare) { sheet.remove(spare) }
    :choose_side => _ = sheet.choose_side(c, b, g, a)
    :undo | :redo | :leave_and_return => {}
  }
}

test "once a drag has broken a claim, no errands rescue it while the same drag still breaks it" {
  var checked = 0
  for seed in 0..2000 {
    var rng = random.new(seed), history = undo.History<Sheet>.new(), memory = Memory()
    var sheet = fragile_angle(), has_failed = false, done = List<Errand>()
    drag_turn = rng.below(6)
    for turn in 0..16 {
      errand = if turn == drag_turn {
        Errand.make_claim
      } else {
        Errand.all[rng.below(Errand.all.size)]
      }

      done.push(errand)
      before = copy sheet
      match errand {
        :undo => history.undo(edit sheet)
        :redo => history.redo(edit sheet)
        :leave_and_return => {
          // The other sheet has the same names, and one of them is changed there.
          var other = copy sheet
          _ = other.add(Step { recipe: :free(Point(0.0, 9.0)), name: "other" })
          memory.turn(sheet, other)
          as_opened = copy other
          run(:rename, edit other, edit rng)
          memory.follow(as_opened, other)
          memory.turn(other, sheet)
        }
        else => history.change(edit sheet, it => run(errand, edit it, edit rng))
      }

      memory.follow(before, sheet)
      is_breakable = equal_angles(sheet).judge(Figure.of(dragged(sheet).construction)) == :broken
      if turn == drag_turn and is_breakable {
        memory.learn(dragged(sheet))
        has_failed = true
      }

      memory.remind(edit sheet)
      if has_failed and is_breakable and sheet.assertions[..] is [made] {
        expect (seed, done, made.counterexample is not none) == (seed, done, true)
        expect Sheet.from_stand_in(sheet.stand_in()) == sheet
        checked += 1
      }
    }
  }

  expect checked > 5000
}

// Breaks a claim on one version of a sheet and withdraws it. It then says whether the claim fails
// when it's made on another version.
fn is_recalled(seen: Sheet, claimed: Conjecture, take later: Sheet, again: Conjecture) -> Bool {
  var memory = Memory(), failing = copy seen
  _ = failing.assert(claimed) catch _ { panic("it fits") }
  failing.note_failures_at(as_drawn)
  memory.learn(failing)
  memory.follow(seen, later)
  _ = later.assert(again) catch _ { panic("it fits") }
  memory.remind(edit later)
  later.assertions[0].counterexample is not none
}

test "a failure is found again with any point attached or set free, wherever the points now are" {
  var rng = random.new(0), recalled = 0
  for seed in 0..30 {
    tangle = tangle_of_claims(seed)
    for (point, to) in attempts(tangle.construction) {
      // The point is in the same spot on both sheets.
      made = attached(tangle.construction, point, to) else continue
      var free = sheet_of(tangle.construction)
      spot = Figure.of(made.construction).point(made.ids[point]) else continue
      free.move(Move { id: point, to: :free(spot) })
      bound = sheet_of(made.construction)

      for if_free in tangle.conjectures() {
        if if_free.judge(Figure.of(free.construction)) != :broken { continue }
        if_bound = Conjecture { ..if_free, objects: if_free.objects.map(id => made.ids[id]) }
        drawn = position_behind(free.construction, if_free.objects)
        later = sheet_of(posed(free.construction, shaken(free.construction, drawn, 1.0, edit rng)))
        expect is_recalled(bound, if_bound, later, if_free)

        var later_bound = copy later
        later_bound.attach(
          point,
          if to is :rider(curve, _) { :rider(curve, rng.float()) } else { to },
        )
        expect is_recalled(free, if_free, later_bound, if_bound)
        recalled += 1
      }
    }
  }

  expect recalled > 1000
}

test "a failure is found with a point where it's been attached, if dragging it back would hide that" {
  // D is straight beyond C, so on the last circle it would be dragged back onto C.
  var free = fragile_angle()
  [b, c, d] = ["B", "C", "D"].filter_map(letter => find(free, letter)) else panic("they're there")
  free.move(Move { id: d, to: :free(Point(5.0, 0.0)) })
  circle = free.add(Step { recipe: :circle(b, b, c) })
  var bound = copy free
  bound.attach(d, :rider(circle, 1.0))
  expect is_recalled(dragged(free), equal_angles(free), bound, equal_angles(bound))
}

test "failures that are found after a deletion still count once it's undone" {
  noted = tangle_of_claims(each(0..5))
  for base in 0..noted.construction.steps.size by 3 {
    var after = copy noted
    after.remove(base)
    spared = noted.assertions.filter(made => {
      made.conjecture.objects.all(id => not ancestors(noted.construction, id).has(base))
    })

    for index, made in spared {
      found = after.assertions[index].counterexample else continue
      var rng = random.new(0)
      drawn = position_behind(noted.construction, made.conjecture.objects)
      dragged = shaken(noted.construction, drawn, 1.0, edit rng)
      expect by_order(dragged, found) == made.counterexample
    }
  }
}

test "positions that broke other claims don't count against a true one" {
  var sheet = sheet_of(two_circles())
  _ = sheet.assert(Conjecture { kind: :lies_on, objects: [7, 6] })
  recall_by_order_or_id(
    edit sheet,
    tangle_of_claims(each(0..5)).assertions.filter_map(made => made.counterexample),
  )
  expect sheet.assertions[0].counterexample is none
}

test "a failure from before a side brought in a point is found when the claim is made again" {
  var sheet = broken_by_a_drag()
  Assertion { conjecture, counterexample } = copy sheet.assertions[0]
  sheet.withdraw(0)
  expect sheet.choose_side(13, 8, 10, 3)
  _ = sheet.assert(conjecture)
  expect sheet.report(0, 0).verdict() == :survived
  recall_by_order_or_id(edit sheet, [counterexample else panic("the drag broke it")])
  expect sheet.report(0, 0).failures() == [199]
}

test "a failure that only a drag found outlasts attaching a point that its claim isn't built on" {
  var sheet = broken_by_a_drag()
  Assertion { counterexample, .. } = copy sheet.assertions[0]
  sheet.attach(3, :rider(12, 1.0))
  expect sheet.construction.steps[12].name == "D" and sheet.report(0, 0).failures() == [199]

  // The tab remembers the position under its old ids.
  conjecture = copy sheet.assertions[0].conjecture
  sheet.withdraw(0)
  _ = sheet.assert(conjecture)
  expect sheet.report(0, 0).verdict() == :survived
  recall_by_order_or_id(edit sheet, [counterexample else panic("the drag broke it")])
  expect sheet.report(0, 0).failures() == [199]
}
