// A sheet is a student's whole work: a construction, and what they've claimed about it.
import ./attachment { Attached, attached, can_attach }
import ./conjecture { Conjecture }
import ./construction { Construction, Move, Refusal, Step }
import ./dependence { built_on, is_built_on }
import ./figure { Figure }
import ./position { Position, posed, position_behind, retraced }
import ./recipe { Id, Recipe }
import ./refutation { refutes, refutes_renumbered, still_refutes }
import ./removal { new_ids, without }
import ./renumbering { is_renumbered, renumbered_position }
import ./sides { with_side }
import ./trials { Report }

// Fresh shakes could miss a rare failure, so the first one that's found is kept.
pub data Assertion { conjecture: Conjecture, counterexample: Position? = none }

pub type Sheet { pub readonly construction: Construction, pub readonly assertions: List<Assertion> }
  // Nothing is claimed about an object that isn't there.
  claim every assertion in @assertions { assertion.conjecture.fits(@construction) }
  // No change rescues a claim that has been seen to fail, unless it rebuilds one of its objects.
  claim every method except [withdraw, remove, choose_side, attach] {
    keeps_failures(old self, self)
  }

spec fn is_refuted(assertion: Assertion, construction: Construction) -> Bool {
  assertion.counterexample is some(known) and refutes(known, assertion.conjecture, construction)
}

spec fn keeps_failures(before: Sheet, after: Sheet) -> Bool {
  before.assertions.size <= after.assertions.size and every index, assertion in before.assertions {
    if is_refuted(assertion, before.construction) {
      identical(after.assertions[index], assertion) and is_refuted(assertion, after.construction)
    }
  }
}

proof fn stay_refuted(before: Sheet, later: Construction) {
  require refutation.carries_on(before.construction, later)
  claim every assertion in before.assertions {
    if is_refuted(assertion, before.construction) { is_refuted(assertion, later) }
  } by {
    if assertion.counterexample is some(known) {
      still_refutes(known, assertion.conjecture, before.construction, later)
    }
  }
}

pub fn Sheet.new() -> Sheet { Sheet { construction: Construction(), assertions: [] } }

pub fn Sheet.conjectures(self) -> List<Conjecture> { @assertions.map(made => made.conjecture) }

pub fn Sheet.add(edit self, step: Step) -> Id {
  claim if succeeds {
    identical(@construction.steps, old @construction.steps + [step])
  }

  claim identical(@assertions, old @assertions)

  id = @construction.add(step)
  proof stay_refuted(old self, @construction)
  id
}

pub fn Sheet.rename(edit self, id: Id, name: Str) {
  @construction.rename(id, name)
  proof stay_refuted(old self, @construction)
}

pub fn Sheet.move(edit self, move: Move) {
  claim identical(@construction.steps, posed(old @construction, [move]).steps)
  claim identical(@assertions, old @assertions)

  @construction.move(move)
  proof stay_refuted(old self, @construction)
}

pub fn Sheet.set_hidden(edit self, id: Id, is_hidden: Bool) {
  @construction.set_hidden(id, is_hidden)
  proof stay_refuted(old self, @construction)
}

// Returns false, and changes nothing, if the crossing can't be given that side.
pub fn Sheet.choose_side(edit self, id: Id, from: Id, to: Id, marker: Id) -> Bool {
  claim if result {
    identical(some(@construction), with_side(old @construction, id, from, to, marker))
  } else {
    identical(self, old self)
  }

  // Nothing moves.
  claim identical(Figure.of(@construction).shapes, Figure.of(old @construction).shapes)

  // No claim is lost, and none is rescued while the position that it kept still breaks it.
  claim @assertions.size == old @assertions.size
  claim every index, assertion in old @assertions {
    @assertions[index].conjecture == assertion.conjecture
      and if result and assertion.is_known_false(@construction) {
        is_refuted(@assertions[index], @construction)
      }
  }

  construction = with_side(@construction, id, from, to, marker) else return false
  assertions = @assertions.map(assertion => assertion.tried_again(construction))
  self = Sheet { construction, assertions }
  true
}

// A side changes which points a claim is built on, and a position that's kept has to place just
// those. Any new ones are taken as they're drawn.
fn Assertion.tried_again(self, construction: Construction) -> Assertion {
  require @conjecture.fits(construction)
  claim result.conjecture == @conjecture
  claim if @is_known_false(construction) {
    is_refuted(result, construction)
  } else {
    result.counterexample is none
  }

  some(known) = @counterexample else return self
  if not @is_known_false(construction) { return Assertion { conjecture: @conjecture } }
  failing = posed(construction, known)
  position = position_behind(failing, @conjecture.objects)
  proof still_refutes(position, @conjecture, failing, construction)
  Assertion { conjecture: @conjecture, counterexample: position }
}

// Makes a free point into a rider or a crossing. The claims that are built on it start afresh.
pub fn Sheet.attach(edit self, point: Id, to: Recipe) {
  claim succeeds == can_attach(old @construction, point, to)
  claim if fails { identical(self, old self) }

  // No claim is lost. One that's built on the point keeps no failure, and any other stays failed.
  claim if attached(old @construction, point, to) is some(made) {
    identical(@construction, made.construction)
      and @assertions.size == old @assertions.size
      and every index, assertion in old @assertions {
        @assertions[index].conjecture.kind == assertion.conjecture.kind
          and @assertions[index].conjecture.objects
            == assertion.conjecture.objects.map(id => made.ids[id])
          and if any object in assertion.conjecture.objects {
            is_built_on(old @construction, object, point)
          } {
            @assertions[index].counterexample is none
          } else if is_refuted(assertion, old @construction) {
            is_refuted(@assertions[index], @construction)
          }
      }
  }

  Attached { construction, ids } =
    attached(@construction, point, to) else fail Refusal.wrong_parents
  is_built = built_on(@construction, point)
  assertions = @assertions.map(assertion => {
    kept = assertion.renumbered(ids)
    if assertion.conjecture.objects.any(object => is_built[object]) {
      Assertion { conjecture: kept.conjecture }
    } else {
      kept
    }
  })

  // Each object is still of the same sort, so the claims still fit.
  prove every id, now in ids {
    now < construction.steps.size and construction.sort_of(now) == @construction.sort_of(id)
  }

  prove every assertion in assertions { assertion.conjecture.fits(construction) }

  // A kept position is renumbered along with all that it places.
  prove every index, assertion in @assertions {
    if is_refuted(assertion, @construction)
        and not assertion.conjecture.objects.any(object => is_built[object]) {
      is_refuted(assertions[index], construction)
    }
  } by {
    if assertion.counterexample is some(known)
        and assertions[index].counterexample is some(kept)
        and is_refuted(assertion, @construction) {
      refutes_renumbered(
        known,
        assertion.conjecture,
        @construction,
        kept,
        assertions[index].conjecture,
        construction,
        ids,
      )
    }
  }

  self = Sheet { construction, assertions }
}

// Returns the assertion's index. One that has been made already isn't added again.
pub fn Sheet.assert(edit self, conjecture: Conjecture) -> Size {
  claim succeeds == conjecture.fits(old @construction)
  claim if succeeds { @assertions[result].conjecture == conjecture }

  if not conjecture.fits(@construction) { fail Refusal.wrong_parents }
  if @assertions.find_where(made => made.conjecture == conjecture) is some(index) { return index }
  @assertions.push(Assertion { conjecture })
  @assertions.size - 1
}

pub fn Sheet.withdraw(edit self, index: Size) {
  require index < @assertions.size
  claim identical(@construction, old @construction)
  claim identical(@assertions, (old @assertions)[..index] + (old @assertions)[index + 1..])

  _ = @assertions.remove(index)
}

// Deletes a step, all that's built on it, and whatever was claimed about those.
pub fn Sheet.remove(edit self, id: Id) {
  spec before = old @construction
  spec gone = built_on(before, id)
  spec spared = (old @assertions).filter(assertion => {
    not any object in assertion.conjecture.objects { is_built_on(before, object, id) }
  })

  claim identical(@construction, without(before, id))
  claim @assertions.size == spared.size
  claim every index, assertion in spared {
    identical(@assertions[index], assertion.renumbered(new_ids(gone)))
  }

  doomed = built_on(@construction, id)
  ids = new_ids(doomed)
  construction = without(@construction, id)
  var assertions = List<Assertion>()
  for assertion in @assertions {
    if assertion.conjecture.objects.any(object => doomed[object]) { continue }
    kept = assertion.renumbered(ids)
    if not kept.conjecture.fits(construction) {
      panic("a claim that's kept has all of its objects")
    }

    assertions.push(kept)
  }

  self = Sheet { construction, assertions }
}

fn Assertion.renumbered(self, ids: [Id]) -> Assertion {
  // It says the same thing about the same objects.
  claim result.conjecture.kind == @conjecture.kind
  claim result.conjecture.objects == @conjecture.objects.map(id => ids[id])

  // Any position that it kept puts the same points in the same places.
  claim if @counterexample is some(known) {
    result.counterexample is some(kept) and is_renumbered(known, kept, ids)
  }

  objects = @conjecture.objects.map(id => ids[id])
  counterexample = @counterexample.map(position => renumbered_position(position, ids))
  Assertion { conjecture: Conjecture { kind: @conjecture.kind, objects }, counterexample }
}

// The trials of one assertion. If the shakes miss a known counterexample, it takes the last one's
// place.
pub fn Sheet.report(self, index: Size, seed: Int) -> Report {
  spec claimed = @assertions[index].conjecture
  claim result.trials.size == 200
  claim result.trials[0].outcome == claimed.judge(Figure.of(@construction))
  claim every trial in result.trials {
    trial.outcome == claimed.judge(Figure.of(posed(@construction, trial.position)))
  }

  // The trials are the shakes, and only a counterexample can take the place of one.
  spec shakes = trials.positions_to_try(@construction, claimed, seed)
  claim every number, trial in result.trials {
    identical(trial.position, shakes[number])
      or (number == 199 and identical(@assertions[index].counterexample, some(trial.position)))
  }

  // Nothing survives while a position is known in which it's false.
  claim if @assertions[index].counterexample is some(known) {
    @assertions[index].conjecture.judge(Figure.of(posed(@construction, known))) != :broken
      or result.verdict() == :failed
  }

  Assertion { conjecture, counterexample } = @assertions[index]
  var positions = trials.positions_to_try(@construction, conjecture, seed)
  report = trials.run(@construction, conjecture, positions)
  if report.verdict() == :failed { return report }
  positions[positions.size - 1] = counterexample else return report
  trials.run(@construction, conjecture, positions)
}

pub fn Sheet.reports(self, seed: Int) -> List<Report> {
  claim result.size == @assertions.size
  claim every index, report in result { identical(report, @report(index, seed)) }

  List.filled_by(@assertions.size, index => @report(index, seed))
}

// Keeps a counterexample for each assertion that fails one of these trials, and for no other.
pub fn Sheet.note_failed_trials(edit self, seed: Int) {
  claim identical(@construction, old @construction) and @assertions.size == old @assertions.size
  claim every index, assertion in @assertions {
    identical(assertion, (old self).after_trials(index, seed))
  }

  @assertions = List.filled_by(@assertions.size, index => @after_trials(index, seed))
}

fn Sheet.after_trials(self, index: Size, seed: Int) -> Assertion {
  claim result.conjecture == @assertions[index].conjecture
  claim if @assertions[index].is_known_false(@construction) {
    identical(result, @assertions[index])
  } else if @report(index, seed).verdict() == :failed {
    is_refuted(result, @construction)
  } else {
    result.counterexample is none
  }

  assertion = @assertions[index]
  if assertion.is_known_false(@construction) { return assertion }
  for trial in @report(index, seed).trials {
    if trial.outcome == :broken {
      return Assertion { ..assertion, counterexample: trial.position }
    }
  }

  Assertion { conjecture: assertion.conjecture }
}

// A counterexample that came in a link or a save may not be one.
fn Assertion.is_known_false(self, construction: Construction) -> Bool {
  @counterexample is some(known)
    and @conjecture.judge(Figure.of(posed(construction, known))) == :broken
}

// The same for just the position that's drawn, which is quick enough to do all through a drag.
pub fn Sheet.note_failures_here(edit self) {
  claim identical(@construction, old @construction) and @assertions.size == old @assertions.size
  claim every index, assertion in old @assertions {
    if assertion.counterexample is none
        and assertion.conjecture.judge(Figure.of(@construction)) == :broken {
      @assertions[index].conjecture == assertion.conjecture
        and is_refuted(@assertions[index], @construction)
    } else {
      identical(@assertions[index], assertion)
    }
  }

  figure = Figure.of(@construction)
  for index in 0..@assertions.size {
    Assertion { conjecture, counterexample } = @assertions[index]
    if counterexample is none and conjecture.judge(figure) == :broken {
      @assertions[index].counterexample = position_behind(@construction, conjecture.objects)
    }
  }
}

// The same for another position.
pub fn Sheet.note_failures_at(edit self, position: [Move]) {
  claim identical(@construction, old @construction) and @assertions.size == old @assertions.size
  claim every index, assertion in old @assertions {
    if assertion.counterexample is none
        and assertion.conjecture.judge(Figure.of(posed(@construction, position))) == :broken {
      @assertions[index].conjecture == assertion.conjecture
        and is_refuted(@assertions[index], @construction)
    } else {
      identical(@assertions[index], assertion)
    }
  }

  figure = Figure.of(posed(@construction, position))
  @assertions = @assertions.map(assertion => {
    if assertion.counterexample is none and assertion.conjecture.judge(figure) == :broken {
      Assertion { ..assertion, counterexample: copy position }.tried_again(@construction)
    } else {
      assertion
    }
  })
}

// The same for positions in which claims were seen to fail, on this version of the sheet or
// another.
pub fn Sheet.note_failures_in(edit self, seen: [Position]) {
  claim identical(@construction, old @construction) and @assertions.size == old @assertions.size
  claim every index, assertion in old @assertions {
    identical(@assertions[index], assertion.after_retracing(@construction, seen))
  }

  @assertions = @assertions.map(assertion => assertion.after_retracing(@construction, seen))
}

fn Assertion.after_retracing(self, construction: Construction, seen: [Position]) -> Assertion {
  spec behind = position_behind(construction, @conjecture.objects)
  spec is_broken = any known in seen {
    @conjecture.judge(Figure.of(posed(construction, retraced(behind, known)))) == :broken
      or (construction.has_sides()
        and @conjecture.judge(Figure.of(posed(construction, known))) == :broken)
  }

  claim result.conjecture == @conjecture
  claim if @counterexample is none and is_broken {
    is_refuted(result, construction)
  } else {
    identical(result, self)
  }

  if @counterexample is not none { return self }
  drawn = position_behind(construction, @conjecture.objects)
  for known in seen {
    tried = Assertion { ..self, counterexample: retraced(drawn, known) }
    if tried.is_known_false(construction) { return tried }

    // A side can bring in more points, which upsets their order but not their ids.
    if not construction.has_sides() { continue }
    by_id = Assertion { ..self, counterexample: known }.tried_again(construction)
    if by_id.counterexample is not none { return by_id }
  }

  self
}

pub data SavedSheet { steps: List<Step>, assertions: List<Assertion> }

// A sheet is loaded by taking its steps one at a time, so no saved text or link can get round the
// rules.
pub Sheet is StandIn {
  fn stand_in(self) -> SavedSheet {
    SavedSheet { steps: @construction.steps, assertions: @assertions }
  }

  fn from_stand_in(take saved: SavedSheet) -> Sheet? {
    claim if result is some(sheet) { identical(sheet.stand_in(), saved) }

    var construction = Construction()
    for step in saved.steps {
      _ = construction.add(step) catch _ { return none }
    }

    if not saved.assertions.all(assertion => assertion.fits(construction)) { return none }
    Sheet { construction, assertions: saved.assertions }
  }
}

fn Assertion.fits(self, construction: Construction) -> Bool {
  if not @conjecture.fits(construction) { return false }
  known = @counterexample else return true
  drawn = position_behind(construction, @conjecture.objects)
  known.size == drawn.size
    and every i, move in drawn { move.id == known[i].id and move.to.can_move_to(known[i].to) }
}
