// A sheet is a student's whole work: a construction, and what they've claimed about it.
import ./conjecture { Conjecture }
import ./construction { Construction, Move, Refusal, Step }
import ./dependence { built_on }
import ./figure { Figure }
import ./position { Position, posed, position_behind }
import ./recipe { Id }
import ./removal { new_id, renumbered, without }
import ./trials { Report }

// Fresh shakes could miss a rare failure, so the first one that's found is kept.
pub data Assertion { conjecture: Conjecture, counterexample: Position? = none }

pub type Sheet { pub readonly construction: Construction, pub readonly assertions: List<Assertion> }
  // Nothing is claimed about an object that isn't there.
  claim every assertion in @assertions { assertion.conjecture.fits(@construction) }

pub fn Sheet.new() -> Sheet { Sheet { construction: Construction(), assertions: [] } }

pub fn Sheet.add(edit self, step: Step) -> Id { @construction.add(step) }
pub fn Sheet.rename(edit self, id: Id, name: Str) { @construction.rename(id, name) }
pub fn Sheet.move(edit self, move: Move) { @construction.move(move) }

pub fn Sheet.set_hidden(edit self, id: Id, is_hidden: Bool) {
  @construction.set_hidden(id, is_hidden)
}

// Returns the assertion's index. One that has been made already isn't added again.
pub fn Sheet.assert(edit self, conjecture: Conjecture) -> Size {
  if not conjecture.fits(@construction) { fail Refusal.wrong_parents }
  if @assertions.find_where(made => made.conjecture == conjecture) is some(index) { return index }
  @assertions.push(Assertion { conjecture })
  @assertions.size - 1
}

pub fn Sheet.withdraw(edit self, index: Size) { _ = @assertions.remove(index) }

// Deletes a step, all that's built on it, and whatever was claimed about those.
pub fn Sheet.remove(edit self, id: Id) {
  doomed = built_on(@construction, id)
  construction = without(@construction, id)
  var assertions = List<Assertion>()
  for assertion in @assertions {
    if assertion.conjecture.objects.any(object => doomed[object]) { continue }
    kept = assertion.renumbered(doomed)
    if not kept.conjecture.fits(construction) {
      panic("a claim that's kept has all of its objects")
    }

    assertions.push(kept)
  }

  self = Sheet { construction, assertions }
}

fn Assertion.renumbered(self, doomed: [Bool]) -> Assertion {
  objects = @conjecture.objects.map(id => new_id(doomed, id))
  counterexample = @counterexample.map(position => {
    position.map(move => Move { id: new_id(doomed, move.id), to: renumbered(move.to, doomed) })
  })

  Assertion { conjecture: Conjecture { kind: @conjecture.kind, objects }, counterexample }
}

// The trials of one assertion. If the shakes miss a known counterexample, it takes the last one's
// place.
pub fn Sheet.report(self, index: Size, seed: Int) -> Report {
  // Nothing survives while a position is known in which it's false.
  claim if @assertions[index].counterexample is some(known) {
    @assertions[index].conjecture.judge(Figure.of(posed(@construction, known))) != :broken
      or result.verdict() == :failed
  }

  Assertion { conjecture, counterexample } = @assertions[index]
  var positions = trials.positions_to_try(@construction, conjecture, seed)
  report = trials.run(@construction, conjecture, positions)
  if report.verdict() == :failed { return report }
  positions[positions.size - 1] = counterexample else return report
  trials.run(@construction, conjecture, positions)
}

pub fn Sheet.reports(self, seed: Int) -> List<Report> {
  List.filled_by(@assertions.size, index => @report(index, seed))
}

// Keeps a counterexample for each assertion that fails one of these trials.
pub fn Sheet.note_failed_trials(edit self, seed: Int) {
  for index in 0..@assertions.size {
    if @assertions[index].counterexample is not none { continue }
    report = @report(index, seed)
    failure = report.trials.first_where(trial => trial.outcome == :broken) else continue
    @assertions[index].counterexample = failure.position
  }
}

// The same for just the position that's drawn, which is quick enough to do all through a drag.
pub fn Sheet.note_failures_here(edit self) {
  figure = Figure.of(@construction)
  for index in 0..@assertions.size {
    Assertion { conjecture, counterexample } = @assertions[index]
    if counterexample is none and conjecture.judge(figure) == :broken {
      @assertions[index].counterexample = position_behind(@construction, conjecture.objects)
    }
  }
}

pub data SavedSheet { steps: List<Step>, assertions: List<Assertion> }

// A sheet is loaded by taking its steps one at a time, so no saved text or link can get round the
// rules.
pub Sheet is StandIn {
  fn stand_in(self) -> SavedSheet {
    SavedSheet { steps: @construction.steps, assertions: @assertions }
  }

  fn from_stand_in(take saved: SavedSheet) -> Sheet? {
    claim if result is some(sheet) { identical(sheet.stand_in(), saved) }

    var construction = Construction()
    for step in saved.steps {
      _ = construction.add(step) catch _ { return none }
    }

    if not saved.assertions.all(assertion => assertion.fits(construction)) { return none }
    Sheet { construction, assertions: saved.assertions }
  }
}

fn Assertion.fits(self, construction: Construction) -> Bool {
  if not @conjecture.fits(construction) { return false }
  known = @counterexample else return true
  drawn = position_behind(construction, @conjecture.objects)
  known.size == drawn.size
    and every i, move in drawn { move.id == known[i].id and move.to.can_move_to(known[i].to) }
}
