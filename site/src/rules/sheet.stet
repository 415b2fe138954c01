// A sheet is a student's whole work: a construction, and what they've claimed about it.
import ./conjecture { Conjecture }
import ./construction { Construction, Move, Refusal, Step }
import ./figure { Figure }
import ./position { Position, position_behind }
import ./recipe { Id }
import ./trials { Report }

// Fresh shakes could miss a rare failure, so the first one that's found is kept.
pub data Assertion { conjecture: Conjecture, counterexample: Position? = none }

pub type Sheet { pub readonly construction: Construction, pub readonly assertions: List<Assertion> }
  // Nothing is claimed about an object that isn't there.
  claim every assertion in @assertions { assertion.conjecture.fits(@construction) }

pub fn Sheet.new() -> Sheet { Sheet { construction: Construction(), assertions: [] } }

pub fn Sheet.add(edit self, step: Step) -> Id { @construction.add(step) }
pub fn Sheet.rename(edit self, id: Id, name: Str) { @construction.rename(id, name) }
pub fn Sheet.move(edit self, move: Move) { @construction.move(move) }

// Returns the assertion's index. One that has been made already isn't added again.
pub fn Sheet.assert(edit self, conjecture: Conjecture) -> Size {
  if not conjecture.fits(@construction) { fail Refusal.wrong_parents }
  if @assertions.find_where(made => made.conjecture == conjecture) is some(index) { return index }
  @assertions.push(Assertion { conjecture })
  @assertions.size - 1
}

pub fn Sheet.withdraw(edit self, index: Size) { _ = @assertions.remove(index) }

// The trials of one assertion. A known counterexample takes the place of the last shake.
pub fn Sheet.report(self, index: Size, seed: Int) -> Report {
  Assertion { conjecture, counterexample } = @assertions[index]
  var positions = trials.positions_to_try(@construction, conjecture, seed)
  if counterexample is some(known) { positions[positions.size - 1] = known }
  trials.run(@construction, conjecture, positions)
}

// Keeps a counterexample for each assertion that fails one of these trials.
pub fn Sheet.note_failed_trials(edit self, seed: Int) {
  for index in 0..@assertions.size {
    if @assertions[index].counterexample is not none { continue }
    report = @report(index, seed)
    failure = report.trials.first_where(trial => trial.outcome == :broken) else continue
    @assertions[index].counterexample = failure.position
  }
}

// The same for just the position that's drawn, which is quick enough to do all through a drag.
pub fn Sheet.note_failures_here(edit self) {
  figure = Figure.of(@construction)
  for index in 0..@assertions.size {
    Assertion { conjecture, counterexample } = @assertions[index]
    if counterexample is none and conjecture.judge(figure) == :broken {
      @assertions[index].counterexample = position_behind(@construction, conjecture.objects)
    }
  }
}
