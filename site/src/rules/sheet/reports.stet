// Tries a sheet's claims.
part of sheet

// The trials of one assertion. If the shakes miss a known counterexample, it takes the last one's
// place.
pub fn Sheet.report(self, index: Size, seed: Int) -> Report {
  spec claimed = @assertions[index].conjecture
  claim result.trials.size == 200
  claim result.trials[0].outcome == claimed.judge(Figure.of(@construction))
  claim every trial in result.trials {
    trial.outcome == claimed.judge(Figure.of(posed(@construction, trial.position)))
  }

  // The trials are the shakes, and only a counterexample can take the place of one.
  spec shakes = trials.positions_to_try(@construction, claimed, seed)
  claim every number, trial in result.trials {
    identical(trial.position, shakes[number])
      or (number == 199 and identical(@assertions[index].counterexample, some(trial.position)))
  }

  // Nothing survives while a position is known in which it's false.
  claim if @assertions[index].counterexample is some(known) {
    @assertions[index].conjecture.judge(Figure.of(posed(@construction, known))) != :broken
      or result.verdict() == :failed
  }

  Assertion { conjecture, counterexample } = @assertions[index]
  var positions = trials.positions_to_try(@construction, conjecture, seed)
  report = trials.run(@construction, conjecture, positions)
  if report.verdict() == :failed { return report }
  positions[positions.size - 1] = counterexample else return report
  trials.run(@construction, conjecture, positions)
}

pub fn Sheet.reports(self, seed: Int) -> List<Report> {
  claim result.size == @assertions.size
  claim every index, report in result { identical(report, @report(index, seed)) }

  List.filled_by(@assertions.size, index => @report(index, seed))
}
