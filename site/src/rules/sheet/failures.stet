// How a claim comes to keep a position that breaks it: from its own trials, or from any one
// position that it's shown. memory.stet has the ways to find an earlier failure's position again.
part of sheet

// Keeps a counterexample for each assertion that fails one of these trials, and for no other.
pub fn Sheet.note_failed_trials(edit self, seed: Int) {
  claim identical(@construction, old @construction) and @assertions.size == old @assertions.size
  claim every index, assertion in @assertions {
    identical(assertion, (old self).after_trials(index, seed))
  }

  @assertions = List.filled_by(@assertions.size, index => @after_trials(index, seed))
}

fn Sheet.after_trials(self, index: Size, seed: Int) -> Assertion {
  claim result.conjecture == @assertions[index].conjecture
  claim if @assertions[index].is_known_false(@construction) {
    identical(result, @assertions[index])
  } else if @report(index, seed).verdict() == :failed {
    is_refuted(result, @construction)
  } else {
    result.counterexample is none
  }

  assertion = @assertions[index]
  if assertion.is_known_false(@construction) { return assertion }
  for trial in @report(index, seed).trials {
    if trial.outcome == :broken {
      return Assertion { ..assertion, counterexample: trial.position }
    }
  }

  Assertion { conjecture: assertion.conjecture }
}

// A counterexample that came in a link or a save may not be one.
fn Assertion.is_known_false(self, construction: Construction) -> Bool {
  @counterexample is some(known)
    and @conjecture.judge(Figure.of(posed(construction, known))) == :broken
}

// Keeps this position for each assertion that it breaks, or for `only` one of them, unless that has
// a counterexample already. It draws just one figure, so it's quick enough to do all through a
// drag.
pub fn Sheet.note_failures_at(edit self, position: [Move], only: Size? = none) {
  claim identical(@construction, old @construction) and @assertions.size == old @assertions.size
  claim every index, assertion in old @assertions {
    if (only is none or only == index)
        and assertion.counterexample is none
        and assertion.conjecture.judge(Figure.of(posed(@construction, position))) == :broken {
      @assertions[index].conjecture == assertion.conjecture
        and is_refuted(@assertions[index], @construction)
    } else {
      identical(@assertions[index], assertion)
    }
  }

  figure = Figure.of(posed(@construction, position))
  for index in 0..@assertions.size {
    if only is some(wanted) and wanted != index { continue }
    Assertion { conjecture, counterexample } = @assertions[index]
    if counterexample is none and conjecture.judge(figure) == :broken {
      @assertions[index] = Assertion.broken_at(position, conjecture, @construction)
    }
  }
}

// A counterexample has to place all the points that its claim is built on, so that no drag can mend
// it. Any that `position` lacks are taken as they're drawn, and any others are left out.
fn Assertion.broken_at(
  position: [Move],
  conjecture: Conjecture,
  construction: Construction,
) -> Assertion {
  require conjecture.fits(construction)
  proved require conjecture.judge(Figure.of(posed(construction, position))) == :broken
  claim result.conjecture == conjecture and is_refuted(result, construction)

  failing = posed(construction, position)
  counterexample = position_behind(failing, conjecture.objects)
  proof still_refutes(counterexample, conjecture, failing, construction)
  Assertion { conjecture, counterexample }
}
