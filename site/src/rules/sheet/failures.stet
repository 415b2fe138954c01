// How a claim comes to keep a position that breaks it.
part of sheet

// Keeps a counterexample for each assertion that fails one of these trials, and for no other.
pub fn Sheet.note_failed_trials(edit self, seed: Int) {
  claim identical(@construction, old @construction) and @assertions.size == old @assertions.size
  claim every index, assertion in @assertions {
    identical(assertion, (old self).after_trials(index, seed))
  }

  @assertions = List.filled_by(@assertions.size, index => @after_trials(index, seed))
}

fn Sheet.after_trials(self, index: Size, seed: Int) -> Assertion {
  claim result.conjecture == @assertions[index].conjecture
  claim if @assertions[index].is_known_false(@construction) {
    identical(result, @assertions[index])
  } else if @report(index, seed).verdict() == :failed {
    is_refuted(result, @construction)
  } else {
    result.counterexample is none
  }

  assertion = @assertions[index]
  if assertion.is_known_false(@construction) { return assertion }
  for trial in @report(index, seed).trials {
    if trial.outcome == :broken {
      return Assertion { ..assertion, counterexample: trial.position }
    }
  }

  Assertion { conjecture: assertion.conjecture }
}

// A counterexample that came in a link or a save may not be one.
fn Assertion.is_known_false(self, construction: Construction) -> Bool {
  @counterexample is some(known)
    and @conjecture.judge(Figure.of(posed(construction, known))) == :broken
}

// The same for just the position that's drawn, which is quick enough to do all through a drag.
pub fn Sheet.note_failures_here(edit self) {
  claim identical(@construction, old @construction) and @assertions.size == old @assertions.size
  claim every index, assertion in old @assertions {
    if assertion.counterexample is none
        and assertion.conjecture.judge(Figure.of(@construction)) == :broken {
      @assertions[index].conjecture == assertion.conjecture
        and is_refuted(@assertions[index], @construction)
    } else {
      identical(@assertions[index], assertion)
    }
  }

  figure = Figure.of(@construction)
  for index in 0..@assertions.size {
    Assertion { conjecture, counterexample } = @assertions[index]
    if counterexample is none and conjecture.judge(figure) == :broken {
      @assertions[index].counterexample = position_behind(@construction, conjecture.objects)
    }
  }
}

// The same for another position.
pub fn Sheet.note_failures_at(edit self, position: [Move]) {
  claim identical(@construction, old @construction) and @assertions.size == old @assertions.size
  claim every index, assertion in old @assertions {
    if assertion.counterexample is none
        and assertion.conjecture.judge(Figure.of(posed(@construction, position))) == :broken {
      @assertions[index].conjecture == assertion.conjecture
        and is_refuted(@assertions[index], @construction)
    } else {
      identical(@assertions[index], assertion)
    }
  }

  figure = Figure.of(posed(@construction, position))
  @assertions = @assertions.map(assertion => {
    if assertion.counterexample is none and assertion.conjecture.judge(figure) == :broken {
      Assertion { ..assertion, counterexample: copy position }.tried_again(@construction)
    } else {
      assertion
    }
  })
}

// The same for positions in which claims were seen to fail, on this version of the sheet or
// another.
pub fn Sheet.note_failures_in(edit self, seen: [Position]) {
  claim identical(@construction, old @construction) and @assertions.size == old @assertions.size
  claim every index, assertion in old @assertions {
    identical(@assertions[index], assertion.after_retracing(@construction, seen))
  }

  @assertions = @assertions.map(assertion => assertion.after_retracing(@construction, seen))
}

fn Assertion.after_retracing(self, construction: Construction, seen: [Position]) -> Assertion {
  spec behind = position_behind(construction, @conjecture.objects)
  spec is_broken = any known in seen {
    @conjecture.judge(Figure.of(posed(construction, retraced(behind, known)))) == :broken
      or (construction.has_sides()
        and @conjecture.judge(Figure.of(posed(construction, known))) == :broken)
  }

  claim result.conjecture == @conjecture
  claim if @counterexample is none and is_broken {
    is_refuted(result, construction)
  } else {
    identical(result, self)
  }

  if @counterexample is not none { return self }
  drawn = position_behind(construction, @conjecture.objects)
  for known in seen {
    tried = Assertion { ..self, counterexample: retraced(drawn, known) }
    if tried.is_known_false(construction) { return tried }

    // A side can bring in more points, which upsets their order but not their ids.
    if not construction.has_sides() { continue }
    by_id = Assertion { ..self, counterexample: known }.tried_again(construction)
    if by_id.counterexample is not none { return by_id }
  }

  self
}
