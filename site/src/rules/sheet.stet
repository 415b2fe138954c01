// A sheet is a student's whole work: a construction, and what they've claimed about it. This file
// has the ways to edit one.
import ./attachment { Attached, attached, can_attach }
import ./conjecture { Conjecture }
import ./construction { Construction, Move, Refusal, Step }
import ./dependence { built_on, is_built_on }
import ./figure { Figure }
import ./position { Position, posed, position_behind }
import ./recipe { Id, Recipe }
import ./refutation { refutes, refutes_renumbered, still_refutes }
import ./removal { new_ids, without }
import ./renumbering { is_renumbered, renumbered_position }
import ./sides { with_side }
import ./trials { Report }

part sheet/failures, sheet/loading, sheet/reports

// Fresh shakes could miss a rare failure, so the first one that's found is kept.
pub data Assertion { conjecture: Conjecture, counterexample: Position? = none }

pub type Sheet { pub readonly construction: Construction, pub readonly assertions: List<Assertion> }
  // Nothing is claimed about an object that isn't there.
  claim every assertion in @assertions { assertion.conjecture.fits(@construction) }
  // No change rescues a claim that has been seen to fail, unless it rebuilds one of its objects.
  claim every method except [withdraw, remove, choose_side, attach] {
    keeps_failures(old self, self)
  }

pub spec fn is_refuted(assertion: Assertion, construction: Construction) -> Bool {
  assertion.counterexample is some(known) and refutes(known, assertion.conjecture, construction)
}

spec fn keeps_failures(before: Sheet, after: Sheet) -> Bool {
  before.assertions.size <= after.assertions.size and every index, assertion in before.assertions {
    if is_refuted(assertion, before.construction) {
      identical(after.assertions[index], assertion) and is_refuted(assertion, after.construction)
    }
  }
}

proof fn stay_refuted(before: Sheet, later: Construction) {
  require refutation.carries_on(before.construction, later)
  claim every assertion in before.assertions {
    if is_refuted(assertion, before.construction) { is_refuted(assertion, later) }
  } by {
    if assertion.counterexample is some(known) {
      still_refutes(known, assertion.conjecture, before.construction, later)
    }
  }
}

pub fn Sheet.new() -> Sheet { Sheet { construction: Construction(), assertions: [] } }

pub fn Sheet.conjectures(self) -> List<Conjecture> { @assertions.map(made => made.conjecture) }

pub fn Sheet.add(edit self, step: Step) -> Id {
  claim if succeeds {
    identical(@construction.steps, old @construction.steps + [step])
  }

  claim identical(@assertions, old @assertions)

  id = @construction.add(step)
  proof stay_refuted(old self, @construction)
  id
}

pub fn Sheet.rename(edit self, id: Id, name: Str) {
  @construction.rename(id, name)
  proof stay_refuted(old self, @construction)
}

pub fn Sheet.move(edit self, move: Move) {
  claim identical(@construction.steps, posed(old @construction, [move]).steps)
  claim identical(@assertions, old @assertions)

  @construction.move(move)
  proof stay_refuted(old self, @construction)
}

pub fn Sheet.set_hidden(edit self, id: Id, is_hidden: Bool) {
  @construction.set_hidden(id, is_hidden)
  proof stay_refuted(old self, @construction)
}

// Returns false, and changes nothing, if the crossing can't be given that side.
pub fn Sheet.choose_side(edit self, id: Id, from: Id, to: Id, marker: Id) -> Bool {
  claim if result {
    identical(some(@construction), with_side(old @construction, id, from, to, marker))
  } else {
    identical(self, old self)
  }

  // Nothing moves.
  claim identical(Figure.of(@construction).shapes, Figure.of(old @construction).shapes)

  // No claim is lost, and none is rescued while the position that it kept still breaks it.
  claim @assertions.size == old @assertions.size
  claim every index, assertion in old @assertions {
    @assertions[index].conjecture == assertion.conjecture
      and if result and assertion.is_known_false(@construction) {
        is_refuted(@assertions[index], @construction)
      }
  }

  construction = with_side(@construction, id, from, to, marker) else return false
  assertions = @assertions.map(assertion => assertion.after_side(construction))
  self = Sheet { construction, assertions }
  true
}

// A side may mend a claim where it failed. If it doesn't, it may still change which points the
// claim is built on, so the counterexample is made afresh.
fn Assertion.after_side(self, construction: Construction) -> Assertion {
  require @conjecture.fits(construction)
  claim result.conjecture == @conjecture
  claim if @is_known_false(construction) {
    is_refuted(result, construction)
  } else {
    result.counterexample is none
  }

  some(known) = @counterexample else return self
  if not @is_known_false(construction) { return Assertion { conjecture: @conjecture } }
  Assertion.broken_at(known, @conjecture, construction)
}

// Makes a free point into a rider or a crossing. The claims that are built on it start afresh.
pub fn Sheet.attach(edit self, point: Id, to: Recipe) {
  claim succeeds == can_attach(old @construction, point, to)
  claim if fails { identical(self, old self) }

  // No claim is lost. One that's built on the point keeps no failure, and any other stays failed.
  claim if attached(old @construction, point, to) is some(made) {
    identical(@construction, made.construction)
      and @assertions.size == old @assertions.size
      and every index, assertion in old @assertions {
        @assertions[index].conjecture.kind == assertion.conjecture.kind
          and @assertions[index].conjecture.objects
            == assertion.conjecture.objects.map(id => made.ids[id])
          and if any object in assertion.conjecture.objects {
            is_built_on(old @construction, object, point)
          } {
            @assertions[index].counterexample is none
          } else if is_refuted(assertion, old @construction) {
            is_refuted(@assertions[index], @construction)
          }
      }
  }

  Attached { construction, ids } =
    attached(@construction, point, to) else fail Refusal.wrong_parents
  is_built = built_on(@construction, point)
  assertions = @assertions.map(assertion => {
    kept = assertion.renumbered(ids)
    if assertion.conjecture.objects.any(object => is_built[object]) {
      Assertion { conjecture: kept.conjecture }
    } else {
      kept
    }
  })

  // Each object is still of the same sort, so the claims still fit.
  prove every id, now in ids {
    now < construction.steps.size and construction.sort_of(now) == @construction.sort_of(id)
  }

  prove every assertion in assertions { assertion.conjecture.fits(construction) }

  // A kept position is renumbered along with all that it places.
  prove every index, assertion in @assertions {
    if is_refuted(assertion, @construction)
        and not assertion.conjecture.objects.any(object => is_built[object]) {
      is_refuted(assertions[index], construction)
    }
  } by {
    if assertion.counterexample is some(known)
        and assertions[index].counterexample is some(kept)
        and is_refuted(assertion, @construction) {
      refutes_renumbered(
        known,
        assertion.conjecture,
        @construction,
        kept,
        assertions[index].conjecture,
        construction,
        ids,
      )
    }
  }

  self = Sheet { construction, assertions }
}

// Returns the assertion's index. One that has been made already isn't added again.
pub fn Sheet.assert(edit self, conjecture: Conjecture) -> Size {
  claim succeeds == conjecture.fits(old @construction)
  claim if succeeds { @assertions[result].conjecture == conjecture }

  if not conjecture.fits(@construction) { fail Refusal.wrong_parents }
  if @assertions.find_where(made => made.conjecture == conjecture) is some(index) { return index }
  @assertions.push(Assertion { conjecture })
  @assertions.size - 1
}

pub fn Sheet.withdraw(edit self, index: Size) {
  require index < @assertions.size
  claim identical(@construction, old @construction)
  claim identical(@assertions, (old @assertions)[..index] + (old @assertions)[index + 1..])

  _ = @assertions.remove(index)
}

// Deletes a step, all that's built on it, and whatever was claimed about those.
pub fn Sheet.remove(edit self, id: Id) {
  spec before = old @construction
  spec gone = built_on(before, id)
  spec spared = (old @assertions).filter(assertion => {
    not any object in assertion.conjecture.objects { is_built_on(before, object, id) }
  })

  claim identical(@construction, without(before, id))
  claim @assertions.size == spared.size
  claim every index, assertion in spared {
    identical(@assertions[index], assertion.renumbered(new_ids(gone)))
  }

  doomed = built_on(@construction, id)
  ids = new_ids(doomed)
  construction = without(@construction, id)
  var assertions = List<Assertion>()
  for assertion in @assertions {
    if assertion.conjecture.objects.any(object => doomed[object]) { continue }
    kept = assertion.renumbered(ids)
    if not kept.conjecture.fits(construction) {
      panic("a claim that's kept has all of its objects")
    }

    assertions.push(kept)
  }

  self = Sheet { construction, assertions }
}

fn Assertion.renumbered(self, ids: [Id]) -> Assertion {
  // It says the same thing about the same objects.
  claim result.conjecture.kind == @conjecture.kind
  claim result.conjecture.objects == @conjecture.objects.map(id => ids[id])

  // Any position that it kept puts the same points in the same places.
  claim if @counterexample is some(known) {
    result.counterexample is some(kept) and is_renumbered(known, kept, ids)
  }

  objects = @conjecture.objects.map(id => ids[id])
  counterexample = @counterexample.map(position => renumbered_position(position, ids))
  Assertion { conjecture: Conjecture { kind: @conjecture.kind, objects }, counterexample }
}
