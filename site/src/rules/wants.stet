// What a tool can ask of one pick, and why a pick may not do.
import ./aim { Aim, Target }
import ./conjecture { Slot }
import ./recipe { Id }

// A `point_before` has a name already, and comes before that step. A `place_for` is a new rider or
// crossing that isn't built on that point.
pub type Want =
  | any_point
  | determined_point
  | curve(Slot)
  | point_before(step: Id)
  | place_for(point: Id)

pub type Slip =
  | nothing_there
  | picked_twice
  | already_drawn
  | not_before(name: Text)
  | not_told_apart
  | nothing_to_attach_to
  | built_on(name: Text)

// A claim can name a crossing, but it can't make up a movable point.
pub fn Want.for_claim(slot: Slot) -> Want {
  if slot == :point { :determined_point } else { :curve(slot) }
}

// What's being pointed at. That includes a point that comes too late, so that it can be refused.
pub fn Want.target(self, aim: Aim) -> Target? {
  match self {
    :any_point => aim.any_point()
    :determined_point => aim.determined_point()
    :curve(slot) => Target.existing(try aim.object(slot))
    :point_before(step) => Target.existing(try aim.point_before(step))
    :place_for(point) => {
      target = aim.past(point).any_point()
      if target is :existing(_) | :new(:free(_)) { none } else { target }
    }
  }
}

// The target, if it will do. Otherwise this fails with the reason.
pub fn Want.accept(self, aim: Aim) -> Target {
  match (self, @target(aim)) {
    (:point_before(step), some(:existing(id))) if id >= step => {
      fail Slip.not_before(aim.construction.steps[step].name)
    }
    (_, some(target)) => target
    (:place_for(point), none) => fail why_no_place(point, aim)
    (_, none) => fail Slip.nothing_there
  }
}

fn why_no_place(point: Id, aim: Aim) -> Slip {
  if aim.past(point).any_point() is :new(:free(_)) and aim.object(:curve) is not none {
    :built_on(aim.construction.steps[point].name)
  } else {
    :nothing_to_attach_to
  }
}
