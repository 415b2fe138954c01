// Works out what a person means by pointing at a spot in the figure.
import ./branches { Meeting }
import ./conjecture { Slot, accepts }
import ./construction { Construction }
import ./dependence { built_on }
import ./figure { Figure }
import ./geometry { Point, crossings }
import ./recipe { Branch, Id, Recipe }

// Anything within `reach` of the spot may be what's meant.
pub data Aim { construction: Construction, figure: Figure, spot: Point, reach: F64 }

pub type Target = existing(Id) | new(Recipe)

// The objects within reach, nearest first. Of several in one place, the latest comes first.
fn Aim.in_reach(self, slot: Slot) -> List<Id> {
  var found = List<Id>()
  for id, step in reverse @construction.steps {
    if step.is_hidden { continue }
    if accepts(slot, step.recipe.sort()) and @distance_to(id) <= @reach { found.push(id) }
  }

  found.sorted_by(id => @rank(@distance_to(id)))
}

fn Aim.distance_to(self, id: Id) -> F64 { @figure.shapes[id].distance_to(@spot) }

// A rough distance, so that things which differ only by rounding are tied.
fn Aim.rank(self, distance: F64) -> Int { (1000.0 * distance / @reach).round().to_int_clamped() }

pub fn Aim.object(self, slot: Slot) -> Id? {
  found = @in_reach(slot)
  found.first_where(id => not @is_inked_over(id, @spot, found))
}

// Whether this is a line that has no ink at `place`, and lies along one of `others` that has.
fn Aim.is_inked_over(self, id: Id, place: Point, others: [Id]) -> Bool {
  some(:line(line)) = @figure.curve(id) else return false
  not line.is_inked_at(place) and others.any(other => {
    @figure.curve(other) is some(:line(inked))
      and inked.is_inked_at(place)
      and inked.lies_along(line)
  })
}

// The nearest named point. Of several in one place, one that's before step `limit` comes first.
pub fn Aim.point_before(self, limit: Id) -> Id? {
  points = @in_reach(:point)
  nearest = try points.first()
  place = try @figure.point(nearest)
  points.first_where(id => id < limit and @figure.point(id)?.coincides_with(place) == true)
    else nearest
}

pub fn Aim.movable_point(self) -> Id? {
  @in_reach(:point).first_where(id => @construction.steps[id].recipe.is_movable())
}

// A point that the figure already determines: a named one, or a crossing. Named points are picked
// more often and more roughly, so a crossing has to be twice as near to come first.
pub fn Aim.determined_point(self) -> Target? {
  named = @object(:point)
  nearest = @meeting() else return Target.existing(try named)
  if named is some(id) and @rank(@distance_to(id)) <= @rank(2.0 * nearest.at.distance_to(@spot)) {
    return Target.existing(id)
  }

  Target.new(:crossing(nearest.one, nearest.other, nearest.branch(@construction, @figure)))
}

// The same, or else a rider on the nearest curve, or else a free point.
pub fn Aim.any_point(self) -> Target {
  if @determined_point() is some(target) { return target }
  if @object(:curve) is some(id) and @figure.curve(id) is some(curve) {
    return :new(:rider(id, curve.along_to(@spot)))
  }

  :new(:free(@spot))
}

// The same aim, looking through this point and the curves that are built on it.
pub fn Aim.past(self, point: Id) -> Aim {
  var construction = copy @construction
  for id, is_built in built_on(@construction, point) {
    if id == point or (is_built and construction.sort_of(id) != :point) {
      construction.set_hidden(id, true)
    }
  }

  Aim { ..self, construction }
}

fn Aim.meeting(self) -> Meeting? {
  curves = @in_reach(:curve).sorted()
  var meetings = List<Meeting>()
  for i, one in curves {
    for other in curves[i + 1..] {
      (a, b) = (try @figure.curve(one), try @figure.curve(other))
      (first, second) = crossings(a, b) else continue
      for (order, at, twin) in [(Branch.first, first, second), (Branch.second, second, first)] {
        if a.reaches(at) and b.reaches(at) {
          meetings.push(Meeting { one, other, order, at, twin })
        }
      }
    }
  }

  // Where three curves meet, the two earliest are chosen.
  meetings.retain(meeting => meeting.at.distance_to(@spot) <= @reach)
  meetings.sort_by(meeting => @rank(meeting.at.distance_to(@spot)))
  meetings.first_where(meeting => {
    not [meeting.one, meeting.other].any(id => @is_inked_over(id, meeting.at, curves))
  })
}
