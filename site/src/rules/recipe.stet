// How one object of a construction is made from others.
import ./geometry { Extent, Point }

// A step's place in its construction, counted from 0.
pub type Id = Size

// Rays and segments serve wherever lines do, so they're of that sort.
pub type Sort = point | line | circle

// One side of the line through `from` and `to`: the one that `marker` is on, or else the other.
pub data Side { from: Id, to: Id, marker: Id, is_same: Bool }

// Which of two crossings is meant: by their order, as the one that's farther from a known point or
// nearer to it, or by the side that the student chose.
pub type Branch = first | second | away_from(Id) | toward(Id) | on(Side)

// A rider is a point that slides along a curve. A circle's radius is the distance between `from`
// and `to`, so one that's drawn through a point has its own center as `from`.
pub type Recipe =
  | free(at: Point)
  | rider(curve: Id, along: F64)
  | crossing(one: Id, other: Id, branch: Branch)
  | line(from: Id, to: Id)
  | ray(from: Id, to: Id)
  | segment(from: Id, to: Id)
  | circle(center: Id, from: Id, to: Id)

pub fn Recipe.sort(self) -> Sort {
  match self {
    :free(_) | :rider(_, _) | :crossing(_, _, _) => :point
    :line(_, _) | :ray(_, _) | :segment(_, _) => :line
    :circle(_, _, _) => :circle
  }
}

// Anything but a ray or a segment has no end, as a line hasn't.
pub fn Recipe.extent(self) -> Extent {
  match self {
    :ray(_, _) => :ray
    :segment(_, _) => :segment
    else => :line
  }
}

pub fn Recipe.is_movable(self) -> Bool { self is :free(_) | :rider(_, _) }

// The steps that this is made from.
pub fn Recipe.parents(self) -> List<Id> {
  match self {
    :free(_) => []
    :rider(curve, _) => [curve]
    :crossing(one, other, :away_from(known) | :toward(known)) => [one, other, known]
    :crossing(one, other, :on(side)) => [one, other, side.from, side.to, side.marker]
    :crossing(one, other, _) => [one, other]
    :line(from, to) | :ray(from, to) | :segment(from, to) => [from, to]
    :circle(center, from, to) => [center, from, to]
  }
}

// Whether a drag could turn this into `other`. A drag changes where a point is, and never what
// it's made from.
pub fn Recipe.can_move_to(self, other: Recipe) -> Bool {
  claim if result {
    @is_movable() and @sort() == other.sort() and @parents() == other.parents()
  }

  match (self, other) {
    (:free(_), :free(_)) => true
    (:rider(curve, _), :rider(other_curve, _)) => curve == other_curve
    else => false
  }
}
