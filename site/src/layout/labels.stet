// Finds a place for a point's name that's clear of the curves and the other points.
import ../rules/figure { Shape }
import ../rules/geometry { Point, full_turn }

const directions = 16
const label_distance = 22.0

// More room than this is no better, so a label stays where it is until something crowds it.
const ample_room = 14.0

// Points that are no farther apart than this crowd each other's labels.
const crowded_distance = 25.0

pub fn are_well_apart(points: [Point]) -> Bool {
  every i, point in points {
    points[..i].all(other => other.distance_to(point) > crowded_distance)
  }
}

// Returns the way from the point to the middle of its label. All of these are on the screen.
pub fn label_offset(point: Point, shapes: [Shape]) -> Point {
  near = shapes.filter(shape => shape.distance_to(point) < label_distance + ample_room)
  var best = Point(0.0, -label_distance), most_room = 0.0
  for turn in 0..directions {
    offset = Point.at_angle(full_turn * (F64(turn) / F64(directions) - 0.25)).times(label_distance)
    var room = ample_room
    for shape in near { room = min(room, shape.distance_to(point.plus(offset))) }
    if room > most_room + 0.5 { (best, most_room) = (offset, room) }
  }

  best
}
