// Puts a figure on the screen. Screen positions are in pixels from the middle of the board.
import extra/gestures { Placement }
import ../rules/figure { Shape }
import ../rules/geometry { Circle, Line, Point }

// Scales are in pixels to a unit of length.
pub const usual_scale = 50.0
pub const least_scale = 0.01
pub const most_scale = 2000.0

pub fn project(point: Point, placement: Placement) -> Point {
  Point(placement.x, placement.y).plus(point.times(placement.scale))
}

pub fn project_shape(shape: Shape, placement: Placement) -> Shape {
  match shape {
    :point(point) => :point(project(point, placement))
    :curve(:line(Line { from, to, extent })) => {
      :curve(:line(Line { from: project(from, placement), to: project(to, placement), extent }))
    }
    :curve(:circle(Circle { center, radius })) => {
      :curve(:circle(Circle {
        center: project(center, placement),
        radius: radius * placement.scale,
      }))
    }
    :undefined(_) => shape
  }
}

// A stretch of the line that's long enough to cross a board of this size, or else stops at an end.
pub fn extended(line: Line, board: Point) -> Line {
  direction = line.direction()
  nearest = line.from.minus(direction.times(line.from.dot(direction)))
  reach = direction.times(board.length())
  Line { from: line.stopped(nearest.minus(reach)), to: line.stopped(nearest.plus(reach)) }
}

// The part of the board that's clear of its toolbars, with room for labels.
pub fn clear_area(board: Point) -> Point {
  Point(max(board.x - 90.0, 50.0), max(board.y - 190.0, board.y * 0.6))
}

// Shows all of these points and circles, in the middle of a room of this size.
pub fn fit(shapes: [Shape], room: Point, largest_scale: F64) -> Placement {
  corners = shapes.flat_map(corners_of).filter(corner => corner.length().is_finite())
  var low = corners.first() else return Placement { scale: usual_scale }
  var high = low
  for corner in corners {
    low = Point(min(low.x, corner.x), min(low.y, corner.y))
    high = Point(max(high.x, corner.x), max(high.y, corner.y))
  }

  (size, middle) = (high.minus(low), low.toward(high, 0.5))
  scale =
    min(room.x / max(size.x, 1.0), room.y / max(size.y, 1.0)).clamp(least_scale, largest_scale)
  Placement { x: -middle.x * scale, y: -middle.y * scale, scale }
}

fn corners_of(shape: Shape) -> List<Point> {
  match shape {
    :point(point) => [point]
    :curve(:circle(Circle { center, radius })) => {
      [center.minus(Point(radius, radius)), center.plus(Point(radius, radius))]
    }
    else => []
  }
}

pub fn is_in_view(point: Point, placement: Placement, room: Point) -> Bool {
  spot = project(point, placement)
  spot.x.abs() <= room.x / 2.0 and spot.y.abs() <= room.y / 2.0
}

// The same placement if it shows all of these points, and otherwise one that does.
pub fn including(placement: Placement, points: [Point], board: Point) -> Placement {
  if points.all(point => is_in_view(point, placement, clear_area(board))) { return placement }
  fit(points.map(point => Shape.point(point)), clear_area(board), placement.scale)
}

pub fn blend(from: Placement, to: Placement, share: F64) -> Placement {
  origin = Point(from.x, from.y).toward(Point(to.x, to.y), share)
  Placement { x: origin.x, y: origin.y, scale: from.scale + (to.scale - from.scale) * share }
}
