import ../rules/geometry { Line }

test "a label goes above its point, unless a line is there" {
  point = Point(0.0, 0.0)
  expect label_offset(point, [:point(point)]).coincides_with(Point(0.0, -22.0))
  upright = Line { from: point, to: Point(0.0, 90.0) }
  expect label_offset(point, [:point(point), :curve(:line(upright))]).x.abs() >= 14.0
}

test "points are well apart only if no two are within 25 pixels" {
  (x, expected) = each((25.0, false), (25.1, true))
  expect are_well_apart([Point(0.0, 0.0), Point(0.0, 90.0), Point(x, 0.0)]) == expected
}
