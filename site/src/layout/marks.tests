const origin = Point(0.0, 0.0)

test "only a true right angle gets a square" {
  expect outline(Point(90.0, 0.0), origin, Point(0.0, -50.0))
    == [origin, Point(18.0, 0.0), Point(18.0, -18.0), Point(0.0, -18.0)]
  expect outline(Point(90.0, 0.0), origin, Point(0.1, -50.0)).size > 4
}

test "a wedge stays between its arms" {
  wedge = outline(Point(-90.0, 10.0), origin, Point(-90.0, -10.0))
  expect wedge[1..].all(point => point.x < -33.0)
}
