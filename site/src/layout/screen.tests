const board = Point(890.0, 590.0)

test "a fitted circle is in the middle, and fills the clear part of the board" {
  circle: Shape = :curve(:circle(Circle { center: Point(30.0, -7.0), radius: 10.0 }))
  expect project_shape(circle, fit([circle], clear_area(board), 90.0))
    == :curve(:circle(Circle { center: Point(0.0, 0.0), radius: 200.0 }))
}

test "whatever is fitted, the placement is usable" (shapes: List<Shape>) {
  placement = fit(shapes, board, 90.0)
  expect placement.scale > 0.0 and (placement.x + placement.y).is_finite()
}

test "a line crosses the board even if its points are far off it" {
  line = extended(Line { from: Point(9000.0, 5.0), to: Point(9001.0, 5.0) }, board)
  expect line.from.x < -445.0 and line.to.x > 445.0 and line.from.y == 5.0
}

test "a ray crosses the board only from its start, and a segment only between its ends" {
  (from, to) = (Point(-20.0, 5.0), Point(30.0, 5.0))
  ray = extended(Line { from, to, extent: :ray }, board)
  expect ray.from == from and ray.to.x > 445.0
  expect extended(Line { from, to, extent: :segment }, board) == Line { from, to }
}
