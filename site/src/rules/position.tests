import ./fixtures { at, build, comes_up_to, shift, sliders }

// The shifts of A, B, D and F in each of a thousand shakes.
fn shifts(construction: Construction, strength: F64) -> List<List<Point>> {
  drawn = position_behind(construction, [3, 5])
  var rng = random.new(1)
  List.filled_by(1000, _ => {
    shaken(construction, drawn, strength, edit rng).map(move => shift(construction, move))
  })
}

test "a free point is shaken in every direction, by up to its share of the figure's width" {
  (width, strength, limit) = each((4.0, 2.5, 10.0), (4.0, 0.01, 0.04), (900.0, 1.0, 900.0))
  shakes = shifts(sliders(width, 0.5), strength)
  for eighth in 0..8 {
    way = Point.at_angle(F64(eighth) * full_turn / 8.0)
    for point in [0, 1] {
      expect comes_up_to(shakes.map(shake => shake[point].dot(way)), limit)
    }
  }
}

test "points that are piled up are shaken apart" {
  shakes = shifts(sliders(0.0, 0.5), 1.0)
  expect comes_up_to(shakes.map(shake => shake[0].distance_to(shake[1])), 2.0)
}

test "a point on a line slides both ways by the line's length, or more if it's farther out" {
  (along, strength, limit) =
    each((0.5, 2.5, 2.5), (0.0, 1.0, 1.0), (0.5, 0.01, 0.01), (40.0, 2.0, 80.0), (-40.0, 2.0, 80.0))
  shakes = shifts(sliders(4.0, along), strength)
  for way in [1.0, -1.0] {
    expect comes_up_to(shakes.map(shake => way * shake[2].x), limit)
  }
}

test "a point on a circle slides both ways, by half a turn at a strength of 1" {
  (strength, degrees) = each((1.0, 180.0), (0.01, 1.8))
  shakes = shifts(sliders(4.0, 0.5), strength)
  for way in [1.0, -1.0] {
    expect comes_up_to(shakes.map(shake => way * shake[3].x.to_degrees()), degrees)
  }
}

test "no two points are shaken in step" {
  shakes = shifts(sliders(4.0, 0.5), 1.0)
  for one in 0..4 {
    for other in 0..one {
      expect 400 < shakes.count(shake => shake[one].x * shake[other].x > 0.0) < 600
    }
  }
}

test "a point that's partway to a position has gone that share of the way" {
  goal = [Move { id: 1, to: at(15.0, 3.0) }, Move { id: 3, to: :rider(2, 2.5) }]
  expect partway(sliders(4.0, 0.5), goal, 0.25)
    == [Move { id: 1, to: at(9.0, 6.0) }, Move { id: 3, to: :rider(2, 1.0) }]
}

test "shakes range along a ray or a segment, and don't pile up at an end" {
  (straight, tenths) = each((Recipe.ray(0, 1), 20), (Recipe.segment(0, 1), 10))
  construction = build([at(0.0, 0.0), at(4.0, 0.0), straight, :rider(2, each(0.0, 0.75, 1.0))])
  drawn = position_behind(construction, [3])
  var rng = random.new(1), alongs = List<F64>()
  for _ in 0..1000 {
    :rider(_, along) = shaken(construction, drawn, 2.5, edit rng)[2].to else panic("it slides")
    alongs.push(along)
  }

  expect alongs.all(along => along > 0.0 and (along < 1.0 or straight is :ray(_, _)))
  for tenth in 0..tenths {
    expect 5 < alongs.count(along => (along * 10.0).floor() == F64(tenth)) < 150
  }
}
