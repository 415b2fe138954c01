import ../rules/fixtures { at, build, side_of, two_circles }

test "each kind of step is described" {
  construction = two_circles()
  expect describe(construction, 4) == "Circle about C, radius AB"
  expect describe(construction, 5) == "Where circle (A, AB) meets circle (C, AB)"
  expect describe(construction, 7) == "Slides on line AF"
  chord = build([
    at(0.0, 0.0), at(1.0, 0.0), :circle(0, 0, 1), :line(0, 1), :crossing(2, 3, :away_from(1)),
  ])
  expect describe(chord, 4) == "Where circle (A, AB) meets line AB, away from B"
}

test "a line whose points coincide says so" {
  pinched = build([at(0.0, 0.0), at(0.0, 0.0), :line(0, 1)])
  expect absence(pinched, Figure.of(pinched), 2) == "Undefined: its points coincide"
  expect losses(pinched, Figure.of(pinched)) == "Vanished for now: line AB."
}

test "rays and segments are called so, and a crossing says when it's past an end" {
  short = build([
    at(0.0, 0.0), at(1.0, 0.0), at(2.0, 1.0), at(2.0, 2.0), :segment(0, 1), :ray(3, 2),
    :crossing(4, 5, :first),
  ])
  expect [4, 5, 6].map(id => describe(short, id))
    == ["Segment AB", "Ray DC", "Where segment AB meets ray DC"]
  expect absence(short, Figure.of(short), 6) == "Undefined: it's past an end"
}

test "a chosen side is described, and so is its lack of a single crossing" {
  sided = build([
    at(0.0, 0.0),
    at(1.0, 0.0),
    at(0.0, 2.0),
    :circle(0, 0, 1),
    :circle(1, 1, 0),
    :crossing(3, 4, side_of(0, 2, 1)),
    :crossing(3, 4, side_of(1, 0, 2, is_same: false)),
  ])
  expect describe(sided, 5)
    == "Where circle (A, AB) meets circle (B, BA), on the same side of AC as B"
  expect describe(sided, 6).ends_with("(B, BA), on the other side of BA from C")
  expect absence(sided, Figure.of(sided), 5) == "Undefined: no single crossing is on that side"
}
