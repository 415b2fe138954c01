import test_tabs { BrowserTab, css, open_tab, wait }
import ./helpers {
  answer, apart, attach, attach_button, click_at, copy_link, drag, is_at, make_claim, make_claim_at,
  move_to, names, open_blank, open_blank_and_still, open_late_circle, open_page, open_sheet,
  open_still, open_touch_phone, pick_by_keys, place_of, places, prompt, put_point, remark,
  side_button, solved, steps, survivals, touch_at, use_tool, use_tool_on, verdicts, well_done,
}
import ./lessons/script { Script }
import ./rules/fixtures { rarely_false }
import ./rules/geometry { Point }

with test_tabs

const refusal = "Pick a curve, or a crossing that has no name."

// BC is a diameter, and D is placed by eye, outside the circle.
fn draw_thales(tab: BrowserTab) {
  use_tool(tab, "Line", [(0, 0), (-150, 0)])
  use_tool_on(tab, "Circle", "AB")
  use_tool(tab, "Point", [(150, 0), (108, -144)])
  use_tool_on(tab, "Segment", "BDDC")
}

// Where each line, ray or segment is inked, to the nearest pixel.
fn inked(tab: BrowserTab) -> List<(Point, Point)> {
  List
    .filled_by(tab.count(css(".curve")), i => ".curve:nth-of-type({i + 2}) .ink")
    .filter(line => tab.count(css(line)) == 1)
    .map(line => {
      ends = helpers.drawn(tab, line, ["x1", "y1", "x2", "y2"])
      (Point(ends[0], ends[1]), Point(ends[2], ends[3]))
    })
}

test "a right angle that failed survives once its corner is attached to the circle, until Undo" {
  set_time_limit(120s)
  tab = open_blank()
  draw_thales(tab)
  make_claim(tab, "Right angle", "BDC")
  wait(2s)
  expect verdicts(tab)[0].starts_with("Failed") and tab.is_visible("Back to my figure")

  tab.click(attach_button("D"))
  expect prompt(tab) == "Pick a curve or a crossing for D."
    and is_at(tab, "D", Point(108.0, -144.0))
  spot = Point(-90.0, -120.0)
  click_at(tab, spot)
  expect is_at(tab, "D", spot) and tab.texts(css(".point.rider")) == ["D"]
  expect inked(tab)[1..] == [(Point(-150.0, 0.0), spot), (spot, Point(150.0, 0.0))]
  expect steps(tab)[5] == "Slides on circle (A, AB)" and steps(tab).size == 8
  expect tab.count(attach_button("D")) == 0 and survivals(tab)[0] >= 195

  tab.click("Undo")
  expect is_at(tab, "D", Point(108.0, -144.0)) and tab.texts(css(".point.free")) == ["A", "B", "D"]
  expect verdicts(tab)[0].starts_with("Failed")
  tab.click("Redo")
  tab.reload()
  expect survivals(tab)[0] >= 195
}

test "a point is attached to the crossing under it, goes in a link, and is deleted with a curve" {
  set_time_limit(120s)
  tab = open_blank_and_still()
  use_tool(tab, "Point", [(-100, 0), (100, 0)])
  use_tool_on(tab, "Circle", "ABBA")
  use_tool(tab, "Point", [(0, -230)])
  drag(tab, "C", Point(3.0, -171.0))
  make_claim(tab, "Equal lengths", "ACAB")
  expect verdicts(tab)[0].starts_with("Failed")

  attach(tab, "C", Point(3.0, -171.0))
  expect is_at(tab, "C", Point(0.0, -173.0)) and names(tab) == "A B C"
  expect steps(tab)[4] == "Where circle (A, AB) meets circle (B, BA)"
  expect tab.is_visible(side_button("C")) and verdicts(tab) == ["Survived 200 trials"]

  friend = open_tab("/#{copy_link(tab)}", browser: "friend")
  wait(100ms)
  expect steps(friend) == steps(tab) and verdicts(friend) == verdicts(tab)
  tab.click("Delete circle (A, AB)")
  expect names(tab) == "A B" and verdicts(tab).is_empty()
}

test "an answer that's attached earns a badge, which Undo doesn't take, and givens can't be" {
  set_time_limit(120s)
  tab = open_still("Equilateral triangle")
  expect tab.count(css(".step button", text: "Attach")) == 0
  use_tool_on(tab, "Circle", "ABBA")
  middle = place_of(tab, "A").toward(place_of(tab, "B"), 0.5)
  crossing = middle.minus(Point(0.0, 0.866 * apart(tab, "A", "B")))
  put_point(tab, crossing.minus(Point(0.0, 50.0)))
  answer(tab, place_of(tab, "C"))
  expect verdicts(tab).all(said => said.starts_with("Failed")) and solved(tab).is_empty()

  attach(tab, "C", crossing)
  expect survivals(tab) == [200, 200] and remark(tab) == well_done
  expect solved(tab) == ["Equilateral triangle"]
  tab.click("Undo")
  expect steps(tab)[5] == "Free point" and verdicts(tab).all(said => said.starts_with("Failed"))
  expect solved(tab) == ["Equilateral triangle"]
}

test "attaching to a segment mends just the claim that it makes true, and the point stops at an end" {
  set_time_limit(120s)
  tab = open_blank_and_still()
  use_tool(tab, "Segment", [(-200, 0), (200, 0)])
  use_tool(tab, "Point", [(0, -60)])
  make_claim_at(tab, "Lies on", [place_of(tab, "C"), Point(100.0, 0.0)])
  tab.press("escape")
  make_claim(tab, "Equal lengths", "ACCB")
  expect verdicts(tab).map(said => said.starts_with("Failed")) == [true, true]

  attach(tab, "C", Point(0.0, 0.0))
  expect verdicts(tab)[0] == "Survived 200 trials" and verdicts(tab)[1].starts_with("Failed")
  expect tab.texts(css(".claim small"))[1] == "It looks right as drawn, but it doesn't stay right."
  drag(tab, "C", Point(300.0, 0.0))
  expect is_at(tab, "C", Point(200.0, 0.0))
}

test "a point that's attached to a crossing vanishes and returns with it, by mouse or touch" {
  set_time_limit(120s)
  is_phone = each(false, true)
  (tab, scale) = if is_phone { (open_touch_phone(), 1) } else { (open_page(), 2) }
  if is_phone { tab.tap("New sheet") } else { tab.click("New sheet") }
  use_tool(tab, "Segment", [(-100 * scale, 0), (100 * scale, 0)])
  use_tool(tab, "Circle", [(0, 30 * scale), (0, 80 * scale)])
  use_tool(tab, "Point", [(40 * scale, -60 * scale)])
  use_tool_on(tab, "Segment", "CE")
  crossing = Point(F64(40 * scale), 0.0)
  if is_phone {
    tab.tap(attach_button("E"))
    touch_at(tab, crossing)
  } else {
    attach(tab, "E", crossing)
  }

  expect is_at(tab, "E", crossing) and steps(tab)[6] == "Where segment AB meets circle (C, CD)"
  drag(tab, "B", Point(F64(10 * scale), 0.0))
  expect tab.texts(css(".losses")) == ["Vanished for now: E, and 1 dependent object."]
  drag(tab, "B", Point(F64(100 * scale), 0.0))
  expect is_at(tab, "E", crossing) and tab.count(css(".curve")) == 3
}

test "a hidden point is refused off the ray, and stays hidden when it's attached by keyboard" {
  set_time_limit(120s)
  tab = open_blank()
  use_tool(tab, "Ray", [(-100, 0), (100, 0)])
  use_tool(tab, "Point", [(0, -100)])
  tab.click("Hide C")
  tab.click(attach_button("C"))
  for spot in [Point(0.0, 150.0), Point(100.0, 0.0), Point(-200.0, 0.0)] {
    click_at(tab, spot)
    expect prompt(tab) == "{refusal} Pick a curve or a crossing for C."
  }

  tab.press("escape")
  expect steps(tab)[3] == "Free point" and prompt(tab).starts_with("Drag")
  tab.focus("Name of C")
  tab.press("tab")
  expect tab.is_focused(attach_button("C"))
  tab.press("enter")
  pick_by_keys(tab, Point(0.0, 0.0), Point(200.0, 0.0))
  expect steps(tab)[3] == "Slides on ray AB" and names(tab) == "A B"
  tab.click("Show C")
  expect is_at(tab, "C", Point(200.0, 0.0))
}

test "attaching an example's point ends the example, and moves only what's built on it" {
  set_time_limit(120s)
  tab = open_still("Two triangles")
  var expected = places(tab)
  expected[3] = place_of(tab, "B").minus(Point(0.0, apart(tab, "A", "B")))
  attach(tab, "P", expected[3])
  for i, place in places(tab) {
    expect if i == 3 { place.distance_to(expected[i]) < 1.0 } else { place == expected[i] }
  }

  expect inked(tab)[3].0.distance_to(expected[3]) < 1.0
  expect inked(tab)[5].1.distance_to(expected[3]) < 1.0
  expect tab.count(css("[aria-label=Lesson]")) == 0
  expect verdicts(tab)[0] == "Survived 200 trials" and verdicts(tab)[1].starts_with("Failed")
  tab.click("Undo")
  expect tab.has_text(css("[aria-label=Lesson]"), "Both look equilateral")
  expect steps(tab)[8] == "Free point"
}

test "a curve that's built on the point is refused, and isn't in the way of another" {
  set_time_limit(120s)
  tab = open_blank()
  draw_thales(tab)
  before = steps(tab)
  tab.click(attach_button("D"))
  for spot in [Point(-21.0, -72.0), Point(108.0, -144.0)] {
    click_at(tab, spot)
    expect prompt(tab).starts_with("That curve is built on D, so D can't be attached to it.")
    expect steps(tab) == before and tab.count(css(".preview .spot")) == 0
  }

  // Segment BD crosses the circle here.
  move_to(tab, Point(79.0, -128.0))
  expect helpers.drawn(tab, ".preview .spot", ["cx", "cy"]) == [79.0, -128.0]
  click_at(tab, Point(79.0, -128.0))
  expect is_at(tab, "D", Point(79.0, -128.0)) and steps(tab)[5] == "Slides on circle (A, AB)"
}

test "a point is attached to a curve that was drawn after it, and every claim is kept" {
  set_time_limit(120s)
  tab = open_blank_and_still()
  use_tool(tab, "Segment", [(-200, -100), (-200, 100)])
  use_tool(tab, "Circle", [(0, 0), (100, 0)])
  for points in ["CACD", "CBCD"] {
    make_claim(tab, "Equal lengths", points)
    tab.press("escape")
  }

  failed = verdicts(tab)
  attach(tab, "A", Point(0.0, -100.0))
  mended: List<Text> = [
    "Free point", "Free point", "Free point", "Circle about C, radius CD",
    "Slides on circle (C, CD)", "Segment AB",
  ]
  expect steps(tab) == mended and names(tab) == "B C D A" and tab.value("Name of A") == "A"
  expect tab.texts(css(".claim h3")) == ["CA = CD", "CB = CD"]
  expect verdicts(tab) == ["Survived 200 trials", failed[1]] and failed[1].starts_with("Failed")

  tab.click("Undo")
  expect names(tab) == "A B C D" and verdicts(tab) == failed
  tab.click("Redo")
  tab.reload()
  expect steps(tab) == mended and verdicts(tab) == ["Survived 200 trials", failed[1]]
}

test "any other change gives up attaching, since the point's id may now be another's" {
  set_time_limit(120s)
  tab = open_blank()
  draw_thales(tab)
  tab.click(attach_button("D"))
  expect prompt(tab).contains("Pick a curve")
  tab.click(each("Delete C", "Delete D", "Undo", "New sheet"))
  expect not prompt(tab).contains("Pick a curve")
}

test "Help explains attaching" {
  tab = open_page()
  tab.click("Help")
  expect tab.has_text(css("dialog"), "press its Attach under Steps, and pick a curve or a crossing")
}

test "a claim that has failed with its point attached isn't rescued by Undo" {
  set_time_limit(120s)

  // The claim fails only when C is farther out than any shake takes it.
  var script = Script { sheet: rarely_false() }
  script.line(0, script.free("near", -3.0, 3.0))
  tab = open_sheet(script.sheet)
  expect verdicts(tab) == ["Survived 200 trials"]
  attach(tab, "C", place_of(tab, "A").plus(Point(-280.0, 280.0)))
  expect verdicts(tab)[0].starts_with("Failed")
  tab.click("Undo")
  expect steps(tab)[2] == "Free point" and verdicts(tab) == ["Failed 1 of 200 trials"]
}

test "attaching to a later curve doesn't rescue a claim that the same drag still breaks" {
  set_time_limit(120s)
  tab = open_late_circle()
  make_claim(tab, "Equal angles", "ECDACD")
  expect verdicts(tab) == ["Survived 200 trials"]
  for x in [200.0, -250.0] { drag(tab, "E", Point(x, 0.0)) }
  attach(tab, "D", Point(-100.0, -100.0))
  expect steps(tab).last() == "Slides on circle (A, AB)"
  expect verdicts(tab) == ["Failed 1 of 200 trials"]
  tab.reload()
  expect verdicts(tab) == ["Failed 1 of 200 trials"]
}

test "a claim that failed with its point on a later curve fails when it's made again after Undo" {
  set_time_limit(120s)
  tab = open_late_circle()
  attach(tab, "D", Point(-100.0, -100.0))
  make_claim(tab, "Equal angles", "ECDACD")
  expect verdicts(tab) == ["Survived 200 trials"]
  drag(tab, "E", Point(200.0, 0.0))
  for _ in 0..3 { tab.click("Undo") }
  expect verdicts(tab).is_empty() and steps(tab)[5] == "Free point"
  make_claim(tab, "Equal angles", "ECDACD")
  expect verdicts(tab) == ["Failed 1 of 200 trials"]
}
