import test_tabs { BrowserTab, css, open_tab, wait }
import ./helpers {
  answer, apart, copy_link, drag, is_at, make_claim, make_claim_at, names, open_blank,
  open_blank_and_still, open_still, open_touch_phone, pick, pick_by_keys, place_of, places, prompt,
  put_point, remark, side_button, solved, steps, survivals, touch_at, use_tool, use_tool_on,
  verdicts, well_done,
}
import ./rules/geometry { Point }

with test_tabs

const offer = css(".prompt button", text: "Choose its side")

// Copies angle BAC to C, as far as F. E is beyond C if `way` is 1, and short of it if that's -1.
fn copy_angle(tab: BrowserTab, way: F64) {
  (a, b, c) = (place_of(tab, "A"), place_of(tab, "B"), place_of(tab, "C"))
  share = apart(tab, "A", "B") / apart(tab, "A", "C")
  use_tool_on(tab, "Circle", "AB")
  put_point(tab, a.toward(c, share))
  use_tool_on(tab, "Compass", "ABC")
  put_point(tab, a.toward(c, 1.0 + way * share))
  use_tool_on(tab, "Compass", "BDE")
  put_point(tab, c.plus(b.minus(a).times(way)))
}

test "a parallel by copied angles survives once the blamed crossing has its side" {
  set_time_limit(120s)
  tab = open_still("Parallel")
  use_tool_on(tab, "Line", "AC")
  copy_angle(tab, 1.0)
  use_tool_on(tab, "Line", "CF")
  before = places(tab)
  answer(tab, place_of(tab, "C").toward(place_of(tab, "F"), 0.5))
  expect verdicts(tab)[0].starts_with("Failed") and places(tab) != before
  expect prompt(tab) == "It would hold here if F were the other crossing of its two curves."

  tab.click(offer)
  pick(tab, "ACB")
  expect places(tab) == before and prompt(tab).starts_with("Drag")
  expect tab.is_visible("Where circle (C, AB) meets circle (E, BD), on the same side of AC as B")
  expect survivals(tab).count(held => held >= 195) == 2
  expect remark(tab) == well_done and solved(tab) == ["Parallel"]

  tab.click("Undo")
  expect verdicts(tab)[0].starts_with("Failed") and solved(tab) == ["Parallel"]
  tab.click("Redo")
  tab.reload()
  expect remark(tab) == well_done
}

test "the other side can be chosen by keyboard, follows its marker across, and goes in a link" {
  set_time_limit(180s)
  tab = open_blank_and_still()
  use_tool(tab, "Point", [(-150, 150), (-50, 150), (30, -90)])
  use_tool_on(tab, "Ray", "AB")
  use_tool_on(tab, "Line", "AC")
  copy_angle(tab, -1.0)
  expect is_at(tab, "E", Point(-30.0, -10.0)) and is_at(tab, "F", Point(-70.0, -90.0))
  use_tool_on(tab, "Segment", "CF")
  make_claim_at(tab, "Parallel", [Point(100.0, 150.0), Point(-20.0, -90.0)])
  expect tab.is_visible("ray AB ∥ segment CF") and verdicts(tab)[0].starts_with("Failed")

  tab.press("escape")
  tab.focus("Name of F")
  tab.press("tab")
  expect tab.is_focused(side_button("F"))
  tab.press("enter")
  var aimed = Point(0.0, 0.0)
  for name in ["A", "C", "B"] {
    pick_by_keys(tab, replace(edit aimed, place_of(tab, name)), aimed)
  }

  expect steps(tab)[10].ends_with("on the other side of AC from B") and survivals(tab)[0] >= 195

  drag(tab, "B", Point(-250.0, 150.0))
  expect is_at(tab, "F", Point(130.0, -90.0))
  friend = open_tab("/#{copy_link(tab)}", browser: "friend")
  wait(100ms)
  expect steps(friend) == steps(tab) and survivals(friend)[0] >= 195
  scale = apart(friend, "A", "C") / apart(tab, "A", "C")
  for i, place in places(tab) {
    moved = place_of(friend, "A").plus(place.minus(place_of(tab, "A")).times(scale))
    expect places(friend)[i].distance_to(moved) < 1.0
  }
}

// The circles about A and B cross at E, which comes after C and D, and before F.
fn draw_two_circles(tab: BrowserTab) {
  use_tool(tab, "Point", [(-50, 0), (50, 0), (0, -200), (250, 0)])
  use_tool_on(tab, "Circle", "ABBA")
  use_tool(tab, "Point", [(0, -87), (200, 200)])
}

test "a side is refused unless it tells the crossings apart, and then E is built on its points" {
  set_time_limit(120s)
  tab = open_blank()
  draw_two_circles(tab)
  before = steps(tab)
  tab.click(side_button("E"))
  pick(tab, "F")
  expect prompt(tab).starts_with("Pick a point that comes before E.")
  for points in ["ACB", "ADB"] {
    pick(tab, points)
    expect prompt(tab).starts_with("That doesn't tell the two crossings apart.")
    expect steps(tab) == before
  }

  pick(tab, "ADC")
  expect steps(tab)[6].ends_with("on the same side of AD as C")
  drag(tab, "C", Point(0.0, 200.0))
  expect is_at(tab, "E", Point(0.0, 86.6))
  drag(tab, "C", Point(0.0, -200.0))
  drag(tab, "D", Point(-50.0, 200.0))
  expect names(tab) == "A B C D F" and tab.is_disabled(side_button("E"))
  drag(tab, "D", Point(250.0, 0.0))
  expect is_at(tab, "E", Point(0.0, -86.6)) and not tab.is_disabled(side_button("E"))
  tab.click("Delete C")
  expect names(tab) == "A B D F" and tab.count(css(".curve circle")) == 2
}

test "a choice that's given up changes nothing, and one that's made replaces the last" {
  set_time_limit(120s)
  tab = open_blank()
  draw_two_circles(tab)
  tab.click(side_button("E"))
  pick(tab, "ADC")
  before = steps(tab)
  for way_out in ["escape", "ctrl+z", "m"] {
    tab.click(side_button("E"))
    pick(tab, "BA")
    expect tab.count(css(".marks line")) == 1 and tab.texts(css(".point.lit")) == ["A", "B", "E"]
    tab.press(way_out)
    expect steps(tab) == before and prompt(tab).starts_with("Drag")
  }

  tab.click(side_button("E"))
  pick(tab, "BAC")
  expect steps(tab)[6] == "Where circle (A, AB) meets circle (B, BA), on the same side of BA as C"
  tab.click("Delete D")
  expect names(tab) == "A B C E F"
  for _ in 0..2 { tab.click("Undo") }
  expect steps(tab) == before
}

test "only a crossing that's on a circle has a side, which can be chosen by touch on a phone" {
  set_time_limit(120s)
  tab = open_touch_phone()
  tab.tap("New sheet")
  use_tool(tab, "Segment", [(-150, 0), (150, 0), (-60, -100), (-60, 100)])
  use_tool(tab, "Point", [(-60, 0)])
  use_tool_on(tab, "Circle", "EC")
  use_tool(tab, "Point", [(40, 0)])
  expect tab.count(css(".step button", text: "Choose its side")) == 1
  tab.tap(side_button("F"))
  for name in ["C", "D", "B"] { touch_at(tab, place_of(tab, name)) }
  expect steps(tab).last() == "Where segment AB meets circle (E, EC), on the same side of CD as B"
  expect not tab.overflows_horizontally(css("html"))
    and not tab.overflows_horizontally(css("aside"))
}

test "undoing a side doesn't rescue a claim that the same drag still breaks" {
  set_time_limit(120s)
  tab = open_blank_and_still()
  use_tool(tab, "Point", [(-100, 0), (0, 0), (0, -200)])
  use_tool_on(tab, "Line", "AB")
  use_tool_on(tab, "Circle", "BA")
  use_tool(tab, "Point", [(100, 0), (150, -150), (-200, 0)])
  make_claim(tab, "Equal angles", "FDEADE")
  tab.click(side_button("D"))
  pick(tab, "BCA")
  expect verdicts(tab)[0].starts_with("Survived")
  drag(tab, "F", Point(200.0, 0.0))
  for _ in 0..2 { tab.click("Undo") }
  expect steps(tab)[5] == "Where line AB meets circle (B, BA), away from A"
  expect verdicts(tab) == ["Failed 1 of 200 trials"]
}

// The circles about A and B cross at D, which comes after C and before E.
fn open_crossing_between_points() -> BrowserTab {
  tab = open_blank()
  use_tool(tab, "Point", [(-50, 0), (50, 0), (0, -200)])
  use_tool_on(tab, "Circle", "ABBA")
  use_tool(tab, "Point", [(0, -87), (200, 200)])
  tab
}

test "a change to the sheet starts a claim over, but gives up a choice of side" {
  set_time_limit(120s)
  tab = open_crossing_between_points()
  make_claim(tab, "Right angle", "AB")
  tab.click("Hide E")
  expect prompt(tab) == "Pick a point on one arm of the angle."

  tab.click(side_button("D"))
  pick(tab, "AB")
  tab.click("Show E")
  expect prompt(tab).starts_with("Drag")
  expect steps(tab)[5] == "Where circle (A, AB) meets circle (B, BA)"
}

test "a point that comes too late is refused by itself, and the choice is one step of Undo" {
  set_time_limit(120s)
  tab = open_crossing_between_points()
  before = steps(tab)
  tab.click(side_button("D"))
  pick(tab, "AE")
  expect prompt(tab) == "Pick a point that comes before D. Pick the dividing line's second point."
  pick(tab, "BC")
  expect steps(tab)[5].ends_with("on the same side of AB as C")
  tab.click("Undo")
  expect steps(tab) == before
}
