import test_tabs { BrowserTab, css, in_row, role, wait }
import ./helpers {
  apart, drag, halve, is_at, make_claim, make_claim_at, names, number, open_blank,
  open_blank_and_still, open_page, open_sheet, place_of, use_tool, use_tool_on, verdicts,
}
import ./lessons/examples { Example }
import ./rules/conjecture { Kind }
import ./rules/geometry { Point, angle_between }

with test_tabs

// The angle ABC is exactly right as it's placed, and the board ends on a position where it isn't.
fn open_failure() -> BrowserTab {
  tab = open_blank()
  use_tool(tab, "Point", [(150, 0), (0, 0), (0, -100)])
  make_claim(tab, "Right angle", "ABC")
  expect verdicts(tab) == ["Shaking…"]
  wait(2s)
  tab
}

fn drawn_angle(tab: BrowserTab) -> F64 {
  corner = place_of(tab, "B")
  angle_between(place_of(tab, "A").minus(corner), place_of(tab, "C").minus(corner)).to_degrees()
}

fn stated_angle(tab: BrowserTab) -> F64 {
  number(tab.texts(css(".measured span"))[0].replace("°", ""))
}

// Which of the failing positions is on the board, counted from 1.
fn failure_number(tab: BrowserTab) -> Int {
  tab.texts(css(".review strong"))[0].words().list()[2].to_int() else panic("no number")
}

test "a claim that fails is shown failing plainly, and the figure comes back untouched" {
  tab = open_failure()
  expect (drawn_angle(tab) - 90.0).abs() > 15.0
  expect stated_angle(tab).is_near(drawn_angle(tab), 0.1)
  expect tab.count(css(".trail")) == 3
  drag(tab, "A", Point(200.0, 200.0))
  tab.click("Back to my figure")
  expect is_at(tab, "A", Point(150.0, 0.0)) and stated_angle(tab) == 90.0
}

test "the failing positions can be stepped through, and even the wildest is in view" {
  set_time_limit(120s)
  tab = open_failure()
  first = failure_number(tab)
  for _ in 0..first {
    tab.press_in(role(:button, name: "Previous failing position"), "enter")
  }

  wait(1s)
  expect tab.is_visible("Failing position 199 of 199")
  expect stated_angle(tab).is_near(drawn_angle(tab), 0.1)
  for name in ["A", "B", "C"] {
    expect place_of(tab, name).x.abs() < 420.0 and place_of(tab, name).y.abs() < 300.0
  }

  tab.click("Next failing position")
  wait(1s)
  expect tab.is_visible("Failing position 1 of 199") and stated_angle(tab) != 90.0
}

test "a failing position can be kept, and that can be undone" {
  tab = open_failure()
  (angle, corner) = (stated_angle(tab), place_of(tab, "B"))
  tab.click("Keep this position")
  expect stated_angle(tab) == angle and is_at(tab, "B", corner)
  expect tab.is_visible("It's off even as drawn.")
  tab.click("Undo")
  expect stated_angle(tab) == 90.0
}

test "stepping through the failures passes over the trials that held" {
  set_time_limit(120s)
  tab = open_sheet(Example.same_chord.build())
  tab.set_reduced_motion(true)
  tab.click("Show where it fails")
  first = failure_number(tab)
  for turns in 1..=6 {
    tab.click("Next failing position")
    wait(100ms)
    expect failure_number(tab) == first + turns

    // The angles differ when P and Q are on opposite arcs, and then they add up to 180°.
    (a, b) = (place_of(tab, "A"), place_of(tab, "B"))
    angles = [place_of(tab, "P"), place_of(tab, "Q")].map(
      corner => angle_between(a.minus(corner), b.minus(corner)).to_degrees()
    )
    expect (angles[0] + angles[1]).is_near(180.0, 1.0)
  }

  for _ in 0..first + 5 { tab.click("Previous failing position") }
  expect failure_number(tab) == 1
}

test "the position that's kept is that of the claim on show, and not of the first" {
  tab = open_page()
  tab.click("Show where it fails")
  wait(1s)
  measured = tab.texts(css(".measured span"))
  tab.click("Keep this position")
  expect tab.texts(css(".measured span")) == measured and tab.is_visible("It's off even as drawn.")
}

test "a claim that survives is shaken, and left as it was" {
  tab = open_page()
  start = place_of(tab, "A")
  tab.click(in_row("AC = BC", "Shake again"))
  wait(700ms)
  expect place_of(tab, "A") != start and apart(tab, "A", "C").is_near(apart(tab, "B", "C"), 0.1)
  wait(1s)
  expect place_of(tab, "A") == start and verdicts(tab)[0] == "Survived 200 trials"
  expect tab.is_disabled("Undo")
}

test "a change in the middle of a shake ends it" {
  set_time_limit(120s)
  tab = open_failure()
  tab.click("Shake again")
  wait(300ms)
  tab.click(each("Undo", "Delete C", "Withdraw this claim", "Line"))
  wait(2s)
  expect is_at(tab, "A", Point(150.0, 0.0)) and tab.count(css(".review")) == 0
}

test "with reduced motion, the failing position comes at once" {
  tab = open_page()
  tab.set_reduced_motion(true)
  tab.click(in_row("PR = QR", "Shake again"))
  wait(100ms)
  expect (apart(tab, "P", "R") - apart(tab, "Q", "R")).abs() > 20.0
}

test "a failure that comes from the choice of crossing says so" {
  tab = open_blank()
  use_tool(tab, "Circle", [(0, 0), (0, 100)])
  use_tool(tab, "Line", [(0, 0), (200, 0)])
  use_tool(tab, "Point", [(-100, 0)])
  make_claim(tab, "Equal angles", "BACBAD")
  wait(2s)
  expect helpers.prompt(tab) == "It would hold here if D were the other crossing of its two curves."
}

test "a crossing is blamed though its twin has a name, if the claim isn't built on that" {
  set_time_limit(120s)
  tab = open_blank()
  use_tool(tab, "Circle", [(0, 0), (0, 100)])
  use_tool(tab, "Line", [(0, 0), (200, 0)])
  use_tool(tab, "Point", [(-100, 0), (100, 0)])
  make_claim(tab, "Equal angles", "BACBAD")
  wait(2s)
  expect helpers.prompt(tab) == "It would hold here if D were the other crossing of its two curves."
}

test "no crossing is blamed for a point that was placed by eye" {
  set_time_limit(120s)
  tab = open_blank_and_still()
  use_tool(tab, "Circle", [(-100, 0), (100, 0), (100, 0), (-100, 0)])
  use_tool(tab, "Point", [(0, -173), (0, 173), (0, 0)])
  use_tool_on(tab, "Segment", "CEED")
  match each(Kind.collinear, :equal_lengths, :parallel) {
    :collinear => make_claim(tab, "In a line", "CED")
    :equal_lengths => make_claim(tab, "Equal lengths", "ECED")
    else => make_claim_at(tab, "Parallel", [Point(0.0, -80.0), Point(0.0, 80.0)])
  }

  for _ in 0..3 {
    wait(100ms)
    expect verdicts(tab)[0].starts_with("Failed") and tab.is_visible("Back to my figure")
    expect not helpers.prompt(tab).contains("crossing")
    expect tab.count(css(".prompt button", text: "Choose its side")) == 0
    tab.click("Next failing position")
  }
}

test "a failing position is brought into view, and the view goes back afterward" {
  tab = open_page()
  tab.scroll_by(helpers.paper, 0.0, 900.0)
  away = place_of(tab, "R")
  tab.click("Show where it fails")
  wait(1s)
  expect away.length() > 600.0 and place_of(tab, "R").length() < 300.0
  tab.press("escape")
  expect place_of(tab, "R") == away
}

test "Euclid's bisector on lines is first shown failing with its points well apart" {
  set_time_limit(120s)
  tab = open_page()
  tab.set_reduced_motion(true)
  tab.resize(1280, 800)
  tab.click("New sheet")
  use_tool(tab, "Point", [(-200, 100), (200, 100), (40, -220)])
  use_tool_on(tab, "Line", "ABAC")
  halve(tab, "BACDEF", 0.375)
  make_claim(tab, "Equal angles", "BAFFAC")

  // It's the pixels that count, so the choice has to follow the zoom too.
  for _ in 0..3 {
    wait(100ms)
    expect verdicts(tab)[0].starts_with("Failed") and names(tab) == "A B C D E F"
    expect tab.is_visible("Back to my figure")
    letters = ["A", "B", "C", "D", "E", "F"]
    expect every i, one in letters { letters[..i].all(other => apart(tab, one, other) > 25.0) }
    for target in ["Back to my figure", "Zoom out", "Show where it fails"] { tab.click(target) }
  }
}
