import test_tabs { BrowserTab, css, wait }
import ./helpers {
  answer, click_at, drag, drawn, halve, is_at, make_claim, make_claim_at, names, open_blank,
  open_blank_and_still, open_page, open_still, paper, place_of, prompt, put_point, remark, solved,
  start_claim, steps, survivals, use_tool, use_tool_on, verdicts, well_done,
}
import ./rules/geometry { Point }

with test_tabs

fn claim_lies_on(tab: BrowserTab, name: Str, spot: Point) {
  make_claim_at(tab, "Lies on", [place_of(tab, name), spot])
  wait(2s)
}

test "a segment's crossings vanish past its end and return, and the end itself counts" {
  set_time_limit(120s)
  tab = open_blank()
  use_tool(tab, "Segment", [(-200, 0), (200, 0)])
  use_tool(tab, "Circle", [(0, 60), (0, 160)])
  use_tool(tab, "Point", [(-80, 0), (80, 0)])
  use_tool(tab, "Line", [(0, 60), (80, 0)])
  tab.click("Move")
  drag(tab, "B", Point(40.0, 0.0))
  expect names(tab) == "A B C D E" and is_at(tab, "E", Point(-80.0, 0.0))
  expect tab.is_visible("Vanished for now: F, and 1 dependent object.")
  drag(tab, "B", Point(-120.0, 0.0))
  expect names(tab) == "A B C D"
  drag(tab, "B", Point(200.0, 0.0))
  expect is_at(tab, "E", Point(-80.0, 0.0)) and is_at(tab, "F", Point(80.0, 0.0))
  expect tab.count(css(".undefined, .losses")) == 0

  use_tool(tab, "Circle", [(-200, 0), (200, 0)])
  tab.click("Hide B")
  use_tool(tab, "Point", [(200, 0)])
  claim_lies_on(tab, "G", Point(-140.0, 0.0))
  expect tab.is_visible("G lies on segment AB") and verdicts(tab) == ["Survived 200 trials"]
}

test "a point on a ray stays on it, but not on the segment, and nothing is picked behind it" {
  set_time_limit(120s)
  tab = open_blank()
  use_tool(tab, "Ray", [(-200, 0), (0, 0)])
  use_tool(tab, "Point", [(-100, 0)])
  use_tool(tab, "Segment", [(-200, 0), (0, 0)])
  claim_lies_on(tab, "C", Point(100.0, 0.0))
  claim_lies_on(tab, "C", Point(-50.0, 0.0))
  expect tab.texts(css(".claim h3")) == ["C lies on ray AB", "C lies on segment AB"]
  expect verdicts(tab)[0] == "Survived 200 trials" and verdicts(tab)[1].starts_with("Failed")
  expect tab.has_text(css("#claim-1 small"), "It looks right as drawn")
  (a, b) = (place_of(tab, "A"), place_of(tab, "B"))
  expect place_of(tab, "C").minus(b).dot(b.minus(a)) > 0.0

  tab.click("Back to my figure")
  use_tool(tab, "Point", [(-300, 0)])
  for (tool, from, to) in [("Ray", -200, 0), ("Segment", 0, -200)] {
    use_tool(tab, tool, [(from, 0), (to, 0)])
    expect prompt(tab).starts_with("That's already in the figure.")
  }

  use_tool(tab, "Ray", [(0, 0), (-200, 0)])
  use_tool(tab, "Line", [(-200, 0), (0, 0)])
  expect steps(tab)[2..]
    == ["Ray AB", "Slides on ray AB", "Segment AB", "Free point", "Ray BA", "Line AB"]
}

test "R and S draw from the keyboard, and nothing is drawn or marked past an end" {
  tab = open_blank()
  for key in ["r", "enter", "shift+right", "enter", "s", "enter", "shift+down", "enter"] {
    tab.press_in(paper, key)
  }

  expect steps(tab) == ["Free point", "Free point", "Ray AB", "Free point", "Segment BC"]
  pencil = drawn(tab, ".curve .pencil", ["x1", "x2"])
  expect pencil[0] == 0.0 and pencil[1] > 500.0 and tab.count(css(".curve .ink")) == 2
  start_claim(tab, "Perpendicular")
  click_at(tab, Point(50.0, 25.0))
  expect drawn(tab, ".marks line", ["x1", "y1", "x2", "y2"]) == [50.0, 0.0, 50.0, 50.0]
}

test "a gold point that's dragged past an end stops there" {
  tab = open_blank()
  (tool, farthest) = each(("Ray", 300.0), ("Segment", 100.0))
  use_tool(tab, tool, [(-100, 0), (100, 0)])
  use_tool(tab, "Point", [(0, 0)])
  for (x, stop) in [(-300.0, -100.0), (300.0, farthest), (20.0, 20.0)] {
    drag(tab, "C", Point(x, 40.0))
    expect is_at(tab, "C", Point(stop, 0.0))
  }
}

test "every tool fits on the board, at any width" {
  set_time_limit(120s)
  tab = open_page()
  for (width, height) in [(320, 640), (390, 800), (667, 375), (844, 390), (970, 700), (1160, 800)] {
    tab.resize(width, height)
    wait(100ms)
    (board, tools) = (tab.bounding_box(paper), tab.bounding_box(css(".toolbar")))
    expect board.x <= tools.x and tools.x + tools.width <= board.x + board.width
    expect not tab.overflows_horizontally("Segment") and not tab.overflows_horizontally("Compass")
  }
}

test "Euclid's bisector solves Half an angle, and keeps its badge while D is at the corner" {
  set_time_limit(120s)
  tab = open_still("Half an angle")
  expect steps(tab)[3..] == ["Ray AB", "Ray AC"]
  halve(tab, "BACDEF", 0.75)
  answer(tab, place_of(tab, "F"))
  expect survivals(tab)[0] >= 195 and remark(tab) == well_done and solved(tab) == ["Half an angle"]

  (a, b) = (place_of(tab, "A"), place_of(tab, "B"))
  drag(tab, "D", a.toward(b, -0.8))
  expect is_at(tab, "D", a) and names(tab) == "A B C D E" and solved(tab) == ["Half an angle"]
  expect remark(tab) == "Your answer can't be measured in this position."
  drag(tab, "D", a.toward(b, 0.5))
  expect remark(tab) == well_done
}

test "a triangle of segments has halving lines that meet, though many trials count neither way" {
  set_time_limit(120s)
  tab = open_blank_and_still()
  use_tool(tab, "Point", [(-220, 130), (220, 130), (-40, -220)])
  use_tool_on(tab, "Segment", "ABBCCA")
  halve(tab, "BACDEF", 0.25)
  halve(tab, "CBAGHI", 0.25)
  use_tool_on(tab, "Line", "AFBI")
  put_point(tab, Point(-22.0, 9.0))
  expect steps(tab).last() == "Where line AF meets line BI"
  make_claim(tab, "Equal angles", "ACJJCB")
  wait(100ms)
  expect 20 <= survivals(tab)[0] < 180
}
