import test_tabs { css }
import ./helpers {
  click_at, drag, drawn, is_at, move_to, names, number, open_blank, paper, prompt, pull, use_tool,
}
import ./rules/geometry { Point }

with test_tabs

test "a crossing that's picked roughly lands exactly, and follows its circles" {
  tab = open_blank()
  use_tool(tab, "Circle", [(-50, 0), (50, 0), (53, 2), (-48, 3)])
  use_tool(tab, "Point", [(4, -83)])
  expect names(tab) == "A B C" and is_at(tab, "C", Point(0.0, -86.6))
  tab.press("m")
  drag(tab, "B", Point(150.0, 0.0))
  expect is_at(tab, "C", Point(50.0, -173.2))
  drag(tab, "C", Point(0.0, 100.0))
  expect is_at(tab, "C", Point(50.0, -173.2)) and prompt(tab).starts_with("C is a crossing")
}

test "a point that's placed on a circle slides along it" {
  tab = open_blank()
  use_tool(tab, "Circle", [(0, 0), (100, 0)])
  use_tool(tab, "Point", [(0, 105)])
  expect is_at(tab, "C", Point(0.0, 100.0))
  drag(tab, "C", Point(-120.0, -160.0))
  expect is_at(tab, "C", Point(-60.0, -80.0))
}

test "the compass shows its circle before it's put down" {
  tab = open_blank()
  use_tool(tab, "Compass", [(0, 0), (30, 40)])
  move_to(tab, Point(200.0, 0.0))
  expect number(tab.attribute(css(".preview circle:not(.spot)"), "r")).is_near(50.0, 0.01)
  click_at(tab, Point(200.0, 0.0))
  expect number(tab.attribute(css(".curve circle"), "r")).is_near(50.0, 0.01)
  expect number(tab.attribute(css(".curve circle"), "cx")).is_near(200.0, 0.01)
}

test "one stroke draws a line, and one Undo takes it back with its points" {
  tab = open_blank()
  tab.press("l")
  pull(tab, Point(0.0, 0.0), Point(100.0, 50.0))
  tab.pointer_up()
  expect tab.count(css(".curve")) == 1 and is_at(tab, "B", Point(100.0, 50.0))
  tab.click("Undo")
  expect names(tab) == "" and tab.count(css(".curve")) == 0
}

test "a line that's given up leaves nothing behind" {
  tab = open_blank()
  for way_out in ["Cancel", "Circle", "Undo"] {
    use_tool(tab, "Line", [(0, 0)])
    expect names(tab) == "A"
    tab.click(way_out)
    expect names(tab) == ""
  }
}

test "picking a point twice is explained, and the line can still be finished" {
  tab = open_blank()
  use_tool(tab, "Line", [(0, 0), (2, 2)])
  expect prompt(tab) == "You've just picked that one. Pick the line's second point."
  click_at(tab, Point(90.0, 0.0))
  expect names(tab) == "A B" and prompt(tab) == "Pick a point for the line to go through."
}

test "a pinch draws nothing" {
  tab = open_blank()
  tab.click("Line")
  tab.finger_down(paper, 0.0, 0.0)
  tab.finger_move(paper, -90.0, 0.0)
  tab.finger_down(paper, 100.0, 0.0, finger: 2)
  tab.finger_up()
  tab.finger_up(finger: 2)
  expect names(tab) == ""
}

test "nothing new is offered while the Point tool drags a rider" {
  tab = open_blank()
  use_tool(tab, "Circle", [(0, 0), (100, 0)])
  use_tool(tab, "Point", [(0, 100)])
  pull(tab, Point(0.0, 100.0), Point(-200.0, 0.0))
  expect tab.count(css(".preview .spot")) == 0
  tab.pointer_up()
  expect tab.count(css(".preview .spot")) == 1
}

test "lines and circles are drawn through their points" {
  tab = open_blank()
  use_tool(tab, "Line", [(-100, 20), (-40, 100)])
  use_tool(tab, "Circle", [(-40, 100), (-100, 20)])
  expect drawn(tab, ".curve .ink", ["x1", "y1", "x2", "y2"]) == [-100.0, 20.0, -40.0, 100.0]
  expect drawn(tab, ".curve circle", ["cx", "cy", "r"]) == [-40.0, 100.0, 100.0]
}
