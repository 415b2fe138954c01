import test_tabs
import ./helpers { apart, drag, is_at, move_to, open_page, paper, place_of, pull }
import ./rules/geometry { Point }

with test_tabs

test "dragging a free point moves what's built on it, and nothing else" {
  tab = open_page()
  r = place_of(tab, "R")
  drag(tab, "A", Point(-200.0, 100.0))
  drag(tab, "B", Point(0.0, 100.0))
  expect is_at(tab, "C", Point(-100.0, -73.2)) and is_at(tab, "R", r)
}

test "a whole drag is one step to undo and redo" {
  tab = open_page()
  start = place_of(tab, "A")
  pull(tab, start, Point(-200.0, 100.0))
  move_to(tab, Point(-250.0, 150.0))
  tab.pointer_up()
  tab.click("Undo")
  expect is_at(tab, "A", start) and tab.is_disabled("Undo")
  tab.click("Redo")
  expect is_at(tab, "A", Point(-250.0, 150.0)) and tab.is_disabled("Redo")
}

test "Escape or Undo in the middle of a drag puts the point back, and lets go of it" {
  tab = open_page()
  start = place_of(tab, "A")
  pull(tab, start, Point(-200.0, 100.0))
  tab.press(each("escape", "ctrl+z"))
  move_to(tab, Point(-250.0, 150.0))
  tab.pointer_up()
  expect is_at(tab, "A", start) and tab.is_disabled("Undo")
}

test "a touch that's interrupted puts the point back" {
  tab = open_page()
  start = place_of(tab, "A")
  tab.finger_down(paper, start.x, start.y)
  tab.finger_move(paper, -200.0, 100.0)
  expect is_at(tab, "A", Point(-200.0, 100.0))
  tab.cancel_touch()
  expect is_at(tab, "A", start)
}

test "panning and zooming change the view, and not the sheet" {
  tab = open_page()
  (start, side) = (place_of(tab, "A"), apart(tab, "A", "B"))
  pull(tab, Point(0.0, 220.0), Point(40.0, 200.0))
  tab.pointer_up()
  expect is_at(tab, "A", start.plus(Point(40.0, -20.0)))
  tab.click("Zoom out")
  expect apart(tab, "A", "B").is_near(side / 1.4, 0.1)
  expect is_at(tab, "A", start.plus(Point(40.0, -20.0)).times(1.0 / 1.4))
  tab.click("Show everything")
  expect is_at(tab, "A", start) and tab.is_disabled("Undo")
}

test "a second finger turns a drag into a pinch" {
  tab = open_page()
  (b, side) = (place_of(tab, "B"), apart(tab, "A", "B"))
  tab.finger_down(paper, b.x, b.y)
  tab.finger_move(paper, 0.0, 100.0)
  tab.finger_down(paper, 200.0, 100.0, finger: 2)
  tab.finger_move(paper, 100.0, 100.0, finger: 2)
  tab.finger_up(finger: 2)
  tab.finger_up()
  expect apart(tab, "A", "B").is_near(side / 2.0, 1.0) and tab.is_disabled("Undo")
}

test "Undo finds a figure that's out of view" {
  tab = open_page()
  start = place_of(tab, "A")
  tab.click("New sheet")
  tab.scroll_by(paper, 0.0, 900.0)
  tab.click("Undo")
  expect is_at(tab, "A", start)
}
