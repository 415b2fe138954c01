import test_tabs { BrowserTab, css }
import ./helpers { is_at, move_to, names, open_blank, pull, use_tool }
import ./rules/geometry { Point }

with test_tabs

// Circles of 100 pixels about A and C cross at D. Line AD and its rider E depend on D.
fn open_crossing_circles() -> BrowserTab {
  tab = open_blank()
  use_tool(tab, "Circle", [(0, 0), (0, 100)])
  use_tool(tab, "Compass", [(0, 0), (0, 100), (160, 0)])
  use_tool(tab, "Line", [(0, 0), (80, -60), (0, 0), (160, 0)])
  use_tool(tab, "Point", [(-160, 120)])
  tab.click("Move")
  tab
}

test "the steps are written out in order" {
  expect open_crossing_circles().texts(css(".step p")) == [
    "Free point",
    "Free point",
    "Circle about A, radius AB",
    "Free point",
    "Circle about C, radius AB",
    "Where circle (A, AB) meets circle (C, AB)",
    "Line AD",
    "Line AC",
    "Slides on line AD",
  ]
}

test "a crossing vanishes with just its dependents, and they all return" {
  tab = open_crossing_circles()
  pull(tab, Point(160.0, 0.0), Point(250.0, 0.0))
  expect names(tab) == "A B C" and tab.count(css(".curve")) == 3
  expect tab.texts(css(".undefined .place")) == ["6", "7", "9"]
  expect tab.texts(css(".step small"))
    == ["Undefined: they don't cross", "Undefined: it depends on D", "Undefined: it depends on D"]
  expect tab.texts(css(".losses")) == ["Vanished for now: D, and 2 dependent objects."]

  move_to(tab, Point(120.0, 0.0))
  tab.pointer_up()
  expect is_at(tab, "D", Point(60.0, -80.0)) and is_at(tab, "E", Point(-120.0, 160.0))
  expect tab.count(css(".undefined, .losses")) == 0 and tab.count(css(".curve")) == 4
}

test "a renamed crossing has its new name in later steps" {
  tab = open_crossing_circles()
  tab.type("Name of D", " peak ")
  tab.press("enter")
  expect names(tab) == "A B C peak E" and tab.is_visible("Line A–peak")
  expect tab.attribute("Move", "aria-pressed") == "true"
}

test "a name that's taken or blank is refused" {
  tab = open_crossing_circles()
  for (name, why) in [("A", "Another point is called A."), (" ", "A point needs a name.")] {
    tab.type("Name of D", name)
    tab.press("enter")
    expect tab.is_visible(why) and tab.value("Name of D") == "D"
  }
}

test "pointing at a step lights its object" {
  tab = open_crossing_circles()
  tab.hover("Name of D")
  expect tab.texts(css(".point.lit")) == ["D"]
}

test "deleting a step takes what's built on it, until that's undone" {
  tab = open_crossing_circles()
  tab.click("Delete B")
  expect tab.texts(css(".step p")) == ["Free point", "Free point", "Line AC"]
  expect tab.is_visible("Deleted 6 steps. Undo brings them back.")
  tab.click("Undo")
  expect names(tab) == "A B C D E"
}

test "deleting a step ends a line that was half drawn from it" {
  tab = open_crossing_circles()
  use_tool(tab, "Line", [(-160, 120)])
  tab.click("Delete E")
  expect helpers.prompt(tab) == "Pick a point for the line to go through."
}

test "a hidden circle can't be picked, but what's built on it stays" {
  tab = open_crossing_circles()
  tab.click("Hide circle (A, AB)")
  use_tool(tab, "Point", [(-100, -20)])
  expect tab.count(css(".curve")) == 3 and names(tab) == "A B C D E F"
  expect tab.texts(css(".step p")).last() == "Free point"
  tab.click("Show circle (A, AB)")
  move_to(tab, Point(0.0, 200.0))
  expect tab.count(css(".curve")) == 4
}
