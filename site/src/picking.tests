import test_tabs { css }
import ./helpers {
  attach, make_claim, make_claim_at, middle_of, open_blank, open_still, put_point, steps, use_tool,
  use_tool_on, verdicts,
}
import ./rules/geometry { Point }

with test_tabs

test "a point that's put on one triangle's base slides on it, and not on the other's" {
  set_time_limit(120s)
  tab = open_still("Two triangles")
  put_point(tab, middle_of(tab, "A", "B"))
  expect steps(tab).last() == "Slides on line AB"
  make_claim(tab, "In a line", "ADB")
  expect verdicts(tab)[2] == "Survived 200 trials"
}

test "the two triangles' bases can both be picked for one claim" {
  set_time_limit(120s)
  tab = open_still("Two triangles")
  make_claim_at(tab, "Parallel", [middle_of(tab, "A", "B"), middle_of(tab, "P", "Q")])
  expect tab.texts(css(".claim h3")).last() == "line AB ∥ line PQ"
  expect verdicts(tab)[2].starts_with("Failed")
}

test "a point that's put on a stick slides on that stick" {
  set_time_limit(120s)
  tab = open_still("Three sticks")
  put_point(tab, middle_of(tab, "P", "Q"))
  expect steps(tab).last() == "Slides on line PQ"
}

test "where two lines overlap, a gold point, a crossing and Attach take the one that's inked" {
  set_time_limit(120s)
  tab = open_blank()
  use_tool(tab, "Point", [(-300, 0), (-100, 0), (100, 0), (300, 0)])
  use_tool_on(tab, "Line", "ABCD")
  use_tool(tab, "Point", [(-200, 0), (200, 0), (0, 0)])
  expect steps(tab)[6..] == ["Slides on line AB", "Slides on line CD", "Slides on line CD"]

  use_tool(tab, "Line", [(250, -100), (250, 100)])
  use_tool(tab, "Point", [(250, 0)])
  expect steps(tab).last() == "Where line CD meets line HI"

  attach(tab, "H", Point(-150.0, 0.0))
  expect steps(tab)[9] == "Slides on line AB"
}
