import test_tabs { css }
import ./helpers { apart, names, open_page }

with test_tabs

test "the first screen has two triangles that look alike" {
  tab = open_page()
  expect names(tab) == "A B C P Q R"
  expect tab.count(css(".curve circle")) == 2 and tab.count(css(".curve .ink")) == 6
  side = apart(tab, "A", "B")
  expect side > 150.0
  for (one, other) in [("A", "C"), ("B", "C"), ("P", "Q"), ("P", "R"), ("Q", "R")] {
    expect apart(tab, one, other).is_near(side, 0.02)
  }
}
