import test_tabs { browser_only, css, wait }
import ./helpers { apart, click_at, names, open_lesson, place_of }

with test_tabs

test "a click on Half an angle's first crossing names it, though C is within reach" {
  tab = open_lesson("Half an angle")
  tab.click("Circle")
  for name in ["A", "B"] { click_at(tab, place_of(tab, name)) }
  share = apart(tab, "A", "B") / apart(tab, "A", "C")
  crossing = place_of(tab, "A").toward(place_of(tab, "C"), share)
  expect crossing.distance_to(place_of(tab, "C")) < 13.0
  tab.click("Point")
  click_at(tab, crossing)
  expect names(tab) == "A B C D" and tab.is_visible("Where line AC meets circle (A, AB)")
}
