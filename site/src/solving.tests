import test_tabs { wait }
import ./helpers {
  apart, choose_lesson, click_at, names, open_lesson, open_page, place_of, solve_by_hand, solved,
}
import ./lessons/challenges { Challenge }
import ./lessons/solutions { Solution }

with test_tabs

test "a click on Half an angle's first crossing names it, though C is within reach" {
  tab = open_lesson("Half an angle")
  tab.click("Circle")
  for name in ["A", "B"] { click_at(tab, place_of(tab, name)) }
  share = apart(tab, "A", "B") / apart(tab, "A", "C")
  crossing = place_of(tab, "A").toward(place_of(tab, "C"), share)
  expect crossing.distance_to(place_of(tab, "C")) < 13.0
  tab.click("Point")
  click_at(tab, crossing)
  expect names(tab) == "A B C D" and tab.is_visible("Where line AC meets circle (A, AB)")
}

test "every challenge's own solution can be built by clicks, on a laptop and on a phone" {
  set_time_limit(120s)
  challenge = each(Challenge.all)
  (width, height) = each((1280, 800), (390, 800))
  tab = open_page()
  tab.set_reduced_motion(true)
  tab.resize(width, height)
  wait(100ms)
  choose_lesson(tab, challenge.title)
  solve_by_hand(tab, Solution.of(challenge))
  expect solved(tab) == [challenge.title]
}
