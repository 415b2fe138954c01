import test_tabs { wait }
import ./helpers {
  apart, choose_lesson, click_at, drag, names, open_lesson, open_page, open_still, place_of, pull,
  remark, solve_by_hand, solved, use_tool_on, verdicts, well_done,
}
import ./lessons/challenges { Challenge }
import ./lessons/samples { fleeting_midpoint }
import ./lessons/solutions { Solution }

with test_tabs

test "a click on Half an angle's first crossing names it, though C is within reach" {
  tab = open_lesson("Half an angle")
  use_tool_on(tab, "Circle", "AB")
  share = apart(tab, "A", "B") / apart(tab, "A", "C")
  crossing = place_of(tab, "A").toward(place_of(tab, "C"), share)
  expect crossing.distance_to(place_of(tab, "C")) < 13.0
  tab.click("Point")
  click_at(tab, crossing)
  expect names(tab) == "A B C D" and tab.is_visible("Where ray AC meets circle (A, AB)")
}

test "every challenge's own solution can be built by clicks, on a laptop and on a phone" {
  set_time_limit(120s)
  challenge = each(Challenge.all)
  (width, height) = each((1280, 800), (390, 800))
  tab = open_page()
  tab.set_reduced_motion(true)
  tab.resize(width, height)
  wait(100ms)
  choose_lesson(tab, challenge.title)
  solve_by_hand(tab, Solution.of(challenge))
  expect solved(tab) == [challenge.title]
}

test "an answer isn't praised while it's missing, but it keeps its badge" {
  set_time_limit(120s)
  tab = open_still("Midpoint")
  solve_by_hand(tab, fleeting_midpoint())
  expect remark(tab) == well_done and solved(tab) == ["Midpoint"]

  (a, b) = (place_of(tab, "A"), place_of(tab, "B"))
  pull(tab, place_of(tab, "C"), a.toward(b, 0.25))
  during = remark(tab)
  tab.pointer_up()
  expect names(tab) == "A B C" and verdicts(tab).count(said => said.starts_with("Survived")) == 2
  expect remark(tab) == "Your answer can't be measured in this position." and during == remark(tab)
  expect tab.is_visible("Check my answer") and solved(tab) == ["Midpoint"]

  drag(tab, "C", a.toward(b, 0.75))
  expect remark(tab) == well_done
}
