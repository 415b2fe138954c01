import test_tabs { BrowserTab, wait }
import ./helpers {
  answer, choose_lesson, click_at, drag, open_still, place_of, solve_by_hand, solved, verdicts,
}
import ./lessons/challenges { fragile_bisector }
import ./lessons/solutions { Solution }
import ./rules/geometry { Point }

with test_tabs

fn has_badge(tab: BrowserTab) -> Bool { solved(tab).has("Half an angle") }

// Where D has to go to break the fragile bisector.
fn past_b(tab: BrowserTab) -> Point { place_of(tab, "A").toward(place_of(tab, "B"), 2.5) }

fn solve_and_break(tab: BrowserTab) {
  solve_by_hand(tab, fragile_bisector())
  expect verdicts(tab) == ["Survived 200 trials"] and has_badge(tab)
  drag(tab, "D", past_b(tab))
  expect verdicts(tab)[0].starts_with("Failed")
}

test "a badge goes when a drag breaks the answer that earned it" {
  set_time_limit(120s)
  tab = open_still("Half an angle")
  solve_and_break(tab)
  expect not has_badge(tab)
  tab.click("Undo")
  expect not has_badge(tab)
  tab.reload()
  expect not has_badge(tab)
}

test "a badge stays while a differently built answer stands" {
  set_time_limit(120s)
  tab = open_still("Half an angle")
  solve_by_hand(tab, Solution.of(:bisector))
  expect has_badge(tab)

  choose_lesson(tab, "Half an angle")
  by_eye = place_of(tab, "B").toward(place_of(tab, "C"), 0.5)
  tab.click("Point")
  click_at(tab, by_eye)
  answer(tab, by_eye)
  expect verdicts(tab)[0].starts_with("Failed") and has_badge(tab)

  choose_lesson(tab, "Half an angle")
  solve_and_break(tab)
  expect has_badge(tab)
}
