import test_tabs { BrowserTab, css, open_tab, wait }
import ./helpers {
  answer, choose_lesson, open_page, open_still, place_of, remark, solve_by_hand, solved, use_tool,
  verdicts, well_done,
}
import ./lessons/challenges { Challenge }
import ./lessons/document { Document, checked }
import ./lessons/lesson { Lesson }
import ./lessons/solutions { Solution }

with test_tabs

const build_your_own = "This answer survived the trials. Build your own to solve the challenge."

fn follow(tab: BrowserTab, fragment: Str) {
  tab.visit("/#{fragment}")
  wait(100ms)
}

fn copy_link(tab: BrowserTab) -> Text {
  tab.click("Copy a link")
  (tab.copied() else "").cut('#').1 else panic("no link was copied")
}

test "the page's solution earns no badge, but the same one built by hand does" {
  set_time_limit(120s)
  tab = open_still("Midpoint")
  tab.click("Show a solution")
  answer(tab, place_of(tab, "X"))
  expect verdicts(tab) == ["Survived 200 trials", "Survived 200 trials"]
  expect solved(tab).is_empty() and remark(tab) == build_your_own

  use_tool(tab, "Point", [(-380, -200)])
  tab.reload()
  for label in ["New sheet", "Gallery"] { tab.click(label) }
  tab.click(css(".kept"))
  expect solved(tab).is_empty() and remark(tab) == build_your_own

  choose_lesson(tab, "Midpoint")
  solve_by_hand(tab, Solution.of(:midpoint))
  expect solved(tab) == ["Midpoint"] and remark(tab) == well_done
}

test "a friend's answer earns no badge, but a link to the givens or to one's own sheet is fine" {
  set_time_limit(120s)
  tab = open_still("Midpoint")
  follow(tab, checked(:equilateral, Solution.of(:equilateral)).to_fragment())
  expect solved(tab).is_empty() and remark(tab) == build_your_own

  follow(tab, Document.start_from(Lesson.challenge(:equilateral)).to_fragment())
  solve_by_hand(tab, Solution.of(:equilateral))
  expect solved(tab) == ["Equilateral triangle"]

  link = copy_link(tab)
  tab.click("New sheet")
  follow(tab, link)
  expect solved(tab) == ["Equilateral triangle"] and remark(tab) == well_done
}
