import random
import test_tabs { css, open_tab, wait }
import ./helpers {
  answer, choose_lesson, copy_link, drag, follow, open_page, open_saved, open_still, place_of,
  remark, solve_by_hand, solved, use_tool, verdicts, well_done,
}
import ./lessons/challenges { Challenge }
import ./lessons/document { Document }
import ./lessons/lesson { Lesson }
import ./lessons/samples { checked }
import ./lessons/solutions { Solution }
import ./rules/geometry { Point }

with test_tabs

const build_your_own = "This answer survived the trials. Build your own to solve the challenge."

test "the page's solution earns no badge, but the same one built by hand does" {
  set_time_limit(120s)
  tab = open_still("Midpoint")
  tab.click("Show a solution")
  answer(tab, place_of(tab, "X"))
  expect verdicts(tab) == ["Survived 200 trials", "Survived 200 trials"]
  expect solved(tab).is_empty() and remark(tab) == build_your_own

  use_tool(tab, "Point", [(-380, -200)])
  tab.reload()
  for label in ["New sheet", "Gallery"] { tab.click(label) }
  tab.click(css(".kept"))
  expect solved(tab).is_empty() and remark(tab) == build_your_own

  choose_lesson(tab, "Midpoint")
  solve_by_hand(tab, Solution.of(:midpoint))
  expect solved(tab) == ["Midpoint"] and remark(tab) == well_done
}

test "a friend's answer earns no badge, but a link to the givens or to one's own sheet is fine" {
  set_time_limit(120s)
  tab = open_still("Midpoint")
  follow(tab, checked(:equilateral, Solution.of(:equilateral)).to_fragment())
  expect solved(tab).is_empty() and remark(tab) == build_your_own

  follow(tab, Document.start_from(Lesson.challenge(:equilateral)).to_fragment())
  solve_by_hand(tab, Solution.of(:equilateral))
  expect solved(tab) == ["Equilateral triangle"]

  link = copy_link(tab)
  tab.click("New sheet")
  follow(tab, link)
  expect solved(tab) == ["Equilateral triangle"] and remark(tab) == well_done
}

type Origin = solution | friend | own

type Detour =
  | draw
  | drag
  | delete
  | check_again
  | reload
  | undo
  | your_sheets
  | new_tab
  | link
  | old_link

test "no detours change whose sheet it is" {
  set_time_limit(180s)
  origin = each(Origin.all)
  finished = checked(:equilateral, Solution.of(:equilateral))
  var tab = if origin == :own { open_saved(finished) } else { open_still("Equilateral triangle") }
  if origin == :friend { follow(tab, finished.to_fragment()) }
  if origin == :solution {
    tab.click("Show a solution")
    answer(tab, place_of(tab, "X"))
  }

  var rng = random.new(Int(origin)), detours: List<Detour> = Detour.all
  rng.shuffle(edit detours)
  for detour in detours {
    match detour {
      :draw => use_tool(tab, "Point", [(-380, -200)])
      :drag => drag(tab, "A", place_of(tab, "A").plus(Point(0.0, 30.0)))
      :delete => {
        use_tool(tab, "Point", [(380, -200)])
        tab.click(css(".step:last-child .actions button:last-child"))
      }
      :check_again => {
        tab.click(css("#claim-0 header button"))
        answer(tab, place_of(tab, "X"))
      }
      :reload => tab.reload()
      :undo => for label in ["Next", "Undo"] { tab.click(label) }
      :your_sheets => for target in ["New sheet", "Gallery", css(".kept")] { tab.click(target) }
      :new_tab => tab = open_page()
      :link => {
        link = copy_link(tab)
        tab.click("New sheet")
        tab = open_tab("/#{link}")
      }
      :old_link => {
        link = copy_link(tab)
        tab.click("Hide B")
        follow(tab, link)
        expect (remark(tab) == well_done) == (origin == :own)
        for _ in 0..2 { tab.click("Undo") }
      }
    }

    wait(100ms)
    expect (detour, remark(tab))
      == (detour, if origin == :own { well_done } else { build_your_own })
  }

  expect solved(tab).size == if origin == :own { 1 } else { 0 }
}

test "a borrowed sheet and an own one that's just like it are both kept, each as it was" {
  set_time_limit(120s)
  friend = open_tab("/", browser: "friend")
  choose_lesson(friend, "Equilateral triangle")
  solve_by_hand(friend, Solution.of(:equilateral))
  tab = open_still("Midpoint")
  follow(tab, copy_link(friend))
  choose_lesson(tab, "Equilateral triangle")
  wait(1s)
  solve_by_hand(tab, Solution.of(:equilateral))
  tab.click("Gallery")
  expect tab.count(css(".kept")) == 2
  expect tab.count(css(".kept .badge")) == 1
  expect tab.texts(css(".sheet-tile:last-child .badge")) == ["Borrowed"]
  tab.click(css(".sheet-tile:last-child .kept"))
  expect remark(tab) == build_your_own
}
