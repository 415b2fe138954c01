import test_tabs { BrowserTab, css, wait }
import ./helpers {
  answer, choose_lesson, click_at, drag, follow, is_at, make_claim_at, open_page, open_saved,
  open_still, pick, place_of, pull, remark, side_button, solve_by_hand, solved, steps, use_tool,
  use_tool_on, verdicts, well_done,
}
import ./lessons/samples { checked, fragile_bisector, link_with_line_arms }
import ./lessons/solutions { Solution }
import ./rules/geometry { Point }

with test_tabs

fn has_badge(tab: BrowserTab) -> Bool { solved(tab).has("Half an angle") }

// Where D has to go to break the fragile bisector.
fn past_b(tab: BrowserTab) -> Point { place_of(tab, "A").toward(place_of(tab, "B"), 2.5) }

fn solve_and_break(tab: BrowserTab) {
  follow(tab, link_with_line_arms)
  solve_by_hand(tab, fragile_bisector())
  expect verdicts(tab) == ["Survived 200 trials"] and has_badge(tab)
  drag(tab, "D", past_b(tab))
  expect verdicts(tab)[0].starts_with("Failed")
}

test "a badge goes when a drag breaks the answer that earned it" {
  set_time_limit(120s)
  tab = open_still("Half an angle")
  solve_and_break(tab)
  expect not has_badge(tab)
  tab.click("Undo")
  expect not has_badge(tab)
  tab.reload()
  expect not has_badge(tab)
}

test "a badge stays while a differently built answer stands" {
  set_time_limit(120s)
  tab = open_still("Half an angle")
  solve_by_hand(tab, Solution.of(:bisector))
  expect has_badge(tab)

  choose_lesson(tab, "Half an angle")
  by_eye = place_of(tab, "B").toward(place_of(tab, "C"), 0.5)
  tab.click("Point")
  click_at(tab, by_eye)
  answer(tab, by_eye)
  expect verdicts(tab)[0].starts_with("Failed") and has_badge(tab)

  solve_and_break(tab)
  expect has_badge(tab)
}

fn open_fragile(along: F64 = -0.75) -> BrowserTab {
  tab = open_saved(checked(:bisector, fragile_bisector(along: along)))
  tab.set_reduced_motion(true)
  expect has_badge(tab)
  tab
}

type Harmless = rename | withdraw | delete | wrong_answer | reopen | rebuild | borrowed_failure

test "nothing but its answer's failure takes a badge, and nothing hides that failure from it" {
  set_time_limit(120s)
  tab = open_fragile()
  match each(Harmless.all) {
    :rename => {
      tab.type("Name of G", "mine")
      tab.click("Hide E")
    }
    :withdraw => {
      tab.click("Withdraw this claim")
      drag(tab, "D", past_b(tab))
      expect has_badge(tab)
      for _ in 0..2 { tab.click("Undo") }
    }
    :delete => for name in ["G", "A"] {
      tab.click("Delete {name}")
      expect has_badge(tab)
      tab.click("Undo")
    }
    :wrong_answer => {
      tab.click("Withdraw this claim")
      answer(tab, place_of(tab, "F"))
      expect verdicts(tab)[0].starts_with("Failed") and has_badge(tab)
      for _ in 0..2 { tab.click("Undo") }
    }
    :reopen => {
      tab.click("New sheet")
      tab.reload()
      for target in ["Gallery", css(".kept")] { tab.click(target) }
    }
    :rebuild => {
      follow(tab, link_with_line_arms)
      solve_by_hand(tab, fragile_bisector(along: -0.65))
    }
    :borrowed_failure => {
      follow(tab, checked(:bisector, fragile_bisector(along: -0.65)).to_fragment())
      drag(tab, "D", past_b(tab))
      expect verdicts(tab)[0].starts_with("Failed") and has_badge(tab)
      for _ in 0..2 { tab.click("Undo") }

      // Her own claim is now tried where the borrowed one failed.
      expect verdicts(tab)[0].starts_with("Failed") and not has_badge(tab)
      return
    }
  }

  expect has_badge(tab)
  pull(tab, place_of(tab, "D"), past_b(tab))
  tab.press("escape")
  tab.pointer_up()
  expect not has_badge(tab)
}

test "a badge goes when fresh shakes break its answer" {
  set_time_limit(120s)
  tab = open_fragile(along: -0.25)
  for _ in 0..100 {
    tab.click("Shake again")
    tab.press("escape")
    if verdicts(tab)[0].starts_with("Failed") { break }
  }

  expect verdicts(tab)[0].starts_with("Failed") and not has_badge(tab)
}

test "a tab that hasn't seen an answer fail can't win its badge back" {
  set_time_limit(120s)
  (stale, other) = (open_fragile(), open_page())
  drag(other, "D", past_b(other))
  use_tool(stale, "Point", [(-380, -200)])
  expect not has_badge(stale)
  stale.reload()
  expect verdicts(stale) == ["Survived 200 trials"] and not has_badge(stale)
  expect remark(stale) == "This answer survived these trials, but it has been seen to fail."
}

test "a badge from before answers were kept stays" {
  set_time_limit(120s)
  tab = open_fragile()
  tab.store(:local, "solved", `["bisector","tangent"]`)
  tab.reload()
  wait(100ms)
  drag(tab, "D", past_b(tab))
  expect verdicts(tab)[0].starts_with("Failed") and solved(tab) == ["Half an angle", "Tangent"]
}

test "a side doesn't rescue an old sheet's answer, and only the solution is marked as borrowed" {
  set_time_limit(120s)
  tab = open_still("Midpoint")
  solve_and_break(tab)
  tab.click("Undo")
  expect steps(tab)[3..5] == ["Line AB", "Line AC"]
  expect verdicts(tab) == ["Failed 1 of 200 trials"] and not has_badge(tab)

  tab.click(side_button("G"))
  pick(tab, "EFA")
  expect steps(tab)[12].ends_with("on the same side of EF as A")
  expect verdicts(tab) == ["Failed 1 of 200 trials"] and not has_badge(tab)
  tab.click("Show where it fails")
  wait(100ms)
  expect is_at(tab, "D", past_b(tab))

  tab.click("Show a solution")
  answer(tab, place_of(tab, "X"))
  expect verdicts(tab)[0].starts_with("Survived") and not has_badge(tab)
  tab.click("Gallery")
  expect tab.texts(css(".kept")).sorted()
    == ["Half an angle 10 steps Borrowed", "Half an angle 13 steps"]
}

test "a false claim about another line, on another sheet, doesn't take a right answer's badge" {
  set_time_limit(180s)
  tab = open_still("Perpendicular")
  solve_by_hand(tab, Solution.of(:perpendicular))
  tab.click("New sheet")
  use_tool(tab, "Point", [(-100, 0), (100, 0), (0, -120)])
  use_tool_on(tab, "Line", "ACAB")
  use_tool_on(tab, "Circle", "ACBC")
  use_tool(tab, "Line", [(0, -120), (0, 120)])
  make_claim_at(tab, "Perpendicular", [Point(0.0, 60.0), Point(-50.0, -60.0)])
  expect tab.texts(css(".claim h3")) == ["line CD ⊥ line AC"]
  expect verdicts(tab)[0].starts_with("Failed") and solved(tab) == ["Perpendicular"]

  tab.reload()
  choose_lesson(tab, "Perpendicular")
  solve_by_hand(tab, Solution.of(:perpendicular))
  expect remark(tab) == well_done
}
