import test_tabs { BrowserTab, css, wait }
import ./helpers {
  click_at, follow, make_claim, names, open_blank, open_page, open_still, open_touch_phone,
  solve_by_hand, solved, use_tool,
}
import ./lessons/document { Document }
import ./lessons/script { Script }
import ./lessons/solutions { Solution }
import ./rules/geometry { Point }

with test_tabs

// The sizes of the sheets in the open gallery.
fn listed(tab: BrowserTab) -> List<Text> { tab.texts(css(".kept small")).sorted() }

fn remove(tab: BrowserTab, sheet: Str) {
  for label in ["Gallery", "Remove {sheet}", "Remove", "Close"] { tab.click(label) }
}

// Makes a sheet of one point, and then one of two.
fn make_two_sheets(tab: BrowserTab) {
  tab.click("New sheet")
  use_tool(tab, "Point", [(0, 0)])
  tab.click("New sheet")
  use_tool(tab, "Point", [(0, 0), (90, 0)])
}

fn press_by_keys(tab: BrowserTab, label: Str) {
  for _ in 0..40 {
    if tab.is_focused(label) { return tab.press("enter") }
    tab.press("tab")
  }

  panic("Tab doesn't reach {label}")
}

test "Remove asks first, and takes only its own sheet" {
  set_time_limit(120s)
  tab = open_still("Equilateral triangle")
  solve_by_hand(tab, Solution.of(:equilateral))
  make_two_sheets(tab)
  for label in ["Gallery", "Remove Sheet, 1 step", "Cancel"] { press_by_keys(tab, label) }
  expect listed(tab) == ["1 step", "2 steps", "6 steps"] and tab.is_focused("Remove Sheet, 1 step")
  for key in ["enter", "escape"] { tab.press(key) }
  expect listed(tab).size == 3
  for label in ["Remove Sheet, 1 step", "Remove"] { press_by_keys(tab, label) }
  expect listed(tab) == ["2 steps", "6 steps"] and tab.count(css(".gallery :focus")) == 1
  tab.press("escape")
  expect names(tab) == "A B"

  remove(tab, "Equilateral triangle, 6 steps")
  remove(tab, "Sheet, 2 steps")
  expect_nothing_left(tab)
  tab.reload()
  expect_nothing_left(tab)
  expect_nothing_left(open_page())
}

fn expect_nothing_left(tab: BrowserTab) {
  wait(100ms)
  expect names(tab) == "" and tab.is_disabled("Undo") and solved(tab) == ["Equilateral triangle"]
  tab.click("Gallery")
  expect listed(tab).is_empty()
}

test "removing the open sheet leaves a blank one, with the tool and the view of a new sheet" {
  set_time_limit(120s)
  tab = open_still("Midpoint")
  use_tool(tab, "Point", [(0, -200)])
  tab.click("Move")
  remove(tab, "Midpoint, 4 steps")
  expect names(tab) == "" and tab.texts(css("aside h2")) == ["Claims", "Steps"]
  expect tab.attribute("Point", "aria-pressed") == "true"
  expect tab.is_disabled("Undo") and tab.is_disabled("Redo")

  for x in [0.0, 100.0] { click_at(tab, Point(x, 0.0)) }
  make_claim(tab, "Equal lengths", "ABAB")
  expect tab.texts(css(".measured span")) == ["AB = 2.00", "AB = 2.00"]
}

test "a sheet can be removed by touch" {
  set_time_limit(120s)
  tab = open_touch_phone()
  make_two_sheets(tab)
  for label in ["Gallery", "Remove Sheet, 1 step", "Remove"] { tab.tap(label) }
  expect listed(tab) == ["2 steps"]
}

test "a new tab doesn't start from a sheet that one tab changed last and another removed" {
  set_time_limit(120s)
  first = open_blank()
  use_tool(first, "Line", [(0, 0), (90, 0)])
  second = open_page()
  make_two_sheets(second)
  wait(100ms)
  remove(first, "Sheet, 2 steps")
  second.reload()
  third = open_page()
  expect names(second) == "A B" and third.count(css(".step")) == 3
  third.click("Gallery")
  expect listed(third) == ["1 step", "3 steps"]
}

test "after a removal, Undo and Redo go through all of the open sheet, and reach no other" {
  set_time_limit(120s)
  tab = open_page()
  make_two_sheets(tab)
  tab.click("New sheet")
  use_tool(tab, "Line", [(0, 0), (90, 0)])
  for _ in 0..2 { tab.click("Undo") }
  remove(tab, "Sheet, 1 step")

  var seen = List<Text>()
  for label in ["Undo", "Redo"] {
    while not tab.is_disabled(label) {
      tab.click(label)
      seen.push(names(tab))
    }
  }

  expect seen == ["A", "", "A", "A B"]
  tab.click("Gallery")
  expect listed(tab) == ["2 steps"]
}

test "what was undone on the open sheet can be redone after another is removed" {
  set_time_limit(120s)
  tab = open_page()
  make_two_sheets(tab)
  use_tool(tab, "Point", [(0, 90), (90, 90)])
  for _ in 0..2 { tab.click("Undo") }
  remove(tab, "Sheet, 1 step")
  for expected in ["A B C", "A B C D"] {
    tab.click("Redo")
    expect names(tab) == expected
  }
}

test "after the open sheet is removed, Redo brings no other, and Undo loses none" {
  set_time_limit(120s)
  tab = open_blank()
  use_tool(tab, "Circle", [(-100, 0), (100, 0), (100, 0), (-100, 0)])
  tab.click("New sheet")
  use_tool(tab, "Line", [(0, 0), (90, 0)])
  for target in ["Gallery", css(".kept small", text: "4 steps"), "Undo"] { tab.click(target) }
  remove(tab, "Sheet, 3 steps")
  tab.press("ctrl+shift+z")
  expect names(tab) == "" and tab.is_disabled("Redo")

  tab.click("New sheet")
  for _ in 0..2 { tab.press("ctrl+z") }
  tab.reload()
  wait(100ms)
  tab.click("Gallery")
  expect listed(tab) == ["4 steps"]
}

fn link_to_points(count: Int) -> Text {
  var script = Script {}
  for i in 0..count { script.free("P{i}", F64(i), 0.0) }
  Document { sheet: script.sheet, lesson: none }.to_fragment()
}

// Goes to both ends of the history and back, and returns each board that shows on the way.
fn boards_in_history(tab: BrowserTab) -> Set<Text> {
  var boards = Set.of([names(tab)])
  for label in ["Redo", "Undo", "Redo"] {
    while not tab.is_disabled(label) {
      tab.click(label)
      boards.add(names(tab))
    }
  }

  boards
}

test "whichever sheet is removed from wherever in the history, no other is reached or lost" {
  set_time_limit(120s)
  (sizes, undone, removed) = ([2, 3], each(0..=2), each(2, 3))
  tab = open_page()
  for size in sizes { follow(tab, link_to_points(size)) }
  for _ in 0..undone { tab.click("Undo") }
  left = if undone == 3 - removed { "" } else { names(tab) }
  remove(tab, "Sheet, {removed} steps")
  expect boards_in_history(tab) == Set.of([left])

  tab.click("New sheet")
  expect boards_in_history(tab) == Set.of([left, ""])
  tab.click("Gallery")
  expect listed(tab) == sizes.filter(size => size != removed).map(size => "{size} steps")
}
