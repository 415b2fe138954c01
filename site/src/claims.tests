import random
import test_tabs { BrowserTab, css, in_row, wait }
import ./helpers {
  click_at, drag, make_claim, make_claim_at, move_to, names, number, open_blank,
  open_blank_and_still, open_page, open_sheet, place_of, prompt, pull, start_claim, use_tool,
  use_tool_on, verdicts,
}
import ./lessons/document { Document }
import ./lessons/examples { Example }
import ./lessons/script { Script }
import ./rules/construction { Move }
import ./rules/fixtures { rarely_false }
import ./rules/geometry { Point }

with test_tabs

test "the constructed triangle survives, the placed one fails, and nothing is called proved" {
  tab = open_page()
  expect tab.texts(css(".claim h3")) == ["AC = BC", "PR = QR"]
  expect verdicts(tab) == ["Survived 200 trials", "Failed 199 of 200 trials"]
  expect tab.count(css("#claim-0 .held")) == 200 and tab.count(css("#claim-1 .broken")) == 199
  expect tab.texts(css(".claim small"))
    == ["That's evidence, not a proof.", "It looks right as drawn, but it doesn't stay right."]
  expect not tab.screen().lower_ascii().contains("prove")
}

test "a claim's measurements follow the figure" {
  tab = open_blank()
  use_tool(tab, "Circle", [(0, 0), (100, 0)])
  use_tool(tab, "Point", [(0, 100)])
  make_claim(tab, "Equal lengths", "ABAC")
  wait(2s)
  expect tab.texts(css(".measured span")) == ["AB = 2.00", "AC = 2.00"]
  drag(tab, "B", Point(150.0, 0.0))
  expect tab.texts(css(".measured span")) == ["AB = 3.00", "AC = 3.00"]
}

test "trials without the crossing aren't counted as survived" {
  tab = open_blank()
  use_tool(tab, "Circle", [(0, 0), (0, 100)])
  use_tool(tab, "Compass", [(0, 0), (0, 100), (160, 0)])
  use_tool(tab, "Point", [(80, -60)])
  make_claim(tab, "Equal lengths", "ADCD")
  wait(2s)
  skipped = tab.count(css(".trials .unclear"))
  expect skipped > 1 and verdicts(tab) == ["Survived {200 - skipped} trials"]
  expect tab.has_text(css(".claim small"), "In {skipped} trials, something was undefined")
  drag(tab, "C", Point(300.0, 0.0))
  expect tab.is_visible("It can't be measured in this position.")
}

test "trials without the crossing aren't counted as failed, or shown as failures" {
  tab = open_blank()
  use_tool(tab, "Circle", [(0, 0), (0, 100)])
  use_tool(tab, "Compass", [(0, 0), (0, 100), (160, 0)])
  use_tool(tab, "Point", [(80, -60)])
  make_claim(tab, "Right angle", "ADC")
  wait(2s)
  skipped = tab.count(css(".trials .unclear"))
  expect skipped > 1 and verdicts(tab) == ["Failed {200 - skipped} of 200 trials"]
  expect tab.texts(css(".review strong"))[0].ends_with(" of {200 - skipped}")
}

test "a claim that's given up doesn't keep the crossing that it named" {
  tab = open_blank()
  use_tool(tab, "Circle", [(-50, 0), (50, 0), (50, 0), (-50, 0)])
  make_claim(tab, "Right angle", "A")
  click_at(tab, Point(300.0, 200.0))
  expect prompt(tab) == "There's nothing of that kind there. Pick the angle's corner."
  click_at(tab, Point(0.0, 86.0))
  expect names(tab) == "A B C"
  tab.press("escape")
  expect names(tab) == "A B" and verdicts(tab).is_empty()
}

test "a claim goes when it's withdrawn, or when one of its objects is deleted" {
  tab = open_page()
  tab.click(in_row("PR = QR", "Withdraw this claim"))
  expect verdicts(tab) == ["Survived 200 trials"]
  tab.click("Undo")
  tab.click(in_row("AC = BC", "Withdraw this claim"))
  expect verdicts(tab) == ["Failed 199 of 200 trials"]
  tab.click("Undo")
  tab.click("Delete A")
  expect tab.texts(css(".claim h3")) == ["PR = QR"]
  expect tab.is_visible("Deleted 7 steps and 1 claim. Undo brings them back.")
}

test "pointing at a claim marks its two lengths on the board" {
  tab = open_page()
  tab.hover(css("h3", text: "PR = QR"))
  for (mark, start) in [(".marks g:not(.second) line", "P"), (".marks .second line", "Q")] {
    expect number(tab.attribute(css(mark), "x1")).is_near(place_of(tab, start).x, 0.1)
    expect number(tab.attribute(css(mark), "x2")).is_near(place_of(tab, "R").x, 0.1)
  }
}

test "a failure that a drag only passes through is kept" {
  tab = open_sheet(rarely_false())
  expect verdicts(tab) == ["Survived 200 trials"]
  pull(tab, Point(0.0, 5.0), Point(0.0, 330.0))
  move_to(tab, Point(0.0, 5.0))
  tab.pointer_up()
  expect verdicts(tab) == ["Failed 1 of 200 trials"]
}

test "a claim that has failed isn't rescued by dragging away from the failure" {
  var sheet = rarely_false()
  sheet.move(Move { id: 2, to: :free(Point(0.0, 1500.0)) })
  tab = open_sheet(sheet)
  drag(tab, "C", place_of(tab, "A").plus(Point(0.0, 1.0)))
  tab.reload()
  expect verdicts(tab) == ["Failed 1 of 200 trials"]
}

test "Shake again tries new positions" {
  tab = open_sheet(Example.same_chord.build())
  var seen = Set.of(verdicts(tab))
  for _ in 0..3 {
    tab.click("Shake again")
    tab.press("escape")
    seen.add(verdicts(tab)[0])
  }

  expect seen.size > 1
}

test "a failure that only fresh shakes find is still there after a reload" {
  set_time_limit(120s)

  // About one set of shakes in ten finds it.
  tab = open_sheet(rarely_false(doublings: 5))
  expect verdicts(tab) == ["Survived 200 trials"]
  for _ in 0..100 {
    tab.click("Shake again")
    tab.press("escape")
    if verdicts(tab)[0].starts_with("Failed") { break }
  }

  tab.reload()
  expect verdicts(tab) == ["Failed 1 of 200 trials"]
}

test "a claim that a drag has broken isn't rescued by Undo" {
  tab = open_sheet(rarely_false())
  pull(tab, Point(0.0, 5.0), Point(0.0, 330.0))
  tab.pointer_up()
  tab.click("Undo")
  expect verdicts(tab) == ["Failed 1 of 200 trials"] and tab.is_disabled("Undo")
}

test "a claim fails as soon as a drag breaks it, and for good, however the drag is given up" {
  set_time_limit(120s)
  tab = open_sheet(rarely_false())
  tab.finger_down(helpers.paper, 0.0, 5.0)
  tab.finger_move(helpers.paper, 0.0, 330.0)
  expect verdicts(tab) == ["Failed 1 of 200 trials"]
  way_out: Text? = each("escape", "ctrl+z", "l", none)
  if way_out is some(key) { tab.press(key) } else { tab.cancel_touch() }
  expect place_of(tab, "C").length() < 5.0 and tab.is_disabled("Undo")
  tab.reload()
  expect verdicts(tab) == ["Failed 1 of 200 trials"]
}

// Makes the claim of `rarely_false`, some of whose points can only be told apart from close up.
fn claim_rarely_false(tab: BrowserTab) {
  start_claim(tab, "Equal angles")
  for (near, far) in [("C", "A1"), ("B", "Y")] {
    for _ in 0..14 { tab.press("=") }
    for name in ["A", near] { click_at(tab, place_of(tab, name)) }
    tab.press("0")
    click_at(tab, place_of(tab, far))
  }
}

// Ways to leave a claim, and come back to it.
type Detour = undo_all | claim_again | new_sheet | first_link

test "no detours make a claim survive once it has been seen to fail" {
  set_time_limit(180s)
  tab = open_sheet(rarely_false())
  pull(tab, Point(0.0, 5.0), Point(0.0, 330.0))
  move_to(tab, Point(0.0, 5.5))
  tab.pointer_up()

  var rng = random.new(each(0..2)), detours: List<Detour> = Detour.all
  rng.shuffle(edit detours)
  for detour in detours {
    match detour {
      :undo_all => while not tab.is_disabled("Undo") { tab.click("Undo") }
      :claim_again => {
        tab.click("Withdraw this claim")
        claim_rarely_false(tab)
        tab.press("escape")
      }
      :new_sheet => for label in ["New sheet", "Undo"] { tab.click(label) }
      :first_link => tab.visit("/#{Document { sheet: rarely_false(), lesson: none }.to_fragment()}")
    }

    expect (detour, verdicts(tab)) == (detour, ["Failed 1 of 200 trials"])
  }
}

test "a circle of no radius meets a line through its center, in every trial" {
  set_time_limit(120s)
  var script = Script {}
  (a, b) = (script.free("A", -3.0, 1.0), script.free("B", 3.0, 0.4))
  c = script.free("C", 0.2, -2.6)
  (one, other) = (script.line(a, c), script.line(c, b))
  y = script.crossing("Y", other, script.circle(script.crossing("X", one, other), c))
  script.assert(:lies_on, [y, one])
  script.assert(:equal_lengths, [y, c, c, c])
  tab = open_page()
  helpers.follow(tab, Document { sheet: script.sheet, lesson: none }.to_fragment())
  expect verdicts(tab) == ["Survived 200 trials", "Survived 200 trials"]
}

fn open_three_points() -> BrowserTab {
  tab = open_blank_and_still()
  use_tool(tab, "Point", [(-100, 0), (100, 0), (0, -150)])
  tab
}

test "an object is picked just once for a claim, unless it's in two lengths or two angles" {
  set_time_limit(120s)
  tab = open_three_points()
  for kind in ["In a line", "Right angle"] {
    make_claim(tab, kind, "ABA")
    expect prompt(tab).starts_with("You've just picked that one.")
  }

  make_claim(tab, "Equal lengths", "ABBA")
  make_claim(tab, "Equal angles", "ABCCBA")
  expect tab.texts(css(".claim h3")) == ["AB = BA", "∠ABC = ∠CBA"]
  expect verdicts(tab) == ["Survived 200 trials", "Survived 200 trials"]

  use_tool_on(tab, "Line", "AB")
  make_claim_at(tab, "Parallel", [Point(0.0, 0.0), Point(0.0, 0.0)])
  expect prompt(tab) == "You've just picked that one. Pick the second line."
}

test "three points in a line are marked as one thing, which isn't an angle" {
  set_time_limit(120s)
  tab = open_three_points()
  make_claim(tab, "In a line", "ABC")
  expect tab.texts(css(".claim h3")) == ["A, B and C are in a line"]
  expect tab.count(css(".marks g")) == 2 and tab.count(css(".marks g:not(.second) line")) == 2
}
