import json
import test_tabs { BrowserTab, css, open_blank_tab, wait }
import ./helpers {
  answer, choose_lesson, click_at, names, open_lesson, open_page, place_of, prompt, remark, rename,
  solve_by_hand, use_tool, use_tool_on, verdicts,
}
import ./lessons/document { Document }
import ./lessons/lesson { Lesson, challenge_lessons, example_lessons }
import ./lessons/solutions { Solution }
import ./rules/geometry { Point }

with test_tabs

fn apex(tab: BrowserTab) -> Point {
  (a, b) = (place_of(tab, "A"), place_of(tab, "B"))
  Point((a.x + b.x) / 2.0, a.y - (b.x - a.x) * 0.866)
}

test "a constructed answer meets the challenge" {
  tab = open_lesson("Equilateral triangle")
  use_tool_on(tab, "Circle", "ABBA")
  answer(tab, apex(tab))
  expect tab.texts(css(".claim h3")) == ["AC = AB", "BC = AB"]
  expect tab.texts(css(".met")) == ["Well done. Your answer survived the trials."]
  tab.click("Next")
  tab.reload()
  tab.click("Gallery")
  expect tab.texts(css(".tile:has(.badge) span")) == ["Equilateral triangle", "Solved"]
}

test "two tabs each keep what the other has solved" {
  set_time_limit(120s)
  (one, other) = (open_lesson("Midpoint"), open_lesson("Tangent"))
  solve_by_hand(one, Solution.of(:midpoint))
  solve_by_hand(other, Solution.of(:tangent))
  one.click("Gallery")
  expect one.texts(css(".tile:has(.badge) span")) == ["Midpoint", "Solved", "Tangent", "Solved"]
}

test "an answer that's placed by eye is shown failing" {
  tab = open_lesson("Equilateral triangle")
  tab.click("Point")
  click_at(tab, apex(tab))
  answer(tab, apex(tab))
  expect verdicts(tab).count(verdict => verdict.starts_with("Failed")) == 2
  expect tab.count(css(".met")) == 0 and tab.is_visible("Back to my figure")
  tab.click("Gallery")
  expect tab.count(css(".tile")) == 16 and tab.count(css(".tile:has(.badge)")) == 0
}

test "deleting a given ends the challenge, even while an answer is being picked" {
  tab = open_lesson("Midpoint")
  tab.click("Check my answer")
  tab.click("Delete B")
  expect not tab.is_visible("Check my answer") and prompt(tab).starts_with("Drag")
  tab.click("Undo")
  expect tab.is_visible("Check my answer")
}

test "Next opens the next lesson, and Undo brings back the sheet before" {
  tab = open_lesson("Thales' circle")
  tab.click("Next")
  expect tab.is_visible("Angles on a chord") and names(tab) == "O A B P Q"
  tab.click("Undo")
  expect tab.is_visible("Thales' circle") and names(tab) == "O B C P"
}

test "a solution can be shown, and its line checked after a wrong one" {
  set_time_limit(120s)
  tab = open_lesson("Parallel")
  tab.click("Show a solution")
  answer(tab, place_of(tab, "A").toward(place_of(tab, "B"), 0.5))
  expect remark(tab) == ""
  tab.click("Back to my figure")
  answer(tab, place_of(tab, "C").toward(place_of(tab, "E"), 0.5))
  expect tab.texts(css(".claim h3")) == ["line CE ∥ line AB", "C lies on line CE"]
  expect remark(tab).starts_with("This answer survived the trials.")
}

test "no lesson calls anything proved, and Help says that surviving isn't enough" {
  set_time_limit(120s)
  tab = open_page()
  for chosen in example_lessons + challenge_lessons {
    expect tab.is_visible(chosen.introduction(chosen.sheet()))
      and not tab.screen().lower_ascii().contains("prove")
    if tab.is_visible("Next") { tab.click("Next") }
  }

  tab.click("Help")
  expect tab.has_text(css("dialog"), "For that, you need a proof.")
  expect not tab.screen().lower_ascii().contains("prove")
}

test "deleting a given ends the challenge, even if the student's own steps are just like it" {
  tab = open_lesson("Midpoint")
  tab.click("Line")
  for spot in [place_of(tab, "A"), Point(0.0, -200.0)] { click_at(tab, spot) }
  expect tab.is_visible("Check my answer")
  tab.click("Delete B")
  expect names(tab) == "A C" and not tab.is_visible("Check my answer")
}

test "a task follows a point that's renamed, and not a new one that takes its name" {
  tab = open_lesson("Midpoint")
  rename(tab, "A", "P")
  use_tool(tab, "Point", [(0, -200)])
  expect names(tab) == "P B A"
  expect tab.is_visible("Construct the point that's halfway between P and B.")
  for _ in 0..2 { tab.click("Undo") }
  expect tab.is_visible("Construct the point that's halfway between A and B.")
}

test "a lesson joins long names as a claim does, and keeps its other words" {
  tab = open_lesson("Half an angle")
  rename(tab, "A", "top")
  expect tab.is_visible("Construct a point on the line that cuts angle B–top–C in half.")
  choose_lesson(tab, "Two triangles")
  rename(tab, "B", "K")
  expect tab.is_visible("Both look equilateral, but only one was constructed. Drag K, and then Q.")
}

fn introduction_to(tab: BrowserTab, document: Document) -> Text {
  tab.visit("/#{document.to_fragment()}")
  wait(100ms)
  tab.texts(css("[aria-label=Lesson] > p"))[0]
}

test "every lesson calls all of its points by their present names, and changes no other word" {
  set_time_limit(120s)
  tab = open_page()
  for chosen in example_lessons + challenge_lessons {
    var document = Document.start_from(chosen)

    // Any word that's all capitals is made of names.
    expected = introduction_to(tab, document).words().list().map(word => {
      size = word.bytes.count(byte => byte is 'A'..='Z')
      if size == 0 or word.bytes.any(byte => byte is 'a'..='z') { return "{word}" }
      List.filled_by(size, i => "[{word[i..i + 1]}]").join("–") + word[size..]
    })

    for id, step in chosen.sheet().construction.steps {
      if not step.name.is_empty() { document.sheet.rename(id, "[{step.name}]") }
    }

    expect introduction_to(tab, document) == expected.join(" ")
  }
}

test "a save or a link that lacks its lesson's points opens without the lesson" {
  document = Document { ..Document.start_from(none), lesson: Lesson.example(:pappus) }
  tab = open_blank_tab()
  tab.store(:local, "sheet", json.encode(document))
  for address in ["/", "/#{document.to_fragment()}"] {
    tab.visit(address)
    wait(100ms)
    expect tab.texts(css("aside h2")) == ["Claims", "Steps"]
  }
}
