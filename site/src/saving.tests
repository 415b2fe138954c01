import json
import random
import test_tabs { BrowserTab, css, open_blank_tab, open_tab, wait }
import ./helpers { copy_link, follow, names, open_blank, open_page, open_sheet, use_tool, verdicts }
import ./lessons/document { Document }
import ./lessons/lesson { Lesson }
import ./lessons/samples { with_claims }

with test_tabs

test "each tab keeps its own sheet through a reload, and a new tab gets the latest" {
  first = open_blank()
  use_tool(first, "Line", [(0, 0), (90, 0)])
  second = open_page()
  expect names(second) == "A B"
  use_tool(second, "Point", [(0, 200)])
  first.reload()
  expect names(first) == "A B" and names(open_page()) == "A B C"
}

test "a tab keeps its sheet through a reload even if it has only looked at it" {
  first = open_blank()
  use_tool(first, "Line", [(0, 0), (90, 0)])
  second = open_page()
  first.click("New sheet")
  second.reload()
  expect names(second) == "A B" and names(open_page()) == ""
}

test "a shared link opens elsewhere, and a reload doesn't open it again" {
  tab = open_page()
  tab.click("Next")
  friend = open_tab("/#{copy_link(tab)}", browser: "friend")
  wait(100ms)
  expect friend.is_visible("Three sticks") and verdicts(friend) == verdicts(tab)
  friend.click("Undo")
  friend.reload()
  expect friend.is_visible("Two triangles")
}

test "a link to the very sheet that's open leaves nothing to undo, and nothing to keep" {
  set_time_limit(120s)
  tab = open_page()
  link = copy_link(tab)
  expect tab.is_visible("Copied a link to this sheet.")
  follow(tab, link)
  expect tab.is_visible("Opened a shared sheet. Undo brings back your own.")
  expect tab.is_disabled("Undo") and tab.is_disabled("Redo")
  tab.click("Gallery")
  expect tab.count(css(".kept")) == 0
}

test "a sheet that's too large for a link is kept, but can't be shared" {
  set_time_limit(120s)
  tab = open_sheet(with_claims(31).sheet)
  expect verdicts(tab).size == 31
  tab.click("Copy a link")
  expect tab.is_visible("A link holds up to 500 steps and 30 claims.") and tab.copied() is none
}

test "a damaged link or save is passed over" {
  tab = open_blank_tab()
  tab.store(:local, "sheet", `{"sheet":{"steps":[{"recipe":{"line":[1,2]}}],"assertions":[]}}`)
  tab.visit("/#eyJzaGVl")
  expect tab.is_visible("That link doesn't hold a sheet. It may have been cut short.")
  expect names(tab) == "A B C P Q R"
}

test "a sheet whose numbers overflow can be opened, shaken and drawn on" {
  tab = open_blank_tab()
  text = json.encode(Document.start_from(Lesson.example(:thales)))
  tab.store(:local, "sheet", text.replace(`"x":-3`, `"x":-1e308`))
  tab.visit("/")
  tab.click("Shake again")
  wait(2s)
  expect verdicts(tab) == ["Undecided"] and not tab.is_visible("Show where it fails")
  use_tool(tab, "Line", [(0, 200), (90, 200)])
}

fn link_to(chosen: Lesson) -> Text { "/#{Document.start_from(chosen).to_fragment()}" }

// Closes the tab, and opens the gallery in a new one.
fn come_back_later(tab: BrowserTab) -> BrowserTab {
  wait(100ms)
  tab.close()
  later = open_page()
  later.click("Gallery")
  later
}

test "a student's sheet isn't lost by looking at a link on another day" {
  set_time_limit(120s)
  monday = open_blank()
  use_tool(monday, "Line", [(0, 0), (90, 0)])
  monday.close()
  wednesday = come_back_later(open_tab(link_to(:example(:thales))))
  wednesday.click(css(".kept"))
  expect names(wednesday) == "A B" and wednesday.is_visible("Line AB")
}

type Visit = draw | new_sheet | gallery | link | peek | reload

test "however two tabs take turns, each sheet that was worked on is kept once, as it was left" {
  set_time_limit(180s)
  tabs = [open_blank(), open_blank()]
  var rng = random.new(each(0..2)), visits = List<(Int, Visit)>()
  for visit in Visit.all { visits.extend([(0, visit), (1, visit)]) }
  rng.shuffle(edit visits)

  // How many steps each sheet has, and which sheet is in each tab.
  var sizes: List<Int> = [0, 0], shown = [0, 1]
  for turn, (which, visit) in visits {
    tab = tabs[which]
    match visit {
      :draw => {}
      :new_sheet => tab.click("New sheet")
      :gallery => for label in ["Gallery", "Tangent"] { tab.click(label) }
      :link => tab.visit(link_to(:challenge(:midpoint)))
      :peek => for label in ["Gallery", "Three sticks", "Undo"] { tab.click(label) }
      :reload => tab.reload()
    }

    wait(100ms)
    if visit is :new_sheet | :gallery | :link {
      shown[which] = sizes.size
      sizes.push(tab.count(css(".step")))
    }

    use_tool(tab, "Point", [(30 * turn - 380, -200)])
    sizes[shown[which]] += 1
  }

  tabs[0].close()
  expect come_back_later(tabs[1]).texts(css(".kept small")).sorted()
    == sizes.filter(size => size > 0).map(size => size.with_noun("step", "steps")).sorted()
}

test "when two tabs change one sheet in different ways, both are kept" {
  set_time_limit(120s)
  first = open_blank()
  use_tool(first, "Line", [(0, 0), (90, 0)])
  second = open_page()
  use_tool(second, "Line", [(0, 200), (90, 200)])
  use_tool(first, "Point", [(0, 200)])
  second.close()
  expect come_back_later(first).texts(css(".kept small")).sorted() == ["4 steps", "6 steps"]
}

test "a press that changes nothing in an old tab doesn't make its sheet the latest" {
  set_time_limit(120s)
  idle = open_page()
  use_tool(open_blank(), "Line", [(0, 0), (90, 0)])
  idle.press("ctrl+z")
  expect names(open_page()) == "A B"
}

test "the gallery has the newest sheet first, and drops one whose steps are all deleted" {
  set_time_limit(120s)
  tab = open_sheet(with_claims(1).sheet)
  tab.click("New sheet")
  wait(1s)
  use_tool(tab, "Point", [(0, 0)])
  tab.click("Gallery")
  expect tab.texts(css(".kept small")) == ["1 step", "4 steps"]
  tab.click(css(".sheet-tile:last-child .kept"))
  for label in ["Delete A", "Delete B"] { tab.click(label) }
  expect come_back_later(tab).texts(css(".kept small")) == ["1 step"]
}

test "a sheet that was saved before the gallery kept any outlasts a link too" {
  set_time_limit(120s)
  tab = open_blank_tab()
  tab.store(:local, "sheet", json.encode(with_claims(1)))
  tab.visit(link_to(:example(:thales)))
  expect come_back_later(tab).texts(css(".kept small")) == ["4 steps"]
}

test "a sheet of one point is kept when the next sheet starts with a point in the same place" {
  tab = open_blank()
  use_tool(tab, "Point", [(0, 0)])
  tab.click("New sheet")
  use_tool(tab, "Point", [(0, 0), (90, 0)])
  expect come_back_later(tab).texts(css(".kept small")).sorted() == ["1 step", "2 steps"]
}

test "a kept sheet stays when another is just like it for a moment, whichever edit comes next" {
  set_time_limit(120s)
  tab = open_blank()
  use_tool(tab, "Line", [(0, 0), (90, 0)])
  tab.click("New sheet")
  use_tool(tab, "Point", [(0, 200)])
  tab.type("Name of A", "Z")
  use_tool(tab, "Line", [(0, 0), (90, 0)])
  edits: List<Str> = each(["Hide A"], ["Undo"], ["Hide A", "Undo", "Redo"], ["Delete B"])
  tab.click("Delete Z")
  for label in edits { tab.click(label) }
  left = tab.count(css(".step")).with_noun("step", "steps")
  expect come_back_later(tab).texts(css(".kept small")).sorted() == [left, "3 steps"].sorted()
}
