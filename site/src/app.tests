import random
import test_tabs { BrowserTab, css, wait }
import ./helpers { apart, is_at, names, open_blank, open_page, open_touch_phone, paper, place_of }
import ./rules/geometry { Point }

with test_tabs

test "the first screen has two triangles that look alike" {
  tab = open_page()
  expect names(tab) == "A B C P Q R"
  expect tab.count(css(".curve circle")) == 2 and tab.count(css(".curve .ink")) == 6
  side = apart(tab, "A", "B")
  expect side > 150.0
  for (one, other) in [("A", "C"), ("B", "C"), ("P", "Q"), ("P", "R"), ("Q", "R")] {
    expect apart(tab, one, other).is_near(side, 0.02)
  }
}

test "a circle can be drawn and dragged with the keyboard alone" {
  tab = open_blank()
  for key in [
    "c", "enter", "shift+right", "right", "enter", "m", "enter", "shift+up", "enter", "left",
  ] {
    tab.press_in(paper, key)
  }

  expect is_at(tab, "B", Point(60.0, -50.0)) and tab.is_visible("Circle about A, radius AB")

  // Leaving the board with a point in hand puts it back.
  for key in ["enter", "shift+down", "tab"] { tab.press_in(paper, key) }
  expect is_at(tab, "B", Point(60.0, -50.0))
}

test "the page and its help fit a phone" {
  tab = open_page()
  tab.resize(360, 740)
  wait(100ms)
  expect not tab.overflows_horizontally(css("html")) and place_of(tab, "Q").x < 160.0
  tab.click("Help")
  expect not tab.overflows_horizontally(css("dialog"))
}

test "the top bar fits a phone that has a touch screen" {
  tab = open_touch_phone(width: each(360, 390))
  expect not tab.overflows_horizontally(css("html"))

  // The title takes two lines of 16 pixels, and stands clear of the buttons.
  (title, gallery) = (tab.bounding_box(css("h1 > span")), tab.bounding_box("Gallery"))
  expect tab.texts(css("h1")) == ["Compass and Straightedge"] and title.height < 36.0
  expect gallery.x - (title.x + title.width) >= 10.0 and tab.bounding_box("Help").width >= 32.0
}

test "random use doesn't break the page" {
  set_time_limit(120s)
  open_page().run_random_steps(80)
}

test "a claim that has the focus is marked on the board" {
  tab = open_page()
  tab.focus("Show where it fails")
  expect tab.count(css(".marks line")) == 2
}

fn highlights(tab: BrowserTab) -> (List<Text>, Int) {
  (
    tab.texts(css(".point.lit, .step.lit .place, .marked h3")),
    tab.count(css(".curve.lit, .marks g")),
  )
}

test "every row of the side panel shows the focus just what it shows the pointer" {
  set_time_limit(120s)
  tab = open_page()
  tab.click("Hide C")
  rows = List.filled_by(tab.count(css(".claim")), index => "#claim-{index}")
    + List.filled_by(tab.count(css(".step")), id => ".step:nth-child({id + 1})")
  for row in rows {
    tab.hover(css(row))
    pointed = highlights(tab)
    tab.hover("Help")
    tab.focus(css("{row} :is(header, .actions) button:last-child"))
    expect highlights(tab) == pointed and pointed != ([], 0)
    tab.focus("Help")
    expect highlights(tab) == ([], 0)
  }
}

test "the crosshair isn't left off the board when the window narrows" {
  tab = open_blank()
  for _ in 0..8 { tab.press_in(paper, "shift+right") }
  tab.resize(500, 800)
  wait(100ms)
  for key in ["shift+left", "enter"] { tab.press_in(paper, key) }
  expect place_of(tab, "A").x.is_near(200.0, 2.0)
}

test "the crosshair is on the board after any arrows and changes of size" {
  set_time_limit(120s)
  tab = open_blank()
  var rng = random.new(0)
  for way in ["left", "up", "right", "down"] {
    tab.resize(1200, 800)
    wait(100ms)
    for _ in 0..12 { tab.press_in(paper, "shift+{way}") }
    tab.resize(320 + rng.below(200), 320 + rng.below(200))
    wait(100ms)
    (board, cross) = (tab.bounding_box(paper), tab.bounding_box(css(".crosshair")))
    expect 0.0 < cross.x + cross.width / 2.0 - board.x < board.width
    expect 0.0 < cross.y + cross.height / 2.0 - board.y < board.height
  }
}
