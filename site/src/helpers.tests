// Steps and questions that the page tests share. Positions are pixels from the middle of the board.
import test_tabs { BrowserTab, css, open_tab, wait }
import ./rules/geometry { Point }

pub fn open_page() -> BrowserTab {
  tab = open_tab("/")
  wait(100ms)
  tab
}

pub fn names(tab: BrowserTab) -> Text { tab.texts(css(".point text")).join(" ") }

// Where the point with this name is drawn.
pub fn place_of(tab: BrowserTab, name: Str) -> Point {
  transform = tab.attribute(css(".point", text: name), "transform") else panic("no transform")
  numbers = transform.replace("translate(", "").replace(")", "").words().list()
  Point(number(numbers[0]), number(numbers[1]))
}

pub fn number(text: Str?) -> F64 { (text else "").to_float() else panic("not a number") }

pub fn apart(tab: BrowserTab, one: Str, other: Str) -> F64 {
  place_of(tab, one).distance_to(place_of(tab, other))
}
