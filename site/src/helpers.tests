// Steps and questions that the page tests share. Positions are pixels from the middle of the board.
import json
import test_tabs { BrowserTab, css, open_blank_tab, open_tab, wait }
import extra/gestures { Placement }
import ./layout/screen
import ./lessons/document { Document }
import ./lessons/solutions { Solution }
import ./rules/figure { Figure, Shape }
import ./rules/geometry { Point }
import ./rules/sheet { Sheet }

pub const paper = css("#paper")

pub fn open_page() -> BrowserTab {
  tab = open_tab("/")
  wait(100ms)
  tab
}

pub fn open_touch_phone(width: Int = 390) -> BrowserTab {
  tab = open_blank_tab()
  tab.add_touch_screen()
  tab.resize(width, 800)
  tab.visit("/")
  tab
}

pub fn names(tab: BrowserTab) -> Text { tab.texts(css(".point text")).join(" ") }

pub fn steps(tab: BrowserTab) -> List<Text> { tab.texts(css(".step p")) }

// Where the point with this name is drawn.
pub fn place_of(tab: BrowserTab, name: Str) -> Point {
  transform = tab.attribute(css(".point", text: name), "transform") else panic("no transform")
  numbers = transform.replace("translate(", "").replace(")", "").words().list()
  Point(number(numbers[0]), number(numbers[1]))
}

pub fn places(tab: BrowserTab) -> List<Point> {
  names(tab).words().list().map(name => place_of(tab, name))
}

pub fn middle_of(tab: BrowserTab, one: Str, other: Str) -> Point {
  place_of(tab, one).toward(place_of(tab, other), 0.5)
}

pub fn number(text: Str?) -> F64 { (text else "").to_float() else panic("not a number") }

pub fn apart(tab: BrowserTab, one: Str, other: Str) -> F64 {
  place_of(tab, one).distance_to(place_of(tab, other))
}

pub fn move_to(tab: BrowserTab, spot: Point) { tab.point_at(paper, spot.x, spot.y) }

// Presses at one spot and moves to another, without letting go.
pub fn pull(tab: BrowserTab, from: Point, to: Point) {
  move_to(tab, from)
  tab.pointer_down()
  move_to(tab, to)
}

pub fn drag(tab: BrowserTab, name: Str, to: Point) {
  pull(tab, place_of(tab, name), to)
  tab.pointer_up()
}

pub fn is_at(tab: BrowserTab, name: Str, spot: Point) -> Bool {
  place_of(tab, name).distance_to(spot) < 1.0
}

// A blank sheet has 50 pixels to a unit, and its origin in the middle.
pub fn open_blank() -> BrowserTab {
  tab = open_page()
  tab.click("New sheet")
  tab
}

pub fn open_blank_and_still() -> BrowserTab {
  tab = open_blank()
  tab.set_reduced_motion(true)
  tab
}

pub fn click_at(tab: BrowserTab, spot: Point) {
  move_to(tab, spot)
  tab.pointer_down()
  tab.pointer_up()
}

pub fn touch_at(tab: BrowserTab, spot: Point) {
  tab.finger_down(paper, spot.x, spot.y)
  tab.finger_up()
}

// Clicks the points that have these one-letter names.
pub fn pick(tab: BrowserTab, points: Str) {
  for name in points.chars { click_at(tab, place_of(tab, "{name}")) }
}

// Takes the crosshair from one spot to another, and picks there.
pub fn pick_by_keys(tab: BrowserTab, from: Point, to: Point) {
  for (offset, back, on) in [(to.x - from.x, "left", "right"), (to.y - from.y, "up", "down")] {
    (strides, key) =
      ((offset.abs() / 10.0).round().to_int_clamped(), if offset < 0.0 { back } else { on })
    for _ in 0..strides / 5 { tab.press("shift+{key}") }
    for _ in 0..strides % 5 { tab.press(key) }
  }

  tab.press("enter")
}

pub fn use_tool(tab: BrowserTab, tool: Str, spots: [(Int, Int)]) {
  tab.click(tool)
  for (x, y) in spots { click_at(tab, Point(F64(x), F64(y))) }
}

pub fn use_tool_on(tab: BrowserTab, tool: Str, points: Str) {
  tab.click(tool)
  pick(tab, points)
}

pub fn put_point(tab: BrowserTab, spot: Point) {
  tab.click("Point")
  click_at(tab, spot)
}

// Halves an angle as Euclid does, from a new gold point on its first arm. It takes the names of the
// angle's three points, and then of the three that it makes.
pub fn halve(tab: BrowserTab, letters: Str, share: F64) {
  [arm, corner, other_arm, gold, twin, _] =
    letters.chars.list().map(name => "{name}")[..] else panic("it takes six names")
  (from, to) = (place_of(tab, corner), place_of(tab, other_arm))
  one = from.toward(place_of(tab, arm), share)
  other = from.toward(to, from.distance_to(one) / from.distance_to(to))
  put_point(tab, one)
  use_tool_on(tab, "Circle", corner + gold)
  put_point(tab, other)
  use_tool_on(tab, "Circle", gold + twin + twin + gold)
  middle = one.toward(other, 0.5)
  put_point(tab, middle.toward(from, -0.866 * one.distance_to(other) / middle.distance_to(from)))
}

// The angles ECD and ACD are equal until the gold point E passes C, and no shake takes it so far.
pub fn draw_fragile_angle(tab: BrowserTab) {
  use_tool(tab, "Line", [(-100, 0), (0, 0)])
  use_tool_on(tab, "Circle", "BA")
  use_tool(tab, "Point", [(100, 0), (150, -150), (-250, 0)])
}

// That figure, with a last circle that's drawn after D.
pub fn open_late_circle() -> BrowserTab {
  tab = open_blank_and_still()
  draw_fragile_angle(tab)
  use_tool_on(tab, "Circle", "AB")
  tab
}

// How many trials each claim has survived, which is 0 for one that hasn't.
pub fn survivals(tab: BrowserTab) -> List<Int> {
  verdicts(tab).map(said => said.strip_prefix("Survived ")?.cut(' ').0.to_int() else 0)
}

pub fn prompt(tab: BrowserTab) -> Text { tab.texts(css(".prompt p")).join("") }

pub fn start_claim(tab: BrowserTab, kind: Str) {
  tab.click("Make a claim")
  tab.click(kind)
}

pub fn make_claim(tab: BrowserTab, kind: Str, points: Str) {
  start_claim(tab, kind)
  pick(tab, points)
}

// Makes a claim about whatever is at these spots, such as two curves.
pub fn make_claim_at(tab: BrowserTab, kind: Str, spots: [Point]) {
  start_claim(tab, kind)
  for spot in spots { click_at(tab, spot) }
}

// A button under Steps, in the row of the point that has this name.
fn step_button(name: Str, label: Str) -> Text {
  css(".step:has([aria-label='Name of {name}']) button", text: label)
}

pub fn side_button(name: Str) -> Text { step_button(name, "Choose its side") }

pub fn attach_button(name: Str) -> Text { step_button(name, "Attach") }

pub fn attach(tab: BrowserTab, name: Str, spot: Point) {
  tab.click(attach_button(name))
  click_at(tab, spot)
}

pub fn rename(tab: BrowserTab, from: Str, to: Str) {
  tab.type("Name of {from}", to)
  tab.press("enter")
}

pub fn verdicts(tab: BrowserTab) -> List<Text> { tab.texts(css(".verdict")) }

pub fn open_sheet(sheet: Sheet) -> BrowserTab { open_saved(Document { sheet, lesson: none }) }

pub fn open_saved(document: Document) -> BrowserTab {
  tab = open_blank_tab()
  tab.store(:local, "sheet", json.encode(document))
  tab.visit("/")
  wait(100ms)
  tab
}

// The attributes of one element of the drawing, to the nearest pixel.
pub fn drawn(tab: BrowserTab, selector: Str, attributes: [Str]) -> List<F64> {
  attributes.map(name => number(tab.attribute(css(selector), name)).round())
}

pub fn choose_lesson(tab: BrowserTab, title: Str) {
  tab.click("Gallery")
  tab.click(css(".tile span", text: title))
}

pub fn open_lesson(title: Str) -> BrowserTab {
  tab = open_page()
  choose_lesson(tab, title)
  tab
}

pub fn answer(tab: BrowserTab, spot: Point) {
  tab.click("Check my answer")
  click_at(tab, spot)
  wait(2s)
}

// Where the sheet's objects would be on the board, going by where A and B are.
fn on_board(tab: BrowserTab, sheet: Sheet) -> List<Shape> {
  shapes = Figure.of(sheet.construction).shapes
  [:point(a), :point(b), ..] = shapes[..] else panic("a challenge begins with two points")
  scale = apart(tab, "A", "B") / a.distance_to(b)
  origin = place_of(tab, "A").minus(a.times(scale))
  shapes.map(shape => screen.project_shape(shape, Placement { x: origin.x, y: origin.y, scale }))
}

// A whole pixel that's on the shape.
fn pixel_on(shape: Shape) -> Point {
  spot = shape.as_point() else (shape.as_curve() else panic("it's undefined")).point_at(0.3)
  Point(spot.x.round(), spot.y.round())
}

// Adds the steps that the open challenge lacks by clicks, and checks the answer.
pub fn solve_by_hand(tab: BrowserTab, solution: Solution) {
  shapes = on_board(tab, solution.sheet)
  for id in tab.count(css(".step"))..shapes.size {
    // A crossing that's on a named point, as Perpendicular's P is on C, is picked as that point.
    if shapes[id] is :point(at)
        and shapes[..id].any(made => made.as_point()?.coincides_with(at) == true) {
      continue
    }

    (key, ids): (Str, List<Int>) = match solution.sheet.construction.steps[id].recipe {
      :line(from, to) => ("l", [from, to])
      :circle(center, from, to) if center == from => ("c", [center, to])
      :circle(center, from, to) => ("k", [from, to, center])
      else => ("p", [id])
    }

    before = tab.count(css(".step"))
    tab.press(key)
    for picked in ids { click_at(tab, pixel_on(shapes[picked])) }
    expect tab.count(css(".step")) == before + 1
  }

  answer(tab, pixel_on(shapes[solution.answer]))
}

// The titles of the challenges that the gallery calls solved.
pub fn solved(tab: BrowserTab) -> List<Text> {
  tab.click("Gallery")
  titles = tab.texts(css(".tile:has(.badge) span:not(.badge)"))
  expect tab.texts(css(".tile .badge")).all(badge => badge == "Solved")
  tab.click("Close")
  titles
}

pub const well_done = "Well done. Your answer survived the trials."

// What the lesson says about the answer, if anything.
pub fn remark(tab: BrowserTab) -> Text {
  tab.texts(css("[aria-label=Lesson] [role=status]")).join("")
}

// A page that doesn't act out its shakes, which is much quicker to test.
pub fn open_still(title: Str) -> BrowserTab {
  tab = open_lesson(title)
  tab.set_reduced_motion(true)
  tab
}

pub fn follow(tab: BrowserTab, fragment: Str) {
  tab.visit("/#{fragment}")
  wait(100ms)
}

pub fn copy_link(tab: BrowserTab) -> Text {
  tab.click("Copy a link")
  (tab.copied() else "").cut('#').1 else panic("no link was copied")
}
