// Shows a claim's trials on the board. The sheet itself stays as it was drawn, unless the person
// chooses to keep a position.
import extra/gestures { Placement }
import ../layout/labels { are_well_apart }
import ../layout/screen
import ../rules/branches { crossing_to_blame }
import ../rules/figure { Figure }
import ../rules/geometry { Point }
import ../rules/position { Position, partway, posed }
import ../rules/recipe { Id }
import ./camera
import ./hand
import ./work

// These few trials are acted out, since there isn't time for them all.
const acted_trials = [20, 28, 36, 42, 48, 54, 60]
const shake_ms = 110.0
const glide_ms = 380.0

pub type Stage = shaking | failure(trial: Size)

// `home` is the view to go back to.
pub data Review { index: Size, stage: Stage, home: Placement }

pub var current: Review? = none
var pose: Position = []

pub live construction = posed(work.sheet.construction, @pose)

// The crossing whose twin would mend the failure that's shown, if there is one.
pub live blamed: Id? = match @current {
  some(Review { index, stage: :failure(trial), .. }) => crossing_to_blame(
    posed(work.sheet.construction, position_in(index, trial)),
    work.sheet.assertions[index].conjecture,
  )
  else => none
}

// Acts out the shakes, and ends on a failing position if there is one.
pub fn shake(index: Size) { play(index, :shaking) }

pub fn shake_again(index: Size) {
  work.draw_new_shakes()
  shake(index)
}

pub fn show_failure(index: Size) {
  if clearest_failure(index) is some(trial) { play(index, :failure(trial)) }
}

// Goes on to the next failing position, or back to the one before, and round at the ends.
pub fn turn(by: Int) {
  some(Review { index, stage: :failure(trial), .. }) = @current else return
  failures = work.reports[index].failures()
  place = failures.find(trial) else panic("the trial that's shown has failed")
  play(index, :failure(failures[(place + by).floor_mod(failures.size)]))
}

pub fn keep_position() {
  some(Review { index, stage: :failure(trial), .. }) = @current else return
  var sheet = work.sheet
  for move in position_in(index, trial) { sheet.move(move) }
  placement = camera.placement
  work.commit(sheet)
  camera.place(placement)
}

pub fn close() {
  play.stop()
  go_home()
}

fn go_home() {
  if replace(edit @current, none) is some(ended) { camera.place(ended.home) }
  @pose = []
}

fn position_in(index: Size, trial: Size) -> Position { work.reports[index].trials[trial].position }

fn clearest_failure(index: Size) -> Size? {
  conjecture = work.sheet.assertions[index].conjecture
  work.reports[index].clearest_failure(
    work.sheet.construction,
    conjecture,
    trial => are_well_apart(points_shown(index, trial)),
  )
}

// Where a trial's points would be on the board. A hidden one shows only if the claim is about it.
fn points_shown(index: Size, trial: Size) -> List<Point> {
  figure = Figure.of(posed(work.sheet.construction, position_in(index, trial)))
  placement = view_of(index, trial, home_view())
  var points = List<Point>()
  for id, step in work.sheet.construction.steps {
    if step.is_hidden and not work.sheet.assertions[index].conjecture.objects.has(id) { continue }
    points.push(screen.project(figure.point(id) else continue, placement))
  }

  points
}

fn home_view() -> Placement { @current?.home else camera.placement }

action play(index: Size, stage: Stage) {
  restart if running

  hand.put_away()
  home = home_view()
  @current = Review { index, stage, home }
  if stage == :shaking and not prefers_stillness() {
    for trial in acted_trials { await glide(position_in(index, trial), home, shake_ms) }
  }

  failure = if stage is :failure(trial) { some(trial) } else { clearest_failure(index) }
  if failure is some(trial) {
    @current = Review { index, stage: :failure(trial), home }
    await glide(position_in(index, trial), view_of(index, trial, home), glide_ms)
  } else {
    await glide(position_in(index, 0), home, glide_ms)
    go_home()
  }
}

// A view that has the points of the claim and those that were shaken.
fn view_of(index: Size, trial: Size, home: Placement) -> Placement {
  moves = position_in(index, trial)
  figure = Figure.of(posed(work.sheet.construction, moves))
  ids = work.sheet.assertions[index].conjecture.objects + moves.map(move => move.id)
  screen.including(home, ids.filter_map(id => figure.point(id)), camera.board)
}

fn prefers_stillness() -> Bool { Window.matches_media("(prefers-reduced-motion: reduce)") }

fn glide(goal: Position, last_view: Placement, ms: F64) {
  (start, first_view) = (@construction, camera.placement)
  began = await Window.next_frame()
  while not prefers_stillness() {
    share = ((await Window.next_frame()) - began) / ms
    if share >= 1.0 { break }
    eased = share * share * (3.0 - 2.0 * share)
    @pose = partway(start, goal, eased)
    camera.place(screen.blend(first_view, last_view, eased))
  }

  @pose = goal
  camera.place(last_view)
}
