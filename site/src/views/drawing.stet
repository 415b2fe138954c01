// Draws the figure's objects, in the board's <svg>.
import ../layout/labels { label_offset }
import ../layout/screen
import ../rules/construction { Step }
import ../rules/geometry { Curve, Line, Point }
import ../state/camera
import ../state/hand
import ../state/scene

pub view Curves() {
  for id, shape in scene.on_screen key id {
    if not scene.is_shown(id) { continue }
    curve = shape.as_curve() else continue
    <g class="curve" class.lit={scene.is_lit(id)}><Stroke curve={curve}/></g>
  }
}

pub view Points() {
  for id, step in scene.construction.steps key id {
    if not scene.is_shown(id) { continue }
    at = scene.on_screen[id].as_point() else continue
    <Dot step={step} at={at} is_lit={scene.is_lit(id)}/>
  }
}

// A line is inked between its two points, and runs on in pencil where it has no end.
pub view Stroke(curve: Curve) {
  match curve {
    :line(line) => {
      if line.extent != :segment {
        <Segment class="pencil" line={screen.extended(line, camera.board)}/>
      }
      <Segment class="ink" line={line}/>
    }
    :circle(circle) => <circle cx={circle.center.x} cy={circle.center.y} r={circle.radius}/>
  }
}

pub view Segment(line: Line, ...line) {
  <line x1={line.from.x} y1={line.from.y} x2={line.to.x} y2={line.to.y} .../>
}

view Dot(step: Step, at: Point, is_lit: Bool) {
  live offset = label_offset(at, scene.on_screen)

  <g
    class="point"
    class.lit={is_lit}
    class.free={step.recipe is :free(_)}
    class.rider={step.recipe is :rider(_, _)}
    transform="translate({at.x.round_to(2)} {at.y.round_to(2)})"
  >
    <circle class="halo" r="14"/>
    <circle class="dot" r={if step.recipe.is_movable() { 7.0 } else { 4.0 }}/>
    <text style.translate="{@offset.x.round()}px {@offset.y.round()}px">{step.name}</text>
  </g>
}

pub view Preview() {
  <g class="preview">
    for i, shape in hand.preview key i {
      match screen.project_shape(shape, camera.placement) {
        :point(at) => <circle class="spot" cx={at.x} cy={at.y} r="6"/>
        :curve(curve) => <Stroke curve={curve}/>
        :undefined(_) => {}
      }
    }
  </g>
}
