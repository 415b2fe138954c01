// What's drawn under the figure: a claim's marks, the line that a side is being chosen of, and how
// far a trial has moved each point.
import ../layout/marks { Form }
import ../layout/screen
import ../state/camera
import ../state/scene
import ./drawing { Segment }

pub view Highlights() {
  <g class="marks">
    for i, mark in scene.claim_marks key i {
      <g class.second={mark.is_second}><Highlight form={mark.form}/></g>
    }
    if scene.divider is some(line) { <g><Highlight form={:curve(:line(line))}/></g> }
  </g>
  for i, trail in scene.trails key i {
    <g class="trail"><Segment line={trail}/><circle cx={trail.from.x} cy={trail.from.y} r="5"/></g>
  }
}

view Highlight(form: Form) {
  match form {
    :spot(at) => <circle class="filled" cx={at.x} cy={at.y} r="15"/>
    :segment(line) => <Segment line={line}/>
    :curve(:line(line)) => <Segment line={screen.extended(line, camera.board)}/>
    :curve(:circle(circle)) => <circle cx={circle.center.x} cy={circle.center.y} r={circle.radius}/>
    :corner(outline) => <polygon
      class="filled"
      points={outline.map(at => "{at.x},{at.y}").join(" ")}
    />
  }
}
