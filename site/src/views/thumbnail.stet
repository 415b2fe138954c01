// A small picture of a lesson or a sheet. A challenge's also shows what's wanted.
import ../layout/marks { marks }
import ../layout/screen
import ../lessons/challenges { Challenge }
import ../lessons/lesson { Lesson }
import ../lessons/solutions { Solution }
import ../rules/construction { Construction }
import ../rules/figure { Figure, Shape }
import ../rules/geometry { Point }
import ./drawing { Segment }

const room = Point(150.0, 88.0)
const largest_scale = 32.0

pub view Thumbnail(lesson: Lesson) {
  construction = lesson.sheet().construction

  match lesson {
    :example(_) => <Miniature construction={construction}/>
    :challenge(challenge) => <Frame><Task challenge={challenge} givens={construction}/></Frame>
  }
}

pub view Miniature(construction: Construction) {
  shapes = Figure.of(construction).shapes

  <Frame><Objects construction={construction} shapes={shrunk(shapes, shapes)}/></Frame>
}

view Frame(children: view()) {
  <svg viewBox="-90 -52 180 104" aria-hidden="true">children()</svg>
}

// The shapes at the size that fits `framed` in the picture.
fn shrunk(shapes: [Shape], framed: [Shape]) -> List<Shape> {
  placement = screen.fit(framed, room, largest_scale)
  shapes.map(shape => screen.project_shape(shape, placement))
}

view Task(challenge: Challenge, givens: Construction) {
  Solution { sheet, answer } = Solution.of(challenge)
  solved = Figure.of(sheet.construction).shapes
  shapes = shrunk(solved, solved[..givens.steps.size] + [solved[answer]])
  goal_marks = challenge.goals(answer).flat_map(goal => marks(goal, shapes))

  <g class="wanted">
    for i, mark in goal_marks key i {
      if mark.form is :segment(line) { <Segment class="side" line={line}/> }
    }
    match shapes[answer] {
      :curve(:line(line)) => <Segment class="side" line={screen.extended(line, Point(46.0, 0.0))}/>
      else => <Object shape={shapes[answer]} is_movable={false}/>
    }
  </g>
  <Objects construction={givens} shapes={shapes}/>
}

// Later steps are drawn first, so that points lie over the curves that are made from them.
view Objects(construction: Construction, shapes: [Shape]) {
  for id, step in reverse construction.steps key id {
    if not step.is_hidden {
      <Object shape={shapes[id]} is_movable={step.recipe.is_movable()}/>
    }
  }
}

view Object(shape: Shape, is_movable: Bool) {
  match shape {
    :point(at) => <circle class="dot" class.movable={is_movable} cx={at.x} cy={at.y} r="2.2"/>
    :curve(:line(line)) => <Segment class="side" line={line}/>
    :curve(:circle(circle)) => <circle cx={circle.center.x} cy={circle.center.y} r={circle.radius}/>
    :undefined(_) => {}
  }
}
