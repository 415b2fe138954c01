// The examples and challenges to choose from, each with a small picture.
import icons { Icon }
import widgets/dialog
import ../layout/screen
import ../lessons/lesson { Lesson, challenge_lessons, example_lessons }
import ../rules/figure { Figure }
import ../rules/geometry { Point }
import ../state/work
import ./drawing { Segment }

pub view Gallery(on.close) {
  <dialog.Dialog class="gallery" aria-label="Gallery" on.close={on.close()}>
    <header>
      <h2>"Examples " <small>"to drag and shake"</small></h2>
      <button type="button" class="ghost icon" aria-label="Close" on.click={on.close()}>
        <Icon name={icons.x}/>
      </button>
    </header>
    <Tiles lessons={example_lessons} on.open={on.close()}/>
    <h2>"Challenges " <small>"to construct yourself"</small></h2>
    <Tiles lessons={challenge_lessons} on.open={on.close()}/>
    <p class="muted">"Opening one replaces your sheet, and Undo brings that back."</p>
  </dialog.Dialog>
}

view Tiles(lessons: [Lesson], on.open) {
  <div class="tiles">
    for i, lesson in lessons key i {
      <button
        type="button"
        class="plain tile"
        on.click={
          work.open(lesson)
          on.open()
        }
      >
        <Thumbnail lesson={lesson}/>
        <span>{lesson.title()}</span>
      </button>
    }
  </div>
}

view Thumbnail(lesson: Lesson) {
  construction = lesson.sheet().construction
  shapes = Figure.of(construction).shapes
  placement = screen.fit(shapes, Point(150.0, 88.0), 24.0)

  <svg viewBox="-90 -52 180 104" aria-hidden="true">
    for id, step in reverse construction.steps key id {
      if step.is_hidden { continue }
      match screen.project_shape(shapes[id], placement) {
        :point(at) => <circle
          class="dot"
          class.movable={step.recipe.is_movable()}
          cx={at.x}
          cy={at.y}
          r="2.2"
        />
        :curve(:line(line)) => <Segment class="side" line={line}/>
        :curve(:circle(circle)) => <circle
          cx={circle.center.x}
          cy={circle.center.y}
          r={circle.radius}
        />
        :undefined(_) => {}
      }
    }
  </svg>
}
