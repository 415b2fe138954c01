// The examples and challenges to choose from, each with a small picture.
import icons { Icon }
import widgets/dialog
import ../lessons/lesson { Lesson, challenge_lessons, example_lessons }
import ../state/progress
import ../state/work
import ./thumbnail { Thumbnail }

pub view Gallery(on.close) {
  <dialog.Dialog class="gallery" aria-label="Gallery" on.close={on.close()}>
    <header>
      <h2>"Examples " <small>"to drag and shake"</small></h2>
      <button type="button" class="ghost icon" aria-label="Close" on.click={on.close()}>
        <Icon name={icons.x}/>
      </button>
    </header>
    <Tiles lessons={example_lessons} on.open={on.close()}/>
    <h2>"Challenges " <small>"to construct yourself"</small></h2>
    <Tiles lessons={challenge_lessons} on.open={on.close()}/>
    <p class="muted">"Opening one replaces your sheet, and Undo brings that back."</p>
  </dialog.Dialog>
}

view Tiles(lessons: [Lesson], on.open) {
  <div class="tiles">
    for i, lesson in lessons key i {
      <button
        type="button"
        class="plain tile"
        on.click={
          work.open(lesson)
          on.open()
        }
      >
        <Thumbnail lesson={lesson}/>
        <span>{lesson.title()}</span>
        if lesson is :challenge(challenge) and progress.solved.has(challenge) {
          <span class="badge success">"Solved"</span>
        }
      </button>
    }
  </div>
}
