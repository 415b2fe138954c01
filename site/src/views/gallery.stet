// The examples, challenges and student's own sheets to choose from, each with a small picture.
import icons { Icon }
import widgets/dialog
import ../lessons/document { Document }
import ../lessons/lesson { Lesson, challenge_lessons, example_lessons }
import ../state/progress
import ../state/shelf
import ../state/work
import ./thumbnail { Miniature, Thumbnail }

pub view Gallery(on.close) {
  <dialog.Dialog class="gallery" aria-label="Gallery" on.close={on.close()}>
    <header>
      <h2>"Examples " <small>"to drag and shake"</small></h2>
      <button type="button" class="ghost icon" aria-label="Close" on.click={on.close()}>
        <Icon name={icons.x}/>
      </button>
    </header>
    <Tiles lessons={example_lessons} on.open={on.close()}/>
    <h2>"Challenges " <small>"to construct yourself"</small></h2>
    <Tiles lessons={challenge_lessons} on.open={on.close()}/>
    <h2>"Your sheets " <small>"are kept here as you work on them"</small></h2>
    <KeptSheets on.open={on.close()}/>
  </dialog.Dialog>
}

view Tiles(lessons: [Lesson], on.open) {
  <div class="tiles">
    for i, lesson in lessons key i {
      <button
        type="button"
        class="plain tile"
        on.click={
          work.open(lesson)
          on.open()
        }
      >
        <Thumbnail lesson={lesson}/>
        <span>{lesson.title()}</span>
        if lesson is :challenge(challenge) and progress.is_solved(challenge) {
          <span class="badge success">"Solved"</span>
        }
      </button>
    }
  </div>
}

view KeptSheets(on.open) {
  <div class="tiles" tabindex="-1">
    for i, kept in shelf.documents key i { <KeptSheet kept={kept} on.open={on.open()}/> }
  </div>
}

view KeptSheet(kept: Document, on.open) {
  live title: Text = kept.lesson?.title() else "Sheet"
  live size = kept.sheet.construction.steps.size.with_noun("step", "steps")

  <div class="sheet-tile">
    <button
      type="button"
      class="plain kept"
      on.click={
        work.open_document(kept)
        on.open()
      }
    >
      <Miniature construction={kept.sheet.construction}/>
      <span>{@title}</span>
      <small class="muted">{@size}</small>
      if kept.is_borrowed { <span class="badge warning">"Borrowed"</span> }
    </button>
    <button
      type="button"
      class="ghost small"
      aria-label="Remove {@title}, {@size}"
      on.click={ask_to_remove(kept, "{@title}, {@size}")}
    >
      <Icon name={icons.trash_2}/>"Remove"
    </button>
  </div>
}

action ask_to_remove(kept: Document, label: Text) {
  skip if running

  if await dialog.confirm(
    "Remove this sheet?",
    detail: "{label}. This can't be undone.",
    accept: "Remove",
    is_destructive: true,
  ) {
    work.discard(kept)
  }
}
