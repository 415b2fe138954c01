// What the open example shows, or what the open challenge asks for.
import icons { Icon }
import ../lessons/lesson { Lesson }
import ../state/hand
import ../state/progress
import ../state/review
import ../state/work

pub view LessonNote(lesson: Lesson) {
  <section aria-label="Lesson">
    <header>
      <h2>{lesson.title()}</h2>
      if lesson.next() is some(next) {
        <button type="button" class="ghost small" on.click={work.open(next)}>
          "Next" <Icon name={icons.arrow_right}/>
        </button>
      }
    </header>
    <p>{lesson.introduction(work.sheet)}</p>
    if progress.remark is some(remark) {
      <p class="remark" class.met={remark == :well_done} role="status">
        if remark == :well_done { <Icon name={icons.award}/> }
        {remark.text}
      </p>
    }
    if lesson is :challenge(challenge) and progress.remark is not some(:well_done | :borrowed) {
      <div class="row">
        <button type="button" class="primary" on.click={hand.choose(:answer(challenge.answer))}>
          "Check my answer"
        </button>
        <button type="button" class="ghost" on.click={progress.show_solution(challenge)}>
          "Show a solution"
        </button>
      </div>
    }
  </section>
}
