// What the open example shows, or what the open challenge asks for.
import icons { Icon }
import ../lessons/lesson { Lesson }
import ../state/hand
import ../state/progress
import ../state/review
import ../state/work

pub view LessonNote(lesson: Lesson) {
  <section aria-label="Lesson">
    <header>
      <h2>{lesson.title()}</h2>
      if lesson.next() is some(next) {
        <button type="button" class="ghost small" on.click={work.open(next)}>
          "Next" <Icon name={icons.arrow_right}/>
        </button>
      }
    </header>
    <p>{lesson.introduction(work.sheet)}</p>
    if work.is_challenge_met and review.current?.stage is not some(:shaking) {
      <p class="met" role="status">
        <Icon name={icons.award}/>"Well done. Your answer survived the trials."
      </p>
    } else if lesson is :challenge(challenge) {
      <div class="row">
        <button type="button" class="primary" on.click={hand.choose(:answer(challenge.answer))}>
          "Check my answer"
        </button>
        <button type="button" class="ghost" on.click={progress.show_solution(challenge)}>
          "Show a solution"
        </button>
      </div>
    }
  </section>
}
