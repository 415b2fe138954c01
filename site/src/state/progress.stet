// Answering the challenges, and which of them have been solved in this browser.
import storage
import ../lessons/badges { Badges }
import ../lessons/challenges { Challenge }
import ../lessons/document { Document }
import ../lessons/solutions { Solution }
import ../rules/recipe { Id }
import ../rules/trials { Report }
import ./hand
import ./review
import ./work

live badges = storage.slot("badges", Badges())

// These were solved before the page kept answers, so nothing can take them away.
live early_badges = storage.slot("solved", List<Challenge>())

pub fn is_solved(challenge: Challenge) -> Bool {
  @badges.value.has(challenge) or @early_badges.value.has(challenge)
}

pub fn note(document: Document, reports: [Report]) {
  @badges.change(it => it.note(document, reports))
}

// What the page says of an answer.
pub table Remark | text: Str {
  well_done      | "Well done. Your answer survived the trials."
  borrowed       | "This answer survived the trials. Build your own to solve the challenge."
  seen_to_fail   | "This answer survived these trials, but it has been seen to fail."
  unmeasured     | "Your answer can't be measured in this position."
}

pub live remark: Remark? = if work.lesson is some(:challenge(challenge)) {
  remark_on(challenge)
} else {
  none
}

fn remark_on(challenge: Challenge) -> Remark? {
  if review.current?.stage is some(:shaking)
      or not challenge.has_survivor(work.sheet, work.reports) {
    return none
  }

  // The draft has the figure as it's drawn, even in the middle of a drag.
  if not challenge.is_met(hand.draft.sheet, work.reports) { return :unmeasured }
  if work.document.is_borrowed { return :borrowed }
  if @badges.value.has_seen_all_fail(challenge, hand.draft.sheet, work.reports) {
    :seen_to_fail
  } else {
    :well_done
  }
}

// Claims what the challenge asks of this object, and shakes a claim that fails if there is one.
pub fn submit_answer(id: Id) {
  some(:challenge(challenge)) = work.lesson else return
  var sheet = work.sheet
  goals = challenge.submit(edit sheet, id)
  work.commit(sheet)
  review.shake(goals.first_where(index => work.reports[index].verdict() == :failed) else goals[0])
}

pub fn show_solution(challenge: Challenge) {
  work.open_document(Document {
    sheet: Solution.of(challenge).sheet,
    lesson: work.lesson,
    is_borrowed: true,
  })
}
