// Answering the challenges, and which of them have been solved in this browser.
import storage
import ../lessons/challenges { Challenge }
import ../lessons/document { Document }
import ../lessons/solutions { Solution }
import ./review
import ./work
import ../rules/recipe { Id }

live store = storage.slot("solved", List<Challenge>())
pub live solved = @store.value

task note_solved {
  run while work.is_challenge_met
  restart on work.lesson

  some(:challenge(challenge)) = work.lesson else return
  @store.change(it => if not it.has(challenge) { it.push(challenge) })
}

// Claims what the challenge asks of this object, and shakes a claim that fails if there is one.
pub fn submit_answer(id: Id) {
  some(:challenge(challenge)) = work.lesson else return
  var sheet = work.sheet
  goals = challenge.submit(edit sheet, id)
  work.commit(sheet)
  review.shake(goals.first_where(index => work.reports[index].verdict() == :failed) else goals[0])
}

pub fn show_solution(challenge: Challenge) {
  work.open_document(Document { sheet: Solution.of(challenge).sheet, lesson: work.lesson })
}
