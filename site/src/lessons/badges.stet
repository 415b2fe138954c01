// Which answers have earned a "Solved" badge, and which of those have since been seen to fail.
import json { Json }
import ../rules/fingerprint { fingerprint }
import ../rules/recipe { Id }
import ../rules/sheet { Sheet }
import ../rules/trials { Report }
import ./challenges { Challenge }
import ./document { Document }
import ./lesson { Lesson }

// An answer is known by how it's built, so it's the same one on any sheet and in any position.
pub data Answer { challenge: Challenge, fingerprint: Text }

fn Answer.of(challenge: Challenge, sheet: Sheet, id: Id) -> Answer {
  givens = challenge.given_points_on(sheet.construction)
  Answer { challenge, fingerprint: fingerprint(sheet.construction, id, givens) }
}

// One failed goal is enough, even if the others have been withdrawn or the lesson has ended.
fn Answer.fails_on(self, sheet: Sheet, reports: [Report]) -> Bool {
  any index, made in sheet.assertions {
    reports[index].verdict() == :failed and made.conjecture.objects.any(id => {
      @challenge.asks(made.conjecture, sheet.construction, id)
        and Answer.of(@challenge, sheet, id) == self
    })
  }
}

// A failed answer is kept, so that a tab which hasn't seen it fail can't earn with it again.
pub type Badges { earned: Set<Answer> = Set(), failed: Set<Answer> = Set() }
pub Badges is Json

pub fn Badges.new() -> Badges { Badges {} }

fn Badges.rests_on(self, answer: Answer) -> Bool { @earned.has(answer) and not @failed.has(answer) }

pub fn Badges.has(self, challenge: Challenge) -> Bool {
  claim result
    == any answer in @earned { answer.challenge == challenge and not @failed.has(answer) }

  @earned.any(answer => answer.challenge == challenge and @rests_on(answer))
}

// Takes in what the trials of a sheet have shown.
pub fn Badges.note(edit self, document: Document, reports: [Report]) {
  require reports.size == document.sheet.assertions.size

  // Someone else's work neither earns nor loses anything.
  claim if document.is_borrowed { identical(self, old self) }

  // An answer earns only by meeting the challenge that its sheet is for, and then it always does.
  claim every answer in @earned {
    (old @earned).has(answer)
      or (document.lesson == Lesson.challenge(answer.challenge)
        and any id in 0..document.sheet.construction.steps.size {
          answer.challenge.is_met_by(id, document.sheet, reports)
            and answer == Answer.of(answer.challenge, document.sheet, id)
        })
  }

  claim if not document.is_borrowed and document.lesson is some(:challenge(begun)) {
    every id in 0..document.sheet.construction.steps.size {
      if begun.is_met_by(id, document.sheet, reports) {
        @earned.has(Answer.of(begun, document.sheet, id))
      }
    }
  }

  // It stops counting when it's seen to fail, for no other reason, and for good.
  claim every answer in old @earned {
    @rests_on(answer)
      == ((old self).rests_on(answer)
        and (document.is_borrowed or not answer.fails_on(document.sheet, reports)))
  }

  claim every answer in @failed { (old @failed).has(answer) or (old @earned).has(answer) }
  claim every answer in old @failed { @failed.has(answer) }

  if document.is_borrowed { return }
  sheet = document.sheet
  @note_failures(sheet, reports)
  some(:challenge(challenge)) = document.lesson else return
  for id in 0..sheet.construction.steps.size {
    if challenge.is_met_by(id, sheet, reports) { @earned.add(Answer.of(challenge, sheet, id)) }
  }
}

fn Badges.note_failures(edit self, sheet: Sheet, reports: [Report]) {
  claim identical(@earned, old @earned)
  claim every answer: Answer {
    @failed.has(answer)
      == ((old @failed).has(answer) or (@earned.has(answer) and answer.fails_on(sheet, reports)))
  }

  for answer in @earned {
    if answer.fails_on(sheet, reports) { @failed.add(answer) }
  }
}

// Whether all that meets the challenge on this sheet has been seen to fail at another time.
pub fn Badges.has_seen_all_fail(
  self,
  challenge: Challenge,
  sheet: Sheet,
  reports: [Report],
) -> Bool {
  every id in 0..sheet.construction.steps.size {
    not challenge.is_met_by(id, sheet, reports) or @failed.has(Answer.of(challenge, sheet, id))
  }
}
