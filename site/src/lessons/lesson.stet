// An example or a challenge, which a sheet can start from.
import ../rules/recipe { Id }
import ../rules/sheet { Sheet }
import ../words/objects { points }
import ./challenges { Challenge, task_of }
import ./examples { Example, note }

pub type Lesson = example(Example) | challenge(Challenge)

pub const example_lessons: List<Lesson> = Example.all.map(example => Lesson.example(example))
pub const challenge_lessons: List<Lesson> = Challenge.all.map(task => Lesson.challenge(task))

pub fn Lesson.title(self) -> Text {
  match self {
    :example(example) => example.title
    :challenge(challenge) => challenge.title
  }
}

// The lesson's text, with the names that its points have on this sheet.
pub fn Lesson.introduction(self, sheet: Sheet) -> Text {
  require @is_intact_on(sheet)

  wording = match self {
    :example(example) => note(example)
    :challenge(challenge) => task_of(challenge)
  }

  given = @sheet().construction.steps
  var text = ""
  for piece in wording.split(']') {
    (words, letters) = piece.cut('[')
    var ids = List<Id>()
    for letter in (letters else "").chars {
      ids.push(
        given.find_where(step => step.name == "{letter}") else panic("no such point is given")
      )
    }

    text.add("{words}{points(sheet.construction, ids)}")
  }

  text
}

pub fn Lesson.sheet(self) -> Sheet {
  match self {
    :example(example) => example.build()
    :challenge(challenge) => challenge.givens()
  }
}

// The version of the lesson that this sheet started from.
pub fn Lesson.start_of(self, sheet: Sheet) -> Sheet {
  :challenge(challenge) = self else return @sheet()
  first_arm = sheet.construction.steps.get(challenge.given_curve())?.recipe
  challenge.givens(has_line_arms: first_arm is some(:line(_, _)))
}

pub fn Lesson.next(self) -> Lesson? {
  all = example_lessons + challenge_lessons
  all.get((try all.find(self)) + 1)
}

// Whether the sheet still begins with the lesson's steps, wherever their points have been dragged
// and whichever sides have been chosen.
pub fn Lesson.is_intact_on(self, sheet: Sheet) -> Bool {
  (given, steps) = (@start_of(sheet).construction.steps, sheet.construction.steps)
  given.size <= steps.size and every id, step in given {
    match (step.recipe, steps[id].recipe) {
      (:crossing(a, b, _), :crossing(one, other, :on(_))) => (a, b) == (one, other)
      (was, now) => was == now or was.can_move_to(now)
    }
  }
}
