import ../rules/conjecture { Conjecture }
import ../rules/construction { Move, Step }
import ../rules/fixtures { at }
import ../words/objects { describe }
import ./lesson { challenge_lessons, example_lessons }
import ./samples { link_with_line_arms, with_claims }
import ./script { Script }

fn with_failures_noted(chosen: Lesson) -> Document {
  var document = Document.start_from(chosen)
  document.sheet.note_failed_trials(0)
  document
}

test "every lesson reads back from its link" {
  for chosen in example_lessons + challenge_lessons {
    document = with_failures_noted(chosen)
    expect Document.from_fragment(document.to_fragment()) == document
  }
}

// This has every kind of step, and a counterexample. Students have saves and links like it.
const first_version = [
  `{"sheet":{"steps":[`,
  `{"recipe":{"free":{"x":0,"y":0}},"name":"A","is_hidden":false},`,
  `{"recipe":{"free":{"x":2.5,"y":0}},"name":"B","is_hidden":false},`,
  `{"recipe":{"circle":[0,0,1]},"name":"","is_hidden":true},`,
  `{"recipe":{"line":[0,1]},"name":"","is_hidden":false},`,
  `{"recipe":{"rider":[3,0.5]},"name":"C","is_hidden":false},`,
  `{"recipe":{"crossing":[2,3,"first"]},"name":"D","is_hidden":false},`,
  `{"recipe":{"crossing":[2,3,{"away_from":5}]},"name":"E","is_hidden":false}],`,
  `"assertions":[{"conjecture":{"kind":"lies_on","objects":[0,2]},"counterexample":[`,
  `{"id":0,"to":{"free":{"x":1,"y":1}}},{"id":1,"to":{"free":{"x":3,"y":0}}}]}]},`,
  `"lesson":{"example":"thales"}}`,
].join("")

test "a sheet that the first version of the page wrote is still read in full, as its holder's own" {
  expect json.encode(json.decode<Document>(first_version))
    == first_version.replace(`"thales"}`, `"thales"},"is_borrowed":false`)
}

test "a link that breaks a rule is refused" {
  text = json.encode(with_failures_noted(:example(:two_triangles)))
  (right, wrong) = each(
    (`"line":[0,1]`, `"line":[0,8]`),
    (`"line":[0,1]`, `"line":[0,2]`),
    (`"name":"B"`, `"name":"A"`),
    (`"objects":[0,4,1,4]`, `"objects":[0,4,1,99]`),
    (`"name":"B"`, `"name":""`),
    (`"id":8`, `"id":99`),
    (`"id":8`, `"id":9`),
  )
  expect Document.from_fragment(codec.base64_url(text.replace(right, wrong))) is none
}

test "a link is refused if its counterexample doesn't place just the claim's points" {
  move = `,{"id":1,"to":{"free":{"x":3,"y":0}}}`
  wrong: Text = each("", "{move}{move}", `,{"id":1,"to":{"rider":[99,0.5]}}`)
  expect Document.from_fragment(codec.base64_url(first_version)) is not none
  expect Document.from_fragment(codec.base64_url(first_version.replace(move, wrong))) is none
}

test "a link may have 500 steps, and no more" {
  var document = Document.start_from(none)
  for count in 1..=501 {
    _ = document.sheet.add(Step { recipe: at(0.0, 0.0), name: "P{count}" })
    if count >= 500 {
      expect (Document.from_fragment(document.to_fragment()) is none) == (count == 501)
    }
  }
}

test "a link may have 30 claims, and no more" {
  expect Document.from_fragment(with_claims(30).to_fragment()) == with_claims(30)
  expect Document.from_fragment(with_claims(31).to_fragment()) is none
}

test "a lesson goes on when its points are dragged or renamed" {
  chosen = each(example_lessons + challenge_lessons)
  var document = Document.start_from(chosen)
  document.sheet.move(Move { id: 0, to: at(7.0, 7.0) })
  document.sheet.rename(1, "mine")
  document.end_broken_lesson()
  expect document.lesson == chosen
}

test "a lesson ends when a given is deleted, even if another step takes its place" {
  var document = Document.start_from(Lesson.challenge(:perpendicular))
  _ = document.sheet.add(Step { recipe: :line(0, 2) })
  document.sheet.remove(3)
  document.end_broken_lesson()
  expect document.lesson is none
}

test "any free point can be attached but a challenge's givens" {
  chosen = each(example_lessons + challenge_lessons)
  var document = Document.start_from(chosen)
  own = document.sheet.add(Step { recipe: at(7.0, 7.0), name: "mine" })
  for id, step in document.sheet.construction.steps {
    expect document.is_attachable(id)
      == (id == own or (chosen is :example(_) and step.recipe is :free(_)))
  }
}

test "a lesson goes on when a student's own point is attached, and a borrowed one stays so" {
  chosen = each(example_lessons + challenge_lessons)
  var document = Document { ..Document.start_from(chosen), is_borrowed: true }
  own = document.sheet.add(Step { recipe: at(7.0, 7.0), name: "mine" })
  document.attach(own, :rider(document.sheet.add(Step { recipe: :line(1, 0) }), 2.0))
  document.end_broken_lesson()
  expect document.lesson == chosen and document.is_borrowed
}

test "an example ends when its own point is attached, even if a copy of it takes its place" {
  var script = Script { sheet: Lesson.example(:thales).sheet() }
  (center, end) = (1, script.free("X", 1.0, 1.0))
  circle = script.circle(center, end)
  far_end = script.crossing("Y", circle, script.line(end, center), branch: :second)
  corner = script.rider("Z", circle, 1.0)
  script.line(center, far_end)
  script.line(end, corner)
  last = script.line(corner, far_end)

  var document = Document { sheet: script.sheet, lesson: Lesson.example(:thales) }
  document.attach(0, :rider(last, 0.5))
  expect Lesson.example(:thales).is_intact_on(document.sheet) and document.lesson is none
}

test "any change to a lesson is a student's own work, but a drag or a shake isn't" {
  expect not Document.start_from(none).has_own_work() and with_claims(0).has_own_work()
  var document = with_failures_noted(each(example_lessons + challenge_lessons))
  document.sheet.move(Move { id: 0, to: at(7.0, 7.0) })
  expect not document.has_own_work()
  match each(0..4) {
    0 => document.sheet.rename(1, "mine")
    1 => document.sheet.set_hidden(1, true)
    2 => _ = document.sheet.add(Step { recipe: :line(0, 1) })
    else => _ = document.sheet.assert(Conjecture { kind: :equal_lengths, objects: [0, 1, 1, 0] })
  }

  expect document.has_own_work()
}

test "a link with a name of 20,000 letters is refused" {
  var document = with_claims(1)
  document.sheet.rename(0, "A".repeat(20000))
  expect Document.from_fragment(document.to_fragment()) is none
}

test "a link carries any name that can be typed" {
  var document = with_claims(1)
  document.sheet.rename(0, each("A", "Ω", "点").repeat(12))
  expect Document.from_fragment(document.to_fragment()) == document
}

test "a crossing that's nearer to a point still is after a deletion, and in a link" {
  var script = Script {}
  spare = script.free("S", 9.0, 9.0)
  (a, b) = (script.free("A", 0.0, 0.0), script.free("B", 1.0, 0.0))
  script.crossing("X", script.circle(a, b), script.line(a, b), branch: :toward(b))
  var document = Document { sheet: script.sheet, lesson: none }
  document.remove(spare)
  opened = Document.from_fragment(document.to_fragment()) else panic("the link was refused")
  expect describe(opened.sheet.construction, 4) == "Where circle (A, AB) meets line AB, nearer to B"
}

test "a link is borrowed just if it adds steps to a challenge and isn't one's own, whatever it says" {
  chosen = each(example_lessons + challenge_lessons)
  var document = Document { ..Document.start_from(chosen), is_borrowed: each(true, false) }
  document.sheet.rename(0, "mine")
  expect not document.received(false).is_borrowed
  _ = document.sheet.add(Step { recipe: :circle(0, 0, 1) })
  expect document.received(false).is_borrowed == (chosen is :challenge(_))
  expect not document.received(true).is_borrowed
}

test "Half an angle on lines is still the lesson, and is neither work nor borrowed" {
  var document = Document.from_fragment(link_with_line_arms) else panic("the link was refused")
  document.end_broken_lesson()
  expect document.to_fragment() == link_with_line_arms
  expect not document.has_own_work() and not document.received(false).is_borrowed
}

test "an example goes on when one of its crossings is given a side, which is work that's kept" {
  var document = with_failures_noted(:example(:three_sticks))
  expect document.sheet.choose_side(10, 4, 5, 0)
  document.end_broken_lesson()
  expect document.lesson == Lesson.example(:three_sticks) and document.has_own_work()
  expect Document.from_fragment(document.to_fragment()) == document

  // A link can't make a side of a later point, or of a curve.
  text = json.encode(document).replace(`"marker":0`, each(`"marker":10`, `"marker":6`))
  expect Document.from_fragment(codec.base64_url(text)) is none
}
