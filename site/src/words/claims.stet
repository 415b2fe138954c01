// How claims, their measurements and their verdicts are worded.
import ../rules/conjecture { Conjecture, term_of }
import ../rules/construction { Construction }
import ../rules/figure { Figure }
import ../rules/trials { Report }
import ./objects { points, title }

// What each of a conjecture's terms is called.
fn titles(conjecture: Conjecture, construction: Construction) -> List<Text> {
  conjecture.terms().map(ids => match term_of(conjecture.kind) {
    :object => title(construction, ids[0])
    :length => points(construction, ids)
    :angle => "∠{points(construction, ids)}"
    :row => {
      names = ids.map(id => title(construction, id))
      "{names[0]}, {names[1]} and {names[2]}"
    }
  })
}

pub fn statement(conjecture: Conjecture, construction: Construction) -> Text {
  parts = titles(conjecture, construction)
  match conjecture.kind {
    :equal_lengths | :equal_angles => parts.join(" = ")
    :right_angle => "{parts[0]} is a right angle"
    :parallel => parts.join(" ∥ ")
    :perpendicular => parts.join(" ⊥ ")
    :collinear => "{parts[0]} are in a line"
    :lies_on => parts.join(" lies on ")
  }
}

// What's measured in one position. It's empty if nothing can be.
pub fn measurements(
  conjecture: Conjecture,
  construction: Construction,
  figure: Figure,
) -> List<Text> {
  parts = titles(conjecture, construction)
  must_differ = conjecture.judge(figure) != :held
  match conjecture.measure(figure) else return [] {
    :lengths(a, b) => {
      (first, second) = rounded(a, b, 2, must_differ)
      ["{parts[0]} = {first}", "{parts[1]} = {second}"]
    }
    :angles(a, b) => {
      (first, second) = rounded(a.to_degrees(), b.to_degrees(), 1, must_differ)
      ["{parts[0]} = {first}°", "{parts[1]} = {second}°"]
    }
    :angle(measured, wanted) => {
      ["{rounded(measured.to_degrees(), wanted.to_degrees(), 1, must_differ).0}°"]
    }
    :miss(distance, _) => ["off by {rounded(distance, 0.0, 2, must_differ).0}"]
  }
}

// Rounding mustn't hide a difference, or make one appear.
fn rounded(a: F64, b: F64, fewest_places: Int, must_differ: Bool) -> (Text, Text) {
  if not must_differ {
    return (b.to_fixed(fewest_places), b.to_fixed(fewest_places))
  }

  var places = fewest_places
  while places < 9 and a.to_fixed(places) == b.to_fixed(places) { places += 1 }
  (a.to_fixed(places), b.to_fixed(places))
}

pub fn headline(report: Report) -> Text {
  // A claim that passes is said to have survived, and only the trials where it held are counted.
  claim if report.verdict() == :survived { result == "Survived {report.count(:held)} trials" }

  // A trial that counts neither way isn't called a failure.
  claim if report.verdict() == :failed {
    result == "Failed {report.count(:broken)} of {report.trials.size} trials"
  }

  claim if report.verdict() == :undecided { result == "Undecided" }

  match report.verdict() {
    :failed => "Failed {report.count(:broken)} of {report.trials.size} trials"
    :survived => "Survived {report.count(:held)} trials"
    :undecided => "Undecided"
  }
}

pub fn caveat(report: Report) -> Text {
  // Nobody is left to think that surviving is a proof.
  claim if report.verdict() == :survived { result.starts_with("That's evidence, not a proof.") }

  unclear = report.count(:unclear).with_noun("trial", "trials")
  skipped = if report.count(:unclear) == 0 {
    ""
  } else {
    " In {unclear}, something was undefined or too close to call."
  }

  match (report.verdict(), report.trials[0].outcome) {
    (:survived, _) => "That's evidence, not a proof.{skipped}"
    (:undecided, _) => "Too few positions could be measured.{skipped}"
    (:failed, :held) => "It looks right as drawn, but it doesn't stay right.{skipped}"
    (:failed, :broken) => "It's off even as drawn.{skipped}"
    (:failed, :unclear) => "One failure is enough.{skipped}"
  }
}
