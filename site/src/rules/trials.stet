// Tries a conjecture in many positions, and says what came of it.
import random
import ./conjecture { Conjecture, Outcome }
import ./construction { Construction }
import ./figure { Figure }
import ./position { Position, places_all, posed, position_behind, shaken }

pub const trial_count = 200

// A conjecture that could be measured in fewer trials than this hasn't survived anything.
pub const fewest_to_survive = 20

const gentlest_shake = 0.01
const wildest_shake = 2.5

// Anyone can see a gap this large without measuring.
const plain_gap = 0.3

pub data Trial { position: Position, outcome: Outcome }
pub type Report { pub readonly trials: List<Trial> }

// No number of trials proves anything, so there's no case for that.
pub type Verdict = failed | survived | undecided

// The first position is the figure as it's drawn, and the shakes grow wilder from there.
pub fn positions_to_try(
  construction: Construction,
  conjecture: Conjecture,
  seed: Int,
) -> List<Position> {
  claim result.size == 200
  claim identical(result[0], position_behind(construction, conjecture.objects))
  claim every position in result { places_all(position, construction, conjecture.objects) }

  drawn = position_behind(construction, conjecture.objects)
  var rng = random.new(seed), positions: List<Position> = [drawn]
  for number in 1..trial_count {
    share = F64(number) / F64(trial_count)
    strength = gentlest_shake + wildest_shake * share * share
    positions.push(shaken(construction, drawn, strength, edit rng))
  }

  positions
}

pub fn run(construction: Construction, conjecture: Conjecture, positions: [Position]) -> Report {
  // Every position is reported, with the outcome that the figure in that position really has.
  claim result.trials.size == positions.size
  claim every i, trial in result.trials {
    identical(trial.position, positions[i])
      and trial.outcome == conjecture.judge(Figure.of(posed(construction, trial.position)))
  }

  var trials = List<Trial>()
  for position in positions {
    outcome = conjecture.judge(Figure.of(posed(construction, position)))
    trials.push(Trial { position, outcome })
  }

  Report { trials }
}

pub fn Report.count(self, outcome: Outcome) -> Int {
  // The claims about the page's words rest on this one.
  claim result == @trials.filter(trial => trial.outcome == outcome).size

  @trials.count(trial => trial.outcome == outcome)
}

pub fn Report.verdict(self) -> Verdict {
  // One failure is enough, however many trials held.
  claim (result == :failed) == any trial in @trials { trial.outcome == :broken }
  claim if result != :failed {
    (result == :survived) == (@trials.count(trial => trial.outcome == :held) >= 20)
  }

  if @count(:broken) > 0 { return :failed }
  if @count(:held) >= fewest_to_survive { :survived } else { :undecided }
}

// The numbers of the trials that failed.
pub fn Report.failures(self) -> List<Size> {
  claim every number, trial in @trials { result.has(number) == (trial.outcome == :broken) }
  claim every number in result { number < @trials.size }

  var numbers = List<Size>()
  for number, trial in @trials {
    if trial.outcome == :broken { numbers.push(number) }
  }

  numbers
}

// The failure to show first: the gentlest shake that fails plainly with its points well apart, or
// else the gentlest that fails plainly, or else the one that's most off.
pub fn Report.clearest_failure(
  self,
  construction: Construction,
  conjecture: Conjecture,
  is_well_apart: fn(Size) -> Bool,
) -> Size? {
  claim (result is not none) == (@verdict() == :failed)
  claim if result is some(number) { @trials[number].outcome == :broken }

  var clearest: Size? = none, widest = 0.0
  for number in @failures() {
    reading = conjecture.measure(Figure.of(posed(construction, @trials[number].position)))
    gap = min(reading?.gap() else 0.0, plain_gap)
    if gap == plain_gap and is_well_apart(number) { return number }
    if clearest is none or gap > widest { (clearest, widest) = (number, gap) }
  }

  clearest
}
