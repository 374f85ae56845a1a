// Chooses a smoothness by leave-one-out cross-validation. A survey arrives here as its sections,
// which are fitted separately, with one smoothness for all of them.

import ./ballots { Ballot, weigh }
import ./spline
import ./survey { Survey }

// Each smoothness that's tried is a rung of one fixed ladder. A search that closed in on the exact
// minimum would stop somewhere else whenever rounding changed, and that would look like bending.
const rungs_per_doubling = 8

// The first pass tries about every sixfold smoothness, which reaches about 1.5 times as far.
const coarse_stride = 20

// Each later pass halves some of the intervals, so this many get down to single rungs.
const passes = 5

// How many times more sharply the error may curve between two trials than it's seen to at them.
// It's a guess, so a very narrow dip could still be missed. README.md has the trials.
const safety_factor = 4.0

// Prediction errors are a tie if they differ by less than this share of an average point's.
const tie = 0.002

// The largest double is just below this rung.
const top_rung = 1024 * rungs_per_doubling

// A search may go one stride past each end of its range.
type Rung = Int where -top_rung - coarse_stride <= it <= top_rung + coarse_stride

type Trial { rung: Rung, error: F64 }

fn Trial.slope_to(self, other: Trial) -> F64 { (other.error - @error) / F64(other.rung - @rung) }

fn smoothness_at(rung: Int) -> F64 { (F64(rung) / rungs_per_doubling).exp2() }

pub fn overflowed() -> never { panic("a usable survey's numbers don't overflow") }

fn rung_below(smoothness: F64) -> Rung {
  (smoothness.log2() * rungs_per_doubling).floor().to_int(-top_rung, top_rung) else overflowed()
}

fn try_rung(ballots: [Ballot], rung: Rung) -> Trial {
  smoothness = smoothness_at(rung)
  var error = 0.0
  for ballot in ballots {
    error += spline.prediction_error(ballot.section, ballot.says, smoothness)
  }

  Trial { rung, error }
}

// Returns a rung where the curve all but passes through every point, and one where it's all but
// straight. Nothing changes much beyond them.
fn useful_rungs(ballots: [Ballot]) -> (Rung, Rung) {
  claim -top_rung <= result.0 <= result.1 <= top_rung

  var lightest = F64.infinity(), shortest = F64.infinity(), stiffest = 0.0
  for ballot in ballots {
    section = ballot.section
    distances = section.distances
    var total_weight = 0.0
    for i in 0..section.size() {
      total_weight += section.weight(i)
      lightest = min(lightest, section.weight(i))
      if i > 0 { shortest = min(shortest, distances[i] - distances[i - 1]) }
    }

    stiffest = max(stiffest, total_weight * (distances[distances.size - 1] - distances[0]).powi(3))
  }

  (lowest, highest) = (rung_below(1e-7 * lightest * shortest.powi(3)), rung_below(10.0 * stiffest))
  if lowest > highest { overflowed() }
  (lowest, highest)
}

// How sharply the error curves at a trial, as the a of the parabola a * rung^2 + b * rung + c
// through it and its neighbors. The two trials at the ends show no curve.
fn sharpness(trials: [Trial], i: Size) -> F64 {
  if not 0 < i < trials.size - 1 { return 0.0 }
  (left, middle, right) = (trials[i - 1], trials[i], trials[i + 1])
  (left.slope_to(middle) - middle.slope_to(right)).abs() / F64(left.rung - right.rung).abs()
}

// Returns the least error that a rung between trial i and the next is likely to have. That's the
// bottom of a parabola through both, which curves several times as sharply as the error does there.
fn floor_after(trials: [Trial], i: Size) -> F64 {
  (left, right) = (trials[i], trials[i + 1])
  width = F64(left.rung - right.rung)
  depth = safety_factor * max(sharpness(trials, i), sharpness(trials, i + 1)) * width * width
  drop = (left.error - right.error).abs()
  shortfall = if drop < depth { (depth - drop).powi(2) / (4.0 * depth) } else { 0.0 }
  min(left.error, right.error) - shortfall
}

// The stiffest come first, so they win an exact tie.
fn best(trials: [Trial]) -> Trial {
  var found = trials[0]
  for trial in trials {
    if trial.error < found.error { found = trial }
  }

  found
}

// Adds a trial halfway along each interval that could hide a better one than the best so far. There
// can be several dips, such as one for the hills and one for a short sag, and the deepest can lie
// between two trials that are both on a slope.
fn refined(ballots: [Ballot], trials: [Trial]) -> List<Trial> {
  claim result.size >= trials.size

  least = best(trials).error
  var finer = List<Trial>()
  for i, trial in trials {
    finer.push(trial)
    if i + 1 < trials.size
        and trial.rung - trials[i + 1].rung > 1
        and floor_after(trials, i) < least {
      finer.push(try_rung(ballots, (trial.rung + trials[i + 1].rung).floor_div(2)))
    }
  }

  finer
}

// Returns the rung that predicts best.
fn search(ballots: [Ballot]) -> Trial {
  require not ballots.is_empty()

  (lowest, highest) = useful_rungs(ballots)
  count = (highest - lowest).ceil_div(coarse_stride) + 1
  var trials = List.filled_by(count, i => try_rung(ballots, highest - i * coarse_stride))
  for _ in 0..passes { trials = refined(ballots, trials) }
  best(trials)
}

// Returns the stiffest smoothness that ties with the best. That moves steadily with the heights,
// whereas the best rung can jump at a rounding error.
pub fn choose(sections: [Survey]) -> F64 {
  require not sections.is_empty()
  proved require every section in sections { section.is_complete() }

  claim never panics except [overflowed]

  ballots = weigh(sections)
  var tied = search(ballots), stride = coarse_stride
  most = tied.error * (1.0 + tie / sections.sum(section => F64(section.size())))
  (_, highest) = useful_rungs(ballots)
  while tied.rung < highest {
    decreases (stride, highest + coarse_stride - tied.rung)

    next = try_rung(ballots, tied.rung + stride)
    if next.error <= most {
      tied = next
    } else if stride > 1 {
      stride /= 2
    } else {
      share = (most - tied.error) / (next.error - tied.error)
      return (1.0 - share) * smoothness_at(tied.rung) + share * smoothness_at(next.rung)
    }
  }

  smoothness_at(highest)
}
