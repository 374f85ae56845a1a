// Chooses a smoothness by leave-one-out cross-validation. A survey arrives here as its sections,
// which are fitted separately, with one smoothness for all of them.

import ./spline
import ./survey { Survey }

// Each smoothness that's tried is a rung of one fixed ladder. A search that closed in on the exact
// minimum would stop somewhere else whenever rounding changed, and that would look like bending.
const rungs_per_doubling = 8

// The first pass tries every fourfold smoothness, which reaches about 1.4 times as far.
const coarse_stride = 16

// Prediction errors are a tie if they differ by less than this share of an average point's.
const tie = 0.002

type Trial { rung: Int, error: F64 }

fn smoothness_at(rung: Int) -> F64 { (F64(rung) / rungs_per_doubling).exp2() }

fn rung_below(smoothness: F64) -> Int {
  (smoothness.log2() * rungs_per_doubling).floor().to_int()
    else panic("a usable survey's numbers don't overflow")
}

fn try_rung(sections: [Survey], rung: Int) -> Trial {
  smoothness = smoothness_at(rung)
  var error = 0.0
  for section in sections { error += spline.prediction_error(section, smoothness) }
  Trial { rung, error }
}

// Returns a rung where the curve all but passes through every point, and one where it's all but
// straight. Nothing changes much beyond them.
fn useful_rungs(sections: [Survey]) -> (Int, Int) {
  var lightest = F64.infinity(), shortest = F64.infinity(), stiffest = 0.0
  for section in sections {
    distances = section.distances
    var total_weight = 0.0
    for i in 0..section.size() {
      total_weight += section.weight(i)
      lightest = min(lightest, section.weight(i))
      if i > 0 { shortest = min(shortest, distances[i] - distances[i - 1]) }
    }

    stiffest = max(stiffest, total_weight * (distances[distances.size - 1] - distances[0]).powi(3))
  }

  (rung_below(1e-4 * lightest * shortest.powi(3)), rung_below(10.0 * stiffest))
}

// Finds the bottom of a dip that the first pass saw.
fn refine(sections: [Survey], start: Trial) -> Trial {
  var best = start, stride = coarse_stride / 2
  while stride > 0 {
    for rung in [best.rung + stride, best.rung - stride] {
      trial = try_rung(sections, rung)
      if trial.error < best.error { best = trial }
    }

    stride /= 2
  }

  best
}

// Returns the rung that predicts best.
fn search(sections: [Survey]) -> Trial {
  require not sections.is_empty()

  // The stiffest come first, so they win an exact tie.
  (lowest, highest) = useful_rungs(sections)
  count = (highest - lowest).ceil_div(coarse_stride) + 1
  coarse = List.filled_by(count, i => try_rung(sections, highest - i * coarse_stride))

  // There can be several dips, such as one for the hills and one for a short sag.
  var bottoms = List<Trial>()
  for i, trial in coarse {
    is_dip = (i == 0 or trial.error < coarse[i - 1].error)
      and (i == coarse.size - 1 or trial.error <= coarse[i + 1].error)
    if is_dip { bottoms.push(refine(sections, trial)) }
  }

  bottoms.min_by(trial => trial.error) else panic("the least error is in a dip")
}

// Returns the stiffest smoothness that ties with the best. That moves steadily with the heights,
// whereas the best rung can jump at a rounding error.
pub fn choose(sections: [Survey]) -> F64 {
  var tied = search(sections), stride = coarse_stride
  most = tied.error * (1.0 + tie / F64(sections.sum(section => Int(section.size()))))
  (_, highest) = useful_rungs(sections)
  while tied.rung < highest {
    next = try_rung(sections, tied.rung + stride)
    if next.error <= most {
      tied = next
    } else if stride > 1 {
      stride /= 2
    } else {
      share = (most - tied.error) / (next.error - tied.error)
      return (1.0 - share) * smoothness_at(tied.rung) + share * smoothness_at(next.rung)
    }
  }

  smoothness_at(highest)
}
