// A curve ends straight, so it understates the bending beside an end or a gap.

import math { pi }
import random
import ./bending { find_bending }
import ./outcomes { Outcome, run, yearly }
import ./samples { hills, level, level_line, marked, sag, surveyed }

// Compares two surveys of a line of 50 with marks 0.25 apart. The later has a gap from 18 to 32.
fn run_dense(movement: fn(F64) -> F64) -> Outcome {
  line = marked(201, 0.25, level)
  run(line.noisy(1), line.noisy(2).moved(movement).without(18.0, 32.0), yearly)
}

test "an even bend isn't acceptable beside an end or a gap" {
  outcome = run_dense(distance => 0.0015 * distance * distance)
  for (start, end) in [(0.0, 1.0), (17.0, 33.0), (49.0, 50.0)] {
    expect not outcome.verdicts_between(start, end).has(:acceptable)
  }
}

test "a tilt is unknown for only one span beside an end or a gap" {
  expect run_dense(distance => 0.002 * distance - 0.05).outline()
    == "unknown 0-0.25, acceptable 0.25-17.75, unknown 17.75-32.25, acceptable 32.25-49.75, unknown 49.75-50"
}

test "an even bend is acceptable nowhere, whatever the spacing and each year's ends and gaps" (
  seed: Int,
) {
  var rng = random.new(seed)
  spacing = 0.1 + 0.9 * rng.float()
  line = marked(1001, spacing, hills)
  years = List.filled_by(2, year => {
    gap = 25.0 + 35.0 * F64(year) + 5.0 * rng.float()
    line.between(5.0 * rng.float(), 100.0 - 5.0 * rng.float()).without(gap, gap + 11.0)
  })

  // This noise zigzags, so it stiffens the curve without putting bends of its own into it.
  (bend, noise) = ([-1.0, 1.0][rng.below(2)] * (0.003 + 0.005 * rng.float()), 0.005 * rng.float())
  after = years[1].moved(it => bend * it * it / 2.0 + noise * (pi * it / spacing).cos())
  expect not run(years[0], after, yearly).verdicts().has(:acceptable)
}

test "whatever the noise, an even bend is seldom acceptable beside an end" {
  var rng = random.new(1), missed = 0
  for _ in 0..500 {
    line = marked(201, 0.1 + 0.9 * rng.float(), level)
    years = List.filled_by(2, _ => line.freshly_noisy(edit rng))
    outcome = run(years[0], years[1].moved(distance => 0.0015 * distance * distance), yearly)
    known = outcome.verdicts().filter(verdict => verdict != :unknown)
    if known[0] == :acceptable or known[known.size - 1] == :acceptable { missed += 1 }
  }

  // Noise can put any change below the limit, and does so at an end in about one trial in 500.
  expect missed <= 4
}

test "a sag that's clear of the margins makes only its borderline shoulders unknown" {
  after = level_line(2).moved(distance => sag(distance, 60.0, 6.0, 0.108))
  outcome = run(level_line(1), after, yearly)
  expect outcome.stations.filter(at => outcome.change_at(at).is_nan()) == [0.0, 51.0, 72.0, 300.0]
}

test "a curve that's too stiff to show all of an even bend anywhere is all margin" {
  sample = surveyed(1, 20, level)
  x = sample.distances
  whole = Margin { start: x[1], end: x[18] }
  expect find_bending(sample.survey(), sample.survey(), 10.0, x).fit.margins == [whole, whole]
}
