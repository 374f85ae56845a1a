import ./outcomes { hundreds, run, yearly }
import ./samples { Sample, marked, sag }

// A hill far above the datum, so that a height that's entered as 0 is wild.
fn hill(distance: F64) -> F64 { 400.0 + 10.0 * (distance / 100.0).sin() }

test "a wild later height doesn't drag the curve through the bottom of a sag unnoticed" {
  (line, limits) = (marked(301, 1.0, hill), each(yearly, hundreds))
  after = line.noisy(2).moved(distance => sag(distance, 160.0, 10.0, 0.5))
  expect run(line.noisy(1), after, limits).verdicts_between(152.0, 168.0) == [:flagged]

  outcome = run(line.noisy(1), after.lowered(210.0, 100.0), limits)
  expect not outcome.accepts(160.0)
  expect not outcome.accepts(210.0) and outcome.listed().has(210.0)
}
