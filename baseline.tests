import ./outcomes { run, yearly }
import ./samples { Sample, bent_line, elbow, hills, level, marked, sag, surveyed }
import ./textbook

type Points = Int where 4 <= it <= 14

// The power of ten of a smoothness. These run from following every point to almost straight.
type Power = Int where 0 <= it <= 12

fn baseline_of(sample: Sample, chosen: F64) -> Baseline {
  Baseline { before: sample.survey(), tamed: tame(sample.survey()), chosen }
}

// Reads a survey that's all one section, at a later point that has some spacing. With none, that
// point is no earlier mark.
fn Baseline.reading_at(self, distance: F64, spacing: F64) -> Reading {
  @fit(Range { start: 0, end: @before.size() }).read([distance, distance + spacing], 0)
}

test "heights between and beyond the points are the textbook's" (
  seed: Int,
  size: Points,
  power: Power,
) {
  sample = surveyed(seed, size, hills)
  smoothness = F64(10).powi(power)
  (found, wanted) = (baseline_of(sample, smoothness), textbook.fit(sample, smoothness))
  for step in -5..45 {
    distance = F64(step) + 0.5
    expect (found.reading_at(distance, 0.0).height - wanted.height_at(distance)).abs() <= 1e-9
  }
}

test "a height that was measured is read as it is, however smooth the curve" {
  sample = surveyed(1, 10, hills)
  fitted = baseline_of(sample, 1e12)
  for i, distance in sample.distances {
    expect fitted.reading_at(distance, 1.0)
      == Reading { height: sample.heights[i], error: sample.errors[i] }
  }
}

test "a point is the same mark within a tenth of both years' spacing, and no farther" {
  sample = marked(9, 3.0, level).noisy(1)
  (fitted, side, i) = (baseline_of(sample, 1e15), each(-1.0, 1.0), each(0, 4, 8))
  (spacing, reach) = each((9.0, 0.3), (1.0, 0.1))
  (near, far) =
    (sample.distances[i] + side * reach * 0.99, sample.distances[i] + side * reach * 1.01)
  expect (fitted.reading_at(near, spacing).height - sample.heights[i]).abs() < 1e-4
  expect fitted.reading_at(far, spacing) == fitted.reading_at(far, 0.0)
}

test "an estimate's error covers its miss on a sharp bend, and is as stated far from it" {
  sample = marked(101, 3.0, elbow).missing(60.0).missing(147.0).missing(150.0)
  fitted = baseline_of(sample, 1e5)
  expect (fitted.reading_at(60.0, 3.0).error - 0.003).abs() < 1e-9

  // An error is a standard deviation. This miss is ten times the one that was stated.
  reading = fitted.reading_at(147.0, 3.0)
  expect 0.025 < (reading.height - elbow(147.0)).abs() < 2.0 * reading.error
}

// These make the whole call, on later surveys that add marks.

test "a new sag that only added marks show is found" {
  after = marked(61, 1.5, distance => sag(distance, 40.5, 4.0, 0.048))
  outcome = run(marked(11, 9.0, level), after, yearly)
  expect outcome.change_at(40.5) > yearly.max_change
  expect outcome.outline().starts_with("unknown 0-9,")
  expect outcome.outline().ends_with("unknown 81-90")
}

test "a new sag is found, away from an old bend or on it, when the years share no distance" {
  center = each(61.5, 151.5)
  marks = marked(100, 3.0, level)
  after = Sample { ..marks, distances: marks.distances.map(x => x + 1.5) }.exactly(elbow).noisy(2)
  expect run(bent_line(1), after, yearly).flagged().is_empty()
  expect run(bent_line(1), after.moved(distance => sag(distance, center, 6.0, 0.108)), yearly)
    .is_flagged_only_around(center)
}

test "a new sag that only added marks show is found among old hills" {
  after = marked(201, 1.5, distance => hills(distance) + sag(distance, 67.5, 4.0, 0.048))
  expect run(marked(34, 9.0, hills).noisy(1), after.noisy(2), yearly).is_flagged_only_around(67.5)
}

test "new bending is found where all of the earlier survey is between two later marks" {
  before = Sample { ..marked(4, 1.0, level), distances: [38.0, 39.0, 40.0, 41.0] }
  outcome = run(before, marked(11, 9.0, distance => 0.001 * distance * distance), yearly)
  expect outcome.outline() == "unknown 0-38, flagged 38-41, unknown 41-90"
}
