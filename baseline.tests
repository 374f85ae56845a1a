import ./samples { Sample, elbow, hills, level, marked, surveyed }
import ./textbook

type Points = Int where 4 <= it <= 14

// The power of ten of a smoothness. These run from following every point to almost straight.
type Power = Int where 0 <= it <= 12

fn baseline_of(sample: Sample, chosen: F64) -> Baseline {
  Baseline { before: sample.survey(), tamed: tame(sample.survey()), chosen }
}

// Reads a survey that's all one section, at a later point that has some spacing. With none, that
// point is no earlier mark.
fn Baseline.reading_at(self, distance: F64, spacing: F64) -> Reading {
  @fit(Range { start: 0, end: @before.size() }).read([distance, distance + spacing], 0)
}

test "heights between and beyond the points are the textbook's" (
  seed: Int,
  size: Points,
  power: Power,
) {
  sample = surveyed(seed, size, hills)
  smoothness = F64(10).powi(power)
  (found, wanted) = (baseline_of(sample, smoothness), textbook.fit(sample, smoothness))
  for step in -5..45 {
    distance = F64(step) + 0.5
    expect (found.reading_at(distance, 0.0).height - wanted.height_at(distance)).abs() <= 1e-9
  }
}

test "a height that was measured is read as it is, however smooth the curve" {
  sample = surveyed(1, 10, hills)
  fitted = baseline_of(sample, 1e12)
  for i, distance in sample.distances {
    expect fitted.reading_at(distance, 1.0)
      == Reading { height: sample.heights[i], error: sample.errors[i] }
  }
}

test "a point is the same mark within a tenth of both years' spacing, and no farther" {
  sample = marked(9, 3.0, level).noisy(1)
  (fitted, side, i) = (baseline_of(sample, 1e15), each(-1.0, 1.0), each(0, 4, 8))
  (spacing, reach) = each((9.0, 0.3), (1.0, 0.1))
  (near, far) =
    (sample.distances[i] + side * reach * 0.99, sample.distances[i] + side * reach * 1.01)
  expect (fitted.reading_at(near, spacing).height - sample.heights[i]).abs() < 1e-4
  expect fitted.reading_at(far, spacing) == fitted.reading_at(far, 0.0)
}

test "an estimate's error covers its miss on a sharp bend, and is as stated far from it" {
  sample = marked(101, 3.0, elbow).missing(60.0).missing(147.0).missing(150.0)
  fitted = baseline_of(sample, 1e5)
  expect (fitted.reading_at(60.0, 3.0).error - 0.003).abs() < 1e-9

  // An error is a standard deviation. This miss is ten times the one that was stated.
  reading = fitted.reading_at(147.0, 3.0)
  expect 0.025 < (reading.height - elbow(147.0)).abs() < 2.0 * reading.error
}
