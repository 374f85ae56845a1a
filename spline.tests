import ./samples { Sample, elbow, hills, level, marked, surveyed }
import ./textbook

type Points = Int where 4 <= it <= 14

// The power of ten of a smoothness. These run from following every point to almost straight.
type Power = Int where 0 <= it <= 12

test "the curvatures are the textbook's" (seed: Int, size: Points, power: Power) {
  sample = surveyed(seed, size, hills)
  smoothness = F64(10).powi(power)
  wanted = textbook.fit(sample, smoothness).curvatures
  largest = wanted.map(curvature => curvature.abs()).max() else panic("there are points")
  for i, found in curvatures(sample.survey(), smoothness) {
    expect (found - wanted[i]).abs() <= 1e-8 * largest
  }
}

test "the prediction error is that of refitting" (seed: Int, size: Points, power: Power) {
  sample = surveyed(seed, size, hills)
  smoothness = F64(10).powi(power)
  wanted = textbook.prediction_error(sample, smoothness)
  found = prediction_error(sample.survey(), textbook.says(sample, [sample]), smoothness)
  expect (found - wanted).abs() <= 1e-9 * wanted
}

test "a spline through four points has the curvatures that were worked out by hand" {
  sample = Sample {
    distances: [0.0, 1.0, 2.0, 3.0],
    heights: [1.0, 0.0, 0.0, 1.0],
    errors: [1.0, 1.0, 1.0, 1.0],
  }

  // By symmetry, the one equation is (5/6 + 2 * smoothness) * curvature = 1.
  for i, found in curvatures(sample.survey(), 0.5) {
    expect (found - if i is 1 | 2 { 6.0 / 11.0 } else { 0.0 }).abs() <= 1e-15
  }
}

test "two points that almost coincide act as one of twice the weight" {
  var single = surveyed(1, 200, hills)
  var twins = copy single
  twins.distances.insert(101, single.distances[100] + 1e-11)
  twins.heights.insert(101, single.heights[100] + 0.002)
  twins.errors.insert(101, single.errors[100])
  single.heights[100] += 0.001
  single.errors[100] /= F64(2).sqrt()

  smoothness = each(1e6, 1e9, 1e12)
  found = curvatures(twins.survey(), smoothness)
  for i, wanted in curvatures(single.survey(), smoothness) {
    expect (found[if i <= 100 { i } else { i + 1 }] - wanted).abs() <= 1e-13
  }
}

test "heights between and beyond the points are the textbook's" (
  seed: Int,
  size: Points,
  power: Power,
) {
  sample = surveyed(seed, size, hills)
  smoothness = F64(10).powi(power)
  (found, wanted) = (fit(sample.survey(), smoothness), textbook.fit(sample, smoothness))
  for step in -5..45 {
    distance = F64(step) + 0.5
    expect (found.reading_at(distance, 0.0).height - wanted.height_at(distance)).abs() <= 1e-9
  }
}

test "a height that was measured is read as it is, however smooth the curve" {
  sample = surveyed(1, 10, hills)
  fitted = fit(sample.survey(), 1e12)
  for i, distance in sample.distances {
    expect fitted.reading_at(distance, 1.0)
      == Reading { height: sample.heights[i], error: sample.errors[i] }
  }
}

test "a point is the same mark within a tenth of both years' spacing, and no farther" {
  sample = marked(9, 3.0, level).noisy(1)
  (fitted, side, i) = (fit(sample.survey(), 1e15), each(-1.0, 1.0), each(0, 4, 8))
  (spacing, reach) = each((9.0, 0.3), (1.0, 0.1))
  (near, far) =
    (sample.distances[i] + side * reach * 0.99, sample.distances[i] + side * reach * 1.01)
  expect (fitted.reading_at(near, spacing).height - sample.heights[i]).abs() < 1e-4
  expect fitted.reading_at(far, spacing) == fitted.reading_at(far, 0.0)
}

test "an estimate's error covers its miss on a sharp bend, and is as stated far from it" {
  sample = marked(101, 3.0, elbow).missing(60.0).missing(147.0).missing(150.0)
  fitted = fit(sample.survey(), 1e5)
  expect (fitted.reading_at(60.0, 3.0).error - 0.003).abs() < 1e-9

  // An error is a standard deviation. This miss is ten times the one that was stated.
  reading = fitted.reading_at(147.0, 3.0)
  expect 0.025 < (reading.height - elbow(147.0)).abs() < 2.0 * reading.error
}
