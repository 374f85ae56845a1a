import ./samples { Sample, hills, surveyed }
import ./textbook

type Points = Int where 4 <= it <= 14

// The power of ten of a smoothness. These run from following every point to almost straight.
type Power = Int where 0 <= it <= 12

test "the curvatures are the textbook's" (seed: Int, size: Points, power: Power) {
  sample = surveyed(seed, size, hills)
  smoothness = F64(10).powi(power)
  wanted = textbook.fit(sample, smoothness).curvatures
  largest = wanted.map(curvature => curvature.abs()).max() else panic("there are points")
  for i, found in curvatures(sample.survey(), smoothness) {
    expect (found - wanted[i]).abs() <= 1e-8 * largest
  }
}

test "the prediction error is that of refitting" (seed: Int, size: Points, power: Power) {
  sample = surveyed(seed, size, hills)
  smoothness = F64(10).powi(power)
  wanted = textbook.prediction_error(sample, smoothness)
  found = prediction_error(sample.survey(), textbook.says(sample, [sample]), smoothness)
  expect (found - wanted).abs() <= 1e-9 * wanted
}

test "a spline through four points has the curvatures that were worked out by hand" {
  sample = Sample {
    distances: [0.0, 1.0, 2.0, 3.0],
    heights: [1.0, 0.0, 0.0, 1.0],
    errors: [1.0, 1.0, 1.0, 1.0],
  }

  // By symmetry, the one equation is (5/6 + 2 * smoothness) * curvature = 1.
  for i, found in curvatures(sample.survey(), 0.5) {
    expect (found - if i is 1 | 2 { 6.0 / 11.0 } else { 0.0 }).abs() <= 1e-15
  }
}

test "two points that almost coincide act as one of twice the weight" {
  var single = surveyed(1, 200, hills)
  var twins = copy single
  twins.distances.insert(101, single.distances[100] + 1e-11)
  twins.heights.insert(101, single.heights[100] + 0.002)
  twins.errors.insert(101, single.errors[100])
  single.heights[100] += 0.001
  single.errors[100] /= F64(2).sqrt()

  smoothness = each(1e6, 1e9, 1e12)
  found = curvatures(twins.survey(), smoothness)
  for i, wanted in curvatures(single.survey(), smoothness) {
    expect (found[if i <= 100 { i } else { i + 1 }] - wanted).abs() <= 1e-13
  }
}
