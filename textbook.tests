// A slow model of the smoothing spline, which shares nothing with the library. It solves Reinsch's
// equations (Green and Silverman, 1994, section 3.5) as a dense matrix, and really does fit the
// curve again for each point that it leaves out.

import ./samples { Sample }

pub data Spline { distances: List<F64>, heights: List<F64>, curvatures: List<F64> }

// Solves positive definite equations. Each row ends with its right-hand side.
fn solve(take rows: List<List<F64>>) -> List<F64> {
  size = rows.size
  for pivot in 0..size {
    for row in 0..size {
      if row == pivot { continue }
      factor = rows[row][pivot] / rows[pivot][pivot]
      for column in pivot..=size { rows[row][column] -= factor * rows[pivot][column] }
    }
  }

  List.filled_by(size, i => rows[i][size] / rows[i][i])
}

// The book's Q: how much height i adds to the change of slope at inner point j.
fn q(x: [F64], i: Int, j: Int) -> F64 {
  (left, right) = (1.0 / (x[j] - x[j - 1]), 1.0 / (x[j + 1] - x[j]))
  if i == j { -left - right } else if i == j - 1 { left } else if i == j + 1 { right } else { 0.0 }
}

// The book's R, for inner points j and k.
fn r(x: [F64], j: Int, k: Int) -> F64 {
  if j == k { return (x[j + 1] - x[j - 1]) / 3.0 }
  if (j - k).abs() == 1 { (x[j] - x[k]).abs() / 6.0 } else { 0.0 }
}

pub fn fit(sample: Sample, smoothness: F64) -> Spline {
  x = sample.distances
  slack = sample.errors.map(error => smoothness * error * error)
  var rows = List<List<F64>>()
  for j in 1..x.size - 1 {
    var row = List.filled(x.size - 1, 0.0)
    for k in 1..x.size - 1 { row[k - 1] = r(x, j, k) }
    for i in j - 1..=j + 1 {
      for k in 1..x.size - 1 { row[k - 1] += q(x, i, j) * slack[i] * q(x, i, k) }
      row[x.size - 2] += q(x, i, j) * sample.heights[i]
    }

    rows.push(row)
  }

  var curvatures = solve(rows), heights = copy sample.heights
  curvatures.insert(0, 0.0)
  curvatures.push(0.0)
  for j in 1..x.size - 1 {
    for i in j - 1..=j + 1 { heights[i] -= slack[i] * q(x, i, j) * curvatures[j] }
  }

  Spline { distances: x, heights, curvatures }
}

// Beyond its ends, the spline is a straight line.
pub fn Spline.height_at(self, at: F64) -> F64 {
  i = (@distances.count(distance => distance <= at) - 1).clamp(0, @distances.size - 2)
  span = @distances[i + 1] - @distances[i]
  (a, b) = (at - @distances[i], @distances[i + 1] - at)
  (left, right) = (@curvatures[i], @curvatures[i + 1])
  chord = (b * @heights[i] + a * @heights[i + 1]) / span
  if a < 0.0 { return chord - a * span * right / 6.0 }
  if b < 0.0 { return chord - b * span * left / 6.0 }
  chord - a * b * ((1.0 + a / span) * right + (1.0 + b / span) * left) / 6.0
}

// The curvature is a straight line from one point to the next.
pub fn Spline.curvature_at(self, at: F64) -> F64 {
  i = @distances.count(distance => distance <= at) - 1
  (a, b) = (at - @distances[i], @distances[i + 1] - at)
  (b * @curvatures[i] + a * @curvatures[i + 1]) / (a + b)
}

// How far point i is above the spline of all the others.
pub fn miss(sample: Sample, smoothness: F64, i: Size) -> F64 {
  others = sample.only(distance => distance != sample.distances[i])
  sample.heights[i] - fit(others, smoothness).height_at(sample.distances[i])
}

// This isn't in the book. It's NOTES.md's rule for the say of each point of one of the samples.
pub fn says(sample: Sample, among: [Sample]) -> List<F64> {
  all = among.flat_map(it => it.errors)
  best_quarter = all.filter(error => 4 * all.count(other => other < error) <= all.size)
  ordinary = best_quarter.max() else panic("there are points")
  List.filled_by(sample.errors.size, i => {
    var counted = sample.errors[i]
    for j, error in sample.errors {
      counted = max(counted, min(error, ordinary) / F64(3).powi((i - j).abs()))
    }

    counted.powi(-2)
  })
}

pub fn prediction_error(sample: Sample, smoothness: F64) -> F64 {
  var total = 0.0
  for i, say in says(sample, [sample]) { total += say * miss(sample, smoothness, i).powi(2) }
  total
}
