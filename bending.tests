import ./samples { Sample, hills, level, surveyed }
import ./textbook

test "the change is the textbook spline's, for the rises and both years' errors" (seed: i32) {
  before = surveyed(seed, 20, hills)
  moved = Sample { ..surveyed(Int(seed) + 1, 20, level), distances: before.distances }.moved(hills)
  after = Sample { ..moved, heights: List.filled_by(20, i => before.heights[i] + moved.heights[i]) }
  errors = List.filled_by(20, i => (before.errors[i].powi(2) + after.errors[i].powi(2)).sqrt())
  x = before.distances
  found = find_bending(before.survey(), after.missing(x[9]).survey(), 10.0, x).fit
  chosen = found.smoothness else panic("the surveys overlap")

  // At the mark that was missed, it's on the straight line between its neighbors.
  var wanted = textbook.fit(Sample { ..moved, errors }.missing(x[9]), chosen).curvatures
  wanted.insert(9, (wanted[8] * (x[10] - x[9]) + wanted[9] * (x[9] - x[8])) / (x[10] - x[8]))
  for i in 1..19 { expect (found.changes[i] - wanted[i]).abs() <= 1e-12 }
}

test "each section is fitted as if it were alone" {
  (near, far) = (surveyed(1, 20, hills), surveyed(2, 30, hills))
  both = Sample {
    distances: near.distances + far.distances.map(distance => distance + 1000.0),
    heights: near.heights + far.heights.map(height => height + 50.0),
    errors: near.errors + far.errors,
  }

  found = find_bending(both.exactly(level).survey(), both.survey(), 3.0, both.distances).fit

  // Two years' errors give each point half the weight of one.
  chosen = 2.0 * (found.smoothness else panic("the surveys overlap"))
  wanted = spline.curvatures(near.survey(), chosen) + spline.curvatures(far.survey(), chosen)
  for i, change in found.changes {
    expect if i is 0 | 19 | 20 | 49 { change.is_nan() } else { (change - wanted[i]).abs() <= 1e-13 }
  }
}
