// The weighted cubic smoothing spline of a survey, which is the curve f with the least
//
//     sum of ((height - f(distance)) / error)^2  +  smoothness * integral of f''^2.
//
// The unknowns are the curve's height and slope at each point. Each pair is tied only to its two
// neighbors, so the equations are banded: they're tridiagonal in 2 by 2 blocks. They're solved by
// block elimination from both ends, which leaves each point with two equations of its own.
//
// The usual Cholesky solution for the curvatures loses all of its digits on a long stiff curve, or
// where two points almost coincide. This one keeps each block factored, as a Trend, so that weights
// are only ever added, multiplied and divided, and never subtracted.

import ./survey { Survey, min_points }

// What's left of some points' equations once they've been eliminated, as seen from one point. If
// the curve passes that point at an offset y above its measured height, with a slope s, they cost
//
//     weight * (y + s * run - rise)^2  +  slope_weight * (s - slope)^2.
//
// So it's a weighted straight line through (run, rise). Those are relative to the point, so that a
// high altitude or a long distance costs no precision.
type Trend {
  weight: F64 = 0.0,
  run: F64 = 0.0,
  rise: F64 = 0.0,
  slope_weight: F64 = 0.0,
  slope: F64 = 0.0,
}

// Zero stays zero through any product, except with a number that has overflowed.
pub spec fn is_zero_or_nan(number: F64) -> Bool { number == 0.0 or number.is_nan() }

spec fn Trend.is_level(self) -> Bool { is_zero_or_nan(@rise) and is_zero_or_nan(@slope) }

// Returns the line's height above the point that it's seen from.
fn Trend.offset(self) -> F64 { @rise - @slope * @run }

// Adds two sets of equations that are seen from the same point. One of them may be empty.
fn Trend.plus(self, other: Trend) -> Trend {
  claim if @is_level() and other.is_level() { result.is_level() }

  weight = @weight + other.weight
  (share, other_share) = (@weight / weight, other.weight / weight)

  // The line from one center to the other is evidence of the slope too.
  (run, rise) = (other.run - @run, other.rise - @rise)
  leverage = @weight * other_share * run
  slope_weight = @slope_weight + other.slope_weight + leverage * run
  slope_sum = @slope_weight * @slope + other.slope_weight * other.slope + leverage * rise

  Trend {
    weight,
    run: share * @run + other_share * other.run,
    rise: share * @rise + other_share * other.rise,
    slope_weight,
    // A single point has no slope, and gives it no weight.
    slope: if slope_weight == 0.0 { 0.0 } else { slope_sum / slope_weight },
  }
}

// Takes one step of elimination. This is the trend of the points behind `from`. It adds that point,
// and returns what they all say about its neighbor `to`, given that the curve may bend on the way.
fn Trend.advanced(self, survey: Survey, from: Size, to: Size, smoothness: F64) -> Trend {
  claim if @is_level() and survey.is_level() { result.is_level() }

  behind = @plus(Trend { weight: survey.weight(from) })
  run = survey.distances[to] - survey.distances[from]
  rise = survey.heights[to] - survey.heights[from]

  // Bending acts like a hinge at the span's middle, and a little play in height.
  give = run.abs() / smoothness
  kept = 1.0 / (1.0 + behind.slope_weight * give)
  lever = behind.run - run / 2.0
  play = give * (run * run / 12.0 + kept * lever * lever)
  slope_weight = behind.slope_weight * kept

  // The center slides along the line, toward the hinge.
  slide = slope_weight * give * lever
  Trend {
    weight: behind.weight / (1.0 + behind.weight * play),
    run: kept * lever - run / 2.0,
    rise: behind.rise - rise - behind.slope * slide,
    slope_weight,
    slope: behind.slope,
  }
}

// Calls `visit` for each point, from the last to the first, with its index and the trends of the
// points before it and after it.
fn eliminate(survey: Survey, smoothness: F64, visit: fn(Size, Trend, Trend)) {
  var before = List.filled(survey.size(), Trend {})
  for i in 1..survey.size() {
    invariant if survey.is_level() {
      every trend in before { trend.is_level() }
    }

    before[i] = before[i - 1].advanced(survey, i - 1, i, smoothness)
  }

  var after = Trend {}
  for i in reverse 0..survey.size() {
    invariant if survey.is_level() { after.is_level() }

    visit(i, before[i], after)
    if i > 0 { after = after.advanced(survey, i, i - 1, smoothness) }
  }
}

// Returns the spline's second derivative at each point. It's a straight line between two points.
pub fn curvatures(survey: Survey, smoothness: F64) -> List<F64> {
  proved require survey.is_complete()

  claim never panics
  claim result.size == survey.size()
  claim if survey.is_level() {
    every curvature in result { is_zero_or_nan(curvature) }
  }

  var found = List.filled(survey.size(), 0.0)
  eliminate(survey, smoothness, (i, before, after) => {
    invariant if survey.is_level() {
      every curvature in found { is_zero_or_nan(curvature) }
    }

    curve = before.plus(Trend { weight: survey.weight(i) }).plus(after)

    // As in a beam, the curvature is the moment of the forces on one side, over the stiffness.
    force = before.weight * (curve.offset() + curve.slope * before.run - before.rise)
    moment = force * before.run + before.slope_weight * (curve.slope - before.slope)
    found[i] = moment / smoothness
  })

  found
}

// Returns the share of an even bend that the spline would show at each point.
pub fn shares_shown(distances: [F64], errors: [F64], smoothness: F64) -> List<F64> {
  proved require distances.size >= min_points, errors.size == distances.size

  claim never panics
  claim result.size == distances.size

  heights = distances.map(distance => (distance - distances[0]).powi(2) / 2.0)
  curvatures(Survey { distances, heights, errors }, smoothness)
}

// Returns the spline's height above each point.
pub fn offsets(survey: Survey, smoothness: F64) -> List<F64> {
  proved require survey.is_complete()

  claim never panics
  claim result.size == survey.size()
  claim if survey.is_level() {
    every offset in result { is_zero_or_nan(offset) }
  }

  var found = List.filled(survey.size(), 0.0)
  eliminate(survey, smoothness, (i, before, after) => {
    found[i] = before.plus(Trend { weight: survey.weight(i) }).plus(after).offset()
  })

  found
}

// Leaves out each point in turn, and predicts it by the spline of all the others. Returns the sum
// of the squared misses, each multiplied by its point's say.
pub fn prediction_error(survey: Survey, says: [F64], smoothness: F64) -> F64 {
  proved require survey.is_complete(), says.size == survey.size()

  claim never panics

  var total = 0.0
  eliminate(survey, smoothness, (i, before, after) => {
    miss = before.plus(after).offset()
    total += says[i] * miss * miss
  })

  total
}

// How the curve passes a point. `offset` is its height above the measured one, and `miss` is what
// that would be if the point were left out.
pub data Knot { offset: F64 = 0.0, slope: F64 = 0.0, miss: F64 = 0.0 }

pub fn fit(survey: Survey, smoothness: F64) -> List<Knot> {
  proved require survey.is_complete()

  claim never panics
  claim result.size == survey.size()

  var found = List.filled(survey.size(), Knot {})
  eliminate(survey, smoothness, (i, before, after) => {
    others = before.plus(after)
    curve = others.plus(Trend { weight: survey.weight(i) })
    found[i] = Knot { offset: curve.offset(), slope: curve.slope, miss: others.offset() }
  })

  found
}

// Returns the curve's height some share of the way from point i to the next. It's a cubic between
// two points, and a straight line beyond its ends.
pub fn height(survey: Survey, knots: [Knot], i: Size, along: F64) -> F64 {
  (left, right) = (knots[i], knots[i + 1])
  (start, end) = (survey.heights[i] + left.offset, survey.heights[i + 1] + right.offset)
  run = survey.distances[i + 1] - survey.distances[i]
  rest = 1.0 - along
  if along < 0.0 { return start + along * run * left.slope }
  if rest < 0.0 { return end - rest * run * right.slope }

  rise = end - start
  bulge = along * rest * (rest * (run * left.slope - rise) - along * (run * right.slope - rise))
  start + along * rise + bulge
}
