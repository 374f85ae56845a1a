// Puts two surveys on common stations. A station is any distance that either one measured, so the
// change in curvature is a straight line from one station to the next.

// Only a NaN isn't equal to itself.
pub spec fn is_increasing(xs: [F64]) -> Bool {
  every j in 0..xs.size {
    xs[j] == xs[j] and every i in 0..j { xs[i] < xs[j] }
  }
}

pub fn merge(before: [F64], after: [F64]) -> List<F64> {
  proved require is_increasing(before), is_increasing(after)

  claim is_increasing(result)
  claim every distance in before { result.has(distance) }
  claim every distance in after { result.has(distance) }
  claim every station in result { before.has(station) or after.has(station) }
  claim max(before.size, after.size) <= result.size <= before.size + after.size

  var stations = List<F64>(), i = 0, j = 0
  while i < before.size or j < after.size {
    invariant max(i, j) <= stations.size <= i + j
    invariant every station in stations {
      (i == before.size or station < before[i]) and (j == after.size or station < after[j])
    }

    // Every point that has been passed is a station.
    invariant every k in 0..i { stations.has(before[k]) }
    invariant every k in 0..j { stations.has(after[k]) }

    is_before_next = j == after.size or (i < before.size and before[i] <= after[j])
    station = if is_before_next { before[i] } else { after[j] }
    stations.push(station)
    if i < before.size and before[i] == station { i += 1 }
    if j < after.size and after[j] == station { j += 1 }
  }

  stations
}

// Returns the span that a distance is in, or else the nearest, as the index of its first point.
// With it comes how far along the span the distance is, which is from 0 to 1 inside it.
pub fn locate(distances: [F64], distance: F64) -> (Size, F64) {
  require distances.size >= 2

  i = distances[1..distances.size - 1].partition_point(point => point <= distance)
  (i, (distance - distances[i]) / (distances[i + 1] - distances[i]))
}

pub fn error_at(distances: [F64], errors: [F64], distance: F64) -> F64 {
  require distances.size >= 2, errors.size == distances.size

  (i, along) = locate(distances, distance)
  error_along(errors, i, along)
}

// A stated error is a straight line from one point to the next, and level beyond the ends.
pub fn error_along(errors: [F64], i: Size, along: F64) -> F64 {
  share = along.clamp(0.0, 1.0)
  (1.0 - share) * errors[i] + share * errors[i + 1]
}

// Returns the range of the stations that are from one distance to another, both included.
pub fn find_between(stations: [F64], start: F64, end: F64) -> (Size, Size) {
  proved require is_increasing(stations)

  claim result.0 <= result.1 <= stations.size
  claim every k, station in stations { (result.0 <= k < result.1) == (start <= station <= end) }

  first = stations.partition_point(station => not start <= station)
  (first, max(first, stations.partition_point(station => station <= end)))
}

// Returns the distance from a point to its nearest neighbor.
pub fn spacing_at(distances: [F64], i: Size) -> F64 {
  behind = if i > 0 { distances[i] - distances[i - 1] } else { F64.infinity() }
  ahead = if i + 1 < distances.size { distances[i + 1] - distances[i] } else { F64.infinity() }
  min(behind, ahead)
}

// Two years' points are one mark if they're within this share of its spacing in both years. So each
// point has at most one partner.
const max_slip = 0.1

// Returns the point of another survey that's the same mark as point i of this one.
pub fn find_partner(own: [F64], i: Size, other: [F64]) -> Size? {
  require i < own.size, other.size >= 2

  claim if result is some(partner) { partner < other.size }

  (span, along) = locate(other, own[i])
  nearest = if along < 0.5 { span } else { span + 1 }
  spacing = min(spacing_at(own, i), spacing_at(other, nearest))
  if (own[i] - other[nearest]).abs() <= max_slip * spacing { nearest } else { none }
}

// Returns the distance that the later survey gives an earlier point's mark, or else its own. A
// later point is before or past that mark by this distance, since its own could differ by mere
// rounding.
pub fn later_distance(earlier: [F64], i: Size, later: [F64]) -> F64 {
  require i < earlier.size, later.size >= 2

  if find_partner(earlier, i, later) is some(partner) { later[partner] } else { earlier[i] }
}
