// Puts two surveys on common stations. A station is any distance that either one measured, so both
// curvatures are straight lines from one station to the next, and so is their difference.

// Only a NaN isn't equal to itself.
pub spec fn is_increasing(xs: [F64]) -> Bool {
  every j in 0..xs.size {
    xs[j] == xs[j] and every i in 0..j { xs[i] < xs[j] }
  }
}

pub fn merge(before: [F64], after: [F64]) -> List<F64> {
  proved require is_increasing(before), is_increasing(after)

  claim is_increasing(result)
  claim every distance in before { result.has(distance) }
  claim every distance in after { result.has(distance) }
  claim every station in result { before.has(station) or after.has(station) }
  claim max(before.size, after.size) <= result.size <= before.size + after.size

  var stations = List<F64>(), i = 0, j = 0
  while i < before.size or j < after.size {
    invariant max(i, j) <= stations.size <= i + j
    invariant every station in stations {
      (i == before.size or station < before[i]) and (j == after.size or station < after[j])
    }

    // Every point that has been passed is a station.
    invariant every k in 0..i { stations.has(before[k]) }
    invariant every k in 0..j { stations.has(after[k]) }

    is_before_next = j == after.size or (i < before.size and before[i] <= after[j])
    station = if is_before_next { before[i] } else { after[j] }
    stations.push(station)
    if i < before.size and before[i] == station { i += 1 }
    if j < after.size and after[j] == station { j += 1 }
  }

  stations
}

// Returns a curve's curvature at each station. It's known at a point where it was known, and
// between two such points.
pub fn resample(distances: [F64], curvatures: [F64?], stations: [F64]) -> List<F64?> {
  require curvatures.size == distances.size
  proved require is_increasing(distances), is_increasing(stations)

  claim result.size == stations.size
  claim every k in 0..stations.size {
    if result[k] is not none { is_among_known(distances, curvatures, stations[k]) }
  }

  var found = List<F64?>(), next = 0
  for k, station in stations {
    invariant next == 0 or (k > 0 and distances[next - 1] < stations[k - 1])

    while next < distances.size and distances[next] < station {
      invariant next == 0 or distances[next - 1] < station

      next += 1
    }

    found.push(curvature_at(distances, curvatures, next, station))
  }

  found
}

// Whether each point of unknown curvature has another point between it and the station, or at the
// station.
pub spec fn is_among_known(distances: [F64], curvatures: [F64?], station: F64) -> Bool {
  distances.size == curvatures.size and every i in 0..distances.size {
    if curvatures[i] is none {
      (i > 0 and station <= distances[i - 1])
        or (i + 1 < distances.size and distances[i + 1] <= station)
    }
  }
}

// `next` is the first point that isn't short of the station.
fn curvature_at(distances: [F64], curvatures: [F64?], next: Size, station: F64) -> F64? {
  if next == distances.size { return none }
  if distances[next] == station { return curvatures[next] }
  if next == 0 { return none }

  (left, right) = (try curvatures[next - 1], try curvatures[next])
  fraction = (station - distances[next - 1]) / (distances[next] - distances[next - 1])
  left + fraction * (right - left)
}

// Returns the span that a distance is in, or else the nearest, as the index of its first point.
// With it comes how far along the span the distance is, which is from 0 to 1 inside it.
pub fn locate(distances: [F64], distance: F64) -> (Size, F64) {
  require distances.size >= 2

  i = distances[1..distances.size - 1].partition_point(point => point <= distance)
  (i, (distance - distances[i]) / (distances[i + 1] - distances[i]))
}
