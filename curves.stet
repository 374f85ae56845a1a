// Fits a curve to each movement, with one smoothness for them all, and reads its curvature.

import ./margins { Margin, are_margins, find_margins }
import ./movement { Movement }
import ./ranges { Range, part }
import ./sections { Overlap, is_covered }
import ./smoothness
import ./spline { is_zero_or_nan }
import ./stations { is_increasing, later_distance, locate }
import ./survey { Survey, min_points }
import ./unexplained { Miss, find_misses }

// What the movements' curves show, at the one smoothness that's chosen for them all.
pub data Fit {
  // The change in curvature at each station, or NaN where the surveys don't both show it.
  changes: List<F64>,
  // It's none if there's no curve.
  smoothness: F64?,
  // The points that each curve in turn leaves unexplained.
  misses: List<Miss> = [],
  // The two margins of each overlap.
  margins: List<Margin> = [],
}

// Whether it has a change for each station, and only misses points of the later survey.
pub spec fn Fit.suits(self, stations: [F64], later: [F64]) -> Bool {
  @changes.size == stations.size and every miss in @misses { miss.point < later.size }
}

// Whether a change is the curvature of a movement whose overlap covers the station.
pub spec fn is_fitted(
  change: F64,
  station: F64,
  overlaps: [Overlap],
  movements: [Movement],
  chosen: F64,
) -> Bool {
  any n in 0..min(overlaps.size, movements.size) {
    overlaps[n].covers(station)
      and identical(
        change,
        interpolate(
          movements[n].rises.distances,
          spline.curvatures(movements[n].rises.survey(), chosen),
          station,
        ),
      )
  }
}

// Whether the changes are fitted at each station that an overlap covers, and NaN at the others.
pub spec fn are_read(
  changes: [F64],
  stations: [F64],
  overlaps: [Overlap],
  movements: [Movement],
  chosen: F64,
) -> Bool {
  changes.size == stations.size and every k, station in stations {
    if is_covered(station, overlaps) {
      is_fitted(changes[k], station, overlaps, movements, chosen)
    } else {
      changes[k].is_nan()
    }
  }
}

pub spec fn can_fit(
  movements: [Movement],
  overlaps: [Overlap],
  before: [F64],
  after: [F64],
) -> Bool {
  0 < overlaps.size
    and movements.size == overlaps.size
    and (every movement in movements {
      movement.first + movement.rises.distances.size <= after.size
    })
    and every overlap in overlaps {
      overlap.earlier.start < overlap.earlier.end <= before.size and overlap.start <= overlap.end
    }
}

pub fn fit_curves(
  movements: [Movement],
  overlaps: [Overlap],
  before: [F64],
  after: [F64],
  stations: [F64],
) -> Fit {
  proved require can_fit(movements, overlaps, before, after), is_increasing(stations)

  claim never panics except [smoothness.overflowed]
  claim result.suits(stations, after)
  claim result.smoothness is some(chosen)
    and are_read(result.changes, stations, overlaps, movements, chosen)
    and identical(result.misses, find_misses(movements, after, chosen))
    and are_margins(result.margins, overlaps, movements, chosen)

  voters = List.filled_by(overlaps.size, n => {
    Range { start, end } = overlaps[n].earlier
    find_voters(movements[n].rises.survey(), before[start..end])
  })

  chosen = smoothness.choose(voters)
  Fit {
    changes: read_curves(movements, overlaps, stations, chosen),
    smoothness: chosen,
    misses: find_misses(movements, after, chosen),
    margins: find_margins(movements, overlaps, chosen),
  }
}

// Returns the points that have a say in the smoothness. An old bend may lie unseen past the ends of
// the earlier section, so points there have none, unless too few would be left.
fn find_voters(rises: Survey, earlier: [F64]) -> Survey {
  from rises
  proved require rises.is_complete(), not earlier.is_empty()

  claim never panics
  claim result.is_complete()

  earlier_start = later_distance(earlier, 0, rises.distances)
  earlier_end = later_distance(earlier, earlier.size - 1, rises.distances)
  start = rises.distances.partition_point(distance => distance < earlier_start)
  end = rises.distances.partition_point(distance => distance <= earlier_end)
  if end - start < min_points { rises } else { part(rises, Range { start, end }) }
}

// Returns the curvature at each station that an overlap covers, and NaN at the others.
pub fn read_curves(
  movements: [Movement],
  overlaps: [Overlap],
  stations: [F64],
  chosen: F64,
) -> List<F64> {
  proved require movements.size == overlaps.size, is_increasing(stations)
  proved require every overlap in overlaps { overlap.start <= overlap.end }

  claim never panics
  claim are_read(result, stations, overlaps, movements, chosen)

  var changes = List.filled(stations.size, F64.nan())
  for n, overlap in overlaps {
    curvatures = spline.curvatures(movements[n].rises.survey(), chosen)
    first = stations.partition_point(station => station < overlap.start)
    for k in first..stations.partition_point(station => station <= overlap.end) {
      changes[k] = interpolate(movements[n].rises.distances, curvatures, stations[k])
    }
  }

  changes
}

// A curvature is a straight line from one point to the next.
fn interpolate(distances: [F64], curvatures: [F64], station: F64) -> F64 {
  require curvatures.size == distances.size

  claim if every curvature in curvatures { is_zero_or_nan(curvature) } { is_zero_or_nan(result) }

  (i, along) = locate(distances, station)
  curvatures[i] + along * (curvatures[i + 1] - curvatures[i])
}
