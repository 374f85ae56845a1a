// Finds new bending as the curvature of the pipe's movement, wherever both surveys show it.

part laws

import ./curves { Fit, are_read, can_fit, fit_curves, is_fitted, read_curves }
import ./margins { are_margins }
import ./movement { Movement, measure, points_around }
import ./ranges { Range, part }
import ./rules { are_clear }
import ./sections { Overlap, find_overlaps, is_covered, is_gap, is_shown }
import ./smoothness
import ./spline { is_zero_or_nan }
import ./stations { is_increasing }
import ./survey { Survey, max_length }
import ./unexplained { has_point, is_missed }
import ./wild { has_wild_height }

// The fit whose changes are reported, and two second opinions that can put those in doubt.
pub data Bending {
  fit: Fit,
  // The changes at a tenth of its smoothness. It's empty unless there's a curve.
  looser: List<F64> = [],
  // If any rise is wild, the fit once those are tamed, with a smoothness of its own.
  tamed: Fit? = none,
}

// The looser curve's smoothness is this many times less.
const loosening = 10.0

pub fn find_bending(before: Survey, after: Survey, max_gap: F64, stations: [F64]) -> Bending {
  proved require before.is_complete(), after.is_complete()
  proved require is_increasing(before.distances), is_increasing(after.distances)
  proved require is_increasing(stations)

  claim never panics except [smoothness.overflowed]
  claim are_clear(result.fit.changes, stations, before.distances, after.distances, max_gap)
  claim result.looser.size == if result.fit.smoothness is not none { stations.size } else { 0 }

  // A change is read from a curve wherever both surveys show it, and is unknown everywhere else.
  spec shared = find_overlaps(before.distances, after.distances, max_gap)

  claim every k, station in stations {
    if is_shown(station, before.distances, max_gap)
        and is_shown(station, after.distances, max_gap) {
      shared.size > 0
        and result.fit.smoothness is some(chosen)
        and is_fitted(
          result.fit.changes[k],
          station,
          shared,
          measure(before, after, max_gap, shared),
          chosen,
        )
    } else {
      result.fit.changes[k].is_nan()
    }
  }

  claim if shared.size > 0 and result.fit.smoothness is some(chosen) {
    are_read(
      result.looser,
      stations,
      shared,
      measure(before, after, max_gap, shared),
      chosen / 10.0,
    )
  }

  // The unexplained points are just those that a curve misses.
  claim every miss in result.fit.misses { miss.point < after.size() }
  claim if shared.size > 0 and result.fit.smoothness is some(chosen) {
    every point in 0..after.size() {
      has_point(result.fit.misses, point)
        == any movement in measure(before, after, max_gap, shared) {
          is_missed(movement, point, after.distances, chosen)
        }
    }
  }

  claim if shared.size > 0 and result.fit.smoothness is some(chosen) {
    are_margins(result.fit.margins, shared, measure(before, after, max_gap, shared), chosen)
  }

  claim if result.tamed is some(tamed) { tamed.suits(stations, after.distances) }

  // The heights only reach the answer by way of the movements.
  claim if shared.size > 0 {
    measure(before, after, max_gap, shared) returns _
      and identical(
        result,
        fit_each_way(
          measure(before, after, max_gap, shared),
          shared,
          before.distances,
          after.distances,
          stations,
        ),
      )
  } else {
    identical(result, Bending {
      fit: Fit { changes: List.filled(stations.size, F64.nan()), smoothness: none },
    })
  }

  overlaps = find_overlaps(before.distances, after.distances, max_gap)
  prove every station in stations {
    is_covered(station, overlaps)
      == (is_shown(station, before.distances, max_gap)
        and is_shown(station, after.distances, max_gap))
  } by {
    sections.covers_what_is_shown(station, before.distances, after.distances, max_gap)
  }

  if overlaps.is_empty() {
    return Bending { fit: Fit { changes: List.filled(stations.size, F64.nan()), smoothness: none } }
  }

  movements = measure(before, after, max_gap, overlaps)
  fit_each_way(movements, overlaps, before.distances, after.distances, stations)
}

// Fits the movements as they are, more loosely, and with any wild rises tamed. This isn't given
// either survey's heights, so only the movements can affect it.
fn fit_each_way(
  movements: [Movement],
  overlaps: [Overlap],
  before: [F64],
  after: [F64],
  stations: [F64],
) -> Bending {
  proved require can_fit(movements, overlaps, before, after), is_increasing(stations)

  claim never panics except [smoothness.overflowed]
  claim fit_curves(movements, overlaps, before, after, stations) returns _
    and identical(result.fit, fit_curves(movements, overlaps, before, after, stations))

  claim result.fit.smoothness is some(chosen)
    and are_read(result.looser, stations, overlaps, movements, chosen / 10.0)

  claim (result.tamed is not none) == movements.any(it => has_wild_height(it.rises.survey()))
  claim if result.tamed is some(tamed) { tamed.suits(stations, after) }

  var found = Bending { fit: fit_curves(movements, overlaps, before, after, stations) }
  if found.fit.smoothness is some(chosen) {
    found.looser = read_curves(movements, overlaps, stations, chosen / loosening)
  }

  if movements.any(it => has_wild_height(it.rises.survey())) {
    found.tamed = fit_curves(movements.map(it => it.tamed()), overlaps, before, after, stations)
  }

  found
}
