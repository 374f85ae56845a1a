// Compares two surveys with one smoothness. That's done for the whole line, or for each piece.

import ./bending { find_bending }
import ./doubts { is_beside, withholds_just_doubts }
import ./limits { Limits }
import ./rules { are_clear }
import ./smoothness { overflowed }
import ./stations { is_increasing }
import ./survey { Survey }
import ./unexplained { Miss }
import ./vague { find_sound }

pub data Findings {
  // The change to report at each station.
  changes: List<F64>,
  smoothness: F64?,
  // The points that each curve in turn leaves unexplained.
  misses: List<Miss>,
}

// Whether no change is within the limit in the surroundings of a missed point.
pub spec fn Findings.is_wary(self, stations: [F64], later: [F64], limit: F64) -> Bool {
  @changes.size == stations.size
    and (every miss in @misses { miss.point < later.size })
    and every k, station in stations {
      if is_beside(station, @misses, later) { not @changes[k].abs() <= limit }
    }
}

pub fn find(before: Survey, after: Survey, limits: Limits, stations: [F64]) -> Findings {
  proved require before.is_complete(), after.is_complete()
  proved require is_increasing(before.distances), is_increasing(after.distances)
  proved require is_increasing(stations)

  claim never panics except [overflowed]
  claim are_clear(result.changes, stations, before.distances, after.distances, limits.max_gap)
  claim result.is_wary(stations, after.distances, limits.max_change)

  // The changes are those of `find_bending`, whose claims say where it has one. But one that's in
  // doubt is unknown, unless it's above the limit.
  spec found = find_bending(before, after, limits.max_gap, stations)

  claim find_bending(before, after, limits.max_gap, stations) returns _
  claim identical(result.smoothness, found.fit.smoothness)
    and identical(result.misses, found.fit.misses)
  claim withholds_just_doubts(
    result.changes,
    found,
    find_sound(before, after),
    stations,
    after.distances,
    limits,
  )

  fitted = find_bending(before, after, limits.max_gap, stations)
  sound = find_sound(before, after)
  changes = doubts.changes_to_report(fitted, sound, stations, after.distances, limits)
  Findings { changes, smoothness: fitted.fit.smoothness, misses: fitted.fit.misses }
}
