// Compares two surveys with one smoothness. That's done for the whole line, or for each piece.

import ./doubts
import ./limits { Limits }
import ./movement { Miss, bending }
import ./stations { is_increasing }
import ./survey { Survey }

pub data Findings {
  // The change to report at each station.
  changes: List<F64>,
  smoothness: F64?,
  // The points that each curve in turn leaves unexplained.
  misses: List<Miss>,
}

pub fn find(before: Survey, after: Survey, limits: Limits, stations: [F64]) -> Findings {
  proved require before.is_complete(), after.is_complete()
  proved require is_increasing(before.distances), is_increasing(after.distances)
  proved require is_increasing(stations)

  fitted = bending(before, after, limits.max_gap, stations, wants_looser: limits.has_pieces())
  changes = doubts.withhold(fitted, stations, after.distances, limits.max_change)
  Findings { changes, smoothness: fitted.smoothness, misses: fitted.unexplained }
}
