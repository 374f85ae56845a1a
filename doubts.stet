// Withholds the changes that the heights don't bear out. A curve that's too stiff for a bend
// understates it, so in a doubtful place a change above the limit stands, and any other is unknown.

import ./movement { Bending }
import ./stations { is_increasing }

// Whether a station is from the point before a later point to the point after it.
pub spec fn surrounds(station: F64, later: [F64], point: Int) -> Bool {
  0 <= point < later.size
    and later[max(point - 1, 0)] <= station <= later[min(point + 1, later.size - 1)]
}

pub spec fn is_doubtful(station: F64, bending: Bending, later: [F64]) -> Bool {
  any point in bending.unexplained { surrounds(station, later, point) }
}

pub fn unless_flagged(change: F64, limit: F64) -> F64 {
  if change.abs() > limit { change } else { F64.nan() }
}

// Returns the changes to report. `later` has the later survey's distances.
pub fn withhold(bending: Bending, stations: [F64], later: [F64], limit: F64) -> List<F64> {
  proved require bending.changes.size == stations.size, is_increasing(stations)
  proved require every point in bending.unexplained { point < later.size }

  claim never panics
  claim result.size == stations.size
  claim every k, change in bending.changes {
    identical(
      result[k],
      if is_doubtful(stations[k], bending, later) { unless_flagged(change, limit) } else { change },
    )
  }

  var changes = copy bending.changes
  for n, point in bending.unexplained {
    invariant changes.size == stations.size
    invariant every k, change in bending.changes {
      identical(
        changes[k],
        if any m in 0..n { surrounds(stations[k], later, bending.unexplained[m]) } {
          unless_flagged(change, limit)
        } else {
          change
        },
      )
    }

    (start, end) = (later[max(point - 1, 0)], later[min(point + 1, later.size - 1)])
    withhold_between(edit changes, stations, start, end, limit)
  }

  changes
}

fn withhold_between(edit changes: [F64], stations: [F64], start: F64, end: F64, limit: F64) {
  proved require changes.size == stations.size, is_increasing(stations)

  claim every k, change in old changes {
    identical(
      changes[k],
      if start <= stations[k] <= end { unless_flagged(change, limit) } else { change },
    )
  }

  first = stations.partition_point(station => not start <= station)
  for k in first..stations.partition_point(station => station <= end) {
    changes[k] = unless_flagged(changes[k], limit)
  }
}
