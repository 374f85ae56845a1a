// Withholds the changes that the heights don't bear out. A curve that's too stiff for a bend
// understates it, so in a doubtful place a change above the limit stands, and any other is unknown.

import ./movement { Bending, Margin, Miss }
import ./stations { find_between, is_increasing }

// Whether a station is from the point before a later point to the point after it.
pub spec fn surrounds(station: F64, later: [F64], point: Int) -> Bool {
  0 <= point < later.size
    and later[max(point - 1, 0)] <= station <= later[min(point + 1, later.size - 1)]
}

pub spec fn is_beside(station: F64, misses: [Miss], later: [F64]) -> Bool {
  any miss in misses { surrounds(station, later, miss.point) }
}

spec fn has_flag(margin: Margin, stations: [F64], changes: [F64], limit: F64) -> Bool {
  any k in 0..min(stations.size, changes.size) {
    margin.start <= stations[k] <= margin.end and changes[k].abs() > limit
  }
}

spec fn is_in_flagged(
  station: F64,
  margins: [Margin],
  stations: [F64],
  changes: [F64],
  limit: F64,
) -> Bool {
  any margin in margins {
    margin.start <= station <= margin.end and has_flag(margin, stations, changes, limit)
  }
}

// Whether a station is in an unexplained point's surroundings, or in a margin that has a flag.
spec fn is_doubtful(
  station: F64,
  bending: Bending,
  stations: [F64],
  later: [F64],
  limit: F64,
) -> Bool {
  is_beside(station, bending.unexplained, later)
    or is_in_flagged(station, bending.margins, stations, bending.changes, limit)
}

// Whether a change is near the limit, and a looser curve puts it above.
spec fn is_borderline(k: Int, bending: Bending, limit: F64) -> Bool {
  0 <= k < min(bending.changes.size, bending.looser.size)
    and bending.changes[k].abs() > 2.0 * limit / 3.0
    and bending.looser[k].abs() > limit
}

// Whether a station would be well above the limit, or doubtful, if it weren't for the wild rises.
spec fn is_disputed(k: Int, bending: Bending, stations: [F64], later: [F64], limit: F64) -> Bool {
  bending.tamed is some(tamed)
    and 0 <= k < min(stations.size, tamed.changes.size)
    and (tamed.changes[k].abs() > 4.0 * limit / 3.0
      or is_doubtful(stations[k], tamed, stations, later, limit))
}

pub spec fn is_in_doubt(
  k: Int,
  bending: Bending,
  stations: [F64],
  later: [F64],
  limit: F64,
) -> Bool {
  0 <= k < stations.size
    and (is_borderline(k, bending, limit)
      or is_doubtful(stations[k], bending, stations, later, limit)
      or is_disputed(k, bending, stations, later, limit))
}

pub spec fn withheld_if(has_doubt: Bool, change: F64, limit: F64) -> F64 {
  if has_doubt and not change.abs() > limit { F64.nan() } else { change }
}

// Returns the changes to report. `later` has the later survey's distances.
pub fn withhold(bending: Bending, stations: [F64], later: [F64], limit: F64) -> List<F64> {
  proved require bending.suits(stations, later), is_increasing(stations)
  proved require bending.looser.size <= stations.size
  proved require if bending.tamed is some(tamed) { tamed.suits(stations, later) }

  claim never panics
  claim result.size == stations.size
  claim every k, change in bending.changes {
    has_doubt = is_in_doubt(k, bending, stations, later, limit)
    identical(result[k], withheld_if(has_doubt, change, limit))
  }

  // So nothing is withheld from a shift, which has no flag, unexplained point or wild rise
  // (laws.stet).
  claim if bending.unexplained.is_empty()
      and bending.tamed is none
      and not bending.changes.any(change => change.abs() > limit)
      and not bending.looser.any(change => change.abs() > limit) {
    identical(result, bending.changes)
  }

  var changes = copy bending.changes

  // A curve that half follows a sag understates it, yet misses no point.
  for k, looser in bending.looser {
    if 2.0 * limit / 3.0 < changes[k].abs() <= limit < looser.abs() { changes[k] = F64.nan() }
  }

  withhold_doubtful(edit changes, bending, stations, later, limit)

  // A wild rise can drag the curve right through the bottom of a sag, so that it misses no point
  // there. A change that's only just above the limit without it is left, as that's often noise.
  if bending.tamed is some(tamed) {
    for k, change in tamed.changes {
      if change.abs() > 4.0 * limit / 3.0 and not changes[k].abs() > limit {
        changes[k] = F64.nan()
      }
    }

    withhold_doubtful(edit changes, tamed, stations, later, limit)
  }

  changes
}

// Makes each change that's doubtful by a bending's curves unknown, unless it's above the limit.
fn withhold_doubtful(
  edit changes: [F64],
  bending: Bending,
  stations: [F64],
  later: [F64],
  limit: F64,
) {
  proved require bending.suits(stations, later), is_increasing(stations)
  proved require changes.size == stations.size

  claim never panics
  claim every k, change in old changes {
    has_doubt = is_doubtful(stations[k], bending, stations, later, limit)
    identical(changes[k], withheld_if(has_doubt, change, limit))
  }

  withhold_around(edit changes, bending.unexplained, stations, later, limit)

  // A flag in a margin may be part of a bend that runs right to the end, where the curve is
  // straight.
  for n, margin in bending.margins {
    invariant every k, change in old changes {
      has_doubt = is_beside(stations[k], bending.unexplained, later)
        or is_in_flagged(stations[k], bending.margins[..n], stations, bending.changes, limit)

      identical(changes[k], withheld_if(has_doubt, change, limit))
    }

    (first, past) = find_between(stations, margin.start, margin.end)
    is_flagged = bending.changes[first..past].any(change => change.abs() > limit)
    if is_flagged { keep_only_flags(edit changes[first..past], limit) }
  }
}

// Returns the ends of a later point's surroundings.
pub fn surroundings(later: [F64], point: Size) -> (F64, F64) {
  require point < later.size

  (later[max(point - 1, 0)], later[min(point + 1, later.size - 1)])
}

// Makes each change in the surroundings of a missed point unknown, unless it's above the limit.
pub fn withhold_around(
  edit changes: [F64],
  misses: [Miss],
  stations: [F64],
  later: [F64],
  limit: F64,
) {
  proved require changes.size == stations.size, is_increasing(stations)
  proved require every miss in misses { miss.point < later.size }

  claim never panics
  claim every k, change in old changes {
    identical(changes[k], withheld_if(is_beside(stations[k], misses, later), change, limit))
  }

  for n, miss in misses {
    invariant every k, change in old changes {
      identical(changes[k], withheld_if(is_beside(stations[k], misses[..n], later), change, limit))
    }

    (start, end) = surroundings(later, miss.point)
    (first, past) = find_between(stations, start, end)
    keep_only_flags(edit changes[first..past], limit)
  }
}

fn keep_only_flags(edit changes: [F64], limit: F64) {
  claim every k, change in old changes { identical(changes[k], withheld_if(true, change, limit)) }

  for edit change in changes {
    if not change.abs() > limit { change = F64.nan() }
  }
}
