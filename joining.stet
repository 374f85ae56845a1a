// Reports flags that are near each other as one, since a crew digs a sag and its shoulders once.

import ./limits { Limits }
import ./rules { is_surveyed }
import ./sections { is_gap }
import ./stations { find_between, is_increasing }
import ./stretches { Stretch, divides }

spec fn is_unbroken(distances: [F64], start: F64, end: F64, max_gap: F64) -> Bool {
  every i in 0..distances.size - 1 {
    if start <= distances[i] and distances[i + 1] <= end { not is_gap(distances, i, max_gap) }
  }
}

// Whether a flag that ends at one distance is to be joined to one that starts at another.
spec fn are_near(end: F64, start: F64, before: [F64], after: [F64], limits: Limits) -> Bool {
  start - end <= limits.joining_distance
    and is_unbroken(before, end, start, limits.max_gap)
    and is_unbroken(after, end, start, limits.max_gap)
}

// Whether each flag is inside a joined one, each joined one starts and ends where flags did, and
// every other stretch that's left is as it was.
pub spec fn only_extends_flags(joined: [Stretch], apart: [Stretch]) -> Bool {
  (every flag in apart {
    if flag.verdict == :flagged {
      any stretch in joined {
        stretch.verdict == :flagged
          and stretch.first_station <= flag.first_station
          and flag.last_station <= stretch.last_station
      }
    }
  })
    and every stretch in joined {
      if stretch.verdict == :flagged {
        (any flag in apart {
          flag.verdict == :flagged and flag.first_station == stretch.first_station
        })
          and any flag in apart {
            flag.verdict == :flagged and flag.last_station == stretch.last_station
          }
      } else {
        any other in apart { identical(other, stretch) }
      }
    }
}

// Whether the span after a station is in a flag, or between two that are near.
spec fn is_taken_in(k: Int, apart: [Stretch], before: [F64], after: [F64], limits: Limits) -> Bool {
  any later in apart {
    later.verdict == :flagged
      and k < later.last_station
      and (later.first_station <= k or any earlier in apart {
        earlier.verdict == :flagged
          and earlier.last_station <= k
          and are_near(earlier.end, later.start, before, after, limits)
      })
  }
}

// Whether flags are only joined if they're near, and no flag is left near the next.
pub spec fn joins_just_near_flags(
  joined: [Stretch],
  apart: [Stretch],
  before: [F64],
  after: [F64],
  limits: Limits,
) -> Bool {
  (every stretch in joined {
    every k in stretch.first_station..stretch.last_station {
      if stretch.verdict == :flagged { is_taken_in(k, apart, before, after, limits) }
    }
  })
    and every j in 0..joined.size {
      every i in 0..j {
        if joined[i].verdict == :flagged
            and joined[j].verdict == :flagged
            and (every n in i + 1..j { joined[n].verdict != :flagged }) {
          not are_near(joined[i].end, joined[j].start, before, after, limits)
        }
      }
    }
}

// Whether a survey has a gap from one distance to another.
fn has_gap(distances: [F64], start: F64, end: F64, max_gap: F64) -> Bool {
  proved require is_increasing(distances)

  claim result == not is_unbroken(distances, start, end, max_gap)

  (first, past) = find_between(distances, start, end)
  for i in first..past - 1 {
    if distances[i + 1] - distances[i] > max_gap { return true }
  }

  false
}

// A gap has to be reported as unknown, so no flag may take one in.
fn can_join(earlier: Stretch, later: Stretch, before: [F64], after: [F64], limits: Limits) -> Bool {
  proved require is_increasing(before), is_increasing(after)

  claim result == are_near(earlier.end, later.start, before, after, limits)

  later.start - earlier.end <= limits.joining_distance
    and not has_gap(before, earlier.end, later.start, limits.max_gap)
    and not has_gap(after, earlier.end, later.start, limits.max_gap)
}

// Returns the stretches with each chain of nearby flags, and all that's between them, made one
// flag. `before` and `after` have the surveys' distances. Only the claims read `stations`.
pub fn join(
  apart: [Stretch],
  before: [F64],
  after: [F64],
  limits: Limits,
  stations: ProofOnly<List<F64>>,
) -> List<Stretch> {
  proved require is_increasing(before), is_increasing(after), is_increasing(stations)
  proved require divides(apart, stations)
  proved require every stretch in apart {
    if stretch.verdict == :flagged {
      is_surveyed(stretch, before, limits.max_gap) and is_surveyed(stretch, after, limits.max_gap)
    }
  }

  claim never panics
  claim divides(result, stations)
  claim only_extends_flags(result, apart)
  claim joins_just_near_flags(result, apart, before, after, limits)
  claim if limits.joining_distance == 0.0 { identical(result, apart) }
  claim every stretch in result {
    if stretch.verdict == :flagged {
      is_surveyed(stretch, before, limits.max_gap) and is_surveyed(stretch, after, limits.max_gap)
    }
  }

  var joined = List<Stretch>(), latest_flag: Size? = none
  for n, stretch in apart {
    invariant if n == 0 {
      joined.is_empty()
    } else {
      divides(joined, stations[..=apart[n - 1].last_station])
        and joined[joined.size - 1].verdict == apart[n - 1].verdict
    }

    invariant if latest_flag is some(at) {
      at < joined.size
        and joined[at].verdict == :flagged
        and every i in at + 1..joined.size { joined[i].verdict != :flagged }
    } else {
      every other in joined { other.verdict != :flagged }
    }

    invariant only_extends_flags(joined, apart[..n])
    invariant joins_just_near_flags(joined, apart, before, after, limits)
    invariant if limits.joining_distance == 0.0 { identical(joined, apart[..n]) }
    invariant every flag in joined {
      if flag.verdict == :flagged {
        is_surveyed(flag, before, limits.max_gap) and is_surveyed(flag, after, limits.max_gap)
      }
    }

    if stretch.verdict != :flagged {
      joined.push(stretch)
    } else if latest_flag is some(at) and can_join(joined[at], stretch, before, after, limits) {
      proof leaves_a_difference(joined[at].end, stretch.start)
      joined.truncate(at + 1)
      joined[at].end = stretch.end
      joined[at].last_station = stretch.last_station
    } else {
      latest_flag = joined.size
      joined.push(stretch)
    }
  }

  joined
}

// No difference rounds to zero, so a joining distance of zero joins nothing.
proof fn leaves_a_difference(end: F64, start: F64) {
  require end < start

  claim not start - end <= 0.0
}
