// Reports flags that are near each other as one, since a crew digs a sag and its shoulders once.

import ./limits { Limits }
import ./stations { find_between, is_increasing }
import ./stretches { Stretch }

// Whether a survey has a gap from one distance to another.
fn has_gap(distances: [F64], start: F64, end: F64, max_gap: F64) -> Bool {
  proved require is_increasing(distances)

  (first, past) = find_between(distances, start, end)
  for i in first..past - 1 {
    if distances[i + 1] - distances[i] > max_gap { return true }
  }

  false
}

// A gap has to be reported as unknown, so no flag may take one in.
fn can_join(earlier: Stretch, later: Stretch, before: [F64], after: [F64], limits: Limits) -> Bool {
  proved require is_increasing(before), is_increasing(after)

  later.start - earlier.end <= limits.joining_distance
    and not has_gap(before, earlier.end, later.start, limits.max_gap)
    and not has_gap(after, earlier.end, later.start, limits.max_gap)
}

// Returns the stretches with each chain of nearby flags, and all that's between them, made one
// flag. `before` and `after` have the surveys' distances.
pub fn join(stretches: [Stretch], before: [F64], after: [F64], limits: Limits) -> List<Stretch> {
  proved require is_increasing(before), is_increasing(after)

  var joined = List<Stretch>(), latest_flag: Size? = none
  for stretch in stretches {
    if stretch.verdict != :flagged {
      joined.push(stretch)
    } else if latest_flag is some(at) and can_join(joined[at], stretch, before, after, limits) {
      joined.truncate(at + 1)
      joined[at].end = stretch.end
      joined[at].last_station = stretch.last_station
    } else {
      latest_flag = joined.size
      joined.push(stretch)
    }
  }

  joined
}
