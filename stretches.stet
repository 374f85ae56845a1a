// Divides the line into stretches that are flagged, unknown or acceptable. A span runs from one
// station to the next, and a change that isn't known is a NaN.

pub type Verdict = unknown | flagged | acceptable

// A length of pipe with one verdict. It begins at the station where the stretch before it ends.
pub data Stretch {
  verdict: Verdict,
  // The distances of its ends.
  start: F64,
  end: F64,
  // The indexes of its ends, in the arrays of stations and changes.
  first_station: Size,
  last_station: Size,
}

// A NaN is neither above the limit nor within it. Flagging the whole span covers the place between
// its stations where the change crosses the limit.
pub fn verdict_between(left: F64, right: F64, limit: F64) -> Verdict {
  if left.abs() > limit or right.abs() > limit { return :flagged }
  if left.abs() <= limit and right.abs() <= limit { :acceptable } else { :unknown }
}

// Whether the stretches run from the first station to the last, with no hole and no overlap, and
// neighbors have different verdicts.
pub spec fn divides(stretches: [Stretch], stations: [F64]) -> Bool {
  stretches.size > 0
    and stretches[0].first_station == 0
    and stretches[stretches.size - 1].last_station == stations.size - 1
    and (every stretch in stretches {
      stretch.first_station < stretch.last_station < stations.size
        and identical(stretch.start, stations[stretch.first_station])
        and identical(stretch.end, stations[stretch.last_station])
    })
    and every i in 1..stretches.size {
      stretches[i].first_station == stretches[i - 1].last_station
        and stretches[i].verdict != stretches[i - 1].verdict
    }
}

pub fn list(stations: [F64], changes: [F64], limit: F64) -> List<Stretch> {
  require stations.size >= 2, changes.size == stations.size

  claim divides(result, stations)
  claim every k in 0..stations.size - 1 {
    any stretch in result { stretch.first_station <= k < stretch.last_station }
  }

  claim every stretch in result {
    every k in stretch.first_station..stretch.last_station {
      stretch.verdict == verdict_between(changes[k], changes[k + 1], limit)
    }
  }

  var stretches = List<Stretch>(), first = 0
  while first < stations.size - 1 {
    invariant if first == 0 { stretches.is_empty() } else { divides(stretches, stations[..=first]) }
    invariant if 0 < first < stations.size - 1 {
      stretches[stretches.size - 1].verdict
        != verdict_between(changes[first], changes[first + 1], limit)
    }

    verdict = verdict_between(changes[first], changes[first + 1], limit)
    var last = first + 1
    while last < stations.size - 1
        and verdict_between(changes[last], changes[last + 1], limit) == verdict {
      invariant every k in first..last {
        verdict == verdict_between(changes[k], changes[k + 1], limit)
      }

      last += 1
    }

    (start, end) = (stations[first], stations[last])
    stretches.push(Stretch { verdict, start, end, first_station: first, last_station: last })
    first = last
  }

  stretches
}
