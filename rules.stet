// The terms that `compare` states its rules in, and the lemmas behind them. None of this runs.

import ./doubts { surrounds }
import ./sections { is_gap }
import ./stations { is_increasing }
import ./stretches { Stretch, divides }
import ./survey { Survey }

// Whether each flagged stretch ends before any later one starts.
pub spec fn flags_are_separate(stretches: [Stretch]) -> Bool {
  every j in 0..stretches.size {
    every i in 0..j {
      if stretches[i].verdict == :flagged and stretches[j].verdict == :flagged {
        stretches[i].end < stretches[j].start
      }
    }
  }
}

pub spec fn is_flagged(stretches: [Stretch], station: Int) -> Bool {
  any stretch in stretches {
    stretch.verdict == :flagged and stretch.first_station <= station <= stretch.last_station
  }
}

// Whether each span of a stretch has a reason for its verdict.
pub spec fn is_justified(stretch: Stretch, changes: [F64], limit: F64) -> Bool {
  stretch.last_station < changes.size and every k in stretch.first_station..stretch.last_station {
    match stretch.verdict {
      :acceptable => changes[k].abs() <= limit and changes[k + 1].abs() <= limit
      :flagged => changes[k].abs() > limit or changes[k + 1].abs() > limit
      :unknown => changes[k].is_nan() or changes[k + 1].is_nan()
    }
  }
}

// Whether a stretch's first span has a station that's above the limit, and its last span too.
pub spec fn has_flagged_ends(stretch: Stretch, changes: [F64], limit: F64) -> Bool {
  (first, last) = (stretch.first_station, stretch.last_station)
  first < last < changes.size
    and (changes[first].abs() > limit or changes[first + 1].abs() > limit)
    and (changes[last - 1].abs() > limit or changes[last].abs() > limit)
}

// Whether a stretch is between a survey's ends, and reaches into none of its gaps.
pub spec fn is_surveyed(stretch: Stretch, distances: [F64], max_gap: F64) -> Bool {
  distances.size > 0
    and distances[0] <= stretch.start
    and stretch.end <= distances[distances.size - 1]
    and every i in 0..distances.size - 1 {
      if is_gap(distances, i, max_gap) {
        stretch.end <= distances[i] or distances[i + 1] <= stretch.start
      }
    }
}

// Whether a stretch doesn't even touch the pipe from the point before a point to the one after it.
pub spec fn avoids(stretch: Stretch, distances: [F64], point: Int) -> Bool {
  0 <= point < distances.size
    and (stretch.end < distances[max(point - 1, 0)]
      or distances[min(point + 1, distances.size - 1)] < stretch.start)
}

// Whether a station is between a survey's ends, and touches neither an end nor a gap.
pub spec fn is_clear(station: F64, distances: [F64], max_gap: F64) -> Bool {
  distances.size > 0
    and distances[0] < station < distances[distances.size - 1]
    and every i in 0..distances.size - 1 {
      if is_gap(distances, i, max_gap) { station < distances[i] or distances[i + 1] < station }
    }
}

// Whether a change is only known at a station that's clear of both surveys' ends and gaps.
pub spec fn are_clear(
  changes: [F64],
  stations: [F64],
  before: [F64],
  after: [F64],
  max_gap: F64,
) -> Bool {
  changes.size == stations.size and every k, station in stations {
    changes[k].is_nan()
      or (is_clear(station, before, max_gap) and is_clear(station, after, max_gap))
  }
}

pub proof fn distances_increase(survey: Survey) {
  require survey.is_usable()

  claim is_increasing(survey.distances)

  prove every i in 1..survey.distances.size { survey.distances[i - 1] < survey.distances[i] }
}

pub proof fn separates_flags(stretches: [Stretch], stations: [F64]) {
  require divides(stretches, stations), is_increasing(stations)

  claim flags_are_separate(stretches)

  prove every j in 0..stretches.size {
    every i in 0..j {
      j == i + 1 or stretches[i].last_station < stretches[j].first_station
    }
  }
}

// A stretch can't reach into a gap, or past an end, without a whole span doing so, because the
// gap's ends are stations too.
pub proof fn stays_surveyed(stretch: Stretch, stations: [F64], distances: [F64], max_gap: F64) {
  require is_increasing(stations), is_increasing(distances)
  require every distance in distances { stations.has(distance) }
  require stretch.first_station < stretch.last_station < stations.size
  require identical(stretch.start, stations[stretch.first_station])
  require identical(stretch.end, stations[stretch.last_station])
  require every k in stretch.first_station..stretch.last_station {
    is_clear(stations[k], distances, max_gap) or is_clear(stations[k + 1], distances, max_gap)
  }

  claim is_surveyed(stretch, distances, max_gap)

  prove every i in 0..distances.size - 1 {
    if is_gap(distances, i, max_gap) {
      stretch.end <= distances[i] or distances[i + 1] <= stretch.start
    }
  } by {
    if stations.find(distances[i]) is some(edge) {
      k = max(edge, stretch.first_station)
      prove if k < stretch.last_station {
        is_clear(stations[k], distances, max_gap) or is_clear(stations[k + 1], distances, max_gap)
      }
    }
  }
}

// A stretch can't touch a point's surroundings without having one of their stations, because their
// ends are stations too.
pub proof fn stays_away(stretch: Stretch, stations: [F64], distances: [F64], point: Int) {
  require is_increasing(stations), is_increasing(distances), 0 <= point < distances.size
  require every distance in distances { stations.has(distance) }
  require stretch.first_station < stretch.last_station < stations.size
  require identical(stretch.start, stations[stretch.first_station])
  require identical(stretch.end, stations[stretch.last_station])
  require every k in stretch.first_station..stretch.last_station + 1 {
    not surrounds(stations[k], distances, point)
  }

  claim avoids(stretch, distances, point)

  // If they shared any station, they would share the later of their two first ones.
  if stations.find(distances[max(point - 1, 0)]) is some(edge) {
    k = max(edge, stretch.first_station)
    prove k > stretch.last_station or not surrounds(stations[k], distances, point)
  }
}

// The gaps that a run of points leaves out are all beyond its ends.
pub proof fn stays_clear(station: F64, distances: [F64], start: Int, end: Int, max_gap: F64) {
  require is_increasing(distances), 0 <= start <= end <= distances.size

  claim if is_clear(station, distances[start..end], max_gap) {
    is_clear(station, distances, max_gap)
  }
}
