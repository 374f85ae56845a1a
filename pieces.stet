// Judges a line piece by piece, so that its quiet part can't choose the smoothness for a sag. Each
// piece is compared together with the one on each side, which keeps the curve's straight ends away
// from its own stations.

import ./doubts
import ./findings { Findings }
import ./limits { Limits }
import ./movement { Miss }
import ./sections { Section, part }
import ./stations { find_between }
import ./survey { Survey, min_points }

// A piece of the line that has a station.
pub data Piece {
  // The distances of its first and last stations.
  start: F64,
  end: F64,
  // Their indexes, in the arrays of stations and changes.
  first_station: Size,
  last_station: Size,
  // What cross-validation chose in its comparison, or none if that knew no change.
  smoothness: F64?,
}

// Two years' distances differ only by rounding if they're within this share of the largest gap.
const rounding = 1e-9

// Returns the number of the piece that a distance is in. It can be far too large for an Int.
fn number_at(distance: F64, length: F64) -> F64 { (distance / length).floor() }

// Returns the stations of each piece that has any. No time is spent on the empty ones.
fn divide(stations: [F64], length: F64) -> List<Section> {
  var runs = List<Section>(), start = 0
  for end in 1..stations.size + 1 {
    if end == stations.size
        or number_at(stations[end], length) != number_at(stations[start], length) {
      runs.push(Section { start, end })
      start = end
    }
  }

  runs
}

// Returns the points of a piece and of the one on each side. The numbers are subtracted, since
// adding one to a huge number could round it up by two.
fn find_nearby(distances: [F64], number: F64, length: F64) -> Section {
  Section {
    start: distances.partition_point(distance => number - number_at(distance, length) > 1.0),
    end: distances.partition_point(distance => not number_at(distance, length) - number > 1.0),
  }
}

// Returns the points of each year that a piece's comparison is of. Rounding can put a mark's later
// distance just inside a cut end, and its earlier one just outside. That later point is left out,
// since it would pass for an added mark, and the pipe's old shape there for movement.
fn find_compared(before: [F64], after: [F64], limits: Limits, number: F64) -> (Section, Section) {
  earlier = find_nearby(before, number, limits.piece_length)
  var later = find_nearby(after, number, limits.piece_length)
  if min(earlier.size(), later.size()) < min_points { return (earlier, later) }

  slip = rounding * limits.max_gap
  if earlier.start > 0 and after[later.start] - before[earlier.start - 1] <= slip {
    later.start += 1
  }

  if earlier.end < before.size and before[earlier.end] - after[later.end - 1] <= slip {
    later.end -= 1
  }

  (earlier, later)
}

// Returns the misses that have one of a piece's own stations in their surroundings. Those were
// found among the later points from `offset` on, and are returned as points of the whole survey.
fn keep_near(misses: [Miss], offset: Size, later: [F64], own: [F64]) -> List<Miss> {
  misses.map(miss => Miss { ..miss, point: offset + miss.point }).filter(miss => {
    (start, end) = doubts.surroundings(later, miss.point)
    (first, past) = find_between(own, start, end)
    first < past
  })
}

// Returns what its comparison finds at a piece's own stations.
fn judge_piece(
  before: Survey,
  after: Survey,
  limits: Limits,
  stations: [F64],
  own: Section,
) -> Findings {
  number = number_at(stations[own.start], limits.piece_length)
  (earlier, later) = find_compared(before.distances, after.distances, limits, number)
  if min(earlier.size(), later.size()) < min_points {
    return Findings { changes: List.filled(own.size(), F64.nan()), smoothness: none, misses: [] }
  }

  Section { start, end } = find_nearby(stations, number, limits.piece_length)
  found = findings.find(part(before, earlier), part(after, later), limits, stations[start..end])
  Findings {
    changes: copy found.changes[own.start - start..own.end - start],
    smoothness: found.smoothness,
    misses: keep_near(found.misses, later.start, after.distances, stations[own.start..own.end]),
  }
}

// Returns what's found on the whole line, and its pieces.
pub fn judge(
  before: Survey,
  after: Survey,
  limits: Limits,
  stations: [F64],
) -> (Findings, List<Piece>) {
  var changes = List<F64>(), misses = List<Miss>(), pieces = List<Piece>()
  for own in divide(stations, limits.piece_length) {
    found = judge_piece(before, after, limits, stations, own)
    changes.extend(found.changes)
    misses.extend(found.misses)
    pieces.push(Piece {
      start: stations[own.start],
      end: stations[own.end - 1],
      first_station: own.start,
      last_station: own.end - 1,
      smoothness: found.smoothness,
    })
  }

  // A point's surroundings can reach into a piece whose own curve doesn't miss it.
  doubts.withhold_around(edit changes, misses, stations, after.distances, limits.max_change)
  (Findings { changes, smoothness: none, misses }, pieces)
}
