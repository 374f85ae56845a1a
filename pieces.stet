// Judges a line piece by piece, so that its quiet part can't choose the smoothness for a sag. Each
// piece is compared together with the one on each side, which keeps the curve's straight ends away
// from its own stations.

part piece_laws

import ./bending { adds_no_marks, is_shifted, rise_alike }
import ./doubts { is_beside, surrounds, withheld_if }
import ./findings { Findings }
import ./limits { Limits }
import ./ranges { Range, part }
import ./rules { are_clear, is_clear }
import ./smoothness { overflowed }
import ./spline { is_zero_or_nan }
import ./stations { find_between, is_increasing }
import ./survey { Survey, min_points }
import ./unexplained { Miss }

// A piece of the line that has a station.
pub data Piece {
  // The distances of its first and last stations.
  start: F64,
  end: F64,
  // Their indexes, in the arrays of stations and changes.
  first_station: Size,
  last_station: Size,
  // What cross-validation chose in its comparison, or none if that knew no change.
  smoothness: F64?,
}

// Two years' distances differ only by rounding if they're within this share of the largest gap.
const max_rounding_slip = 1e-9

// Returns the number of the piece that a distance is in. It can be far too large for an Int.
fn number_at(distance: F64, length: F64) -> F64 { (distance / length).floor() }

spec fn is_length(length: F64) -> Bool { 0.0 < length < F64.infinity() }

// Whether a distance is more than one piece behind a piece, or ahead of it.
spec fn is_behind(distance: F64, number: F64, length: F64) -> Bool {
  number - (distance / length).floor() > 1.0
}

spec fn is_ahead(distance: F64, number: F64, length: F64) -> Bool {
  (distance / length).floor() - number > 1.0
}

spec fn is_nearby(distance: F64, number: F64, length: F64) -> Bool {
  not is_behind(distance, number, length) and not is_ahead(distance, number, length)
}

// Whether a run is all the stations of one piece.
spec fn is_piece(run: Range, stations: [F64], length: F64) -> Bool {
  run.start < run.end <= stations.size and every k, station in stations {
    (run.start <= k < run.end)
      == ((station / length).floor() == (stations[run.start] / length).floor())
  }
}

// Whether the runs follow each other from the first station up to `end`.
spec fn are_in_turn(runs: [Range], end: Int) -> Bool {
  end == (if runs.is_empty() { 0 } else { runs[runs.size - 1].end }) and every n, run in runs {
    run.start == if n == 0 { 0 } else { runs[n - 1].end }
  }
}

proof fn numbers_increase(distances: [F64], length: F64) {
  require is_increasing(distances), is_length(length)

  claim every j in 0..distances.size {
    every i in 0..j + 1 {
      number_at(distances[i], length) <= number_at(distances[j], length)
    }
  }
}

// Returns the stations of each piece that has any. No time is spent on the empty ones.
fn divide(stations: [F64], length: F64) -> List<Range> {
  proved require is_increasing(stations), is_length(length)

  claim are_in_turn(result, stations.size)
  claim every run in result { is_piece(run, stations, length) }
  claim every k in 0..stations.size {
    any run in result { run.start <= k < run.end }
  }

  proof numbers_increase(stations, length)
  var runs = List<Range>(), start = 0
  for end in 1..stations.size + 1 {
    invariant 0 <= start < end and are_in_turn(runs, start)
    invariant every k in 0..start {
      any run in runs { run.start <= k < run.end }
    }

    invariant if start < stations.size {
      (start == 0 or number_at(stations[start - 1], length) < number_at(stations[start], length))
        and number_at(stations[end - 1], length) == number_at(stations[start], length)
    }

    if end == stations.size
        or number_at(stations[end], length) != number_at(stations[start], length) {
      runs.push(Range { start, end })
      start = end
    }
  }

  runs
}

// Returns the points of a piece and of the one on each side. The numbers are subtracted, since
// adding one to a huge number could round it up by two.
fn find_nearby(distances: [F64], number: F64, length: F64) -> Range {
  proved require is_increasing(distances), is_length(length)

  claim result.start <= result.end <= distances.size
  claim every i, distance in distances {
    (i < result.start) == is_behind(distance, number, length)
      and (i >= result.end) == is_ahead(distance, number, length)
  }

  proof numbers_increase(distances, length)
  prove every j in 0..distances.size {
    every i in 0..j {
      (if is_behind(distances[j], number, length) { is_behind(distances[i], number, length) })
        and if is_ahead(distances[i], number, length) { is_ahead(distances[j], number, length) }
    }
  } by {
    prove number_at(distances[i], length) <= number_at(distances[j], length)
  }

  Range {
    start: distances.partition_point(distance => number - number_at(distance, length) > 1.0),
    end: distances.partition_point(distance => not number_at(distance, length) - number > 1.0),
  }
}

// Returns the points of each year that a piece's comparison is of. Rounding can put a mark's later
// distance just inside a cut end, and its earlier one just outside. That later point is left out,
// since it would pass for an added mark, and the pipe's old shape there for movement.
fn find_compared(before: [F64], after: [F64], limits: Limits, number: F64) -> (Range, Range) {
  proved require is_increasing(before), is_increasing(after), is_length(limits.piece_length)

  claim result.0.start <= result.0.end <= before.size
    and result.1.start <= result.1.end <= after.size
  claim every i, distance in before {
    (result.0.start <= i < result.0.end) == is_nearby(distance, number, limits.piece_length)
  }

  claim every i, distance in after {
    if result.1.start <= i < result.1.end {
      is_nearby(distance, number, limits.piece_length)
    } else {
      not is_nearby(distance, number, limits.piece_length) or any other in before {
        (is_behind(other, number, limits.piece_length)
            and distance - other <= 1e-9 * limits.max_gap)
          or (is_ahead(other, number, limits.piece_length)
            and other - distance <= 1e-9 * limits.max_gap)
      }
    }
  }

  earlier = find_nearby(before, number, limits.piece_length)
  var later = find_nearby(after, number, limits.piece_length)
  if min(earlier.size(), later.size()) < min_points { return (earlier, later) }

  slip = max_rounding_slip * limits.max_gap
  if earlier.start > 0 and after[later.start] - before[earlier.start - 1] <= slip {
    later.start += 1
  }

  if earlier.end < before.size and before[earlier.end] - after[later.end - 1] <= slip {
    later.end -= 1
  }

  (earlier, later)
}

spec fn are_kept(kept: [Miss], misses: [Miss], offset: Int, later: [F64], own: [F64]) -> Bool {
  (every one in kept {
    (any station in own { surrounds(station, later, one.point) }) and any miss in misses {
      one.point == offset + miss.point and identical(one.amount, miss.amount)
    }
  })
    and every miss in misses {
      if any station in own { surrounds(station, later, offset + miss.point) } {
        any one in kept {
          one.point == offset + miss.point and identical(one.amount, miss.amount)
        }
      }
    }
}

// Returns the misses that have one of a piece's own stations in their surroundings. Those were
// found among the later points from `offset` on, and are returned as points of the whole survey.
fn keep_near(misses: [Miss], offset: Size, later: [F64], own: [F64]) -> List<Miss> {
  proved require is_increasing(own), every miss in misses { offset + miss.point < later.size }

  claim never panics
  claim are_kept(result, misses, offset, later, own)

  misses.map(miss => Miss { ..miss, point: offset + miss.point }).filter(miss => {
    (start, end) = doubts.surroundings(later, miss.point)
    (first, past) = find_between(own, start, end)
    first < past
  })
}

pub spec fn can_judge(before: Survey, after: Survey, limits: Limits, stations: [F64]) -> Bool {
  before.is_complete()
    and after.is_complete()
    and is_increasing(before.distances)
    and is_increasing(after.distances)
    and is_increasing(stations)
    and is_length(limits.piece_length)
}

// Returns what its comparison finds at a piece's own stations.
fn judge_piece(
  before: Survey,
  after: Survey,
  limits: Limits,
  stations: [F64],
  own: Range,
) -> Findings {
  proved require can_judge(before, after, limits, stations),
    is_piece(own, stations, limits.piece_length)

  claim never panics except [overflowed]
  claim are_clear(
    result.changes,
    stations[own.start..own.end],
    before.distances,
    after.distances,
    limits.max_gap,
  )
  claim every miss in result.misses { miss.point < after.size() }

  // The comparison is given the nearby points and no others.
  spec piece = number_at(stations[own.start], limits.piece_length)
  spec compared = find_compared(before.distances, after.distances, limits, piece)
  spec near = find_nearby(stations, piece, limits.piece_length)

  claim if compared.0.size() < 4 or compared.1.size() < 4 {
    identical(result, Findings {
      changes: List.filled(own.size(), F64.nan()),
      smoothness: none,
      misses: [],
    })
  } else {
    (then, now, at) =
      (part(before, compared.0), part(after, compared.1), stations[near.start..near.end])
    whole = findings.find(then, now, limits, at)
    findings.find(then, now, limits, at) returns _
      and near.start <= own.start
      and own.end <= near.end
      and identical(result.changes, whole.changes[own.start - near.start..own.end - near.start])
      and identical(result.smoothness, whole.smoothness)
      and identical(
        result.misses,
        keep_near(whole.misses, compared.1.start, after.distances, stations[own.start..own.end]),
      )
  }

  number = number_at(stations[own.start], limits.piece_length)
  (earlier, later) = find_compared(before.distances, after.distances, limits, number)
  if min(earlier.size(), later.size()) < min_points {
    return Findings { changes: List.filled(own.size(), F64.nan()), smoothness: none, misses: [] }
  }

  Range { start, end } = find_nearby(stations, number, limits.piece_length)
  prove is_nearby(stations[own.start], number, limits.piece_length)
  prove number_at(stations[own.end - 1], limits.piece_length) == number
  prove is_nearby(stations[own.end - 1], number, limits.piece_length)
  prove start <= own.start and own.end <= end
  found = findings.find(part(before, earlier), part(after, later), limits, stations[start..end])
  prove every station in stations {
    (not is_clear(station, part(before, earlier).distances, limits.max_gap)
        or is_clear(station, before.distances, limits.max_gap))
      and (not is_clear(station, part(after, later).distances, limits.max_gap)
        or is_clear(station, after.distances, limits.max_gap))
  } by {
    rules.stays_clear(station, before.distances, earlier.start, earlier.end, limits.max_gap)
    rules.stays_clear(station, after.distances, later.start, later.end, limits.max_gap)
  }

  Findings {
    changes: copy found.changes[own.start - start..own.end - start],
    smoothness: found.smoothness,
    misses: keep_near(found.misses, later.start, after.distances, stations[own.start..own.end]),
  }
}

// Returns what's found in each piece.
fn judge_each(
  before: Survey,
  after: Survey,
  limits: Limits,
  stations: [F64],
  runs: [Range],
) -> List<Findings> {
  proved require can_judge(before, after, limits, stations)
  proved require every own in runs { is_piece(own, stations, limits.piece_length) }

  claim never panics except [overflowed]
  claim result.size == runs.size
  claim every n, own in runs {
    judge_piece(before, after, limits, stations, own) returns _
      and identical(result[n], judge_piece(before, after, limits, stations, own))
  }

  runs.map(own => judge_piece(before, after, limits, stations, own))
}

// Returns what's found on the whole line, and its pieces.
pub fn judge(
  before: Survey,
  after: Survey,
  limits: Limits,
  stations: [F64],
) -> (Findings, List<Piece>) {
  proved require can_judge(before, after, limits, stations)

  claim never panics except [overflowed]
  claim are_clear(result.0.changes, stations, before.distances, after.distances, limits.max_gap)
  claim result.0.smoothness is none
    and result.0.is_wary(stations, after.distances, limits.max_change)

  // The heights only reach the answer by way of each piece's findings.
  spec owned = divide(stations, limits.piece_length)

  claim judge_each(before, after, limits, stations, owned) returns _
    and identical(
      result,
      stitch(
        judge_each(before, after, limits, stations, owned),
        owned,
        stations,
        after.distances,
        limits.max_change,
      ),
    )

  runs = divide(stations, limits.piece_length)
  found = judge_each(before, after, limits, stations, runs)
  whole = stitch(found, runs, stations, after.distances, limits.max_change)
  prove are_clear(whole.0.changes, stations, before.distances, after.distances, limits.max_gap)
  whole
}

// Puts the pieces' findings end to end. `later` has the later survey's distances.
fn stitch(
  found: [Findings],
  runs: [Range],
  stations: [F64],
  later: [F64],
  limit: F64,
) -> (Findings, List<Piece>) {
  proved require is_increasing(stations), are_in_turn(runs, stations.size), found.size == runs.size
  proved require every n, own in runs {
    own.start < own.end <= stations.size
      and found[n].changes.size == own.size()
      and every miss in found[n].misses { miss.point < later.size }
  }

  claim never panics
  claim result.0.smoothness is none and result.0.is_wary(stations, later, limit)
  claim identical(result.0.misses, found.flat_map(piece => piece.misses))
  claim result.1.size == runs.size and every n, own in runs {
    identical(result.1[n], Piece {
      start: stations[own.start],
      end: stations[own.end - 1],
      first_station: own.start,
      last_station: own.end - 1,
      smoothness: found[n].smoothness,
    })
  }

  // Each change is its own piece's, unless it's withheld around a point that any piece missed.
  claim every n, own in runs {
    every k in own.start..own.end {
      has_doubt = is_beside(stations[k], result.0.misses, later)
      identical(result.0.changes[k], withheld_if(has_doubt, found[n].changes[k - own.start], limit))
    }
  }

  var changes = List<F64>()
  for n, piece in found {
    invariant changes.size == if n == 0 { 0 } else { runs[n - 1].end }
    invariant every m in 0..n {
      runs[m].end <= changes.size and every k in runs[m].start..runs[m].end {
        identical(changes[k], found[m].changes[k - runs[m].start])
      }
    }

    changes.extend(piece.changes)
  }

  // A point's surroundings can reach into a piece whose own curve doesn't miss it.
  misses = found.flat_map(piece => piece.misses)
  doubts.withhold_beside(edit changes, misses, stations, later, limit)
  pieces = List.filled_by(runs.size, n => {
    (first_station, last_station) = (runs[n].start, runs[n].end - 1)
    (start, end) = (stations[first_station], stations[last_station])
    Piece { start, end, first_station, last_station, smoothness: found[n].smoothness }
  })

  (Findings { changes, smoothness: none, misses }, pieces)
}
