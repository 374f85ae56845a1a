// Finds where a pipe has bent between two elevation surveys.

import ./bending { find_bending }
import ./doubts { withholds_just_doubts }
import ./findings
import ./joining { joins_just_near_flags, only_extends_flags }
import ./limits { Limits }
import ./pieces { Piece }
import ./rules {
  are_clear, avoids, flags_are_separate, has_flagged_ends, is_flagged, is_justified, is_surveyed,
}
import ./smoothness { overflowed }
import ./stations { is_increasing, merge }
import ./stretches { Stretch, divides }
import ./survey { Flaw, Survey }
import ./unexplained { Unexplained, lists }
import ./vague { find_sound }

pub data Report {
  // How many items of each array were filled.
  station_count: Size,
  // The whole line in order, from the first station to the last.
  stretches: List<Stretch>,
  // What cross-validation chose for the movement's curve, or none if no change is known. With
  // pieces it's none, and each has its own.
  smoothness: F64?,
  // The pieces that have a station, in order. Without pieces it's empty.
  pieces: List<Piece>,
  // The points to level again, in order.
  unexplained: List<Unexplained>,
}

// `no_room` holds the size that each array needs.
pub type Problem =
  | bad_before(Flaw)
  | bad_after(Flaw)
  | bad_max_change
  | bad_max_gap
  | no_room(Size)
  | bad_piece_length
  | bad_joining_distance

// Returns a message for a person, which counts points from 1. Free it when you've finished with it.
export fn describe(problem: Problem) -> Text {
  match problem {
    :bad_before(flaw) => "the earlier survey can't be used: {flaw}"
    :bad_after(flaw) => "the later survey can't be used: {flaw}"
    :bad_max_change => "the limit on the change in curvature has to be above zero"
    :bad_max_gap => "the limit on the distance between points has to be above zero"
    :no_room(needed) => "each output array needs room for {needed} stations"
    :bad_piece_length => "the piece length has to be zero, or finite and at least three times the limit on the distance between points"
    :bad_joining_distance => "the joining distance has to be finite, and not negative"
  }
}

// Fits a curve to the pipe's movement, and reads it at every distance that either survey measured.
// Those go in `stations`, and the later curvature minus the earlier goes in `changes`, which is
// positive at the bottom of a new sag, and NaN where it's unknown. The two surveys' sizes added
// together are always enough for each array. Free the report when you've finished with it.
export fn compare(
  before: Survey,
  after: Survey,
  limits: Limits,
  edit stations: [F64],
  edit changes: [F64],
) -> Report fails Problem {
  // Every call ends, and no guard fails. Floats this large are beyond the prover, so it's left to
  // the tests to show that usable surveys never overflow.
  claim never panics except [overflowed]
  claim terminates

  // Good input is never refused, bad input always is, and a refusal writes nothing.
  spec is_usable = before.is_usable()
    and after.is_usable()
    and limits.max_change > 0.0
    and limits.max_gap > 0.0
    and (limits.piece_length == 0.0 or 3.0 * limits.max_gap <= limits.piece_length < F64.infinity())
    and 0.0 <= limits.joining_distance < F64.infinity()

  claim if not is_usable { fails }
  claim if is_usable and min(stations.size, changes.size) >= before.size() + after.size() {
    succeeds
  }

  claim if fails {
    identical(stations, old stations) and identical(changes, old changes)
  }

  // The stations are the surveys' distances, in order, and the stretches divide up the line.
  claim if succeeds { result.station_count <= min(stations.size, changes.size) }
  claim if succeeds { is_increasing(stations[..result.station_count]) }
  claim if succeeds {
    every distance in before.distances + after.distances {
      stations[..result.station_count].has(distance)
    }
  }

  claim if succeeds {
    every station in stations[..result.station_count] {
      before.distances.has(station) or after.distances.has(station)
    }
  }

  claim if succeeds { divides(result.stretches, stations[..result.station_count]) }

  // Without pieces, the changes are those of `find_bending`, whose claims say where it has one. But
  // one that's in doubt is unknown, unless it's above the limit.
  claim if succeeds and limits.piece_length == 0.0 {
    (filled, reported) = (stations[..result.station_count], changes[..result.station_count])
    fitted = find_bending(before, after, limits.max_gap, filled)
    sound = find_sound(before, after)
    identical(result.smoothness, fitted.fit.smoothness)
      and withholds_just_doubts(reported, fitted, sound, filled, after.distances, limits)
  }

  // Nothing is acceptable from the point before a listed one to the point after it.
  claim if succeeds {
    every stretch in result.stretches {
      every point, distance in after.distances {
        if stretch.verdict == :acceptable
            and result.unexplained.any(it => it.distance == distance) {
          avoids(stretch, after.distances, point)
        }
      }
    }
  }

  // Without pieces, the points that are listed are those that a curve misses.
  claim if succeeds and limits.piece_length == 0.0 {
    fitted = find_bending(before, after, limits.max_gap, stations[..result.station_count])
    result.pieces.is_empty() and lists(result.unexplained, fitted.fit.misses, after.distances)
  }

  // With pieces, the answer is that of `judge`, whose claims say how it follows from each piece's.
  claim if succeeds and limits.piece_length != 0.0 {
    (whole, parts) = pieces.judge(before, after, limits, stations[..result.station_count])
    identical(changes[..result.station_count], whole.changes)
      and identical(result.pieces, parts)
      and result.smoothness is none
      and lists(result.unexplained, whole.misses, after.distances)
  }

  // Flagged stretches are ordered, separate, and cover every station above the limit.
  claim if succeeds { flags_are_separate(result.stretches) }
  claim if succeeds {
    every k in 0..result.station_count {
      if changes[k].abs() > limits.max_change { is_flagged(result.stretches, k) }
    }
  }

  // A stretch is only flagged for a reason, and only acceptable if all of it is known to be. One
  // that's joined needs that reason in its first and last spans.
  claim if succeeds {
    every stretch in result.stretches {
      if stretch.verdict == :flagged and limits.joining_distance != 0.0 {
        has_flagged_ends(stretch, changes, limits.max_change)
      } else {
        is_justified(stretch, changes, limits.max_change)
      }
    }
  }

  // Flags are joined just when they're near and have no gap between them, and nothing else about
  // the stretches is altered.
  claim if succeeds {
    count = result.station_count
    apart = stretches.list(stations[..count], changes[..count], limits.max_change)
    only_extends_flags(result.stretches, apart)
      and joins_just_near_flags(result.stretches, apart, before.distances, after.distances, limits)
      and if limits.joining_distance == 0.0 { identical(result.stretches, apart) }
  }

  // A stretch that reaches into a gap in either survey, or past an end, is unknown.
  claim if succeeds {
    every stretch in result.stretches {
      stretch.verdict == :unknown
        or (is_surveyed(stretch, before.distances, limits.max_gap)
          and is_surveyed(stretch, after.distances, limits.max_gap))
    }
  }

  if before.flaw() is some(flaw) { fail :bad_before(flaw) }
  if after.flaw() is some(flaw) { fail :bad_after(flaw) }
  if not limits.max_change > 0.0 { fail :bad_max_change }
  if not limits.max_gap > 0.0 { fail :bad_max_gap }
  is_long_enough = limits.piece_length >= 3.0 * limits.max_gap
  if limits.has_pieces() and not (is_long_enough and limits.piece_length.is_finite()) {
    fail :bad_piece_length
  }

  if not 0.0 <= limits.joining_distance < F64.infinity() { fail :bad_joining_distance }

  proof rules.distances_increase(before)
  proof rules.distances_increase(after)  // Merging relies on the order of both.
  merged = merge(before.distances, after.distances)
  count = merged.size
  if stations.size < count or changes.size < count { fail :no_room(count) }

  gap = limits.max_gap
  (found, judged) = if limits.has_pieces() {
    pieces.judge(before, after, limits, merged)
  } else {
    (findings.find(before, after, limits, merged), List<Piece>())
  }

  prove found.is_wary(merged, after.distances, limits.max_change)
  listed = stretches.list(merged, found.changes, limits.max_change)

  // A change is only known away from both surveys' gaps and ends, which keeps verdicts out of them.
  prove are_clear(found.changes, merged, before.distances, after.distances, gap)
  prove every stretch in listed {
    if stretch.verdict != :unknown {
      is_surveyed(stretch, before.distances, gap) and is_surveyed(stretch, after.distances, gap)
    }
  } by {
    rules.stays_surveyed(stretch, merged, before.distances, gap)
    rules.stays_surveyed(stretch, merged, after.distances, gap)
  }

  prove every stretch in listed {
    every miss in found.misses {
      if stretch.verdict == :acceptable { avoids(stretch, after.distances, miss.point) }
    }
  } by {
    rules.stays_away(stretch, merged, after.distances, miss.point)
  }

  joined = joining.join(listed, before.distances, after.distances, limits, proof_only(merged))
  proof rules.separates_flags(joined, merged)

  stations[..count].copy_from(merged)
  changes[..count].copy_from(found.changes)
  Report {
    station_count: count,
    stretches: joined,
    smoothness: found.smoothness,
    pieces: judged,
    unexplained: unexplained.list(found.misses, after.distances),
  }
}
