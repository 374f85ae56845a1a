// Calls the library for the tests, and reads its answers.

import ./bending { find_bending }
import ./limits { Limits }
import ./pipebend { Report, compare }
import ./samples { Sample }
import ./stretches { Stretch, Verdict }

pub data Outcome { stations: List<F64>, changes: List<F64>, report: Report }

// Most tests use these limits, which suit marks 3 apart, with or without pieces of 100.
pub const yearly = Limits { max_change: 0.0015, max_gap: 10.0 }
pub const hundreds = Limits { ..yearly, piece_length: 100.0 }

// These suit the closer and more precise marks of `samples.surveyed`.
pub const tight = Limits { max_change: 0.001, max_gap: 5.0 }

// The pieces are as short as they may be, and their boundaries often fall on a mark.
pub const in_pieces = Limits { ..yearly, piece_length: 30.0 }

// A change above the limit is never withheld, so with this one, vague points can hide none.
pub fn strictest(limits: Limits) -> Limits { Limits { ..limits, max_change: 1e-300 } }

pub fn run(before: Sample, after: Sample, limits: Limits) -> Outcome {
  room = before.distances.size + after.distances.size
  var stations = List.filled(room, 0.0), changes = List.filled(room, 0.0)
  report = compare(before.survey(), after.survey(), limits, edit stations, edit changes)
  stations.truncate(report.station_count)
  changes.truncate(report.station_count)
  Outcome { stations, changes, report }
}

// Makes the call, but returns the changes as they were before any was withheld, so that an
// overflow's NaN can't pass for a doubt.
pub fn unwithheld(before: Sample, after: Sample, max_gap: F64) -> Outcome {
  outcome = run(before, after, Limits { ..tight, max_gap })
  changes = find_bending(before.survey(), after.survey(), max_gap, outcome.stations).fit.changes
  Outcome { ..outcome, changes }
}

pub fn Outcome.verdicts(self) -> List<Verdict> { @report.stretches.map(stretch => stretch.verdict) }

pub fn Outcome.flagged(self) -> List<Stretch> {
  @report.stretches.filter(stretch => stretch.verdict == :flagged)
}

pub fn Outcome.is_flagged_only_around(self, center: F64) -> Bool {
  @flagged().any(it => it.start < center < it.end)
    and @flagged().all(it => center - 21.0 <= it.start and it.end <= center + 21.0)
}

pub fn Outcome.flags(self) -> Text { @flagged().map(it => "{it.start}-{it.end}").join(", ") }

pub fn Outcome.largest_change(self) -> F64 {
  known = @changes.filter(change => not change.is_nan())
  known.map(change => change.abs()).max() else panic("nothing is known")
}

pub fn Outcome.outline(self) -> Text {
  @report.stretches.map(it => "{it.verdict} {it.start}-{it.end}").join(", ")
}

// Returns the outline of a line with marks 3 apart, on which only the two end spans are unknown.
pub fn all_acceptable(length: Size) -> Text {
  "unknown 0-3, acceptable 3-{length - 3}, unknown {length - 3}-{length}"
}

pub fn Outcome.change_at(self, station: F64) -> F64 {
  @changes[@stations.find(station) else panic("no such station")]
}

pub fn Outcome.agrees_with(self, other: Outcome) -> Bool {
  for k, change in @changes {
    if change.is_nan() and other.changes[k].is_nan() { continue }
    if not (change - other.changes[k]).abs() <= 1e-12 { return false }
  }

  @outline() == other.outline()
}

// Returns the verdicts of the stretches that reach in between two distances.
pub fn Outcome.verdicts_between(self, start: F64, end: F64) -> List<Verdict> {
  @report.stretches.filter(it => start < it.end and it.start < end).map(it => it.verdict)
}

// Whether an acceptable stretch includes a distance, even at one of its ends.
pub fn Outcome.accepts(self, distance: F64) -> Bool {
  @report.stretches.any(it => it.verdict == :acceptable and it.start <= distance <= it.end)
}

pub fn Outcome.listed(self) -> List<F64> { @report.unexplained.map(point => point.distance) }

// Whether the unexplained points are at just these distances, with about these misses.
pub fn Outcome.lists(self, wanted: [(F64, F64)], tolerance: F64) -> Bool {
  points = @report.unexplained
  if points.map(point => point.distance) != wanted.map(point => point.0) { return false }
  for i, point in points {
    if not (point.miss - wanted[i].1).abs() <= tolerance { return false }
  }

  true
}

// A plain reading of the rule: a station needs four points in a row around it, with no gap.
pub fn shows(sample: Sample, station: F64, max_gap: F64) -> Bool {
  x = sample.distances
  for i in 0..x.size - 3 {
    has_gap = [i, i + 1, i + 2].any(j => x[j + 1] - x[j] > max_gap)
    if not has_gap and x[i + 1] <= station <= x[i + 2] { return true }
  }

  false
}
