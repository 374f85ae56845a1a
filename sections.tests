import ./bending { find_bending }
import ./limits { Limits }
import ./outcomes { run, shows, tight, unwithheld }
import ./samples { Sample, Step, hills, marked, stepped, surveyed }

// Draws a # for each point whose curvature is known, with a gap of more than 2 being too wide.
fn known_points(distances: [F64]) -> Text {
  overlaps = find_overlaps(distances, distances, 2.0)
  distances
    .map(distance => if overlaps.any(it => it.start <= distance <= it.end) { "#" } else { "." })
    .join("")
}

test "a curvature needs a near neighbor on each side" {
  expect known_points([0.0, 1.0, 2.0, 3.0, 4.0]) == ".###."
  expect known_points([0.0, 1.0, 2.0, 3.0, 9.0, 10.0, 11.0, 12.0]) == ".##..##."
}

test "a spacing of exactly the most allowed isn't a gap" {
  expect known_points([0.0, 2.0, 4.0, 6.0]) == ".##."
  expect known_points([0.0, 2.0, 4.0, 6.000000000000001]) == "...."
}

test "fewer than four points between gaps show nothing" {
  expect known_points([0.0, 5.0, 6.0, 7.0, 12.0, 13.0, 14.0, 15.0, 20.0, 21.0]) == ".....##..."
}

test "a gap in either year is unknown, with the span on each side of it" {
  whole = surveyed(1, 200, hills)
  holed = whole.without(100.0, 150.0)
  outcome = if each(true, false) { run(whole, holed, tight) } else { run(holed, whole, tight) }
  edge = holed.distances.count(distance => distance <= 100.0) - 1
  [gap] = outcome.report.stretches.filter(it => it.start < 125.0 < it.end) else panic("no stretch")
  expect gap.verdict == :unknown
  expect (gap.start, gap.end) == (holed.distances[edge - 1], holed.distances[edge + 2])
}

test "surveys of different places show nothing" {
  whole = surveyed(1, 100, hills)
  outcome = run(whole.without(-1.0, 100.0), whole.without(100.0, 999.0), tight)
  expect outcome.verdicts() == [:unknown] and outcome.changes.all(change => change.is_nan())
}

test "surveys that are all gaps show nothing" {
  outcome = run(surveyed(1, 9, hills), surveyed(2, 9, hills), Limits { ..tight, max_gap: 0.5 })
  expect outcome.verdicts() == [:unknown] and outcome.report.smoothness is none
}

type Steps = List<Step> where 4 <= it.size <= 20

test "a change is known just where both surveys show it, unless it's withheld" (
  first: Steps,
  second: Steps,
) {
  (before, after) = (stepped(first), stepped(second))
  outcome = run(before, after, tight)
  fitted = find_bending(before.survey(), after.survey(), tight.max_gap, outcome.stations)
  has_doubt = outcome.verdicts().has(:flagged) or not outcome.report.unexplained.is_empty()
  for k, station in outcome.stations {
    is_shown = shows(before, station, tight.max_gap) and shows(after, station, tight.max_gap)
    expect fitted.fit.changes[k].is_finite() == is_shown
    is_borderline = fitted.fit.changes[k].abs() > 2.0 * tight.max_change / 3.0
      and fitted.looser[k].abs() > tight.max_change

    if not (is_shown and (has_doubt or is_borderline)) {
      expect outcome.changes[k].is_finite() == is_shown
    }
  }
}

test "a change that both surveys show is withheld beside a flag in a margin" {
  (before, after) = (stepped([1, 6, 1, 3, 3, 5, 1]), stepped([2, 2, 1, 1, 2, 1, 1, 7, 1, 1, 5]))
  outcome = run(before, after, tight)
  expect outcome.change_at(18.0).is_nan() and outcome.change_at(19.0).abs() > tight.max_change
  expect unwithheld(before, after, tight.max_gap).change_at(18.0).abs() <= tight.max_change
}

test "a borderline change is withheld on a line with no flag at all" {
  outcome = run(stepped([3, 1, 3, 1, 7, 1, 3, 1]), stepped([3, 1, 4, 3, 5, 1, 1]), tight)
  expect outcome.flagged().is_empty() and outcome.listed().is_empty()
  expect outcome.change_at(16.0).is_nan()
}

// Returns the marks from 0 to 7 whose bits are set.
fn chosen_marks(bits: Int) -> Sample {
  marked(8, 1.0, hills).only(distance => ((bits >> distance.to_int_clamped(0, 7)) & 1) == 1)
}

test "a change is known just where it's shown, for every two choices among eight marks" {
  max_gap = each(1.0, 2.0)
  usable = List.filled_by(256, chosen_marks).filter(sample => sample.distances.size >= 4)
  for before in usable {
    for after in usable {
      outcome = run(before, after, Limits { ..tight, max_gap })
      for k, station in outcome.stations {
        expect outcome.changes[k].is_finite()
          == (shows(before, station, max_gap) and shows(after, station, max_gap))
      }
    }
  }
}
