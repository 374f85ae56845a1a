import random
import ./outcomes { Outcome, all_acceptable, run, tight, yearly }
import ./pipebend { Report }
import ./samples { Sample, level, level_line, marked, sag, surveyed }
import ./stretches { Verdict }

fn Sample.sagged(self, center: F64) -> Sample { @moved(at => sag(at, center, 6.0, 0.108)) }

fn within(joining_distance: F64, piece_length: F64 = 0.0) -> Limits {
  Limits { ..yearly, piece_length, joining_distance }
}

fn Outcome.bits(self) -> List<u64> { @changes.map(change => change.bits()) }

fn two_sags(joining_distance: F64) -> Outcome {
  run(level_line(1), level_line(2).sagged(60.0).sagged(120.0), within(joining_distance))
}

test "flags that are farther apart than the joining distance stay apart" {
  outcome = two_sags(each(0.0, -0.0, 2.9))
  expect outcome.flags() == "48-54, 57-66, 69-75, 114-123"
  expect outcome.report
    == run(level_line(1), level_line(2).sagged(60.0).sagged(120.0), yearly).report
}

test "a sag and its shoulders are joined" {
  expect two_sags(each(3.0, 38.9)).outline()
    == "unknown 0-9, acceptable 9-48, flagged 48-75, acceptable 75-114, flagged 114-123, acceptable 123-126, unknown 126-132, acceptable 132-276, unknown 276-282, acceptable 282-297, unknown 297-300"
}

test "two sags that are just the joining distance apart are joined" {
  expect two_sags(39.0).flags() == "48-123"
}

test "the changes are the same at any joining distance" {
  expect two_sags(each(2.9, 3.0, 38.9, 39.0)).bits() == two_sags(0.0).bits()
}

test "a joined stretch takes in an unexplained point, which is still listed" {
  (before, after) = (level_line(1), level_line(2).sagged(60.0).lowered(60.0, 0.05))
  expect run(before, after, yearly)
    .outline()
    .contains("flagged 48-54, unknown 54-57, flagged 57-66")

  outcome = run(before, after, within(3.0))
  expect outcome.outline()
    == "unknown 0-3, acceptable 3-48, flagged 48-66, acceptable 66-69, unknown 69-75, acceptable 75-297, unknown 297-300"

  expect outcome.lists([(60.0, -0.0346)], 0.00005)
}

test "joins run through boundaries, and over borderline changes, which stay NaN" {
  (before, after) = (level_line(1, 900), level_line(2, 900).moved(at => sag(at, 294.0, 10.0, 0.3)))
  expect run(before, after, within(0.0, 100.0)).flags() == "120-126, 276-282, 285-300, 309-315"
  expect run(before, after, within(9.0, 100.0)).flags() == "120-126, 276-315"

  outcome = run(before, after, within(150.0, 100.0))
  expect outcome.outline()
    == "unknown 0-3, acceptable 3-117, unknown 117-120, flagged 120-315, acceptable 315-897, unknown 897-900"

  expect outcome.change_at(138.0).is_nan() and outcome.change_at(153.0).is_nan()
}

test "a flag isn't joined to an unknown stretch" {
  after = level_line(2, 900).sagged(60.0).lowered(450.0, -0.3048)
  expect run(level_line(1, 900), after, within(1000.0, 100.0)).outline()
    == "unknown 0-9, acceptable 9-48, flagged 48-75, acceptable 75-444, unknown 444-456, acceptable 456-897, unknown 897-900"
}

test "a tilt has nothing to join" {
  after = level_line(2).moved(distance => 0.002 * distance - 0.05)
  expect run(level_line(1), after, within(1000.0)).outline() == all_acceptable(300)
}

// Surveys an even bend that's above the limit, with no points between two distances in one year or
// both. Every span with a known change at one end is flagged.
fn holed_bend(start: F64, end: F64, limits: Limits) -> Outcome {
  (flat, bent) = (marked(101, 3.0, level), marked(101, 3.0, at => 0.002 * at * at))
  (earlier, later) = (flat.without(start, end), bent.without(start, end))
  (before, after) = each((earlier, bent), (flat, later), (earlier, later))
  run(before, after, limits)
}

test "a gap in either year stays unknown, even between flags that touch it" {
  limits = within(each(0.0, 12.0, F64.max_value()), each(0.0, 100.0))
  expect holed_bend(96.0, 108.0, limits).outline()
    == "flagged 0-96, unknown 96-108, flagged 108-300"
}

test "the flags on each side of a gap are still joined among themselves" {
  (whole, sagged) = (level_line(1), level_line(2).sagged(60.0).sagged(120.0).sagged(240.0))
  (before, after) =
    each((whole.without(180.0, 192.0), sagged), (whole, sagged.without(180.0, 192.0)))

  expect run(before, after, yearly).flagged().size > 2
  expect run(before, after, within(1000.0)).outline()
    == "unknown 0-9, acceptable 9-18, unknown 18-24, acceptable 24-36, unknown 36-42, acceptable 42-48, flagged 48-123, acceptable 123-126, unknown 126-132, acceptable 132-135, unknown 135-141, acceptable 141-177, unknown 177-195, acceptable 195-234, flagged 234-252, acceptable 252-276, unknown 276-282, acceptable 282-297, unknown 297-300"
}

test "a spacing that equals the largest gap doesn't keep flags apart" {
  limits = Limits { ..within(39.0), max_gap: 3.0 }
  expect run(level_line(1), level_line(2).sagged(60.0).sagged(120.0), limits).flags() == "48-123"
}

test "a bad joining distance is refused, after the piece length, and nothing is written" {
  (before, after) = (level_line(1), level_line(2))
  bad = within(each(-1.0, -5e-324, F64.nan(), F64.infinity()))
  room = each(101, 100)
  var stations = List.filled(room, 7.0), changes = List.filled(room, 7.0)
  expect pipebend.compare(
    before.survey(),
    after.survey(),
    bad,
    edit stations,
    edit changes,
  ) fails :bad_joining_distance

  expect (stations + changes).all(number => number == 7.0)
  expect run(before, after, Limits { ..bad, piece_length: 29.9 }) fails :bad_piece_length
}

// A slow model of the rule, which looks at every two flags and doesn't chain them.

// Returns the verdict on each span.
fn Outcome.spans(self) -> List<Verdict> {
  @report.stretches.flat_map(it => List.filled(it.last_station - it.first_station, it.verdict))
}

fn Sample.gaps(self, max_gap: F64) -> List<(F64, F64)> {
  List
    .filled_by(@distances.size - 1, i => (@distances[i], @distances[i + 1]))
    .filter(((start, end)) => end - start > max_gap)
}

fn model(apart: Outcome, gaps: [(F64, F64)], joining_distance: F64) -> List<Verdict> {
  var spans = apart.spans()
  for earlier in apart.flagged() {
    for later in apart.flagged() {
      if not 0.0 < later.start - earlier.end <= joining_distance { continue }
      if gaps.any(((start, end)) => earlier.end < end and start < later.start) { continue }
      for k in earlier.last_station..later.first_station { spans[k] = :flagged }
    }
  }

  spans
}

// Draws two surveys of waves that are flagged again and again, with gaps, missed marks and misread
// heights. The joining distance is often exactly that between two flags, or the next double down.
fn drawn(seed: Int) -> (Sample, Sample, Limits) {
  var rng = random.new(seed)
  marks = surveyed(seed, 100, level)
  [before, unmoved] = List.filled_by(2, _ => {
    hole = 200.0 * rng.float()
    marks.only(_ => rng.chance(0.95)).without(hole, hole + 8.0 * rng.float()).misread(edit rng)
  }) else panic("there are two")

  after = unmoved.moved(at => 0.05 * (at / 4.0).sin() * (at / 25.0).sin())
  limits = Limits { ..tight, piece_length: [0.0, 15.0, 50.0][rng.below(3)] }
  flags = run(before, after, limits).flagged()
  var choices: List<F64> = [30.0 * rng.float(), F64.max_value()]
  for n in 1..flags.size {
    between = flags[n].start - flags[n - 1].end
    choices.extend([between, F64.from_bits(between.bits() - 1)])
  }

  (before, after, Limits { ..limits, joining_distance: choices[rng.below(choices.size)] })
}

test "joined stretches are the model's, and joining alters nothing else" (seed: Int) {
  (before, after, limits) = drawn(seed)
  outcome = run(before, after, limits)
  apart = run(before, after, Limits { ..limits, joining_distance: 0.0 })
  gaps = before.gaps(limits.max_gap) + after.gaps(limits.max_gap)
  expect outcome.spans() == model(apart, gaps, limits.joining_distance)
  expect outcome.stations == apart.stations and outcome.bits() == apart.bits()
  expect outcome.report == Report { ..apart.report, stretches: outcome.report.stretches }
}

test "joining loses no flag, makes nothing acceptable, and leaves each gap unknown" (seed: Int) {
  (before, after, limits) = drawn(seed)
  outcome = run(before, after, limits)
  apart = run(before, after, Limits { ..limits, joining_distance: 0.0 })
  for flag in apart.flagged() {
    expect outcome.verdicts_between(flag.start, flag.end) == [:flagged]
  }

  for stretch in outcome.report.stretches {
    if stretch.verdict == :flagged {
      expect apart.flagged().any(flag => flag.start == stretch.start)
      expect apart.flagged().any(flag => flag.end == stretch.end)
    } else {
      expect apart.report.stretches.has(stretch)
    }
  }

  for (start, end) in before.gaps(limits.max_gap) + after.gaps(limits.max_gap) {
    expect outcome.verdicts_between(start, end) == [:unknown]
  }
}
