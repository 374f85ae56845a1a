import random
import ./outcomes { Outcome, run, shows, yearly }
import ./pipebend
import ./samples { Sample, level, marked, misread_pair, ragged_pair }

const hundreds = Limits { ..yearly, piece_length: 100.0 }
const all_acceptable = "unknown 0-3, acceptable 3-897, unknown 897-900"

// A level line of 900, with marks 3 apart.
fn line(seed: Int) -> Sample { marked(301, 3.0, level).noisy(seed) }

test "a piece with too few points is unknown, and isn't refused" {
  before = line(1).rechained(_ => -300.0)
  after = line(2).rechained(_ => -300.0).without(90.0, 249.0).without(252.0, 420.0)
  outcome = run(before, after, hundreds)
  expect outcome.outline()
    == "unknown -300--297, acceptable -297-87, unknown 87-423, acceptable 423-597, unknown 597-600"

  pieces = outcome.report.pieces
  ends = pieces.map(piece => (piece.start, piece.end))
  expect ends.size == 10 and outcome.report.smoothness is none
  expect (ends[0], ends[2]) == ((-300.0, -201.0), (-99.0, -3.0))
  expect (ends[5], ends[9]) == ((201.0, 297.0), (600.0, 600.0))
  for n, piece in pieces { expect (piece.smoothness is none) == (n == 5) }
}

test "an old bend on a boundary shows nothing when the pipe tilts" {
  before = line(1).moved(distance => 0.105 * max(distance - 300.0, 0.0))
  after = before.moved(distance => 0.002 * distance - 0.05)
  outcome = run(before, after, Limits { ..yearly, piece_length: each(100.0, 30.0) })
  expect outcome.outline() == all_acceptable
  expect outcome.largest_change() <= 1e-12 and outcome.report.unexplained.is_empty()
}

test "empty pieces take no time, however many there are" {
  marks = marked(202, 3.0, level).rechained(at => if at > 300.0 { 1e12 - 303.0 } else { 0.0 })
  outcome = run(marks.noisy(1), marks.noisy(2), hundreds)
  expect outcome.report.pieces.size == 8
  expect outcome.verdicts() == [:unknown, :acceptable, :unknown, :acceptable, :unknown]
  expect outcome.report.stretches.map(stretch => stretch.end)
    == [3.0, 297.0, 1e12 + 3.0, 1e12 + 297.0, 1e12 + 300.0]
}

test "a piece's number may be too large for an Int, or for a double" {
  marks = Sample { ..marked(6, 1.0, level), distances: [-1e20, -1e19, 0.0, 1.0, 1e19, 1e20] }
  (length, count) = each((1e-9, 6), (1e-320, 3))
  outcome = run(marks, marks, Limits { ..yearly, max_gap: length / 4.0, piece_length: length })
  expect outcome.verdicts() == [:unknown] and outcome.report.pieces.size == count
}

test "a bad piece length is refused, after the other limits, and nothing is written" {
  (before, after) = (line(1), line(2))
  (piece_length, max_gap) = each(
    (29.9, 10.0),
    (-100.0, 10.0),
    (F64.nan(), 10.0),
    (F64.infinity(), 10.0),
    (100.0, F64.infinity()),
    (F64.infinity(), F64.infinity()),
  )

  bad = Limits { ..yearly, max_gap, piece_length }
  var stations = [7.0; 301], changes = [7.0; 301]
  expect pipebend.compare(
    before.survey(),
    after.survey(),
    bad,
    edit stations,
    edit changes,
  ) fails :bad_piece_length

  expect stations == [7.0; 301] and changes == [7.0; 301]
  expect run(before, after, Limits { ..bad, max_change: 0.0 }) fails :bad_max_change
  expect run(before, after, Limits { ..bad, max_gap: -1.0 }) fails :bad_max_gap
}

test "a piece length of zero means no pieces" {
  report = run(line(1), line(2), Limits { ..yearly, piece_length: each(0.0, -0.0) }).report
  expect report.pieces.is_empty() and report.smoothness is not none
}

// A slow model of the ticket's rules. Each comparison is a call without pieces, which has a model
// of its own.

type Model { changes: List<F64>, pieces: List<Piece> }

fn model(before: Sample, after: Sample, limits: Limits) -> Model {
  stations = run(before, after, Limits { ..limits, piece_length: 0.0 }).stations
  var changes = stations.map(_ => F64.nan()), pieces = List<Piece>()
  for k in -20..20 {
    (low, high) = (F64(k), F64(k + 1))
    own = stations.filter(at => low <= at / limits.piece_length < high)
    if own.is_empty() { continue }

    earlier = before.only(at => low - 1.0 <= at / limits.piece_length < high + 1.0)
    later = after.only(at => low - 1.0 <= at / limits.piece_length < high + 1.0)
    first_station = stations.count(at => at < own[0])
    var smoothness: F64? = none
    if earlier.distances.size >= 4 and later.distances.size >= 4 {
      outcome = run(earlier, later, Limits { ..limits, piece_length: 0.0 })
      smoothness = outcome.report.smoothness
      for i, at in own { changes[first_station + i] = outcome.change_at(at) }
    }

    last_station = first_station + own.size - 1
    pieces.push(Piece {
      start: own[0],
      end: own[own.size - 1],
      first_station,
      last_station,
      smoothness,
    })
  }

  Model { changes, pieces }
}

// Draws two ragged surveys of about 70, on both sides of zero, and limits with short pieces.
fn drawn(seed: Int, is_misread: Bool) -> (Sample, Sample, Limits) {
  var rng = random.new(seed)
  (before, after) = if is_misread { misread_pair(seed) } else { ragged_pair(seed) }
  (origin, max_gap) = (100.0 * rng.float(), 2.5 + 2.5 * rng.float())
  limits = Limits {
    max_change: 0.0002 + 0.002 * rng.float(),
    max_gap,
    piece_length: max_gap * [3.0, 3.0 + 5.0 * rng.float()][rng.below(2)],
  }

  (before.rechained(_ => -origin), after.rechained(_ => -origin), limits)
}

test "the changes and the pieces are the model's" (seed: Int) {
  (before, after, limits) = drawn(seed, each(false, true))
  (outcome, wanted) = (run(before, after, limits), model(before, after, limits))
  expect outcome.report.pieces == wanted.pieces
  for k, change in outcome.changes {
    expect if wanted.changes[k].is_nan() { change.is_nan() } else { change == wanted.changes[k] }
  }
}

test "a change is known just where both surveys show it, wherever the boundaries fall" (seed: Int) {
  (before, later, limits) = drawn(seed, false)
  after = later.exactly(level)
  outcome = run(before.exactly(level), after, limits)
  for k, station in outcome.stations {
    expect outcome.changes[k].is_finite()
      == (shows(before, station, limits.max_gap) and shows(after, station, limits.max_gap))
  }
}
