import random
import ./outcomes { Outcome, all_acceptable, hundreds, run, shows, yearly }
import ./pipebend
import ./plain
import ./samples { Sample, level, level_line, marked, misread_pair, ragged_pair, sag }

test "a sag that a line of 30 km would outvote is flagged" {
  marks = marked(10_001, 3.0, level)
  outcome = run(marks.noisy(1), marks.noisy(2).moved(at => sag(at, 15000.0, 6.0, 0.108)), hundreds)
  expect outcome.outline()
    == "unknown 0-3, acceptable 3-14982, unknown 14982-14988, acceptable 14988-14994, flagged 14994-15006, acceptable 15006-29997, unknown 29997-30000"

  expect (outcome.change_at(15000.0) - 0.00205).abs() <= 0.000005
  expect outcome.report.pieces.size == 301 and outcome.report.unexplained.is_empty()
}

test "pieces flag sags of 108 mm all along 30 km, and raise few stray flags" {
  var rng = random.new(each(1..=2))
  marks = marked(10_001, 3.0, level)
  [before, quiet] =
    List.filled_by(2, _ => marks.moved(_ => 0.003 * rng.normal())) else panic("there are two")
  centers = List.filled_by(50, n => 600.0 * F64(n) + 250.0 + 100.0 * rng.float())
  after = quiet.moved(at => centers.sum(center => sag(at, center, 6.0, 0.108)))
  outcome = run(before, after, hundreds)
  for center in centers {
    expect outcome.verdicts_between(center, center) == [:flagged]
  }

  // On a pipe that hasn't moved, there's about one to 100 km.
  expect run(before, quiet, hundreds).flagged().size <= 2
}

test "a sag that the curve half follows is borderline" {
  marks = marked(1001, 3.0, level)
  (before, after) = (marks.noisy(1), marks.noisy(2).moved(at => sag(at, 399.0, 4.0, 0.048)))
  outcome = run(before, after, hundreds)
  expect outcome.outline()
    == "unknown 0-3, acceptable 3-396, unknown 396-402, acceptable 402-2997, unknown 2997-3000"

  expect outcome.report.unexplained.is_empty()
  expect run(before, after, yearly).outline() == all_acceptable(3000)

  // The curve is within the limit there, and is as borderline when its points are judged whole.
  (earlier, later) = (before.between(200.0, 499.0), after.between(200.0, 499.0))
  fitted = bending.find_bending(earlier.survey(), later.survey(), yearly.max_gap, [399.0])
  expect (fitted.fit.changes[0] - 0.0013).abs() <= 0.00005
  expect run(earlier, later, yearly).change_at(399.0).is_nan()
}

test "a misread rod doesn't hide a sag in another piece" {
  honest = level_line(2, 900).moved(distance => sag(distance, 60.0, 6.0, 0.108))
  misread = honest.lowered(450.0, -0.3048)
  outcome = run(level_line(1, 900), misread, hundreds)
  expect outcome.flagged().map(it => (it.start, it.end))
    == [(48.0, 54.0), (57.0, 66.0), (69.0, 75.0)]
  expect (outcome.change_at(60.0) - 0.0031).abs() <= 0.00005
  expect outcome.lists([(450.0, 0.298)], 0.0005) and outcome.outline().contains("unknown 444-456")
  expect outcome.changes[..100].map(change => change.bits())
    == run(level_line(1, 900), honest, hundreds).changes[..100].map(change => change.bits())

  expect run(level_line(1, 900), misread, yearly).flagged().is_empty()
}

test "a point that only the next piece's curve misses is unknown on both sides of the boundary" {
  after = level_line(2, 900).lowered(399.0, 0.025)
  own = run(level_line(1, 900).between(200.0, 499.0), after.between(200.0, 499.0), yearly)
  expect own.report.unexplained.is_empty()

  outcome = run(level_line(1, 900), after, hundreds)
  expect outcome.lists([(399.0, -0.0236)], 0.00005)
  for station in [396.0, 399.0, 402.0] { expect outcome.change_at(station).is_nan() }
  expect outcome.outline()
    == "unknown 0-3, acceptable 3-393, unknown 393-405, acceptable 405-897, unknown 897-900"
}

test "a piece can't list a point whose surroundings have none of its stations" {
  moved = [level_line(1, 900), level_line(2, 900).lowered(399.0, 0.025)].map(
    year => year.rechained(_ => -2.5)
  )
  next = run(moved[0].between(300.0, 599.9), moved[1].between(300.0, 599.9), yearly)
  expect next.report.unexplained.map(point => point.distance) == [396.5]
  expect run(moved[0], moved[1], hundreds).report.unexplained.is_empty()
}

test "a piece with too few points is unknown, and isn't refused" {
  before = level_line(1, 900).rechained(_ => -300.0)
  after = level_line(2, 900).rechained(_ => -300.0).without(90.0, 249.0).without(252.0, 420.0)
  outcome = run(before, after, hundreds)
  expect outcome.outline()
    == "unknown -300--297, acceptable -297-87, unknown 87-423, acceptable 423-597, unknown 597-600"

  pieces = outcome.report.pieces
  ends = pieces.map(piece => (piece.start, piece.end))
  expect ends.size == 10 and outcome.report.smoothness is none
  expect (ends[0], ends[2]) == ((-300.0, -201.0), (-99.0, -3.0))
  expect (ends[5], ends[9]) == ((201.0, 297.0), (600.0, 600.0))
  for n, piece in pieces { expect (piece.smoothness is none) == (n == 5) }
}

test "an old bend on a boundary shows nothing when the pipe tilts" {
  before = level_line(1, 900).moved(distance => 0.105 * max(distance - 300.0, 0.0))
  after = before.moved(distance => 0.002 * distance - 0.05)
  outcome = run(before, after, Limits { ..yearly, piece_length: each(100.0, 30.0) })
  expect outcome.outline() == all_acceptable(900)
  expect outcome.largest_change() <= 1e-12 and outcome.report.unexplained.is_empty()
}

test "an old bend on a boundary shows nothing when rounding splits its mark between two pieces" {
  built = level_line(1, 900).moved(distance => 0.105 * max(distance - 300.0, 0.0))
  (earlier, later) = each((0.0, -1e-13), (-1e-13, 0.0))
  after = built.moved(distance => 0.002 * distance - 0.05).rechained(_ => later)
  outcome =
    run(built.rechained(_ => earlier), after, Limits { ..yearly, piece_length: each(100.0, 30.0) })

  expect outcome.verdicts() == [:unknown, :acceptable, :unknown]
  expect outcome.largest_change() <= 1e-12 and outcome.report.unexplained.is_empty()
}

test "a mark that's split by more than rounding is compared as the boundary falls" {
  (earlier, later, piece) = each((0.0, -1e-7, 1.0), (-1e-7, 0.0, 4.0))
  (before, after) =
    (level_line(1, 900).rechained(_ => earlier), level_line(2, 900).rechained(_ => later))
  nearby = [before, after].map(year => year.only(at => piece - 1.0 <= at / 100.0 < piece + 2.0))
  station = 100.0 * piece + 50.0
  expect run(before, after, hundreds).change_at(station)
    == run(nearby[0], nearby[1], yearly).change_at(station)
}

test "empty pieces take no time, however many there are" {
  marks = marked(202, 3.0, level).rechained(at => if at > 300.0 { 1e12 - 303.0 } else { 0.0 })
  outcome = run(marks.noisy(1), marks.noisy(2), hundreds)
  expect outcome.report.pieces.size == 8
  expect outcome.verdicts() == [:unknown, :acceptable, :unknown, :acceptable, :unknown]
  expect outcome.report.stretches.map(stretch => stretch.end)
    == [3.0, 297.0, 1e12 + 3.0, 1e12 + 297.0, 1e12 + 300.0]
}

test "a piece's number may be too large for an Int, or for a double" {
  marks = Sample { ..marked(6, 1.0, level), distances: [-1e20, -1e19, 0.0, 1.0, 1e19, 1e20] }
  (length, count) = each((1e-9, 6), (1e-320, 3))
  outcome = run(marks, marks, Limits { ..yearly, max_gap: length / 4.0, piece_length: length })
  expect outcome.verdicts() == [:unknown] and outcome.report.pieces.size == count
}

test "a bad piece length is refused, after the other limits, and nothing is written" {
  (before, after) = (level_line(1, 900), level_line(2, 900))
  (piece_length, max_gap) = each(
    (29.9, 10.0),
    (-100.0, 10.0),
    (F64.nan(), 10.0),
    (F64.infinity(), 10.0),
    (100.0, F64.infinity()),
    (F64.infinity(), F64.infinity()),
  )

  bad = Limits { ..yearly, max_gap, piece_length }
  var stations = [7.0; 301], changes = [7.0; 301]
  expect pipebend.compare(
    before.survey(),
    after.survey(),
    bad,
    edit stations,
    edit changes,
  ) fails :bad_piece_length

  expect stations == [7.0; 301] and changes == [7.0; 301]
  expect run(before, after, Limits { ..bad, max_change: 0.0 }) fails :bad_max_change
  expect run(before, after, Limits { ..bad, max_gap: -1.0 }) fails :bad_max_gap
}

test "a piece length of zero means no pieces" {
  report = run(level_line(1, 900), level_line(2, 900), Limits {
    ..yearly,
    piece_length: each(0.0, -0.0),
  }).report

  expect report.pieces.is_empty() and report.smoothness is not none
}

// A slow model of the rules for pieces in README.md and NOTES.md. Each comparison is a call without
// pieces, which has a model of its own.

type Model { changes: List<F64>, pieces: List<Piece>, unexplained: List<(F64, F64)> }

fn model(before: Sample, after: Sample, limits: Limits) -> Model {
  stations = run(before, after, Limits { ..limits, piece_length: 0.0 }).stations
  var changes = stations.map(_ => F64.nan()), pieces = List<Piece>(), misses = List<(F64, F64)>()
  for k in -20..20 {
    (low, high) = (F64(k), F64(k + 1))
    own = stations.filter(at => low <= at / limits.piece_length < high)
    if own.is_empty() { continue }

    earlier = before.only(at => low - 1.0 <= at / limits.piece_length < high + 1.0)
    later = after.only(at => low - 1.0 <= at / limits.piece_length < high + 1.0)
    first_station = stations.count(at => at < own[0])
    var smoothness: F64? = none
    if earlier.distances.size >= 4 and later.distances.size >= 4 {
      outcome = run(earlier, later, Limits { ..limits, piece_length: 0.0 })
      smoothness = outcome.report.smoothness
      for i, at in own { changes[first_station + i] = outcome.change_at(at) }

      for point in outcome.report.unexplained {
        (start, end) = plain.around(after, point.distance)
        if own.any(at => start <= at <= end) { misses.push((point.distance, point.miss)) }
      }
    }

    last_station = first_station + own.size - 1
    pieces.push(Piece {
      start: own[0],
      end: own[own.size - 1],
      first_station,
      last_station,
      smoothness,
    })
  }

  for (distance, _) in misses {
    (start, end) = plain.around(after, distance)
    for k, at in stations {
      if start <= at <= end and changes[k].abs() <= limits.max_change { changes[k] = F64.nan() }
    }
  }

  Model { changes, pieces, unexplained: plain.listed(after, misses) }
}

// Draws two ragged surveys of about 70, on both sides of zero, and limits with short pieces.
fn drawn(seed: Int, is_misread: Bool) -> (Sample, Sample, Limits) {
  var rng = random.new(seed)
  (before, after) = if is_misread { misread_pair(seed) } else { ragged_pair(seed) }
  (origin, max_gap) = (100.0 * rng.float(), 2.5 + 2.5 * rng.float())
  limits = Limits {
    max_change: 0.0002 + 0.002 * rng.float(),
    max_gap,
    piece_length: max_gap * [3.0, 3.0 + 5.0 * rng.float()][rng.below(2)],
  }

  (before.rechained(_ => -origin), after.rechained(_ => -origin), limits)
}

test "with pieces, the changes and both lists are the model's" (seed: Int) {
  (before, after, limits) = drawn(seed, each(false, true))
  (outcome, wanted) = (run(before, after, limits), model(before, after, limits))
  expect outcome.report.pieces == wanted.pieces and outcome.lists(wanted.unexplained, 0.0)
  for k, change in outcome.changes {
    expect if wanted.changes[k].is_nan() { change.is_nan() } else { change == wanted.changes[k] }
  }
}

test "a change is known just where both surveys show it, wherever the boundaries fall" (seed: Int) {
  (before, later, limits) = drawn(seed, false)
  after = later.exactly(level)
  outcome = run(before.exactly(level), after, limits)
  for k, station in outcome.stations {
    expect outcome.changes[k].is_finite()
      == (shows(before, station, limits.max_gap) and shows(after, station, limits.max_gap))
  }
}

test "nothing is acceptable around a listed point, wherever the boundaries fall" (seed: Int) {
  (before, after, limits) = drawn(seed, true)
  outcome = run(before, after, limits)
  for point in outcome.report.unexplained {
    (start, end) = plain.around(after, point.distance)
    expect not outcome.verdicts_between(start, end).has(:acceptable)
  }
}

test "points more than two pieces from a station's own have no effect on its change" (seed: Int) {
  var rng = random.new(seed)
  length = 30.0 + 30.0 * rng.float()
  limits = Limits { ..yearly, piece_length: length }
  (start, end) = (2.0 * length, 7.0 * length)
  years = List.filled_by(2, _ => {
    var year = marked(301, 3.0, level).freshly_noisy(edit rng).between(0.0, 9.0 * length)
    for _ in 0..rng.below(4) {
      gap = 9.0 * length * rng.float()
      year = year.misread(edit rng).misread(edit rng).without(gap, gap + length * rng.float())
    }

    year
  })

  // The fifth piece is read with the rest of the line as it is, and with it cut off or wild.
  outcome = run(years[0], years[1], limits)
  is_cut = each(false, true)
  others = years.map(year => {
    year
      .moved(at => if start <= at < end { 0.0 } else { rng.normal() })
      .only(at => start <= at < end or not is_cut)
  })

  other = run(others[0], others[1], limits)
  for at in outcome.stations.filter(at => 4.0 <= at / length < 5.0) {
    expect outcome.change_at(at).bits() == other.change_at(at).bits()
  }
}
