import random
import ./limits { Limits }
import ./outcomes { all_acceptable, run, tight, yearly }
import ./plain
import ./samples { Sample, level, level_line, marked, misread_pair, sag }

test "each point is listed once and in order, with its largest miss, or the first of a tie" {
  found: List<(Size, F64)> = [(2, 0.1), (0, -0.3), (2, -0.2), (1, -0.5), (0, 0.3), (1, 0.4)]
  listed = list(found.map(((point, amount)) => Miss { point, amount }), [3.0, 6.0, 9.0, 12.0])
  expect listed.map(it => (it.distance, it.miss)) == [(3.0, -0.3), (6.0, -0.5), (9.0, -0.2)]
}

// Cross-validation takes each of these movements for noise, so the curve passes them by.

test "a deep, narrow sag is unknown" {
  line = marked(31, 8.0, level)
  after = line.noisy(2).lowered(112.0, 0.068).lowered(120.0, 0.5).lowered(128.0, 0.068)
  expect run(line.noisy(1), after, yearly).verdicts_between(72.0, 168.0) == [:unknown]
}

test "a line that drops at every other mark is unknown" {
  line = marked(31, 8.0, level)
  var after = line.noisy(2)
  for i in 1..31 by 2 { after.heights[i] -= 0.1 }
  expect run(line.noisy(1), after, yearly).outline() == "unknown 0-240"
}

test "a mark that drops alone is unknown with its neighbors, in either year" {
  (earlier, later) = each((0.0, 0.1), (0.0, 0.3), (0.1, 0.0))
  outcome = run(level_line(1).lowered(150.0, earlier), level_line(2).lowered(150.0, later), yearly)
  for station in [147.0, 150.0, 153.0] { expect outcome.change_at(station).is_nan() }
  expect outcome.outline()
    == "unknown 0-3, acceptable 3-144, unknown 144-156, acceptable 156-297, unknown 297-300"
}

test "an unexplained point's neighbors are those of the later survey" {
  expect run(level_line(1), level_line(2).lowered(150.0, 0.1).missing(153.0), yearly).outline()
    == "unknown 0-3, acceptable 3-144, unknown 144-159, acceptable 159-297, unknown 297-300"
}

test "a drop that's within the mark's error is acceptable" {
  var after = level_line(2).lowered(150.0, 0.1)
  after.errors[50] = 0.1
  expect run(level_line(1), after, yearly).outline() == all_acceptable(300)
}

test "a short sag that a long line outvotes is unknown" {
  line = marked(1001, 3.0, level)
  after = line.noisy(2).moved(distance => sag(distance, 1500.0, 4.0, 0.048))
  expect run(line.noisy(1), after, yearly).outline()
    == "unknown 0-3, acceptable 3-1494, unknown 1494-1506, acceptable 1506-2997, unknown 2997-3000"
}

test "a sag is unknown when a misread rod elsewhere stiffens the curve" {
  after = level_line(2).moved(distance => sag(distance, 60.0, 6.0, 0.108)).lowered(240.0, -0.3048)
  expect run(level_line(1), after, yearly)
    .outline()
    .contains("unknown 51-69, acceptable 69-225, unknown 225-255")
}

test "an infinite limit flags nothing, and unexplained points are still unknown and listed" {
  after = level_line(2).moved(distance => sag(distance, 60.0, 6.0, 0.108)).lowered(240.0, -0.15)
  outcome = run(level_line(1), after, Limits { ..yearly, max_change: F64.infinity() })
  expect outcome.outline()
    == "unknown 0-3, acceptable 3-54, unknown 54-66, acceptable 66-231, unknown 231-249, acceptable 249-297, unknown 297-300"

  expect outcome.listed() == [60.0, 237.0, 240.0, 243.0]
}

test "a change above the limit keeps its value beside an unexplained point" {
  after = level_line(2).moved(distance => sag(distance, 60.0, 6.0, 0.108)).lowered(60.0, 0.05)
  outcome = run(level_line(1), after, yearly)
  expect (outcome.change_at(60.0) - 0.0065).abs() < 0.00005
  expect (outcome.change_at(63.0) - 0.0016).abs() < 0.00005
  expect outcome.change_at(57.0).is_nan()
  expect outcome.outline().contains("flagged 48-54, unknown 54-57, flagged 57-66")
}

test "the pipe around a point that the textbook's curve misses is never acceptable" (seed: Int) {
  (before, after) = misread_pair(seed)
  outcome = run(before, after, tight)
  chosen = outcome.report.smoothness else panic("the surveys share four marks")
  for overlap in plain.overlaps(before, after, tight.max_gap) {
    for (start, end) in overlap.surroundings(after, chosen) {
      expect not outcome.verdicts_between(start, end).has(:acceptable)
    }
  }
}

test "the points that are listed, and their misses, are the plain model's" (seed: Int) {
  (before, after) = misread_pair(seed)
  outcome = run(before, after, tight)
  chosen = outcome.report.smoothness else panic("the surveys share four marks")
  misses = plain.overlaps(before, after, tight.max_gap).flat_map(it => it.misses(after, chosen))
  expect outcome.lists(plain.listed(after, misses), 1e-9)
}

test "the points of a sag that a line of 30 km outvotes are listed" {
  line = marked(10_001, 3.0, level)
  outcome = run(line.noisy(1), line.noisy(2).moved(it => sag(it, 15000.0, 6.0, 0.108)), yearly)
  expect outcome.outline()
    == "unknown 0-3, acceptable 3-14979, unknown 14979-15009, acceptable 15009-29997, unknown 29997-30000"

  expect outcome.lists(
    [(14985.0, 0.025), (14988.0, 0.022), (14997.0, -0.035), (15000.0, -0.044), (15003.0, -0.036)],
    0.0005,
  )
}

// README.md says how seldom. The widest and shallowest can be, but those are hardly ever drawn.
test "a deep sag is seldom acceptable, however narrow, on up to 1,001 marks" (seed: Int) {
  var rng = random.new(seed)
  line = marked([13, 31, 101, 1001][rng.below(4)], 3.0 + 5.0 * rng.float(), level)
  (bottom, depth) = (1 + rng.below(line.distances.size - 2), 0.1 + rng.float())

  // The widest has twice the limit at its bottom, and the narrowest lowers only one mark.
  (center, width) = (line.distances[bottom], (0.05 + 0.95 * rng.float()) * (depth / 0.003).sqrt())
  honest = line.freshly_noisy(edit rng).moved(it => sag(it, center, width, depth))
  var after = honest.misread(edit rng)

  // A misreading within the sag could fill it in.
  for i, distance in line.distances {
    if (distance - center).abs() <= 10.0 + 2.0 * width { after.heights[i] = honest.heights[i] }
  }

  outcome = run(line.freshly_noisy(edit rng), after, yearly)
  expect not outcome.verdicts_between(center, center).has(:acceptable)
}

test "an added mark that drops alone is unknown with its neighbors" {
  after = marked(201, 1.5, level).noisy(2).lowered(151.5, 0.1)
  expect run(level_line(1), after, yearly).outline()
    == "unknown 0-3, acceptable 3-148.5, unknown 148.5-154.5, acceptable 154.5-297, unknown 297-300"
}

test "a point's surroundings reach across a gap of the earlier survey" {
  // The first curve ends at 162, and misses it. The second starts there, and is level.
  before = marked(101, 3.0, level).without(150.0, 162.0)
  after = marked(101, 3.0, distance => if distance < 162.0 { 0.0 } else { -0.1 })
    .without(144.0, 153.0)
    .without(153.0, 162.0)

  expect run(before, after, yearly).outline()
    == "unknown 0-3, acceptable 3-147, unknown 147-168, acceptable 168-297, unknown 297-300"
}

test "rounding leaves no point unexplained, however small the errors" {
  before = Sample { ..level_line(1).moved(_ => 800.0), errors: List.filled(101, 1e-18) }
  after = before.moved(distance => 0.002 * distance - 0.05)
  expect run(before, after, yearly).outline() == all_acceptable(300)

  // The marks are 3 apart, so a miss counts from 3e-9.
  expect not run(before, after.lowered(150.0, 2.9e-9), yearly).change_at(150.0).is_nan()
  expect run(before, after.lowered(150.0, 3.2e-9), yearly).change_at(150.0).is_nan()

  // It's the nearer neighbor that counts.
  uneven = after.lowered(150.0, 3.2e-9).missing(each(147.0, 153.0))
  expect run(before, uneven, yearly).change_at(150.0).is_nan()
}
