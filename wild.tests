import random
import ./outcomes { hundreds, run, tight, yearly }
import ./samples { Sample, hills, level, level_line, marked, sag, surveyed, unmoved }

// A hill far above the datum, so that a height that's entered as 0 is wild.
fn hill(distance: F64) -> F64 { 400.0 + 10.0 * (distance / 100.0).sin() }

test "a wild later height doesn't drag the curve through the bottom of a sag unnoticed" {
  (line, limits) = (marked(301, 1.0, hill), each(yearly, hundreds))
  after = line.noisy(2).moved(distance => sag(distance, 160.0, 10.0, 0.5))
  expect run(line.noisy(1), after, limits).verdicts_between(152.0, 168.0) == [:flagged]

  outcome = run(line.noisy(1), after.lowered(210.0, 100.0), limits)
  expect not outcome.accepts(160.0)
  expect not outcome.accepts(210.0) and outcome.listed().has(210.0)
}

test "a wild earlier height doesn't hide a distant sag when the years' distances differ" {
  (line, limits, slip) = (marked(101, 3.0, hill), each(yearly, hundreds), each(0.02, 1.5))
  (before, unmoved) = (line.noisy(1), line.rechained(_ => slip).exactly(hill).noisy(2))
  quiet = run(before, unmoved, limits)
  expect quiet.outline().contains(", acceptable {3.0 + slip}-297,") and quiet.listed().is_empty()

  after = unmoved.moved(distance => sag(distance, 90.0, 6.0, 0.108))
  expect run(before, after, limits).verdicts_between(90.0, 90.0) == [:flagged]

  var misread = copy before
  misread.heights[156 / 3] = 0.0
  expect not run(misread, after, limits).accepts(90.0)

  // Nor do two.
  misread.heights[180 / 3] = 0.0
  expect not run(misread, after, limits).accepts(90.0)
}

test "a wild earlier height only counts if a later point is within a tenth of a spacing of it" {
  (before, limits) = (level_line(1).lowered(150.0, -1.0), each(yearly, hundreds))
  near = run(before, level_line(2).rechained(_ => 0.29), limits)
  expect near.outline()
    == "unknown 0-3.29, acceptable 3.29-147, unknown 147-156, acceptable 156-297, unknown 297-300.29"

  expect near.lists([(150.29, -1.006)], 0.0005)

  far = run(before, level_line(2).rechained(_ => 0.31), limits)
  expect far.outline() == "unknown 0-3.31, acceptable 3.31-297, unknown 297-300.31"
  expect far.listed().is_empty()
}

// Draws a line, and a sag on it that's at least 0.3 deep and twice the limit. Returns both years'
// surveys, the sag's center, and a mark that's well away from it. The later marks are the same, or
// up to half a spacing farther along.
fn drawn(edit rng: random.Rng) -> (Sample, Sample, F64, Size) {
  (spacing, terrain) = (1.0 + 4.0 * rng.float().powi(2), rng.below(3))
  size = (200.0 / spacing).to_int() else panic("the spacing is from 1 to 5")
  slip = [0.0, 1e-9, 0.1 * rng.float(), 0.5 * rng.float()][rng.below(4)]
  years = [0.0, slip * spacing].map(along => {
    marked(size, spacing, level)
      .rechained(_ => along)
      .exactly(at => [level(at), hill(at), hills(at)][terrain])
      .leveled(edit rng)
  })

  (center, depth) = (20.0 + 150.0 * rng.float(), 0.3 + rng.float().powi(4))
  width = (1.0 - 0.8 * rng.float().powi(4)) * (depth / 0.003).sqrt()
  far = List.filled_by(size, i => i).filter(i => (F64(i) * spacing - center).abs() > 20.0)
  mark = [far[0], far[far.size - 1], far[rng.below(far.size)]][min(rng.below(8), 2)]
  (years[0], years[1].moved(at => sag(at, center, width, depth)), center, mark)
}

// The harm takes a misreading of just the right size, so these go up by half from 0.05 to over 500.
// The last two are of any size.
fn misreadings(edit rng: random.Rng) -> List<F64> {
  least = 0.05 + 0.025 * rng.float()
  sizes = List.filled_by(24, n => least * F64(1.5).powi(n))
    + List.filled_by(2, _ => F64(10).pow(20.0 * rng.float()))

  sizes + sizes.map(size => -size)
}

test "one wild height of any size, in either year, never makes a deep sag acceptable" (seed: Int) {
  var rng = random.new(seed)
  (before, after, center, mark) = drawn(edit rng)
  (year, limits) = (rng.below(2), [yearly, hundreds][rng.below(2)])
  for misreading in misreadings(edit rng) {
    var years = [copy before, copy after]
    years[year].heights[mark] += misreading
    expect not run(years[0], years[1], limits).accepts(center)
  }
}

fn Sample.wild_marks(self) -> List<F64> {
  errors = tame(@survey()).errors
  List.filled_by(errors.size, i => i).filter(i => errors[i] != @errors[i]).map(i => @distances[i])
}

test "a lone height is wild wherever it is, and its neighbors aren't" {
  (mark, drop) = (3.0 * F64(each(0..13)), each(0.3, -400.0, 1e20))
  expect marked(13, 3.0, hill).noisy(1).lowered(mark, drop).wild_marks() == [mark]
}

test "a bend, a step and a benchmark aren't wild" {
  var line = marked(13, 3.0, hill).noisy(1)
  expect line.moved(distance => max(distance - 18.0, 0.0)).wild_marks().is_empty()
  expect line.moved(distance => if distance > 18.0 { 3.0 } else { 0.0 }).wild_marks().is_empty()
  line.errors[each(0..13)] = 1e-9
  expect line.wild_marks().is_empty()
}

test "wild heights that are marked as uncertain raise no flag, in either year" {
  (tame, is_earlier, count) = (surveyed(1, 100, hills), each(false, true), each(1, 2))
  var wild = surveyed(2, 100, hills)
  for i in 50..50 + count { wild.heights[i] += 1.0 }

  // Two bear each other out. One alone predicts nothing, so the curve leaves it unexplained.
  trusted = run(tame, wild, tight)
  if count == 2 { expect trusted.verdicts().has(:flagged) }
  expect not trusted.verdicts_between(wild.distances[49], wild.distances[51]).has(:acceptable)
  for i in 50..50 + count { wild.errors[i] = 1.0 }
  outcome = if is_earlier { run(wild, tame, tight) } else { run(tame, wild, tight) }
  expect not outcome.verdicts().has(:flagged)
}

test "a lone wild height with a small error is never acceptable, in either year" (seed: Int) {
  var rng = random.new(seed)
  tame = surveyed(seed, 100, hills)
  var wild =
    Sample { ..surveyed(rng.below(1_000_000), 100, level), distances: tame.distances }.moved(hills)

  i = rng.below(100)
  wild.heights[i] += [-1.0, 1.0][rng.below(2)] * 0.1 * F64(1000).pow(rng.float())
  (mark, slip) = (tame.distances[i], each(0.0, 0.02))
  wild = wild.rechained(_ => slip)
  outcome = if each(false, true) { run(wild, tame, tight) } else { run(tame, wild, tight) }
  expect not outcome.verdicts_between(mark - 0.01, mark + 0.03).has(:acceptable)
}
