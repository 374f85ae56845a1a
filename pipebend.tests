import random
import ./outcomes { hundreds, in_pieces, run, shows, strictest, tight, unwithheld, yearly }
import ./plain
import ./samples {
  Marks, Sample, hills, level, marked, misread_pair, ragged_pair, sag, surveyed, unmoved,
}
import ./spline
import ./textbook

type Points = Int where 4 <= it <= 60

fn sagging(distance: F64) -> F64 { hills(distance) + sag(distance, 300.0, 10.0, 0.4) }

test "exact heights give a new sag's true curvature" {
  seed = each(1..=5)
  outcome = run(
    surveyed(seed, 300, level).exactly(hills),
    surveyed(-seed, 280, level).exactly(sagging),
    tight,
  )

  // A cubic spline's curvature is off by about span^2 / 12 times the fourth derivative, or 1e-4.
  for k, station in outcome.stations {
    if not 20.0 < station < 520.0 { continue }
    z = (station - 300.0) / 10.0
    expect (outcome.changes[k] - 0.004 * (1.0 - z * z) * (-z * z / 2.0).exp()).abs() < 1e-4
  }

  // The pipe bends up at the bottom of the sag, and down at its two shoulders.
  flagged = outcome.flagged()
  for peak in [283.0, 300.0, 317.0] { expect flagged.any(it => it.start < peak < it.end) }
  expect flagged.all(stretch => 265.0 < stretch.start and stretch.end < 335.0)
}

test "a new sag is found among old hills, through noise" {
  // Noise alone puts about 0.0003 into each change, and up to 0.001 somewhere along the line.
  seed = each(1..=5)
  limits = Limits { ..tight, max_change: 0.002 }
  flagged = run(surveyed(seed, 300, hills), surveyed(-seed, 280, sagging), limits).flagged()
  expect flagged.any(stretch => stretch.start < 300.0 < stretch.end)
  expect flagged.all(stretch => 265.0 < stretch.start and stretch.end < 335.0)
}

test "a pipe that hasn't moved is acceptable between its ends" {
  seed = each(1..=5)
  outcome = run(surveyed(seed, 300, hills), surveyed(-seed, 280, hills), tight)
  expect outcome.verdicts() == [:unknown, :acceptable, :unknown]
}

test "a shift or a tilt shows no bending" (seed: Int, size: Points, shift: i16, tilt: i8) {
  before = surveyed(seed, size, hills)
  after = before.moved(distance => F64(shift) / 10.0 + F64(tilt) / 100.0 * distance)

  // Heights of up to 3,500 are rounded by up to 2.3e-13, and points are at least 1 apart.
  expect run(before, after, tight).largest_change() <= 3e-12
}

test "a straight pipe shows no bending, wherever each year's points are" (seed: i32, tilt: i8) {
  before = surveyed(seed, 30, level).exactly(distance => 800.0 - 0.03 * distance)
  after = surveyed(Int(seed) + 1, 40, level).exactly(distance => F64(tilt) / 100.0 * distance)
  expect run(before, after, tight).largest_change() <= 1e-12
}

test "on the same marks, swapping the years reverses each change" {
  first = surveyed(1, 200, hills)
  second = Sample { ..surveyed(2, 200, level), distances: first.distances }.moved(sagging)
  backward = run(second, first, tight).changes.map(change => (0.0 - change).bits())
  expect run(first, second, tight).changes.map(change => change.bits()) == backward
}

test "bad input is refused" {
  good = surveyed(1, 10, hills)
  expect run(surveyed(1, 3, hills), good, tight) fails :bad_before(:too_few_points)
  expect run(good, good.moved(_ => F64.nan()), tight) fails :bad_after(:bad_height(0))
  bad = each(0.0, -1.0, F64.nan())
  expect run(good, good, Limits { ..tight, max_change: bad }) fails :bad_max_change
  expect run(good, good, Limits { ..tight, max_gap: bad }) fails :bad_max_gap
}

test "of several faults, the message gives the first, and the arrays' room comes last" {
  (good, limits) = (marked(6, 3.0, level), Limits { max_change: 0.0, max_gap: 0.0 })
  var before = copy good, after = marked(3, 3.0, level)
  before.distances[2] = F64.nan()
  before.heights[2] = F64.nan()
  before.errors[2] = 0.0
  expect refusal(before, after, limits)
    == "the earlier survey can't be used: point 3's distance isn't a number between -1e20 and 1e20"

  before.distances[2] = 6.0
  expect refusal(before, after, limits)
    == "the earlier survey can't be used: point 3's height isn't a number between -1e20 and 1e20"

  after = copy good
  after.distances[2] = 3.0
  after.errors[2] = 0.0
  expect refusal(good, after, limits)
    == "the later survey can't be used: point 3's error isn't a number between 1e-20 and 1e20"

  expect refusal(good, good, limits) == "the limit on the change in curvature has to be above zero"
  expect refusal(good, good, Limits { ..limits, max_change: 0.0015 })
    == "the limit on the distance between points has to be above zero"
}

// Returns the message for a call whose arrays have no room.
fn refusal(before: Sample, after: Sample, limits: Limits) -> Text {
  var stations = List<F64>(), changes = List<F64>()
  _ = compare(before.survey(), after.survey(), limits, edit stations, edit changes) catch problem {
    return describe(problem)
  }

  panic("a call with no room is refused")
}

test "each array needs room for the stations, and no more" {
  sample = surveyed(1, 10, hills)
  survey = sample.survey()
  var short = [7.0; 9], exact = [7.0; 10], long = [7.0; 11]
  expect compare(survey, survey, tight, edit short, edit exact) fails :no_room(10)
  expect compare(survey, survey, tight, edit exact, edit short) fails :no_room(10)
  expect short == [7.0; 9] and exact == [7.0; 10]
  expect compare(survey, survey, tight, edit exact, edit long).station_count == 10
  expect exact[..] == sample.distances[..] and long[10] == 7.0
}

test "each change is the plain model's, whatever each year's gaps, ends and marks" (seed: Int) {
  (before, exact) = if each(false, true) { misread_pair(seed) } else { ragged_pair(seed) }

  // Marks are 1 to 3 apart, so some of these slips are too large for the same mark.
  slip = each(0.0, 0.25)
  after = exact.rechained(distance => slip * distance.sin())
  (outcome, overlaps) = (run(before, after, tight), plain.overlaps(before, after, tight.max_gap))
  chosen = outcome.report.smoothness else panic("the surveys share four marks")
  wanted = plain.changes(overlaps, chosen, after, outcome.stations, tight.max_change)
  for k, change in outcome.changes {
    expect if wanted[k].is_nan() { change.is_nan() } else { (change - wanted[k]).abs() <= 1e-10 }
  }
}

fn prediction_error(voters: [Sample], says: [List<F64>], smoothness: F64) -> F64 {
  var total = 0.0
  for n, sample in voters {
    total += spline.prediction_error(sample.survey(), says[n], smoothness)
  }

  total
}

test "no smoothness predicts the movement better than the one that's reported" (seed: Int) {
  (before, after) = ragged_pair(seed)
  voters = plain.overlaps(before, after, tight.max_gap).map(overlap => overlap.voters)
  says = voters.map(sample => textbook.says(sample, voters))
  chosen = run(before, after, tight).report.smoothness else panic("the surveys share four marks")
  found = prediction_error(voters, says, chosen)
  for rung in -160..480 {
    expect found <= 1.001 * prediction_error(voters, says, (F64(rung) / 8.0).exp2())
  }
}

test "the unit of length doesn't matter" {
  (before, after) = (surveyed(1, 200, hills), surveyed(2, 200, sagging))
  unit = F64(2).powi(each(-50, 10, 50))
  [small, large] = [before, after].map(sample => Sample {
    distances: sample.distances.map(x => x * unit),
    heights: sample.heights.map(x => x * unit),
    errors: sample.errors.map(x => x * unit),
  }) else panic("there are two")

  scaled = run(small, large, Limits { max_change: tight.max_change / unit, max_gap: 5.0 * unit })
  plain = run(before, after, tight)
  expect scaled.verdicts() == plain.verdicts()
  for k, change in plain.changes {
    expect change.is_nan() or (scaled.changes[k] * unit - change).abs() <= 1e-15
  }
}

test "the most extreme numbers that are allowed don't overflow" (seed: Int) {
  var rng = random.new(seed)
  distances: List<F64> = [-1e20, -1.0, -1e-20, 0.0, 1e-20, 2e-20, 1.0, 1e20]
  heights = distances.map(_ => [-1e20, 0.0, 1e-20, 1.0, 1e20][rng.below(5)])
  errors = distances.map(_ => [1e-20, 1.0, 1e20][rng.below(3)])
  after = Sample { distances, heights, errors }
  outcome = unwithheld(after.exactly(level), after, F64.infinity())
  expect outcome.changes[1..7].all(change => change.is_finite())
}

test "nor do they overflow when the years' distances differ" (seed: Int) {
  var rng = random.new(seed)
  places: List<F64> = [-1e20, -1e19, -1.0, -2e-20, -1e-20, 0.0, 1e-20, 2e-20, 1.0, 1e19, 1e20]
  years = List.filled_by(2, _ => {
    var shuffled = copy places
    rng.shuffle(edit shuffled)
    distances = shuffled[..4 + rng.below(6)].sorted()
    heights = distances.map(_ => [-1e20, 0.0, 1e-20, 1.0, 1e20][rng.below(5)])
    Sample { distances, heights, errors: distances.map(_ => [1e-20, 1.0, 1e20][rng.below(3)]) }
  })

  outcome = unwithheld(years[0], years[1], F64.infinity())
  for k, station in outcome.stations {
    expect outcome.changes[k].is_finite()
      == years.all(it => it.distances[1] <= station <= it.distances[it.distances.size - 2])
  }
}

// A length of any size that's allowed, which is often the least or the most.
fn any_length(edit rng: random.Rng) -> F64 {
  F64(10).pow(60.0 * rng.float() - 30.0).clamp(1e-20, 1e20)
}

test "nor do numbers of any size, when the years' gaps and ends differ too" (seed: Int) {
  var rng = random.new(seed)
  signs = [-1.0, 1.0]
  var places = List.filled_by(24, _ => signs[rng.below(2)] * any_length(edit rng)).sorted()
  places = places.filter(place => not places.any(other => 0.0 < place - other < 1e-20))
  places.dedup()
  years = List.filled_by(2, _ => {
    distances = rng.sample(places, 4 + rng.below(places.size - 3)).sorted()
    heights = distances.map(_ => signs[rng.below(2)] * any_length(edit rng))
    Sample { distances, heights, errors: distances.map(_ => any_length(edit rng)) }
  })

  max_gap = 2.0 * any_length(edit rng)
  outcome = unwithheld(years[0], years[1], max_gap)
  for k, station in outcome.stations {
    expect outcome.changes[k].is_finite() == years.all(year => shows(year, station, max_gap))
  }

  // Nor do pieces of any length stop the call, or the looser curve overflow.
  piece_length = 3.0 * max_gap + [0.0, any_length(edit rng)][rng.below(2)]
  expect run(years[0], years[1], Limits { ..tight, max_gap, piece_length }).stations
    == outcome.stations
  fitted = find_bending(years[0].survey(), years[1].survey(), max_gap, outcome.stations)
  for k, looser in fitted.looser { expect looser.is_finite() == outcome.changes[k].is_finite() }
}

test describe {
  :bad_before(:too_few_points) => "the earlier survey can't be used: it has fewer than 4 points"
  :bad_after(:out_of_order(7)) => "the later survey can't be used: point 8 isn't farther along than point 7"
  :no_room(12)                 => "each output array needs room for 12 stations"
}

// The later crew levels the same marks, but their distances come out a little differently.

test "a sag is found beside an old step when the distances differ by rounding, or a millimeter" {
  (built, slip) =
    (marked(13, 3.0, distance => if distance > 13.0 { 0.15 } else { 0.0 }), each(1e-12, 0.001))
  after = built.noisy(2).moved(distance => sag(distance, 18.0, 6.0, 0.108))
  outcome = run(built.noisy(1), after.rechained(_ => slip), yearly)
  expect outcome.change_at(18.0) > yearly.max_change
}

test "a pipe that drops shows no bending when the distances differ by rounding" {
  before = marked(13, 3.0, level).noisy(2)
  expect run(before, before.moved(_ => -0.05).rechained(_ => 1e-12), yearly).largest_change()
    < 1e-12
}

test "a shift or a tilt shows no bending, however the distances were rounded" (
  marks: Marks,
  seed: Int,
  shift: i8,
  tilt: i8,
) {
  var rng = random.new(seed)
  (before, same) = unmoved(marks)
  after = same
    .moved(distance => F64(shift) / 100.0 + F64(tilt) / 1000.0 * distance)
    .rechained(distance => distance * F64.epsilon() * F64(rng.below(3) - 1))

  // A distance is off by up to 1e-13, where the earlier curve may be as steep as 100 to 1.
  outcome = run(before, after, strictest(each(yearly, in_pieces)))
  expect outcome.changes.all(change => change.is_nan() or change.abs() < 1e-10)
}

test "an old bend at a gap or an end shows nothing when the distances were converted from feet" {
  marks = marked(101, 1.0, i => 0.3048 * max(i - 43.0, 0.0))
  (resumed, wanted) = each(
    (
      49.0,
      "unknown 3.048, acceptable 128.016, unknown 152.400, acceptable 301.752, unknown 304.800",
    ),
    (101.0, "unknown 3.048, acceptable 128.016, unknown 304.800"),
  )

  var before = marks.without(43.0, resumed), after = marks.moved(_ => 0.05)
  before.distances = before.distances.map(i => i * 10.0 * 0.3048)
  after.distances = after.distances.map(i => i * 3048.0 / 1000.0)
  outcome = run(before, after, each(yearly, hundreds))
  expect outcome.report.stretches.map(it => "{it.verdict} {it.end.to_fixed(3)}").join(", ")
    == wanted
  expect outcome.listed().is_empty() and outcome.largest_change() < 1e-9
}

// Returns the survey with its distances rounded afresh, in their last bits or by up to half a
// millimeter.
fn Sample.rounded(self, is_coarse: Bool, edit rng: random.Rng) -> Sample {
  @rechained(at => F64(rng.below(3) - 1) * if is_coarse { 0.0005 } else { at * F64.epsilon() })
}

test "rounding gets nothing flagged or listed, whatever the earlier survey's gaps and ends" (
  seed: Int,
) {
  var rng = random.new(seed)
  built = marked(60, 3.048, _ => 0.1 * rng.normal()).rechained(_ => 1.0)
  var before = built.between(20.0 * rng.float(), 160.0 + 30.0 * rng.float())
  for _ in 0..rng.below(4) {
    gap = 180.0 * rng.float()
    before = before.without(gap, gap + 10.0 + 20.0 * rng.float())
  }

  (after, is_coarse) = (built.moved(at => 0.05 - 0.002 * at), each(false, true))
  outcome = run(
    before.rounded(is_coarse, edit rng),
    after.rounded(is_coarse, edit rng),
    each(yearly, in_pieces),
  )
  expect outcome.flagged().is_empty() and outcome.listed().is_empty()
}

test "nor does it when it decides what's a gap, or which piece a mark is in" (seed: Int) {
  var rng = random.new(seed)
  before = marked(40, 5.0, _ => 0.1 * rng.normal()).only(_ => rng.chance(0.8))
  after = before.moved(at => 0.05 - 0.002 * at).only(_ => rng.chance(0.85))
  outcome =
    run(before.rounded(false, edit rng), after.rounded(false, edit rng), each(yearly, in_pieces))
  expect outcome.flagged().is_empty() and outcome.listed().is_empty()
}

test "nor does it alter the smoothness of a pipe that has sagged" (seed: Int) {
  var rng = random.new(seed)
  (before, after) = ragged_pair(seed)

  // Rounding does decide whether both years show a lone station, and so whether it has a curve.
  if plain.overlaps(before, after, tight.max_gap).any(it => it.start == it.end) { return }

  [exact, rounded] = [copy after, after.rounded(false, edit rng)].map(later => {
    run(before, later, tight).report.smoothness else panic("the surveys share four marks")
  }) else panic("there are two")

  expect (rounded / exact - 1.0).abs() <= 1e-3
}

test "a pipe's old roughness never hides a plain sag, with distances up to 2 cm off" (seed: Int) {
  var rng = random.new(seed)
  (roughness, slip) = (0.1 * rng.float(), 0.02 * rng.float().powi(4))
  built = marked(101, 3.0, level).moved(_ => roughness * rng.normal())
  center = 30.0 + 240.0 * rng.float()
  after = built.freshly_noisy(edit rng)
    .moved(distance => sag(distance, center, 6.0, 0.216))
    .rechained(_ => slip * (2.0 * rng.float() - 1.0))

  outcome = run(built.freshly_noisy(edit rng), after, yearly)
  expect outcome.flagged().any(stretch => stretch.start < center < stretch.end)
}
