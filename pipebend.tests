import random
import ./outcomes {
  all_acceptable, hundreds, in_pieces, run, shows, strictest, tight, unwithheld, yearly,
}
import ./plain
import ./samples {
  Grade, Mark, Marks, Sample, Step, bent_line, elbow, hills, level, marked, misread_pair,
  ragged_pair, resurveyed, sag, surveyed, unmoved,
}
import ./spline
import ./textbook

type Points = Int where 4 <= it <= 60

fn sagging(distance: F64) -> F64 { hills(distance) + sag(distance, 300.0, 10.0, 0.4) }

test "exact heights give a new sag's true curvature" {
  seed = each(1..=5)
  outcome = run(
    surveyed(seed, 300, level).exactly(hills),
    surveyed(-seed, 280, level).exactly(sagging),
    tight,
  )

  // A cubic spline's curvature is off by about span^2 / 12 times the fourth derivative, or 1e-4.
  for k, station in outcome.stations {
    if not 20.0 < station < 520.0 { continue }
    z = (station - 300.0) / 10.0
    expect (outcome.changes[k] - 0.004 * (1.0 - z * z) * (-z * z / 2.0).exp()).abs() < 1e-4
  }

  // The pipe bends up at the bottom of the sag, and down at its two shoulders.
  flagged = outcome.flagged()
  for peak in [283.0, 300.0, 317.0] { expect flagged.any(it => it.start < peak < it.end) }
  expect flagged.all(stretch => 265.0 < stretch.start and stretch.end < 335.0)
}

test "a new sag is found among old hills, through noise" {
  // Noise alone puts about 0.0003 into each change, and up to 0.001 somewhere along the line.
  seed = each(1..=5)
  limits = Limits { ..tight, max_change: 0.002 }
  flagged = run(surveyed(seed, 300, hills), surveyed(-seed, 280, sagging), limits).flagged()
  expect flagged.any(stretch => stretch.start < 300.0 < stretch.end)
  expect flagged.all(stretch => 265.0 < stretch.start and stretch.end < 335.0)
}

test "a pipe that hasn't moved is acceptable between its ends" {
  seed = each(1..=5)
  outcome = run(surveyed(seed, 300, hills), surveyed(-seed, 280, hills), tight)
  expect outcome.verdicts() == [:unknown, :acceptable, :unknown]
}

test "a shift or a tilt shows no bending" (seed: Int, size: Points, shift: i16, tilt: i8) {
  before = surveyed(seed, size, hills)
  after = before.moved(distance => F64(shift) / 10.0 + F64(tilt) / 100.0 * distance)

  // Heights of up to 3,500 are rounded by up to 2.3e-13, and points are at least 1 apart.
  expect run(before, after, tight).largest_change() <= 3e-12
}

test "a straight pipe shows no bending, wherever each year's points are" (seed: i32, tilt: i8) {
  before = surveyed(seed, 30, level).exactly(distance => 800.0 - 0.03 * distance)
  after = surveyed(Int(seed) + 1, 40, level).exactly(distance => F64(tilt) / 100.0 * distance)
  expect run(before, after, tight).largest_change() <= 1e-12
}

test "on the same marks, swapping the years reverses each change" {
  first = surveyed(1, 200, hills)
  second = Sample { ..surveyed(2, 200, level), distances: first.distances }.moved(sagging)
  backward = run(second, first, tight).changes.map(change => (0.0 - change).bits())
  expect run(first, second, tight).changes.map(change => change.bits()) == backward
}

test "bad input is refused" {
  good = surveyed(1, 10, hills)
  expect run(surveyed(1, 3, hills), good, tight) fails :bad_before(:too_few_points)
  expect run(good, good.moved(_ => F64.nan()), tight) fails :bad_after(:bad_height(0))
  bad = each(0.0, -1.0, F64.nan())
  expect run(good, good, Limits { ..tight, max_change: bad }) fails :bad_max_change
  expect run(good, good, Limits { ..tight, max_gap: bad }) fails :bad_max_gap
}

test "of several faults, the message gives the first, and the arrays' room comes last" {
  (good, limits) = (marked(6, 3.0, level), Limits { max_change: 0.0, max_gap: 0.0 })
  var before = copy good, after = marked(3, 3.0, level)
  before.distances[2] = F64.nan()
  before.heights[2] = F64.nan()
  before.errors[2] = 0.0
  expect refusal(before, after, limits)
    == "the earlier survey can't be used: point 3's distance isn't a number between -1e20 and 1e20"

  before.distances[2] = 6.0
  expect refusal(before, after, limits)
    == "the earlier survey can't be used: point 3's height isn't a number between -1e20 and 1e20"

  after = copy good
  after.distances[2] = 3.0
  after.errors[2] = 0.0
  expect refusal(good, after, limits)
    == "the later survey can't be used: point 3's error isn't a number between 1e-20 and 1e20"

  expect refusal(good, good, limits) == "the limit on the change in curvature has to be above zero"
  expect refusal(good, good, Limits { ..limits, max_change: 0.0015 })
    == "the limit on the distance between points has to be above zero"
}

// Returns the message for a call whose arrays have no room.
fn refusal(before: Sample, after: Sample, limits: Limits) -> Text {
  var stations = List<F64>(), changes = List<F64>()
  _ = compare(before.survey(), after.survey(), limits, edit stations, edit changes) catch problem {
    return describe(problem)
  }

  panic("a call with no room is refused")
}

test "each array needs room for the stations, and no more" {
  sample = surveyed(1, 10, hills)
  survey = sample.survey()
  var short = [7.0; 9], exact = [7.0; 10], long = [7.0; 11]
  expect compare(survey, survey, tight, edit short, edit exact) fails :no_room(10)
  expect compare(survey, survey, tight, edit exact, edit short) fails :no_room(10)
  expect short == [7.0; 9] and exact == [7.0; 10]
  expect compare(survey, survey, tight, edit exact, edit long).station_count == 10
  expect exact[..] == sample.distances[..] and long[10] == 7.0
}

test "each change is the plain model's, whatever each year's gaps, ends and marks" (seed: Int) {
  (before, exact) = if each(false, true) { misread_pair(seed) } else { ragged_pair(seed) }

  // Marks are 1 to 3 apart, so some of these slips are too large for the same mark.
  slip = each(0.0, 0.25)
  after = exact.rechained(distance => slip * distance.sin())
  (outcome, overlaps) = (run(before, after, tight), plain.overlaps(before, after, tight.max_gap))
  chosen = outcome.report.smoothness else panic("the surveys share four marks")
  wanted = plain.changes(overlaps, chosen, after, outcome.stations, tight.max_change)
  for k, change in outcome.changes {
    expect if wanted[k].is_nan() { change.is_nan() } else { (change - wanted[k]).abs() <= 1e-10 }
  }
}

fn prediction_error(voters: [Sample], says: [List<F64>], smoothness: F64) -> F64 {
  var total = 0.0
  for n, sample in voters {
    total += spline.prediction_error(sample.survey(), says[n], smoothness)
  }

  total
}

test "no smoothness predicts the movement better than the one that's reported" (seed: Int) {
  (before, after) = ragged_pair(seed)
  voters = plain.overlaps(before, after, tight.max_gap).map(overlap => overlap.voters)
  says = voters.map(sample => textbook.says(sample, voters))
  chosen = run(before, after, tight).report.smoothness else panic("the surveys share four marks")
  found = prediction_error(voters, says, chosen)
  for rung in -160..480 {
    expect found <= 1.001 * prediction_error(voters, says, (F64(rung) / 8.0).exp2())
  }
}

test "the unit of length doesn't matter" {
  (before, after) = (surveyed(1, 200, hills), surveyed(2, 200, sagging))
  unit = F64(2).powi(each(-50, 10, 50))
  [small, large] = [before, after].map(sample => Sample {
    distances: sample.distances.map(x => x * unit),
    heights: sample.heights.map(x => x * unit),
    errors: sample.errors.map(x => x * unit),
  }) else panic("there are two")

  scaled = run(small, large, Limits { max_change: tight.max_change / unit, max_gap: 5.0 * unit })
  plain = run(before, after, tight)
  expect scaled.verdicts() == plain.verdicts()
  for k, change in plain.changes {
    expect change.is_nan() or (scaled.changes[k] * unit - change).abs() <= 1e-15
  }
}

test "the most extreme numbers that are allowed don't overflow" (seed: Int) {
  var rng = random.new(seed)
  distances: List<F64> = [-1e20, -1.0, -1e-20, 0.0, 1e-20, 2e-20, 1.0, 1e20]
  heights = distances.map(_ => [-1e20, 0.0, 1e-20, 1.0, 1e20][rng.below(5)])
  errors = distances.map(_ => [1e-20, 1.0, 1e20][rng.below(3)])
  after = Sample { distances, heights, errors }
  outcome = unwithheld(after.exactly(level), after, F64.infinity())
  expect outcome.changes[1..7].all(change => change.is_finite())
}

test "nor do they overflow when the years' distances differ" (seed: Int) {
  var rng = random.new(seed)
  places: List<F64> = [-1e20, -1e19, -1.0, -2e-20, -1e-20, 0.0, 1e-20, 2e-20, 1.0, 1e19, 1e20]
  years = List.filled_by(2, _ => {
    var shuffled = copy places
    rng.shuffle(edit shuffled)
    distances = shuffled[..4 + rng.below(6)].sorted()
    heights = distances.map(_ => [-1e20, 0.0, 1e-20, 1.0, 1e20][rng.below(5)])
    Sample { distances, heights, errors: distances.map(_ => [1e-20, 1.0, 1e20][rng.below(3)]) }
  })

  outcome = unwithheld(years[0], years[1], F64.infinity())
  for k, station in outcome.stations {
    expect outcome.changes[k].is_finite()
      == years.all(it => it.distances[1] <= station <= it.distances[it.distances.size - 2])
  }
}

// A length of any size that's allowed, which is often the least or the most.
fn any_length(edit rng: random.Rng) -> F64 {
  F64(10).pow(60.0 * rng.float() - 30.0).clamp(1e-20, 1e20)
}

test "nor do numbers of any size, when the years' gaps and ends differ too" (seed: Int) {
  var rng = random.new(seed)
  signs = [-1.0, 1.0]
  var places = List.filled_by(24, _ => signs[rng.below(2)] * any_length(edit rng)).sorted()
  places = places.filter(place => not places.any(other => 0.0 < place - other < 1e-20))
  places.dedup()
  years = List.filled_by(2, _ => {
    distances = rng.sample(places, 4 + rng.below(places.size - 3)).sorted()
    heights = distances.map(_ => signs[rng.below(2)] * any_length(edit rng))
    Sample { distances, heights, errors: distances.map(_ => any_length(edit rng)) }
  })

  max_gap = 2.0 * any_length(edit rng)
  outcome = unwithheld(years[0], years[1], max_gap)
  for k, station in outcome.stations {
    expect outcome.changes[k].is_finite() == years.all(year => shows(year, station, max_gap))
  }

  // Nor do pieces of any length stop the call, or the looser curve overflow.
  piece_length = 3.0 * max_gap + [0.0, any_length(edit rng)][rng.below(2)]
  expect run(years[0], years[1], Limits { ..tight, max_gap, piece_length }).stations
    == outcome.stations
  fitted = find_bending(years[0].survey(), years[1].survey(), max_gap, outcome.stations)
  for k, looser in fitted.looser { expect looser.is_finite() == outcome.changes[k].is_finite() }
}

test describe {
  :bad_before(:too_few_points) => "the earlier survey can't be used: it has fewer than 4 points"
  :bad_after(:out_of_order(7)) => "the later survey can't be used: point 8 isn't farther along than point 7"
  :no_room(12)                 => "each output array needs room for 12 stations"
}

// Pipes that were built with a bend, and are leveled at the same marks each year.

fn short_bent_line() -> Sample {
  heights: List<F64> = [
    10.002, 9.997, 10.003, 9.998, 10.001, 9.999, 10.080, 10.313, 10.633, 10.942, 11.262, 11.573,
    11.892,
  ]

  Sample { ..marked(13, 3.0, level), heights }
}

test "a bent pipe that drops shows no bending when a mark is missed" {
  outcome = run(short_bent_line(), short_bent_line().moved(_ => -0.05).missing(18.0), yearly)
  expect outcome.largest_change() < 1e-12
  expect outcome.outline() == all_acceptable(36)
}

test "a bent pipe that drops shows no bending when its errors are stated differently" {
  var after = short_bent_line().moved(_ => -0.05)
  for i in 5..=7 { after.errors[i] = 0.01 }
  if each(false, true) {
    after = after.moved(distance => 0.002 * distance).missing(15.0)
  }

  outcome = run(short_bent_line(), after, yearly)
  expect outcome.largest_change() < 1e-12
  expect outcome.outline() == all_acceptable(36)
}

test "noise shows no more on a pipe with an old bend than on a level one" {
  outcome = run(bent_line(1), bent_line(2), yearly)
  expect outcome.outline() == all_acceptable(300)
  flat = marked(101, 3.0, level)
  expect outcome.agrees_with(run(flat.noisy(1), flat.noisy(2), yearly))
}

test "an old bend raises no flag when each year misses a mark" {
  expect run(bent_line(1).missing(60.0), bent_line(2).missing(240.0), yearly).flagged().is_empty()
}

test "a new sag is measured, away from an old bend or on it" {
  center = each(60.0, 150.0)
  after = bent_line(2).moved(distance => sag(distance, center, 6.0, 0.108))
  outcome = run(bent_line(1), after, yearly)
  expect 0.0024 <= outcome.change_at(center) <= 0.0036
  expect outcome.is_flagged_only_around(center)
}

fn Sample.settled(self, marks: [Mark]) -> Sample {
  heights = List.filled_by(marks.size, i => @heights[i] + F64(marks[i].movement) / 1000.0)
  Sample { ..self, heights }
}

test "a shift or a tilt shows no bending, whatever the errors and the marks missed" (
  marks: Marks,
  missed: [u8; 4],
  shift: i8,
  tilt: i8,
) {
  (before, same) = unmoved(marks)
  var after = same.moved(distance => F64(shift) / 100.0 + F64(tilt) / 1000.0 * distance)
  for i in missed { after = after.missing(before.distances[Int(i) % marks.size]) }
  outcome = run(before, after, strictest(each(yearly, in_pieces)))
  expect outcome.changes.all(change => change.is_nan() or change.abs() < 1e-12)
}

fn ignores_built_shape(marks: [Mark], limits: Limits) -> Bool {
  (before, after) = unmoved(marks)
  (settled, flat, flat_settled) =
    (after.settled(marks), before.exactly(level), after.exactly(level).settled(marks))
  run(before, settled, limits).agrees_with(run(flat, flat_settled, limits))
    and unwithheld(before, settled, limits.max_gap)
      .agrees_with(unwithheld(flat, flat_settled, limits.max_gap))
}

test "on the same marks, the shape that the pipe was built with has no effect" (marks: Marks) {
  expect ignores_built_shape(marks, each(yearly, in_pieces))
}

test "nor has it any when the later survey misses marks, whatever the noise" (seed: Int) {
  var rng = random.new(seed)
  (before, after) =
    (resurveyed(level, edit rng), resurveyed(level, edit rng).missing_near_bend(3, edit rng))
  limits = each(yearly, in_pieces)
  expect run(before.moved(elbow), after.moved(elbow), limits)
    .agrees_with(run(before, after, limits))
}

test "nor has it any when all smoothnesses predict almost equally well" {
  steps: List<Step> = [1, 4, 2, 1, 7, 1, 2, 2, 3, 2, 2]
  movements: List<i8> = [0, 63, 39, -101, -51, 9, 47, 44, -46, 84, 98]
  earlier: List<Grade> = [1, 4, 3, 4, 0, 2, 0, 2, 2, 0, 0]
  later: List<Grade> = [3, 2, 4, 4, 0, 1, 2, 3, 1, 1, 4]
  var marks = List.filled_by(11, i => {
    Mark { step: steps[i], built: 0, movement: movements[i], grades: (earlier[i], later[i]) }
  })

  marks[7].built = 999
  expect ignores_built_shape(marks, each(yearly, in_pieces))
}

// These keep the noise that raises no flag on a level pipe, and vary the marks that are missed.

test "an old bend raises no flag, whichever few marks each year misses" (missed: [(u8, u8); 3]) {
  var before = bent_line(1), after = bent_line(2)
  for (earlier, later) in missed {
    before = before.missing(3.0 * F64(earlier % 101))
    after = after.missing(3.0 * F64(later % 101))
  }

  expect run(before, after, yearly).flagged().is_empty()
}

test "an old bend raises no flag when the marks that are missed are on it" {
  steepness = each(1.0, 4.0)
  built = marked(101, 3.0, distance => steepness * elbow(distance))
  holed = built.noisy(1).missing(3.0 * F64(each(47..=53))).missing(3.0 * F64(each(47..=53)))
  expect run(holed, built.noisy(2), yearly).flagged().is_empty()
  expect run(built.noisy(2), holed, yearly).flagged().is_empty()
}

test "an old bend raises no flag when it's in a gap of the earlier survey" {
  start = 3.0 * F64(each(46..=50))
  after = bent_line(2).missing(3.0 * F64(each(47..=53))).missing(3.0 * F64(each(47..=53)))
  expect run(bent_line(1).without(start, start + 12.0), after, yearly).flagged().is_empty()
}

// These draw new noise for each trial. Noise alone gets a level pipe flagged about once in 4,000
// trials, when it happens to look like a shape, so they limit how often that happens.

fn Sample.missing_near_bend(self, count: Size, edit rng: random.Rng) -> Sample {
  missed = List.filled_by(count, _ => 141.0 + 3.0 * F64(rng.below(7)))
  @only(distance => not missed.has(distance))
}

test "whatever the noise, marks that are missed on an old bend hardly ever raise a flag" {
  var rng = random.new(1), flagged = 0
  for _ in 0..1000 {
    before = resurveyed(elbow, edit rng).missing_near_bend(3, edit rng)
    after = resurveyed(elbow, edit rng).missing_near_bend(rng.below(4), edit rng)
    if run(before, after, yearly).verdicts().has(:flagged) { flagged += 1 }
  }

  expect flagged <= 2
}

test "nor does an old bend that's in a gap of the earlier survey" {
  var rng = random.new(1), flagged = 0
  for _ in 0..1000 {
    start = 138.0 + 3.0 * F64(rng.below(5))
    before = resurveyed(elbow, edit rng).without(start, start + 12.0)
    after = resurveyed(elbow, edit rng).missing_near_bend(2, edit rng)
    if run(before, after, yearly).verdicts().has(:flagged) { flagged += 1 }
  }

  // About one is expected, since the later points in the gap meet a bend that the earlier don't
  // show.
  expect flagged <= 4
}

// The later crew levels the same marks, but their distances come out a little differently.

test "a sag is found beside an old step when the distances differ by rounding, or a millimeter" {
  (built, slip) =
    (marked(13, 3.0, distance => if distance > 13.0 { 0.15 } else { 0.0 }), each(1e-12, 0.001))
  after = built.noisy(2).moved(distance => sag(distance, 18.0, 6.0, 0.108))
  outcome = run(built.noisy(1), after.rechained(_ => slip), yearly)
  expect outcome.change_at(18.0) > yearly.max_change
}

test "a pipe that drops shows no bending when the distances differ by rounding" {
  before = marked(13, 3.0, level).noisy(2)
  expect run(before, before.moved(_ => -0.05).rechained(_ => 1e-12), yearly).largest_change()
    < 1e-12
}

test "a shift or a tilt shows no bending, however the distances were rounded" (
  marks: Marks,
  seed: Int,
  shift: i8,
  tilt: i8,
) {
  var rng = random.new(seed)
  (before, same) = unmoved(marks)
  after = same
    .moved(distance => F64(shift) / 100.0 + F64(tilt) / 1000.0 * distance)
    .rechained(distance => distance * F64.epsilon() * F64(rng.below(3) - 1))

  // A distance is off by up to 1e-13, where the earlier curve may be as steep as 100 to 1.
  outcome = run(before, after, strictest(each(yearly, in_pieces)))
  expect outcome.changes.all(change => change.is_nan() or change.abs() < 1e-10)
}

test "an old bend at a gap or an end shows nothing when the distances were converted from feet" {
  marks = marked(101, 1.0, i => 0.3048 * max(i - 43.0, 0.0))
  (resumed, wanted) = each(
    (
      49.0,
      "unknown 3.048, acceptable 128.016, unknown 152.400, acceptable 301.752, unknown 304.800",
    ),
    (101.0, "unknown 3.048, acceptable 128.016, unknown 304.800"),
  )

  var before = marks.without(43.0, resumed), after = marks.moved(_ => 0.05)
  before.distances = before.distances.map(i => i * 10.0 * 0.3048)
  after.distances = after.distances.map(i => i * 3048.0 / 1000.0)
  outcome = run(before, after, each(yearly, hundreds))
  expect outcome.report.stretches.map(it => "{it.verdict} {it.end.to_fixed(3)}").join(", ")
    == wanted
  expect outcome.listed().is_empty() and outcome.largest_change() < 1e-9
}

// Returns the survey with its distances rounded afresh, in their last bits or by up to half a
// millimeter.
fn Sample.rounded(self, is_coarse: Bool, edit rng: random.Rng) -> Sample {
  @rechained(at => F64(rng.below(3) - 1) * if is_coarse { 0.0005 } else { at * F64.epsilon() })
}

test "rounding gets nothing flagged or listed, whatever the earlier survey's gaps and ends" (
  seed: Int,
) {
  var rng = random.new(seed)
  built = marked(60, 3.048, _ => 0.1 * rng.normal()).rechained(_ => 1.0)
  var before = built.between(20.0 * rng.float(), 160.0 + 30.0 * rng.float())
  for _ in 0..rng.below(4) {
    gap = 180.0 * rng.float()
    before = before.without(gap, gap + 10.0 + 20.0 * rng.float())
  }

  (after, is_coarse) = (built.moved(at => 0.05 - 0.002 * at), each(false, true))
  outcome = run(
    before.rounded(is_coarse, edit rng),
    after.rounded(is_coarse, edit rng),
    each(yearly, in_pieces),
  )
  expect outcome.flagged().is_empty() and outcome.listed().is_empty()
}

test "nor does it when it decides what's a gap, or which piece a mark is in" (seed: Int) {
  var rng = random.new(seed)
  before = marked(40, 5.0, _ => 0.1 * rng.normal()).only(_ => rng.chance(0.8))
  after = before.moved(at => 0.05 - 0.002 * at).only(_ => rng.chance(0.85))
  outcome =
    run(before.rounded(false, edit rng), after.rounded(false, edit rng), each(yearly, in_pieces))
  expect outcome.flagged().is_empty() and outcome.listed().is_empty()
}

test "nor does it alter the smoothness of a pipe that has sagged" (seed: Int) {
  var rng = random.new(seed)
  (before, after) = ragged_pair(seed)

  // Rounding does decide whether both years show a lone station, and so whether it has a curve.
  if plain.overlaps(before, after, tight.max_gap).any(it => it.start == it.end) { return }

  [exact, rounded] = [copy after, after.rounded(false, edit rng)].map(later => {
    run(before, later, tight).report.smoothness else panic("the surveys share four marks")
  }) else panic("there are two")

  expect (rounded / exact - 1.0).abs() <= 1e-3
}

test "a pipe's old roughness never hides a plain sag, with distances up to 2 cm off" (seed: Int) {
  var rng = random.new(seed)
  (roughness, slip) = (0.1 * rng.float(), 0.02 * rng.float().powi(4))
  built = marked(101, 3.0, level).moved(_ => roughness * rng.normal())
  center = 30.0 + 240.0 * rng.float()
  after = built.freshly_noisy(edit rng)
    .moved(distance => sag(distance, center, 6.0, 0.216))
    .rechained(_ => slip * (2.0 * rng.float() - 1.0))

  outcome = run(built.freshly_noisy(edit rng), after, yearly)
  expect outcome.flagged().any(stretch => stretch.start < center < stretch.end)
}

test "a shift, a tilt or an old shape makes nothing flagged or unknown" (
  marks: Marks,
  missed: [u8; 4],
  shift: i8,
  tilt: i8,
) {
  (built, same) = unmoved(marks)
  scale = each(1.0, 1e-15)
  before = Sample { ..built, errors: built.errors.map(error => scale * error) }
  var after = Sample { ..same, errors: same.errors.map(error => scale * error) }.moved(
    distance => F64(shift) / 100.0 + F64(tilt) / 1000.0 * distance
  )

  for i in missed { after = after.missing(before.distances[Int(i) % marks.size]) }
  limits = each(yearly, in_pieces)
  outcome = run(before, after, limits)
  for k, station in outcome.stations {
    compared = [copy before, copy after].map(year => {
      year.only(
        at => limits == yearly or ((at / 30.0).floor() - (station / 30.0).floor()).abs() <= 1.0
      )
    })

    (earlier, later) = plain.sound(compared[0], compared[1])
    expect (outcome.changes[k].abs() <= yearly.max_change)
      == (shows(earlier, station, yearly.max_gap) and shows(later, station, yearly.max_gap))
  }
}
