import ./outcomes { run, tight }
import ./plain
import ./samples { Sample, hills, level, marked, misread_pair, ragged_pair, sag, surveyed }
import ./spline
import ./textbook

type Points = Int where 4 <= it <= 60

fn sagging(distance: F64) -> F64 { hills(distance) + sag(distance, 300.0, 10.0, 0.4) }

test "exact heights give a new sag's true curvature" {
  seed = each(1..=5)
  outcome = run(
    surveyed(seed, 300, level).exactly(hills),
    surveyed(-seed, 280, level).exactly(sagging),
    tight,
  )

  // A cubic spline's curvature is off by about span^2 / 12 times the fourth derivative, or 1e-4.
  for k, station in outcome.stations {
    if not 20.0 < station < 520.0 { continue }
    z = (station - 300.0) / 10.0
    expect (outcome.changes[k] - 0.004 * (1.0 - z * z) * (-z * z / 2.0).exp()).abs() < 1e-4
  }

  // The pipe bends up at the bottom of the sag, and down at its two shoulders.
  flagged = outcome.flagged()
  for peak in [283.0, 300.0, 317.0] { expect flagged.any(it => it.start < peak < it.end) }
  expect flagged.all(stretch => 265.0 < stretch.start and stretch.end < 335.0)
}

test "a new sag is found among old hills, through noise" {
  // Noise alone puts about 0.0003 into each change, and up to 0.001 somewhere along the line.
  seed = each(1..=5)
  limits = Limits { ..tight, max_change: 0.002 }
  flagged = run(surveyed(seed, 300, hills), surveyed(-seed, 280, sagging), limits).flagged()
  expect flagged.any(stretch => stretch.start < 300.0 < stretch.end)
  expect flagged.all(stretch => 265.0 < stretch.start and stretch.end < 335.0)
}

test "a pipe that hasn't moved is acceptable between its ends" {
  seed = each(1..=5)
  outcome = run(surveyed(seed, 300, hills), surveyed(-seed, 280, hills), tight)
  expect outcome.verdicts() == [:unknown, :acceptable, :unknown]
}

test "a shift or a tilt shows no bending" (seed: Int, size: Points, shift: i16, tilt: i8) {
  before = surveyed(seed, size, hills)
  after = before.moved(distance => F64(shift) / 10.0 + F64(tilt) / 100.0 * distance)

  // Heights of up to 3,500 are rounded by up to 2.3e-13, and points are at least 1 apart.
  expect run(before, after, tight).largest_change() <= 3e-12
}

test "a straight pipe shows no bending, wherever each year's points are" (seed: i32, tilt: i8) {
  before = surveyed(seed, 30, level).exactly(distance => 800.0 - 0.03 * distance)
  after = surveyed(Int(seed) + 1, 40, level).exactly(distance => F64(tilt) / 100.0 * distance)
  expect run(before, after, tight).largest_change() <= 1e-12
}

test "on the same marks, swapping the years reverses each change" {
  first = surveyed(1, 200, hills)
  second = Sample { ..surveyed(2, 200, level), distances: first.distances }.moved(sagging)
  backward = run(second, first, tight).changes.map(change => (0.0 - change).bits())
  expect run(first, second, tight).changes.map(change => change.bits()) == backward
}

test "bad input is refused" {
  good = surveyed(1, 10, hills)
  expect run(surveyed(1, 3, hills), good, tight) fails :bad_before(:too_few_points)
  expect run(good, good.moved(_ => F64.nan()), tight) fails :bad_after(:bad_height(0))
  bad = each(0.0, -1.0, F64.nan())
  expect run(good, good, Limits { ..tight, max_change: bad }) fails :bad_max_change
  expect run(good, good, Limits { ..tight, max_gap: bad }) fails :bad_max_gap
}

test "of several faults, the message gives the first, and the arrays' room comes last" {
  (good, limits) = (marked(6, 3.0, level), Limits { max_change: 0.0, max_gap: 0.0 })
  var before = copy good, after = marked(3, 3.0, level)
  before.distances[2] = F64.nan()
  before.heights[2] = F64.nan()
  before.errors[2] = 0.0
  expect refusal(before, after, limits)
    == "the earlier survey can't be used: point 3's distance isn't a number between -1e20 and 1e20"

  before.distances[2] = 6.0
  expect refusal(before, after, limits)
    == "the earlier survey can't be used: point 3's height isn't a number between -1e20 and 1e20"

  after = copy good
  after.distances[2] = 3.0
  after.errors[2] = 0.0
  expect refusal(good, after, limits)
    == "the later survey can't be used: point 3's error isn't a number between 1e-20 and 1e20"

  expect refusal(good, good, limits) == "the limit on the change in curvature has to be above zero"
  expect refusal(good, good, Limits { ..limits, max_change: 0.0015 })
    == "the limit on the distance between points has to be above zero"
}

// Returns the message for a call whose arrays have no room.
fn refusal(before: Sample, after: Sample, limits: Limits) -> Text {
  var stations = List<F64>(), changes = List<F64>()
  _ = compare(before.survey(), after.survey(), limits, edit stations, edit changes) catch problem {
    return describe(problem)
  }

  panic("a call with no room is refused")
}

test "each array needs room for the stations, and no more" {
  sample = surveyed(1, 10, hills)
  survey = sample.survey()
  var short = [7.0; 9], exact = [7.0; 10], long = [7.0; 11]
  expect compare(survey, survey, tight, edit short, edit exact) fails :no_room(10)
  expect compare(survey, survey, tight, edit exact, edit short) fails :no_room(10)
  expect short == [7.0; 9] and exact == [7.0; 10]
  expect compare(survey, survey, tight, edit exact, edit long).station_count == 10
  expect exact[..] == sample.distances[..] and long[10] == 7.0
}

test "each change is the plain model's, whatever each year's gaps, ends and marks" (seed: Int) {
  (before, exact) = if each(false, true) { misread_pair(seed) } else { ragged_pair(seed) }

  // Marks are 1 to 3 apart, so some of these slips are too large for the same mark.
  slip = each(0.0, 0.25)
  after = exact.rechained(distance => slip * distance.sin())
  (outcome, overlaps) = (run(before, after, tight), plain.overlaps(before, after, tight.max_gap))
  chosen = outcome.report.smoothness else panic("the surveys share four marks")
  wanted = plain.changes(overlaps, chosen, after, outcome.stations, tight.max_change)
  for k, change in outcome.changes {
    expect if wanted[k].is_nan() { change.is_nan() } else { (change - wanted[k]).abs() <= 1e-10 }
  }
}

fn prediction_error(voters: [Sample], says: [List<F64>], smoothness: F64) -> F64 {
  var total = 0.0
  for n, sample in voters {
    total += spline.prediction_error(sample.survey(), says[n], smoothness)
  }

  total
}

test "no smoothness predicts the movement better than the one that's reported" (seed: Int) {
  (before, after) = ragged_pair(seed)
  voters = plain.overlaps(before, after, tight.max_gap).map(overlap => overlap.voters)
  says = voters.map(sample => textbook.says(sample, voters))
  chosen = run(before, after, tight).report.smoothness else panic("the surveys share four marks")
  found = prediction_error(voters, says, chosen)
  for rung in -160..480 {
    expect found <= 1.001 * prediction_error(voters, says, (F64(rung) / 8.0).exp2())
  }
}

test "the unit of length doesn't matter" {
  (before, after) = (surveyed(1, 200, hills), surveyed(2, 200, sagging))
  unit = F64(2).powi(each(-50, 10, 50))
  [small, large] = [before, after].map(sample => Sample {
    distances: sample.distances.map(x => x * unit),
    heights: sample.heights.map(x => x * unit),
    errors: sample.errors.map(x => x * unit),
  }) else panic("there are two")

  scaled = run(small, large, Limits { max_change: tight.max_change / unit, max_gap: 5.0 * unit })
  plain = run(before, after, tight)
  expect scaled.verdicts() == plain.verdicts()
  for k, change in plain.changes {
    expect change.is_nan() or (scaled.changes[k] * unit - change).abs() <= 1e-15
  }
}

test describe {
  :bad_before(:too_few_points) => "the earlier survey can't be used: it has fewer than 4 points"
  :bad_after(:out_of_order(7)) => "the later survey can't be used: point 8 isn't farther along than point 7"
  :no_room(12)                 => "each output array needs room for 12 stations"
}
