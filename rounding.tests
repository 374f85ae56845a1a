// The later crew levels the same marks, but their distances come out a little differently.

import random
import ./outcomes { hundreds, in_pieces, run, strictest, tight, yearly }
import ./plain
import ./samples { Marks, Sample, level, marked, ragged_pair, sag, unmoved }

test "a sag is found beside an old step when the distances differ by rounding, or a millimeter" {
  (built, slip) =
    (marked(13, 3.0, distance => if distance > 13.0 { 0.15 } else { 0.0 }), each(1e-12, 0.001))
  after = built.noisy(2).moved(distance => sag(distance, 18.0, 6.0, 0.108))
  outcome = run(built.noisy(1), after.rechained(_ => slip), yearly)
  expect outcome.change_at(18.0) > yearly.max_change
}

test "a pipe that drops shows no bending when the distances differ by rounding" {
  before = marked(13, 3.0, level).noisy(2)
  expect run(before, before.moved(_ => -0.05).rechained(_ => 1e-12), yearly).largest_change()
    < 1e-12
}

test "a shift or a tilt shows no bending, however the distances were rounded" (
  marks: Marks,
  seed: Int,
  shift: i8,
  tilt: i8,
) {
  var rng = random.new(seed)
  (before, same) = unmoved(marks)
  after = same
    .moved(distance => F64(shift) / 100.0 + F64(tilt) / 1000.0 * distance)
    .rechained(distance => distance * F64.epsilon() * F64(rng.below(3) - 1))

  // A distance is off by up to 1e-13, where the earlier curve may be as steep as 100 to 1.
  outcome = run(before, after, strictest(each(yearly, in_pieces)))
  expect outcome.changes.all(change => change.is_nan() or change.abs() < 1e-10)
}

test "an old bend at a gap or an end shows nothing when the distances were converted from feet" {
  marks = marked(101, 1.0, i => 0.3048 * max(i - 43.0, 0.0))
  (resumed, wanted) = each(
    (
      49.0,
      "unknown 3.048, acceptable 128.016, unknown 152.400, acceptable 301.752, unknown 304.800",
    ),
    (101.0, "unknown 3.048, acceptable 128.016, unknown 304.800"),
  )

  var before = marks.without(43.0, resumed), after = marks.moved(_ => 0.05)
  before.distances = before.distances.map(i => i * 10.0 * 0.3048)
  after.distances = after.distances.map(i => i * 3048.0 / 1000.0)
  outcome = run(before, after, each(yearly, hundreds))
  expect outcome.report.stretches.map(it => "{it.verdict} {it.end.to_fixed(3)}").join(", ")
    == wanted
  expect outcome.listed().is_empty() and outcome.largest_change() < 1e-9
}

// Returns the survey with its distances rounded afresh, in their last bits or by up to half a
// millimeter.
fn Sample.rounded(self, is_coarse: Bool, edit rng: random.Rng) -> Sample {
  @rechained(at => F64(rng.below(3) - 1) * if is_coarse { 0.0005 } else { at * F64.epsilon() })
}

test "rounding gets nothing flagged or listed, whatever the earlier survey's gaps and ends" (
  seed: Int,
) {
  var rng = random.new(seed)
  built = marked(60, 3.048, _ => 0.1 * rng.normal()).rechained(_ => 1.0)
  var before = built.between(20.0 * rng.float(), 160.0 + 30.0 * rng.float())
  for _ in 0..rng.below(4) {
    gap = 180.0 * rng.float()
    before = before.without(gap, gap + 10.0 + 20.0 * rng.float())
  }

  (after, is_coarse) = (built.moved(at => 0.05 - 0.002 * at), each(false, true))
  outcome = run(
    before.rounded(is_coarse, edit rng),
    after.rounded(is_coarse, edit rng),
    each(yearly, in_pieces),
  )
  expect outcome.flagged().is_empty() and outcome.listed().is_empty()
}

test "rounding gets nothing flagged or listed when it decides a gap or a piece" (seed: Int) {
  var rng = random.new(seed)
  before = marked(40, 5.0, _ => 0.1 * rng.normal()).only(_ => rng.chance(0.8))
  after = before.moved(at => 0.05 - 0.002 * at).only(_ => rng.chance(0.85))
  outcome =
    run(before.rounded(false, edit rng), after.rounded(false, edit rng), each(yearly, in_pieces))
  expect outcome.flagged().is_empty() and outcome.listed().is_empty()
}

test "rounding in the distances doesn't alter the smoothness of a sagged pipe" (seed: Int) {
  var rng = random.new(seed)
  (before, after) = ragged_pair(seed)

  // Rounding does decide whether both years show a lone station, and so whether it has a curve.
  if plain.overlaps(before, after, tight.max_gap).any(it => it.start == it.end) { return }

  [exact, rounded] = [copy after, after.rounded(false, edit rng)].map(later => {
    run(before, later, tight).report.smoothness else panic("the surveys share four marks")
  }) else panic("there are two")

  expect (rounded / exact - 1.0).abs() <= 1e-3
}

test "a pipe's old roughness never hides a plain sag, with distances up to 2 cm off" (seed: Int) {
  var rng = random.new(seed)
  (roughness, slip) = (0.1 * rng.float(), 0.02 * rng.float().powi(4))
  built = marked(101, 3.0, level).moved(_ => roughness * rng.normal())
  center = 30.0 + 240.0 * rng.float()
  after = built.freshly_noisy(edit rng)
    .moved(distance => sag(distance, center, 6.0, 0.216))
    .rechained(_ => slip * (2.0 * rng.float() - 1.0))

  outcome = run(built.freshly_noisy(edit rng), after, yearly)
  expect outcome.flagged().any(stretch => stretch.start < center < stretch.end)
}
