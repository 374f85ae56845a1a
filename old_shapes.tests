// A shape that the pipe had in both years isn't new bending, and nor is a shift or a tilt.

import random
import ./limits { Limits }
import ./outcomes { all_acceptable, in_pieces, run, shows, strictest, unwithheld, yearly }
import ./plain
import ./samples {
  Grade, Mark, Marks, Sample, Step, bent_line, elbow, level, marked, resurveyed, sag, unmoved,
}

fn short_bent_line() -> Sample {
  heights: List<F64> = [
    10.002, 9.997, 10.003, 9.998, 10.001, 9.999, 10.080, 10.313, 10.633, 10.942, 11.262, 11.573,
    11.892,
  ]

  Sample { ..marked(13, 3.0, level), heights }
}

test "a bent pipe that drops shows no bending when a mark is missed" {
  outcome = run(short_bent_line(), short_bent_line().moved(_ => -0.05).missing(18.0), yearly)
  expect outcome.largest_change() < 1e-12
  expect outcome.outline() == all_acceptable(36)
}

test "a bent pipe that drops shows no bending when its errors are stated differently" {
  var after = short_bent_line().moved(_ => -0.05)
  for i in 5..=7 { after.errors[i] = 0.01 }
  if each(false, true) {
    after = after.moved(distance => 0.002 * distance).missing(15.0)
  }

  outcome = run(short_bent_line(), after, yearly)
  expect outcome.largest_change() < 1e-12
  expect outcome.outline() == all_acceptable(36)
}

test "noise shows no more on a pipe with an old bend than on a level one" {
  outcome = run(bent_line(1), bent_line(2), yearly)
  expect outcome.outline() == all_acceptable(300)
  flat = marked(101, 3.0, level)
  expect outcome.agrees_with(run(flat.noisy(1), flat.noisy(2), yearly))
}

test "an old bend raises no flag when each year misses a mark" {
  expect run(bent_line(1).missing(60.0), bent_line(2).missing(240.0), yearly).flagged().is_empty()
}

test "a new sag is measured, away from an old bend or on it" {
  center = each(60.0, 150.0)
  after = bent_line(2).moved(distance => sag(distance, center, 6.0, 0.108))
  outcome = run(bent_line(1), after, yearly)
  expect 0.0024 <= outcome.change_at(center) <= 0.0036
  expect outcome.is_flagged_only_around(center)
}

// These draw a pipe of any shape.

fn Sample.settled(self, marks: [Mark]) -> Sample {
  heights = List.filled_by(marks.size, i => @heights[i] + F64(marks[i].movement) / 1000.0)
  Sample { ..self, heights }
}

test "a shift or a tilt shows no bending, whatever the errors and the marks missed" (
  marks: Marks,
  missed: [u8; 4],
  shift: i8,
  tilt: i8,
) {
  (before, same) = unmoved(marks)
  var after = same.moved(distance => F64(shift) / 100.0 + F64(tilt) / 1000.0 * distance)
  for i in missed { after = after.missing(before.distances[Int(i) % marks.size]) }
  outcome = run(before, after, strictest(each(yearly, in_pieces)))
  expect outcome.changes.all(change => change.is_nan() or change.abs() < 1e-12)
}

fn ignores_built_shape(marks: [Mark], limits: Limits) -> Bool {
  (before, after) = unmoved(marks)
  (settled, flat, flat_settled) =
    (after.settled(marks), before.exactly(level), after.exactly(level).settled(marks))
  run(before, settled, limits).agrees_with(run(flat, flat_settled, limits))
    and unwithheld(before, settled, limits.max_gap)
      .agrees_with(unwithheld(flat, flat_settled, limits.max_gap))
}

test "on the same marks, the shape that the pipe was built with has no effect" (marks: Marks) {
  expect ignores_built_shape(marks, each(yearly, in_pieces))
}

test "a shift, a tilt or an old shape makes nothing flagged or unknown" (
  marks: Marks,
  missed: [u8; 4],
  shift: i8,
  tilt: i8,
) {
  (built, same) = unmoved(marks)
  scale = each(1.0, 1e-15)
  before = Sample { ..built, errors: built.errors.map(error => scale * error) }
  var after = Sample { ..same, errors: same.errors.map(error => scale * error) }.moved(
    distance => F64(shift) / 100.0 + F64(tilt) / 1000.0 * distance
  )

  for i in missed { after = after.missing(before.distances[Int(i) % marks.size]) }
  limits = each(yearly, in_pieces)
  outcome = run(before, after, limits)
  for k, station in outcome.stations {
    compared = [copy before, copy after].map(year => {
      year.only(
        at => limits == yearly or ((at / 30.0).floor() - (station / 30.0).floor()).abs() <= 1.0
      )
    })

    (earlier, later) = plain.sound(compared[0], compared[1])
    expect (outcome.changes[k].abs() <= yearly.max_change)
      == (shows(earlier, station, yearly.max_gap) and shows(later, station, yearly.max_gap))
  }
}

fn Sample.missing_near_bend(self, count: Size, edit rng: random.Rng) -> Sample {
  missed = List.filled_by(count, _ => 141.0 + 3.0 * F64(rng.below(7)))
  @only(distance => not missed.has(distance))
}

test "an old bend has no effect when the later survey misses marks on it" (seed: Int) {
  var rng = random.new(seed)
  (before, after) =
    (resurveyed(level, edit rng), resurveyed(level, edit rng).missing_near_bend(3, edit rng))
  limits = each(yearly, in_pieces)
  expect run(before.moved(elbow), after.moved(elbow), limits)
    .agrees_with(run(before, after, limits))
}

test "an old shape has no effect when all smoothnesses predict almost equally well" {
  steps: List<Step> = [1, 4, 2, 1, 7, 1, 2, 2, 3, 2, 2]
  movements: List<i8> = [0, 63, 39, -101, -51, 9, 47, 44, -46, 84, 98]
  earlier: List<Grade> = [1, 4, 3, 4, 0, 2, 0, 2, 2, 0, 0]
  later: List<Grade> = [3, 2, 4, 4, 0, 1, 2, 3, 1, 1, 4]
  var marks = List.filled_by(11, i => {
    Mark { step: steps[i], built: 0, movement: movements[i], grades: (earlier[i], later[i]) }
  })

  marks[7].built = 999
  expect ignores_built_shape(marks, each(yearly, in_pieces))
}

// These keep the noise that raises no flag on a level pipe, and vary the marks that are missed.

test "an old bend raises no flag, whichever few marks each year misses" (missed: [(u8, u8); 3]) {
  var before = bent_line(1), after = bent_line(2)
  for (earlier, later) in missed {
    before = before.missing(3.0 * F64(earlier % 101))
    after = after.missing(3.0 * F64(later % 101))
  }

  expect run(before, after, yearly).flagged().is_empty()
}

test "an old bend raises no flag when the marks that are missed are on it" {
  steepness = each(1.0, 4.0)
  built = marked(101, 3.0, distance => steepness * elbow(distance))
  holed = built.noisy(1).missing(3.0 * F64(each(47..=53))).missing(3.0 * F64(each(47..=53)))
  expect run(holed, built.noisy(2), yearly).flagged().is_empty()
  expect run(built.noisy(2), holed, yearly).flagged().is_empty()
}

test "an old bend raises no flag when it's in a gap of the earlier survey" {
  start = 3.0 * F64(each(46..=50))
  after = bent_line(2).missing(3.0 * F64(each(47..=53))).missing(3.0 * F64(each(47..=53)))
  expect run(bent_line(1).without(start, start + 12.0), after, yearly).flagged().is_empty()
}

// These draw new noise for each trial. Noise alone gets a level pipe flagged about once in 4,000
// trials, when it happens to look like a shape, so they limit how often that happens.

test "whatever the noise, marks that are missed on an old bend hardly ever raise a flag" {
  var rng = random.new(1), flagged = 0
  for _ in 0..1000 {
    before = resurveyed(elbow, edit rng).missing_near_bend(3, edit rng)
    after = resurveyed(elbow, edit rng).missing_near_bend(rng.below(4), edit rng)
    if run(before, after, yearly).verdicts().has(:flagged) { flagged += 1 }
  }

  expect flagged <= 2
}

test "whatever the noise, an old bend in a gap of the earlier survey hardly ever raises a flag" {
  var rng = random.new(1), flagged = 0
  for _ in 0..1000 {
    start = 138.0 + 3.0 * F64(rng.below(5))
    before = resurveyed(elbow, edit rng).without(start, start + 12.0)
    after = resurveyed(elbow, edit rng).missing_near_bend(2, edit rng)
    if run(before, after, yearly).verdicts().has(:flagged) { flagged += 1 }
  }

  // About one is expected, since the later points in the gap meet a bend that the earlier don't
  // show.
  expect flagged <= 4
}
