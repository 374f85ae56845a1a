import random
import ./limits { Limits }
import ./outcomes { all_acceptable, hundreds, run, yearly }
import ./samples { Sample, level, level_line, marked, sag }

// Returns the survey with another error stated for its points from one distance to another.
fn Sample.stated(self, start: F64, end: F64, error: F64) -> Sample {
  var sample = copy self
  for i, distance in @distances {
    if start <= distance <= end { sample.errors[i] = error }
  }

  sample
}

test "vague points don't close a gap, in either year" {
  var years = [level_line(1), level_line(2).moved(distance => sag(distance, 150.0, 6.0, 0.3))]
  year = each(0, 1)
  years[year] = years[year].stated(123.0, 177.0, each(1.0, 0.1))
  expect run(years[0], years[1], each(yearly, hundreds)).verdicts_between(120.0, 180.0)
    == [:unknown]
}

test "one vague point makes no gap, and nor do errors that are all alike" {
  limits = each(yearly, hundreds)
  expect run(level_line(1), level_line(2).stated(150.0, 150.0, 1.0), limits).outline()
    == all_acceptable(300)
  rough = [1, 2].map(seed => level_line(seed).stated(0.0, 300.0, 0.1))
  expect run(rough[0], rough[1], limits).outline() == all_acceptable(300)
}

test "pipe that's unknown without some lost readings isn't acceptable with them" (seed: Int) {
  var rng = random.new(seed)
  slip = [0.0, 0.02, 1.5][rng.below(3)]
  years = [0.0, slip].map(along => {
    var year = marked(101, 3.0, level).rechained(_ => along)
    for _ in 0..rng.below(3) {
      (start, error) = (330.0 * rng.float() - 30.0, 0.1 * F64(1e21).pow(rng.float().powi(4)))
      year = year.stated(start, start + 35.0 * rng.float(), error)
    }

    year.only(_ => rng.chance(0.97))
  })

  limits = each(yearly, hundreds)
  kept = run(years[0], years[1], limits)
  for stretch in run(years[0].measured(), years[1].measured(), limits).report.stretches {
    if stretch.verdict != :unknown { continue }
    expect not kept.verdicts_between(stretch.start, stretch.end).has(:acceptable)
  }
}

fn Sample.measured(self) -> Sample {
  @only(distance => @errors[@distances.count(other => other < distance)] < 0.1)
}

test "pipe whose marks were each lost in one year or the other isn't acceptable" {
  var years = [level_line(1), level_line(2).moved(distance => sag(distance, 150.0, 6.0, 0.3))]
  for i in 41..60 { years[i % 2].errors[i] = 1.0 }
  slip = each(0.0, 0.02, 1.5)
  outcome = run(years[0], years[1].rechained(_ => slip), each(yearly, hundreds))
  expect not outcome.verdicts_between(121.0, 180.0).has(:acceptable)
}

test "errors of 1 to 20 mm make no point vague, even among a few benchmarks" (seed: Int) {
  var rng = random.new(seed)
  var sample = marked(4 + rng.below(100), 3.0, level)
  share = rng.float()
  sample.errors = sample.errors.map(_ => if rng.chance(share) { 0.001 } else { 0.02 })
  for _ in 0..max(5, sample.errors.size / 4) { sample.errors[rng.below(sample.errors.size)] = 1e-9 }
  expect find_sound(sample.survey(), sample.survey())
    == Sound { earlier: sample.distances, later: sample.distances }
}

test "a point is vague if over a quarter, and over five, are more than 25 times as precise" {
  (size, precise, error, is_vague) = each(
    (40, 11, 25.1, true),
    (40, 11, 25.0, false),
    (40, 10, 1e20, false),
    (7, 6, 25.1, true),
    (7, 5, 1e20, false),
  )

  errors = List.filled_by(size, i => if i < precise { 1.0 } else { error })
  sample = Sample { ..marked(size, 3.0, level), errors }
  expect find_sound(sample.survey(), sample.survey()).earlier.size
    == if is_vague { precise } else { size }
}

test "a flag among vague points stands" {
  after = level_line(2).moved(distance => 0.002 * distance * distance).stated(123.0, 177.0, 1.0)
  expect run(level_line(1), after, each(yearly, hundreds)).verdicts_between(120.0, 180.0)
    == [:flagged]
}

test "with pieces, distant errors make no point vague" {
  marks = marked(1001, 3.0, level)
  after = marks.stated(1000.0, 1499.0, 0.1)
  expect run(marks, after, hundreds).accepts(1250.0)
  expect not run(marks, after, yearly).accepts(1250.0)
}

test "flags are joined across vague points, but not across the gap that's left without them" {
  after = level_line(2).moved(at => sag(at, 90.0, 6.0, 0.108) + sag(at, 210.0, 6.0, 0.108))
  (kept, left_out) = (after.stated(123.0, 177.0, 1.0), after.without(120.0, 180.0))
  limits = each(yearly, hundreds)
  joining = Limits { ..limits, joining_distance: 1000.0 }
  expect run(level_line(1), kept, joining).flags() == "87-216"
  for apart in [run(level_line(1), kept, limits), run(level_line(1), left_out, joining)] {
    expect apart.flags() == "87-96, 204-216" and apart.outline().contains("unknown 117-183,")
  }
}

test "no point is vague once three quarters of a survey are lost" {
  expect run(level_line(1), level_line(2).stated(78.0, 300.0, 1.0), yearly).outline()
    == "unknown 0-3, acceptable 3-72, unknown 72-300"

  expect run(level_line(1), level_line(2).stated(75.0, 300.0, 1.0), yearly).outline()
    == all_acceptable(300)
}
