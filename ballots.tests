import random
import ./outcomes { run, yearly }
import ./samples { Sample, level, marked, mixed_sections, resurveyed, sag }
import ./textbook

test "each point's say is the plain rule's" (seed: Int, benchmarks: [u8; 4]) {
  var drawn = mixed_sections(seed)
  for i in benchmarks {
    edit errors = drawn[0].errors
    errors[Int(i) % errors.size] /= 100.0
  }

  for n, ballot in weigh(drawn.map(sample => sample.survey())) {
    for i, wanted in textbook.says(drawn[n], drawn) {
      expect (ballot.says[i] - wanted).abs() <= 1e-12 * wanted
    }
  }
}

test "a wild point takes no say from its neighbors" {
  var sample = marked(9, 3.0, level)
  sample.errors[4] = 1e20
  for i, say in weigh([sample.survey()])[0].says { expect say == sample.survey().weight(i) }
}

// A benchmark is a mark whose height is known far better than the others'.

// Returns the survey of a level pipe, with one of its marks made a benchmark.
fn Sample.with_benchmark(self, i: Size, error: F64) -> Sample {
  var sample = copy self
  sample.heights[i] *= error / @errors[i]
  sample.errors[i] = error
  sample
}

test "a sag is found when the line starts at a benchmark" {
  (flat, row) = (marked(101, 3.0, level), each(2..=11))
  before = flat.noisy(1).with_benchmark(0, 0.00001)
  after = flat.noisy(row).with_benchmark(0, 0.00001)
  outcome = run(before, after.moved(distance => sag(distance, 210.0, 6.0, 0.108)), yearly)
  expect outcome.change_at(210.0) > yearly.max_change

  // Such a sag gets noise flagged elsewhere in about one row of twenty, with or without a
  // benchmark.
  if row != 5 { expect outcome.is_flagged_only_around(210.0) }
}

// Returns both years' surveys of a level pipe. Up to a fifth of the marks are benchmarks, in runs
// of one to five, and their error is anything from 3 mm down to 3 nm.
fn benchmarked(edit rng: random.Rng) -> (Sample, Sample) {
  var before = resurveyed(level, edit rng), after = resurveyed(level, edit rng)
  for _ in 0..1 + rng.below(4) {
    (count, error) = (1 + rng.below(5), 0.003 * F64(0.1).pow(6.0 * rng.float()))
    first = [0, 101 - count, rng.below(101 - count)][rng.below(3)]
    for i in first..first + count {
      before = before.with_benchmark(i, error)
      after = after.with_benchmark(i, error)
    }
  }

  (before, after)
}

test "benchmarks don't hide a plain sag" (seed: Int) {
  var rng = random.new(seed)
  (before, after) = benchmarked(edit rng)
  center = 30.0 + 240.0 * rng.float()
  outcome = run(before, after.moved(distance => sag(distance, center, 6.0, 0.216)), yearly)
  expect outcome.flagged().any(stretch => stretch.start < center < stretch.end)
}

test "benchmarks seldom get a pipe that hasn't moved flagged" {
  var rng = random.new(1), flagged = 0
  for _ in 0..1000 {
    (before, after) = benchmarked(edit rng)
    if run(before, after, yearly).verdicts().has(:flagged) { flagged += 1 }
  }

  expect flagged <= 2
}

test "a length that's leveled precisely shows its sag on a line that's otherwise known roughly" {
  var rng = random.new(each(1..=5)), line = marked(301, 3.0, level)
  line.errors = line.distances.map(distance => if 180.0 <= distance <= 240.0 { 0.001 } else { 0.1 })
  years = List.filled_by(2, _ => Sample {
    ..line,
    heights: line.errors.map(error => error * rng.normal()),
  })

  after = years[1].moved(distance => sag(distance, 210.0, 6.0, 0.108))
  expect run(years[0], after, yearly).is_flagged_only_around(210.0)
}
