import ./outcomes { hundreds, run, yearly }
import ./samples { Sample, level, marked, sag }

const all_acceptable = "unknown 0-3, acceptable 3-297, unknown 297-300"

fn line(seed: Int) -> Sample { marked(101, 3.0, level).noisy(seed) }

// Returns the survey with another error stated for its points from one distance to another.
fn Sample.stated(self, start: F64, end: F64, error: F64) -> Sample {
  var sample = copy self
  for i, distance in @distances {
    if start <= distance <= end { sample.errors[i] = error }
  }

  sample
}

test "vague points don't close a gap, in either year" {
  var years = [line(1), line(2).moved(distance => sag(distance, 150.0, 6.0, 0.3))]
  year = each(0, 1)
  years[year] = years[year].stated(123.0, 177.0, each(1.0, 0.1))
  expect run(years[0], years[1], each(yearly, hundreds)).verdicts_between(120.0, 180.0)
    == [:unknown]
}

test "one vague point makes no gap, and nor do errors that are all alike" {
  limits = each(yearly, hundreds)
  expect run(line(1), line(2).stated(150.0, 150.0, 1.0), limits).outline() == all_acceptable
  rough = [1, 2].map(seed => line(seed).stated(0.0, 300.0, 0.1))
  expect run(rough[0], rough[1], limits).outline() == all_acceptable
}
