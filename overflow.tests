// No numbers that a survey may hold overflow. That's beyond the prover, so it's tested here.

import random
import ./bending { find_bending }
import ./limits { Limits }
import ./outcomes { run, shows, tight, unwithheld }
import ./samples { Sample, level }

test "the most extreme numbers that are allowed don't overflow" (seed: Int) {
  var rng = random.new(seed)
  distances: List<F64> = [-1e20, -1.0, -1e-20, 0.0, 1e-20, 2e-20, 1.0, 1e20]
  heights = distances.map(_ => [-1e20, 0.0, 1e-20, 1.0, 1e20][rng.below(5)])
  errors = distances.map(_ => [1e-20, 1.0, 1e20][rng.below(3)])
  after = Sample { distances, heights, errors }
  outcome = unwithheld(after.exactly(level), after, F64.infinity())
  expect outcome.changes[1..7].all(change => change.is_finite())
}

test "the most extreme numbers don't overflow when the years' distances differ" (seed: Int) {
  var rng = random.new(seed)
  places: List<F64> = [-1e20, -1e19, -1.0, -2e-20, -1e-20, 0.0, 1e-20, 2e-20, 1.0, 1e19, 1e20]
  years = List.filled_by(2, _ => {
    var shuffled = copy places
    rng.shuffle(edit shuffled)
    distances = shuffled[..4 + rng.below(6)].sorted()
    heights = distances.map(_ => [-1e20, 0.0, 1e-20, 1.0, 1e20][rng.below(5)])
    Sample { distances, heights, errors: distances.map(_ => [1e-20, 1.0, 1e20][rng.below(3)]) }
  })

  outcome = unwithheld(years[0], years[1], F64.infinity())
  for k, station in outcome.stations {
    expect outcome.changes[k].is_finite()
      == years.all(it => it.distances[1] <= station <= it.distances[it.distances.size - 2])
  }
}

// A length of any size that's allowed, which is often the least or the most.
fn any_length(edit rng: random.Rng) -> F64 {
  F64(10).pow(60.0 * rng.float() - 30.0).clamp(1e-20, 1e20)
}

test "numbers of any size don't overflow when the years' gaps and ends differ" (seed: Int) {
  var rng = random.new(seed)
  signs = [-1.0, 1.0]
  var places = List.filled_by(24, _ => signs[rng.below(2)] * any_length(edit rng)).sorted()
  places = places.filter(place => not places.any(other => 0.0 < place - other < 1e-20))
  places.dedup()
  years = List.filled_by(2, _ => {
    distances = rng.sample(places, 4 + rng.below(places.size - 3)).sorted()
    heights = distances.map(_ => signs[rng.below(2)] * any_length(edit rng))
    Sample { distances, heights, errors: distances.map(_ => any_length(edit rng)) }
  })

  max_gap = 2.0 * any_length(edit rng)
  outcome = unwithheld(years[0], years[1], max_gap)
  for k, station in outcome.stations {
    expect outcome.changes[k].is_finite() == years.all(year => shows(year, station, max_gap))
  }

  // Nor do pieces of any length stop the call, or the looser curve overflow.
  piece_length = 3.0 * max_gap + [0.0, any_length(edit rng)][rng.below(2)]
  expect run(years[0], years[1], Limits { ..tight, max_gap, piece_length }).stations
    == outcome.stations
  fitted = find_bending(years[0].survey(), years[1].survey(), max_gap, outcome.stations)
  for k, looser in fitted.looser { expect looser.is_finite() == outcome.changes[k].is_finite() }
}
