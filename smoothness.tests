import ./samples { Sample, hills, level, surveyed }
import ./textbook

type Points = Int where 4 <= it <= 40

fn best_of(sample: Sample) -> Trial { search([sample.survey()]) }

test "no rung of a far longer ladder predicts better" (seed: Int, size: Points, is_hilly: Bool) {
  sample = surveyed(seed, size, distance => if is_hilly { hills(distance) } else { 0.0 })
  found = best_of(sample).error

  // The best may be a curve that's even closer to straight, or to the points, than was tried.
  for rung in -160..480 {
    expect found <= try_rung([sample.survey()], rung).error * 1.001
  }
}

test "the choice beats its neighbors when the points are really left out" {
  sample = surveyed(each(1, 2, 3), 25, hills)
  rung = best_of(sample).rung
  errors =
    [rung - 1, rung, rung + 1].map(at => textbook.prediction_error(sample, smoothness_at(at)))
  expect errors[1] < errors[0] and errors[1] < errors[2]
}

test "each survey gets its own smoothness" {
  (flat, hilly) = (surveyed(1, 300, level), surveyed(2, 300, hills))
  (stiff, supple) = (best_of(flat).rung, best_of(hilly).rung)
  expect smoothness_at(stiff) > 1000.0 * smoothness_at(supple)
  expect choose([flat.survey()]) == smoothness_at(stiff)
  expect choose([hilly.survey()]) == smoothness_at(supple)
}

test "every section has a say" {
  (flat, hilly) = (surveyed(1, 100, level), surveyed(2, 100, hills))
  both = [flat.survey(), hilly.survey()]
  best = search(both)
  expect best_of(hilly).rung < best.rung < best_of(flat).rung
}
