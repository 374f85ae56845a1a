import ./samples { Sample, hills, level, surveyed }
import ./textbook

type Points = Int where 4 <= it <= 40

fn best_of(sample: Sample) -> Trial { search([sample.survey()]) else panic("there's a section") }

test "no rung of a far longer ladder predicts better" (seed: Int, size: Points, is_hilly: Bool) {
  sample = surveyed(seed, size, distance => if is_hilly { hills(distance) } else { 0.0 })
  found = best_of(sample).error

  // The best may be a curve that's even closer to straight, or to the points, than was tried.
  for rung in -160..480 {
    expect found <= try_rung([sample.survey()], rung).error * 1.001
  }
}

test "the choice beats its neighbors when the points are really left out" {
  sample = surveyed(each(1, 2, 3), 25, hills)
  rung = best_of(sample).rung
  errors =
    [rung - 1, rung, rung + 1].map(at => textbook.prediction_error(sample, smoothness_at(at)))
  expect errors[1] < errors[0] and errors[1] < errors[2]
}

test "each survey gets its own smoothness" {
  (flat, hilly) = (surveyed(1, 300, level), surveyed(2, 300, hills))
  (stiff, supple) = (best_of(flat).rung, best_of(hilly).rung)
  expect smoothness_at(stiff) > 1000.0 * smoothness_at(supple)
  expect choose([flat.survey()], [hilly.survey()])
    == (some(smoothness_at(stiff)), some(smoothness_at(supple)))
}

test "every section has a say" {
  (flat, hilly) = (surveyed(1, 100, level), surveyed(2, 100, hills))
  both = [flat.survey(), hilly.survey()]
  best = search(both) else panic("there are sections")
  expect best_of(hilly).rung < best.rung < best_of(flat).rung
}

test "a survey with no sections has no smoothness" {
  sample = surveyed(1, 20, hills)
  expect choose([], [sample.survey()]) == (none, some(smoothness_at(best_of(sample).rung)))
  expect choose([], []) == (none, none)
}

test "a tilted copy gets the same smoothness, even when two are tied for best" {
  // Bisection finds the height of the hills at which the best rung changes.
  noise = surveyed(each(1, 2, 3), 40, level)
  var low = 1.0, high = 2.0
  first_rung = best_of(noise.moved(hills)).rung
  for _ in 0..55 {
    middle = (low + high) / 2.0
    rung = best_of(noise.moved(distance => middle * hills(distance))).rung
    if rung == first_rung { low = middle } else { high = middle }
  }

  before = noise.moved(distance => low * hills(distance))
  var disagreements = 0
  for step in 1..=20 {
    after = before.moved(distance => F64(step) * (50.0 + 0.01 * distance))
    if best_of(after).rung != first_rung { disagreements += 1 }
    (first, second) = choose([before.survey()], [after.survey()])
    expect first == second
  }

  // Left to themselves, the searches do break this tie both ways.
  expect disagreements > 0
}
