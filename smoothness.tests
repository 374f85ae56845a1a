import ./samples { Sample, elbow, hills, level, mixed_sections, surveyed }
import ./textbook

type Points = Int where 4 <= it <= 40

fn best_of(sample: Sample) -> Trial { search(weigh([sample.survey()])) }

test "no rung of a far longer ladder predicts better" (seed: Int, size: Points, is_hilly: Bool) {
  sample = surveyed(seed, size, distance => if is_hilly { hills(distance) } else { 0.0 })
  ballots = weigh([sample.survey()])
  found = spline.prediction_error(sample.survey(), ballots[0].says, choose([sample.survey()]))

  // The best may be a curve that's even closer to straight, or to the points, than was tried.
  for rung in -160..480 { expect found <= try_rung(ballots, rung).error * 1.001 }
}

// Returns how many times worse the choice predicts than the best rung of a far longer ladder.
fn regret(drawn: [Sample]) -> F64 {
  sections = drawn.map(sample => sample.survey())
  (chosen, ballots) = (choose(sections), weigh(sections))
  var found = 0.0, least = F64.infinity()
  for ballot in ballots {
    found += spline.prediction_error(ballot.section, ballot.says, chosen)
  }

  for rung in -300..480 { least = min(least, try_rung(ballots, rung).error) }
  found / least
}

test "no rung predicts better for several sections, with mixed errors" (seed: Int) {
  expect regret(mixed_sections(seed)) <= 1.001
}

test "a dip is found even if the first pass shows only a slope there" {
  // Refining only the dips that the first pass sees does from 1% to 71% worse on these.
  expect regret(mixed_sections(each(5803, 6038, 11622, 31667, 110789, 118562))) <= 1.001
}

test "the search reaches a curve that all but passes through every point" {
  expect regret(mixed_sections(each(35240, 70925, 177168))) <= 1.001
}

test "the choice beats its neighbors when the points are really left out" {
  sample = surveyed(each(1, 2, 3), 25, hills)
  rung = best_of(sample).rung
  errors =
    [rung - 1, rung, rung + 1].map(at => textbook.prediction_error(sample, smoothness_at(at)))
  expect errors[1] < errors[0] and errors[1] < errors[2]
  expect textbook.prediction_error(sample, choose([sample.survey()])) <= errors[1] * 1.0001
}

test "each survey gets its own smoothness" {
  (flat, hilly) = (surveyed(1, 300, level), surveyed(2, 300, hills))
  expect choose([flat.survey()]) > 1000.0 * choose([hilly.survey()])
}

test "every section has a say" {
  (flat, hilly) = (surveyed(1, 100, level), surveyed(2, 100, hills))
  both = [flat.survey(), hilly.survey()]
  best = search(weigh(both))
  expect best_of(hilly).rung < best.rung < best_of(flat).rung
}

test "rounding doesn't alter the curve, even when two rungs are tied for best" {
  // Bisection finds the height of the hills at which the best rung changes.
  noise = surveyed(each(1..=10), 40, level)
  var low = 1.0, high = 2.0
  first_rung = best_of(noise.moved(hills)).rung
  for _ in 0..55 {
    middle = (low + high) / 2.0
    rung = best_of(noise.moved(distance => middle * hills(distance))).rung
    if rung == first_rung { low = middle } else { high = middle }
  }

  exact = noise.moved(distance => low * hills(distance))
  wanted = spline.curvatures(exact.survey(), choose([exact.survey()]))
  var disagreements = 0
  for step in 1..=20 {
    // A shape that's in both years leaves only its rounding in the movement.
    rounded = exact
      .moved(distance => F64(step) * elbow(100.0 + distance))
      .moved(distance => -F64(step) * elbow(100.0 + distance))
    if best_of(rounded).rung != first_rung { disagreements += 1 }
    for i, found in spline.curvatures(rounded.survey(), choose([rounded.survey()])) {
      expect (found - wanted[i]).abs() <= 1e-13
    }
  }

  // The search does break this tie both ways.
  expect disagreements > 0
}
