const in_order: [F64; 4] = [-3.0, 0.0, 1.0, 7.5]
const ones: [F64; 4] = [1.0; 4]

fn flaw_of(distances: [F64], heights: [F64], errors: [F64]) -> Flaw? {
  Survey { distances, heights, errors }.flaw()
}

test "four uneven points are enough, and three aren't" {
  expect flaw_of(in_order, ones, ones) is none
  size = each(0..4)
  expect flaw_of(in_order[..size], ones[..size], ones[..size]) == :too_few_points
}

test "the three arrays have to be the same size" {
  expect flaw_of(in_order[..3], ones, ones) == :sizes_differ
  expect flaw_of(in_order, ones[..3], ones) == :sizes_differ
  expect flaw_of(in_order, ones, ones[..3]) == :sizes_differ
}

test "a number that can't be computed with is refused, and its point is named" {
  bad = each(F64.nan(), F64.infinity(), -F64.infinity(), 2e20, -2e20)
  expect flaw_of([0.0, 1.0, bad, 3.0], ones, ones) == :bad_distance(2)
  expect flaw_of(in_order, [bad, 1.0, 1.0, 1.0], ones) == :bad_height(0)
  expect flaw_of(in_order, ones, [1.0, 1.0, 1.0, bad]) == :bad_error(3)
}

test "an error has to be positive" {
  expect flaw_of(in_order, ones, [1.0, each(0.0, -1.0, 1e-21), 1.0, 1.0]) == :bad_error(1)
}

test "distances have to increase" {
  expect flaw_of([-1.0, 0.0, each(0.0, -0.5, 1e-21), 3.0], ones, ones) == :out_of_order(2)
}
