fn increasing(numbers: [u8]) -> List<F64> { Set.of(numbers).keys().sorted().map(n => F64(n)) }

test "the stations are both surveys' distances, in order, once each" (first: [u8], second: [u8]) {
  expect merge(increasing(first), increasing(second)) == increasing(concat([first, second]))
}

test "a distance is placed along its span, or the nearest one" {
  places = [-1.0, 0.0, 2.0, 3.0, 6.0, 8.0].map(distance => locate([0.0, 2.0, 6.0], distance))
  expect places == [(0, -0.5), (0, 0.0), (1, 0.0), (1, 0.25), (1, 1.0), (1, 1.5)]
}
