fn increasing(numbers: [u8]) -> List<F64> { Set.of(numbers).keys().sorted().map(n => F64(n)) }

test "the stations are both surveys' distances, in order, once each" (first: [u8], second: [u8]) {
  expect merge(increasing(first), increasing(second)) == increasing(concat([first, second]))
}

test "a curvature is a straight line between two known points, and unknown elsewhere" {
  curvatures: List<F64?> = [none, 1.0, 5.0, none]
  stations = [-1.0, 0.0, 1.0, 2.0, 3.0, 6.0, 6.5, 7.0, 8.0]
  wanted: List<F64?> = [none, none, none, 1.0, 2.0, 5.0, none, none, none]
  expect resample([0.0, 2.0, 6.0, 7.0], curvatures, stations) == wanted
}

test "a distance is placed along its span, or the nearest one" {
  places = [-1.0, 0.0, 2.0, 3.0, 6.0, 8.0].map(distance => locate([0.0, 2.0, 6.0], distance))
  expect places == [(0, -0.5), (0, 0.0), (1, 0.0), (1, 0.25), (1, 1.0), (1, 1.5)]
}
