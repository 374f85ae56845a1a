test "each point is listed once and in order, with its largest miss, or the first of a tie" {
  found: List<(Size, F64)> = [(2, 0.1), (0, -0.3), (2, -0.2), (1, -0.5), (0, 0.3), (1, 0.4)]
  listed = list(found.map(((point, amount)) => Miss { point, amount }), [3.0, 6.0, 9.0, 12.0])
  expect listed.map(it => (it.distance, it.miss)) == [(3.0, -0.3), (6.0, -0.5), (9.0, -0.2)]
}
