test "a borderline change is above two thirds of the limit, and above it on the looser curve" {
  (change, looser, is_withheld) = each(
    (2.0, 9.0, false),
    (2.001, 3.001, true),
    (-2.5, 4.0, true),
    (2.5, -4.0, true),
    (2.5, 3.0, false),
    (3.0, 9.0, true),
    (3.001, 9.0, false),
  )

  bending = Bending { changes: [change], smoothness: 1.0, looser: [looser] }
  found = withhold(bending, [0.0], [0.0], 3.0)[0]
  expect if is_withheld { found.is_nan() } else { found == change }
}
