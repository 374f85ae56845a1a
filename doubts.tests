test "a borderline change is above two thirds of the limit, and above it on the looser curve" {
  (change, looser, is_withheld) = each(
    (2.0, 9.0, false),
    (2.001, 3.001, true),
    (-2.5, 4.0, true),
    (2.5, -4.0, true),
    (2.5, 3.0, false),
    (3.0, 9.0, true),
    (3.001, 9.0, false),
  )

  bending = Bending { fit: Fit { changes: [change], smoothness: 1.0 }, looser: [looser] }
  marks: List<F64> = [-1.0, 0.0, 1.0, 2.0]
  (sound, limits) =
    (Sound { earlier: marks, later: marks }, Limits { max_change: 3.0, max_gap: 1.0 })
  found = changes_to_report(bending, sound, [0.0], marks, limits)[0]
  expect if is_withheld { found.is_nan() } else { found == change }
}
