import random
import ./outcomes { hundreds, run, yearly }
import ./samples { level, level_line, marked, sag }

test "a borderline change is above two thirds of the limit, and above it on the looser curve" {
  (change, looser, is_withheld) = each(
    (2.0, 9.0, false),
    (2.001, 3.001, true),
    (-2.5, 4.0, true),
    (2.5, -4.0, true),
    (2.5, 3.0, false),
    (3.0, 9.0, true),
    (3.001, 9.0, false),
  )

  bending = Bending { fit: Fit { changes: [change], smoothness: 1.0 }, looser: [looser] }
  marks: List<F64> = [-1.0, 0.0, 1.0, 2.0]
  (sound, limits) =
    (Sound { earlier: marks, later: marks }, Limits { max_change: 3.0, max_gap: 1.0 })
  found = changes_to_report(bending, sound, [0.0], marks, limits)[0]
  expect if is_withheld { found.is_nan() } else { found == change }
}

// A curve that half follows a sag understates it, yet misses no point.

test "a sag that 1,001 marks half outvote isn't acceptable" {
  (line, limits) = (marked(1001, 4.0, level), each(yearly, hundreds))
  after = line.noisy(2).moved(distance => sag(distance, 1140.0, 6.0, 0.108))
  expect not run(line.noisy(1), after, limits).accepts(1140.0)
  expect run(line.noisy(1), line.noisy(2), limits).outline()
    == "unknown 0-4, acceptable 4-3996, unknown 3996-4000"
}

test "a sag that a distant misread rod half hides isn't acceptable" {
  after = level_line(2).moved(distance => sag(distance, 81.0, 6.0, 0.108)).lowered(240.0, -0.15)
  outcome = run(level_line(1), after, each(yearly, hundreds))
  expect not outcome.accepts(81.0)
  expect not outcome.accepts(240.0) and outcome.listed().has(240.0)
}

test "whatever stiffens the curve, under 1 in 100 sags of 108 mm are acceptable" {
  (size, spacing, misreading) =
    each((1001, 4.0, 0.0), (701, 3.0, 0.0), (301, 3.0, 0.1), (101, 3.0, 0.15), (101, 4.0, -0.12))

  var rng = random.new(1), missed = 0
  line = marked(size, spacing, level)
  for _ in 0..300 {
    bottom = 10 + rng.below(size - 20)
    (center, far) = (line.distances[bottom], line.distances[(bottom + size / 2) % size])
    after = line.leveled(edit rng).moved(it => sag(it, center, 6.0, 0.108)).lowered(far, misreading)
    if run(line.leveled(edit rng), after, yearly).accepts(center) { missed += 1 }
  }

  expect missed < 3
}
