import ./samples { Sample, hills, surveyed }

// Draws a # for each point whose curvature is known, with a gap of more than 2 being too wide.
fn known_points(distances: [F64]) -> Text {
  ones = distances.map(_ => 1.0)
  curvatures(Survey { distances, heights: ones, errors: ones }, 2.0, 1.0)
    .map(curvature => if curvature is none { "." } else { "#" })
    .join("")
}

test "a curvature needs a near neighbor on each side" {
  expect known_points([0.0, 1.0, 2.0, 3.0, 4.0]) == ".###."
  expect known_points([0.0, 1.0, 2.0, 3.0, 9.0, 10.0, 11.0, 12.0]) == ".##..##."
}

test "a spacing of exactly the most allowed isn't a gap" {
  expect known_points([0.0, 2.0, 4.0, 6.0]) == ".##."
  expect known_points([0.0, 2.0, 4.0, 6.000000000000001]) == "...."
}

test "fewer than four points between gaps show nothing" {
  expect known_points([0.0, 5.0, 6.0, 7.0, 12.0, 13.0, 14.0, 15.0, 20.0, 21.0]) == ".....##..."
}

test "each section is fitted as if it were alone" {
  (near, far) = (surveyed(1, 20, hills), surveyed(2, 30, hills))
  both = Sample {
    distances: near.distances + far.distances.map(distance => distance + 1000.0),
    heights: near.heights + far.heights.map(height => height + 50.0),
    errors: near.errors + far.errors,
  }

  expect parts(both.survey(), 3.0).map(part => part.size()) == [20, 30]
  found = curvatures(both.survey(), 3.0, 1e6)
  wanted = spline.curvatures(near.survey(), 1e6) + spline.curvatures(far.survey(), 1e6)
  for i in 0..50 {
    expect if i is 0 | 19 | 20 | 49 {
      found[i] is none
    } else {
      found[i] is some(curvature) and (curvature - wanted[i]).abs() <= 1e-13
    }
  }
}
