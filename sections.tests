// Draws a # for each point whose curvature is known, with a gap of more than 2 being too wide.
fn known_points(distances: [F64]) -> Text {
  overlaps = find_overlaps(distances, distances, 2.0)
  distances
    .map(distance => if overlaps.any(it => it.start <= distance <= it.end) { "#" } else { "." })
    .join("")
}

test "a curvature needs a near neighbor on each side" {
  expect known_points([0.0, 1.0, 2.0, 3.0, 4.0]) == ".###."
  expect known_points([0.0, 1.0, 2.0, 3.0, 9.0, 10.0, 11.0, 12.0]) == ".##..##."
}

test "a spacing of exactly the most allowed isn't a gap" {
  expect known_points([0.0, 2.0, 4.0, 6.0]) == ".##."
  expect known_points([0.0, 2.0, 4.0, 6.000000000000001]) == "...."
}

test "fewer than four points between gaps show nothing" {
  expect known_points([0.0, 5.0, 6.0, 7.0, 12.0, 13.0, 14.0, 15.0, 20.0, 21.0]) == ".....##..."
}
