// Finds the later points that a curve leaves unexplained, and lists them for a crew to level again.

import ./movement { Movement }
import ./spline
import ./stations { is_increasing, spacing_at }

// A point's index in the later survey, and its rise minus a curve's.
pub data Miss { point: Size, amount: F64 }

pub spec fn has_point(misses: [Miss], point: Int) -> Bool {
  any miss in misses { miss.point == point }
}

// A point is unexplained if the curve misses its rise by more than this many times its error.
const max_miss = 5.0

// A miss is only rounding unless it's more than this share of the point's spacing.
const negligible_miss = 1e-9

// Whether a movement's curve leaves one of the later survey's points unexplained.
pub spec fn is_missed(movement: Movement, point: Int, after: [F64], chosen: F64) -> Bool {
  i = point - movement.first
  if not (0 <= i < movement.rises.distances.size and point < after.size) { return false }
  miss = spline.offsets(movement.rises.survey(), chosen)[i].abs()
  miss > 5.0 * movement.rises.errors[i] and miss > 1e-9 * spacing_at(after, point)
}

// A point beside a gap of the earlier survey can be in two movements, and either may miss it.
pub fn find_misses(movements: [Movement], after: [F64], chosen: F64) -> List<Miss> {
  proved require every movement in movements {
    movement.first + movement.rises.distances.size <= after.size
  }

  claim never panics
  claim every miss in result { miss.point < after.size }
  claim every point in 0..after.size {
    has_point(result, point)
      == any movement in movements { is_missed(movement, point, after, chosen) }
  }

  var misses = List<Miss>()
  for movement in movements {
    spec found = misses
    for i, offset in spline.offsets(movement.rises.survey(), chosen) {
      invariant every point in 0..after.size {
        has_point(misses, point)
          == (has_point(found, point)
            or (point < movement.first + i and is_missed(movement, point, after, chosen)))
      }

      (point, miss) = (movement.first + i, offset.abs())
      if miss > max_miss * movement.rises.errors[i]
          and miss > negligible_miss * spacing_at(after, point) {
        misses.push(Miss { point, amount: -offset })
      }
    }
  }

  misses
}

// A point of the later survey that a curve leaves unexplained.
pub data Unexplained {
  distance: F64,
  // Its rise minus the curve's, so it's negative at the bottom of a sag that the curve passed by.
  miss: F64,
}

// Whether the points are just those that are missed, once each and in order, and each has a miss of
// its own that no other is larger than.
pub spec fn lists(points: [Unexplained], misses: [Miss], later: [F64]) -> Bool {
  (every j in 0..points.size {
    every i in 0..j { points[i].distance < points[j].distance }
  })
    and (every point in points {
      any miss in misses {
        miss.point < later.size
          and later[miss.point] == point.distance
          and identical(miss.amount, point.miss)
      }
    })
    and every miss in misses {
      miss.point < later.size and any point in points {
        later[miss.point] == point.distance and not miss.amount.abs() > point.miss.abs()
      }
    }
}

// Returns each point that's missed, once and in order. It gets the miss that's largest in size, or
// on a tie the first. `later` has the later survey's distances.
pub fn list(misses: [Miss], later: [F64]) -> List<Unexplained> {
  proved require every miss in misses { miss.point < later.size }
  proved require is_increasing(later)

  claim never panics
  claim lists(result, misses, later)

  var largest = List<F64?>.filled(later.size, none)
  for n, miss in misses {
    invariant every i in 0..later.size {
      if largest[i] is some(amount) {
        any seen in misses[..n] { seen.point == i and identical(seen.amount, amount) }
      }
    }

    invariant every seen in misses[..n] {
      largest[seen.point] is some(amount) and not seen.amount.abs() > amount.abs()
    }

    if largest[miss.point] is some(other) and not miss.amount.abs() > other.abs() { continue }
    largest[miss.point] = miss.amount
  }

  var points = List<Unexplained>()
  for point, distance in later {
    // The points are listed in order.
    invariant every j in 0..points.size {
      every i in 0..j { points[i].distance < points[j].distance }
    }

    invariant every i in 0..point {
      if largest[i] is some(amount) {
        any listed in points {
          later[i] == listed.distance and identical(amount, listed.miss)
        }
      }
    }

    if largest[point] is some(miss) { points.push(Unexplained { distance, miss }) }
  }

  points
}
