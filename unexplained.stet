// Lists the points that a crew should level again.

import ./movement { Miss }
import ./stations { is_increasing }

// A point of the later survey that a curve leaves unexplained.
pub data Unexplained {
  distance: F64,
  // Its rise minus the curve's, so it's negative at the bottom of a sag that the curve passed by.
  miss: F64,
}

// Whether the points are just those that are missed, once each and in order, and each has a miss of
// its own that no other is larger than.
pub spec fn lists(points: [Unexplained], misses: [Miss], later: [F64]) -> Bool {
  (every j in 0..points.size {
    every i in 0..j { points[i].distance < points[j].distance }
  })
    and (every point in points {
      any miss in misses {
        miss.point < later.size
          and later[miss.point] == point.distance
          and identical(miss.amount, point.miss)
      }
    })
    and every miss in misses {
      miss.point < later.size and any point in points {
        later[miss.point] == point.distance and not miss.amount.abs() > point.miss.abs()
      }
    }
}

// Returns each point that's missed, once and in order. It gets the miss that's largest in size, or
// on a tie the first. `later` has the later survey's distances.
pub fn list(misses: [Miss], later: [F64]) -> List<Unexplained> {
  proved require every miss in misses { miss.point < later.size }
  proved require is_increasing(later)

  claim never panics
  claim lists(result, misses, later)

  var largest = List<F64?>.filled(later.size, none)
  for n, miss in misses {
    invariant every i in 0..later.size {
      if largest[i] is some(amount) {
        any seen in misses[..n] { seen.point == i and identical(seen.amount, amount) }
      }
    }

    invariant every seen in misses[..n] {
      largest[seen.point] is some(amount) and not seen.amount.abs() > amount.abs()
    }

    if largest[miss.point] is some(other) and not miss.amount.abs() > other.abs() { continue }
    largest[miss.point] = miss.amount
  }

  var points = List<Unexplained>()
  for point, distance in later {
    // The points are listed in order.
    invariant every j in 0..points.size {
      every i in 0..j { points[i].distance < points[j].distance }
    }

    invariant every i in 0..point {
      if largest[i] is some(amount) {
        any listed in points {
          later[i] == listed.distance and identical(amount, listed.miss)
        }
      }
    }

    if largest[point] is some(miss) { points.push(Unexplained { distance, miss }) }
  }

  points
}
