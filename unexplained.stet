// Lists the points that a crew should level again.

import ./movement { Miss }

// A point of the later survey that a curve leaves unexplained.
pub data Unexplained {
  distance: F64,
  // Its rise minus the curve's, so it's negative at the bottom of a sag that the curve passed by.
  miss: F64,
}

// Returns each point that's missed, once and in order. It gets the miss that's largest in size, or
// on a tie the first. `later` has the later survey's distances.
pub fn list(misses: [Miss], later: [F64]) -> List<Unexplained> {
  proved require every miss in misses { miss.point < later.size }

  var largest = List<F64?>.filled(later.size, none)
  for miss in misses {
    if largest[miss.point] is some(other) and not miss.amount.abs() > other.abs() { continue }
    largest[miss.point] = miss.amount
  }

  var points = List<Unexplained>()
  for point, distance in later {
    if largest[point] is some(miss) { points.push(Unexplained { distance, miss }) }
  }

  points
}
