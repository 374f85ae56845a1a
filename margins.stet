// Finds how far in from each end of an overlap its curve understates a bend. A spline ends
// straight, whatever the pipe does.

import ./movement { Movement }
import ./sections { Overlap }
import ./spline

// A length at one end of an overlap, over which the curve straightens and so understates a bend.
pub data Margin { start: F64, end: F64 }

// Each margin reaches in to the first point where the curve would show all of an even bend. A stiff
// curve may have no such point, and then both are the whole overlap.
fn margins_of(movement: Movement, overlap: Overlap, chosen: F64) -> (Margin, Margin) {
  claim never panics
  claim identical(result.0.start, overlap.start) and identical(result.1.end, overlap.end)

  distances = movement.rises.distances
  shares = spline.shares_shown(distances, movement.rises.errors, chosen)
  first = shares.find_where(share => share >= 1.0) else (shares.size - 1)
  last = shares.find_last_where(share => share >= 1.0) else 0
  (
    Margin { start: overlap.start, end: min(distances[first], overlap.end) },
    Margin { start: max(distances[last], overlap.start), end: overlap.end },
  )
}

// Whether the margins are those of each movement in turn.
pub spec fn are_margins(
  margins: [Margin],
  overlaps: [Overlap],
  movements: [Movement],
  chosen: F64,
) -> Bool {
  margins.size == 2 * overlaps.size
    and movements.size == overlaps.size
    and every n, overlap in overlaps {
      identical((margins[2 * n], margins[2 * n + 1]), margins_of(movements[n], overlap, chosen))
    }
}

pub fn find_margins(movements: [Movement], overlaps: [Overlap], chosen: F64) -> List<Margin> {
  proved require movements.size == overlaps.size

  claim never panics
  claim are_margins(result, overlaps, movements, chosen)

  var margins = List<Margin>()
  for n, overlap in overlaps {
    (leading, trailing) = margins_of(movements[n], overlap, chosen)
    margins.push(leading)
    margins.push(trailing)
  }

  margins
}
