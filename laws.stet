// What can't affect the bending that's found, when each later distance is exactly an earlier one.
// The later survey may miss any marks. None of this runs.

part of bending

pub spec fn adds_no_marks(before: [F64], after: [F64]) -> Bool {
  every distance in after { before.has(distance) }
}

// Whether two surveys are usable, and differ only in their heights.
spec fn is_alike(one: Survey, other: Survey) -> Bool {
  one.is_usable()
    and other.is_usable()
    and identical(one.distances, other.distances)
    and identical(one.errors, other.errors)
}

// Whether each mark of one pipe rose by as much as that mark of another.
pub spec fn rise_alike(
  before: Survey,
  after: Survey,
  other_before: Survey,
  other_after: Survey,
) -> Bool {
  is_alike(before, other_before)
    and is_alike(after, other_after)
    and every i in 0..after.distances.size {
      every j in 0..before.distances.size {
        if after.distances[i] == before.distances[j] {
          identical(
            after.heights[i] - before.heights[j],
            other_after.heights[i] - other_before.heights[j],
          )
        }
      }
    }
}

// Two pipes whose marks rose alike get the very same answer, whatever their shapes.
pub proof fn old_shape_is_ignored(
  before: Survey,
  after: Survey,
  other_before: Survey,
  other_after: Survey,
  max_gap: F64,
  stations: [F64],
) {
  require rise_alike(before, after, other_before, other_after)
  require adds_no_marks(before.distances, after.distances)
  require is_increasing(before.distances), is_increasing(after.distances), is_increasing(stations)
  require find_bending(before, after, max_gap, stations) returns _
  require find_bending(other_before, other_after, max_gap, stations) returns _

  claim identical(
    find_bending(before, after, max_gap, stations),
    find_bending(other_before, other_after, max_gap, stations),
  )

  overlaps = find_overlaps(before.distances, after.distances, max_gap)
  if overlaps.size > 0 {
    movements = measure(before, after, max_gap, overlaps)
    others = measure(other_before, other_after, max_gap, overlaps)
    prove every n, overlap in overlaps { identical(movements[n], others[n]) } by {
      around = points_around(overlap, before.distances, after.distances)
      (earlier, later) = (part(before, overlap.earlier), part(after, around))
      (other_earlier, other_later) =
        (part(other_before, overlap.earlier), part(other_after, around))
      shares_marks(overlap, around, before.distances, after.distances, max_gap)
      prove movements[n].is_difference(later, earlier)
      prove others[n].is_difference(other_later, other_earlier)
      prove every i in 0..later.distances.size {
        identical(movements[n].rises.heights[i], others[n].rises.heights[i])
          and identical(movements[n].rises.errors[i], others[n].rises.errors[i])
      } by {
        prove earlier.distances.has(later.distances[i])
        if earlier.distances.find(later.distances[i]) is some(j) {
          prove after.distances[around.start + i] == before.distances[overlap.earlier.start + j]
        }
      }
    }
  }
}

pub spec fn is_shifted(before: Survey, after: Survey, shift: F64) -> Bool {
  before.is_usable() and after.is_usable() and every i in 0..after.distances.size {
    every j in 0..before.distances.size {
      if after.distances[i] == before.distances[j] { after.heights[i] - before.heights[j] == shift }
    }
  }
}

// A pipe whose marks all rose by one amount shows no bending at all, and has no unexplained point,
// whatever the errors.
pub proof fn shift_is_not_bending(
  before: Survey,
  after: Survey,
  shift: F64,
  max_gap: F64,
  stations: [F64],
) {
  require is_shifted(before, after, shift), adds_no_marks(before.distances, after.distances)
  require is_increasing(before.distances), is_increasing(after.distances), is_increasing(stations)
  require find_bending(before, after, max_gap, stations) returns _

  claim every change in find_bending(before, after, max_gap, stations).fit.changes {
    is_zero_or_nan(change)
  }

  claim every change in find_bending(before, after, max_gap, stations).looser {
    is_zero_or_nan(change)
  }

  claim find_bending(before, after, max_gap, stations).fit.misses.is_empty()
  claim find_bending(before, after, max_gap, stations).tamed is none

  overlaps = find_overlaps(before.distances, after.distances, max_gap)
  if overlaps.size > 0 {
    movements = measure(before, after, max_gap, overlaps)
    prove every n, overlap in overlaps { movements[n].rises.survey().is_level() } by {
      around = points_around(overlap, before.distances, after.distances)
      later = part(after, around)
      shares_marks(overlap, around, before.distances, after.distances, max_gap)
      prove every i in 0..later.distances.size { movements[n].rises.heights[i] == shift }
    }

    fit = find_bending(before, after, max_gap, stations).fit
    if fit.misses.first() is some(miss) and fit.smoothness is some(chosen) {
      prove every movement in movements {
        not is_missed(movement, miss.point, after.distances, chosen)
      } by {
        prove every offset in spline.offsets(movement.rises.survey(), chosen) {
          is_zero_or_nan(offset)
        }
      }
    }
  }
}

// A gap of the earlier survey is one of the later too, so a later section can't reach out of the
// earlier one that it overlaps.
proof fn shares_marks(overlap: Overlap, around: Range, before: [F64], after: [F64], max_gap: F64) {
  require is_increasing(before), is_increasing(after), adds_no_marks(before, after)
  require overlap.is_inside(overlap.earlier, before, max_gap)
  require overlap.is_inside(overlap.later, after, max_gap)
  require overlap.start <= overlap.end
  require every distance in before { distance.abs() <= max_length }
  require overlap.later.start <= around.start <= around.end <= overlap.later.end

  claim adds_no_marks(
    before[overlap.earlier.start..overlap.earlier.end],
    after[around.start..around.end],
  )

  Range { start, end } = overlap.earlier
  (first, last) = (overlap.later.start, overlap.later.end - 1)

  // The later section has a point on the inner side of each gap, so all of its points are there.
  prove before[start] < after[last] and after[first] < before[end - 1]
  if start > 0 {
    stays_on_one_side(start - 1, first, last, before, after, max_gap)
  }

  if end < before.size {
    stays_on_one_side(end - 1, first, last, before, after, max_gap)
  }
}

// Later points that have no gap are all on one side of the gap that follows an earlier point.
proof fn stays_on_one_side(
  edge: Int,
  first: Int,
  last: Int,
  before: [F64],
  after: [F64],
  max_gap: F64,
) {
  require is_increasing(before), adds_no_marks(before, after), is_gap(before, edge, max_gap)
  require every distance in before { distance.abs() <= max_length }
  require 0 <= first <= last < after.size
  require every i in first..last { not is_gap(after, i, max_gap) }
  decreases last - first

  claim if after[first] <= before[edge] { after[last] <= before[edge] }

  if first < last and after[first] <= before[edge] {
    next = after[first + 1]

    // A step across the gap would be a gap too, even after rounding.
    prove if before[edge + 1] <= next { next - after[first] >= before[edge + 1] - before[edge] }
    stays_on_one_side(edge, first + 1, last, before, after, max_gap)
  }
}
