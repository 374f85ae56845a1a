// Measures the pipe's movement, which is each later height minus the earlier one. The heights are
// subtracted before anything is smoothed, so that a shape which the pipe had in both years cancels.
// Two curves would each round it off in their own way.

import ./baseline { Baseline, Curve }
import ./ranges { Range, part }
import ./sections { Overlap, find_sections }
import ./smoothness
import ./stations { is_increasing, later_distance, locate }
import ./survey { Profile, Survey, min_points }
import ./wild { tame }

// How far the pipe has risen at a run of the later survey's points, from its point `first`.
pub data Movement { first: Size, rises: Profile }

pub fn Movement.tamed(self) -> Movement {
  claim never panics
  claim result.first == @first and identical(result.rises.distances, @rises.distances)

  Movement { first: @first, rises: tame(@rises.survey()) }
}

// Returns the movement around each overlap. Only the later survey's points are used, since a guess
// at the later height of a mark that it missed would turn an old bend there into a new one.
pub fn measure(before: Survey, after: Survey, max_gap: F64, overlaps: [Overlap]) -> List<Movement> {
  proved require before.is_complete(), after.is_complete()
  proved require is_increasing(before.distances), is_increasing(after.distances)
  proved require overlaps.size > 0, find_sections(before.distances, max_gap).size > 0
  proved require every overlap in overlaps {
    overlap.is_inside(overlap.earlier, before.distances, max_gap)
      and overlap.is_inside(overlap.later, after.distances, max_gap)
  }

  claim never panics except [smoothness.overflowed]
  claim result.size == overlaps.size
  claim every n, overlap in overlaps {
    result[n].first == points_around(overlap, before.distances, after.distances).start
      and result[n].is_difference(
        part(after, points_around(overlap, before.distances, after.distances)),
        part(before, overlap.earlier),
      )
  }

  earlier = Baseline(before, after.distances, max_gap)
  var movements = List<Movement>(), curve = earlier.fit(overlaps[0].earlier)
  for n, overlap in overlaps {
    invariant movements.size == n and identical(curve.before, before)

    // Many overlaps can share one section, which is only fitted once.
    if overlap.earlier != curve.section { curve = earlier.fit(overlap.earlier) }
    movements.push(
      subtract(after, points_around(overlap, before.distances, after.distances), curve)
    )
  }

  movements
}

// Returns the later points that span an overlap, and one more at each end, where the curve will be
// straight. Any more would reach farther into pipe that the earlier survey doesn't show.
pub fn points_around(overlap: Overlap, before: [F64], after: [F64]) -> Range {
  proved require overlap.earlier.start + min_points <= overlap.earlier.end <= before.size
  proved require overlap.later.start + min_points <= overlap.later.end <= after.size

  claim overlap.later.start <= result.start
  claim result.start + min_points <= result.end <= overlap.later.end

  offset = overlap.later.start
  earlier = before[overlap.earlier.start..overlap.earlier.end]
  later = after[offset..overlap.later.end]
  (start, _) = locate(later[1..later.size - 1], later_distance(earlier, 1, later))
  end = later_distance(earlier, earlier.size - 2, later)
  last = later[..later.size - 2].partition_point(distance => distance < end) + 1
  Range { start: offset + start, end: offset + max(last + 1, start + min_points) }
}

// Whether a movement is at the later points, and owes nothing to a curve at a mark of both years.
pub spec fn Movement.is_difference(self, later: Survey, earlier: Survey) -> Bool {
  later.is_complete()
    and earlier.is_complete()
    and identical(@rises.distances, later.distances)
    and every i in 0..later.distances.size {
      every j in 0..earlier.distances.size {
        if later.distances[i] == earlier.distances[j] {
          identical(@rises.heights[i], later.heights[i] - earlier.heights[j])
            and identical(@rises.errors[i], later.errors[i].hypot(earlier.errors[j]))
        }
      }
    }
}

fn subtract(after: Survey, points: Range, earlier: Curve) -> Movement {
  from after
  proved require after.is_complete(), points.start + min_points <= points.end <= after.size()
  proved require is_increasing(earlier.before.distances)

  claim never panics
  claim result.first == points.start
    and result.is_difference(part(after, points), part(earlier.before, earlier.section))

  later = part(after, points)
  var rises = copy later.heights, errors = copy later.errors
  for i in 0..later.size() {
    reading = earlier.read(later.distances, i)
    rises[i] -= reading.height
    errors[i] = errors[i].hypot(reading.error)
  }

  Movement { first: points.start, rises: Profile(later.distances, rises, errors) }
}
