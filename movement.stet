// Finds new bending as the curvature of the pipe's movement, which is each later height minus the
// earlier one. The heights are subtracted before anything is smoothed, so that a shape which the
// pipe had in both years cancels. Two curves would each round it off in their own way.

part laws

import ./baseline { Baseline, Curve }
import ./margins { Margin, are_margins, find_margins }
import ./ranges { Range, part }
import ./rules { are_clear }
import ./sections {
  Overlap, find_overlaps, find_sections, is_covered, is_gap, is_section, is_shown,
}
import ./smoothness
import ./spline { is_zero_or_nan }
import ./stations { is_increasing, later_distance, locate }
import ./survey { Profile, Survey, max_length, min_points }
import ./unexplained { Miss, find_misses, has_point, is_missed }
import ./wild { has_wild_height, tame }

// What the movements' curves show, at the one smoothness that's chosen for them all.
pub data Fit {
  // The change in curvature at each station, or NaN where the surveys don't both show it.
  changes: List<F64>,
  // It's none if there's no curve.
  smoothness: F64?,
  // The points that each curve in turn leaves unexplained.
  misses: List<Miss> = [],
  // The two margins of each overlap.
  margins: List<Margin> = [],
}

// The fit whose changes are reported, and two second opinions that can put those in doubt.
pub data Bending {
  fit: Fit,
  // The changes at a tenth of its smoothness. It's empty unless there's a curve.
  looser: List<F64> = [],
  // If any rise is wild, the fit once those are tamed, with a smoothness of its own.
  tamed: Fit? = none,
}

// Whether it has a change for each station, and only misses points of the later survey.
pub spec fn Fit.suits(self, stations: [F64], later: [F64]) -> Bool {
  @changes.size == stations.size and every miss in @misses { miss.point < later.size }
}

// The looser curve's smoothness is this many times less.
const loosening = 10.0

// How far the pipe has risen at a run of the later survey's points, from its point `first`.
pub data Movement { first: Size, rises: Profile }

fn Movement.tamed(self) -> Movement {
  claim never panics
  claim result.first == @first and identical(result.rises.distances, @rises.distances)

  Movement { first: @first, rises: tame(@rises.survey()) }
}

// Returns the points that have a say in the smoothness. An old bend may lie unseen past the ends of
// the earlier section, so points there have none, unless too few would be left.
fn Movement.within(self, earlier: [F64]) -> Survey {
  from self
  proved require not earlier.is_empty()

  claim never panics
  claim result.is_complete()

  earlier_start = later_distance(earlier, 0, @rises.distances)
  earlier_end = later_distance(earlier, earlier.size - 1, @rises.distances)
  start = @rises.distances.partition_point(distance => distance < earlier_start)
  end = @rises.distances.partition_point(distance => distance <= earlier_end)
  if end - start < min_points {
    @rises.survey()
  } else {
    part(@rises.survey(), Range { start, end })
  }
}

// A curvature is a straight line from one point to the next.
fn Movement.interpolate(self, curvatures: [F64], station: F64) -> F64 {
  require curvatures.size == @rises.distances.size

  claim if every curvature in curvatures { is_zero_or_nan(curvature) } { is_zero_or_nan(result) }

  (i, along) = locate(@rises.distances, station)
  curvatures[i] + along * (curvatures[i + 1] - curvatures[i])
}

// Whether a change is the curvature of a movement whose overlap covers the station.
spec fn is_fitted(
  change: F64,
  station: F64,
  overlaps: [Overlap],
  movements: [Movement],
  chosen: F64,
) -> Bool {
  any n in 0..min(overlaps.size, movements.size) {
    overlaps[n].covers(station)
      and identical(
        change,
        movements[n].interpolate(spline.curvatures(movements[n].rises.survey(), chosen), station),
      )
  }
}

// Whether the changes are fitted at each station that an overlap covers, and NaN at the others.
spec fn are_read(
  changes: [F64],
  stations: [F64],
  overlaps: [Overlap],
  movements: [Movement],
  chosen: F64,
) -> Bool {
  changes.size == stations.size and every k, station in stations {
    if is_covered(station, overlaps) {
      is_fitted(changes[k], station, overlaps, movements, chosen)
    } else {
      changes[k].is_nan()
    }
  }
}

pub fn bending(before: Survey, after: Survey, max_gap: F64, stations: [F64]) -> Bending {
  proved require before.is_complete(), after.is_complete()
  proved require is_increasing(before.distances), is_increasing(after.distances)
  proved require is_increasing(stations)

  claim never panics except [smoothness.overflowed]
  claim are_clear(result.fit.changes, stations, before.distances, after.distances, max_gap)
  claim result.looser.size == if result.fit.smoothness is not none { stations.size } else { 0 }

  // A change is read from a curve wherever both surveys show it, and is unknown everywhere else.
  spec shared = find_overlaps(before.distances, after.distances, max_gap)

  claim every k, station in stations {
    if is_shown(station, before.distances, max_gap)
        and is_shown(station, after.distances, max_gap) {
      shared.size > 0
        and result.fit.smoothness is some(chosen)
        and is_fitted(
          result.fit.changes[k],
          station,
          shared,
          measure(before, after, max_gap, shared),
          chosen,
        )
    } else {
      result.fit.changes[k].is_nan()
    }
  }

  claim if shared.size > 0 and result.fit.smoothness is some(chosen) {
    are_read(
      result.looser,
      stations,
      shared,
      measure(before, after, max_gap, shared),
      chosen / 10.0,
    )
  }

  // The unexplained points are just those that a curve misses.
  claim every miss in result.fit.misses { miss.point < after.size() }
  claim if shared.size > 0 and result.fit.smoothness is some(chosen) {
    every point in 0..after.size() {
      has_point(result.fit.misses, point)
        == any movement in measure(before, after, max_gap, shared) {
          is_missed(movement, point, after.distances, chosen)
        }
    }
  }

  claim if shared.size > 0 and result.fit.smoothness is some(chosen) {
    are_margins(result.fit.margins, shared, measure(before, after, max_gap, shared), chosen)
  }

  claim if result.tamed is some(tamed) { tamed.suits(stations, after.distances) }

  // The heights only reach the answer by way of the movements.
  claim if shared.size > 0 {
    measure(before, after, max_gap, shared) returns _
      and identical(
        result,
        fit_each_way(
          measure(before, after, max_gap, shared),
          shared,
          before.distances,
          after.distances,
          stations,
        ),
      )
  } else {
    identical(result, Bending {
      fit: Fit { changes: List.filled(stations.size, F64.nan()), smoothness: none },
    })
  }

  overlaps = find_overlaps(before.distances, after.distances, max_gap)
  prove every station in stations {
    is_covered(station, overlaps)
      == (is_shown(station, before.distances, max_gap)
        and is_shown(station, after.distances, max_gap))
  } by {
    sections.covers_what_is_shown(station, before.distances, after.distances, max_gap)
  }

  if overlaps.is_empty() {
    return Bending { fit: Fit { changes: List.filled(stations.size, F64.nan()), smoothness: none } }
  }

  movements = measure(before, after, max_gap, overlaps)
  fit_each_way(movements, overlaps, before.distances, after.distances, stations)
}

spec fn can_fit(movements: [Movement], overlaps: [Overlap], before: [F64], after: [F64]) -> Bool {
  0 < overlaps.size
    and movements.size == overlaps.size
    and (every movement in movements {
      movement.first + movement.rises.distances.size <= after.size
    })
    and every overlap in overlaps {
      overlap.earlier.start < overlap.earlier.end <= before.size and overlap.start <= overlap.end
    }
}

// Fits the movements as they are, more loosely, and with any wild rises tamed. This isn't given
// either survey's heights, so only the movements can affect it.
fn fit_each_way(
  movements: [Movement],
  overlaps: [Overlap],
  before: [F64],
  after: [F64],
  stations: [F64],
) -> Bending {
  proved require can_fit(movements, overlaps, before, after), is_increasing(stations)

  claim never panics except [smoothness.overflowed]
  claim fit_curves(movements, overlaps, before, after, stations) returns _
    and identical(result.fit, fit_curves(movements, overlaps, before, after, stations))

  claim result.fit.smoothness is some(chosen)
    and are_read(result.looser, stations, overlaps, movements, chosen / 10.0)

  claim (result.tamed is not none) == movements.any(it => has_wild_height(it.rises.survey()))
  claim if result.tamed is some(tamed) { tamed.suits(stations, after) }

  var found = Bending { fit: fit_curves(movements, overlaps, before, after, stations) }
  if found.fit.smoothness is some(chosen) {
    found.looser = read_curves(movements, overlaps, stations, chosen / loosening)
  }

  if movements.any(it => has_wild_height(it.rises.survey())) {
    found.tamed = fit_curves(movements.map(it => it.tamed()), overlaps, before, after, stations)
  }

  found
}

fn fit_curves(
  movements: [Movement],
  overlaps: [Overlap],
  before: [F64],
  after: [F64],
  stations: [F64],
) -> Fit {
  proved require can_fit(movements, overlaps, before, after), is_increasing(stations)

  claim never panics except [smoothness.overflowed]
  claim result.suits(stations, after)
  claim result.smoothness is some(chosen)
    and are_read(result.changes, stations, overlaps, movements, chosen)
    and identical(result.misses, find_misses(movements, after, chosen))
    and are_margins(result.margins, overlaps, movements, chosen)

  parts = List.filled_by(overlaps.size, n => {
    Range { start, end } = overlaps[n].earlier
    movements[n].within(before[start..end])
  })

  chosen = smoothness.choose(parts)
  Fit {
    changes: read_curves(movements, overlaps, stations, chosen),
    smoothness: chosen,
    misses: find_misses(movements, after, chosen),
    margins: find_margins(movements, overlaps, chosen),
  }
}

// Returns the curvature at each station that an overlap covers, and NaN at the others.
fn read_curves(
  movements: [Movement],
  overlaps: [Overlap],
  stations: [F64],
  chosen: F64,
) -> List<F64> {
  proved require movements.size == overlaps.size, is_increasing(stations)
  proved require every overlap in overlaps { overlap.start <= overlap.end }

  claim never panics
  claim are_read(result, stations, overlaps, movements, chosen)

  var changes = List.filled(stations.size, F64.nan())
  for n, overlap in overlaps {
    curvatures = spline.curvatures(movements[n].rises.survey(), chosen)
    first = stations.partition_point(station => station < overlap.start)
    for k in first..stations.partition_point(station => station <= overlap.end) {
      changes[k] = movements[n].interpolate(curvatures, stations[k])
    }
  }

  changes
}

// Returns the movement around each overlap. Only the later survey's points are used, since a guess
// at the later height of a mark that it missed would turn an old bend there into a new one.
fn measure(before: Survey, after: Survey, max_gap: F64, overlaps: [Overlap]) -> List<Movement> {
  proved require before.is_complete(), after.is_complete()
  proved require is_increasing(before.distances), is_increasing(after.distances)
  proved require overlaps.size > 0, find_sections(before.distances, max_gap).size > 0
  proved require every overlap in overlaps {
    overlap.is_inside(overlap.earlier, before.distances, max_gap)
      and overlap.is_inside(overlap.later, after.distances, max_gap)
  }

  claim never panics except [smoothness.overflowed]
  claim result.size == overlaps.size
  claim every n, overlap in overlaps {
    result[n].first == points_around(overlap, before.distances, after.distances).start
      and result[n].is_difference(
        part(after, points_around(overlap, before.distances, after.distances)),
        part(before, overlap.earlier),
      )
  }

  earlier = Baseline(before, after.distances, max_gap)
  var movements = List<Movement>(), curve = earlier.fit(overlaps[0].earlier)
  for n, overlap in overlaps {
    invariant movements.size == n and identical(curve.before, before)

    // Many overlaps can share one section, which is only fitted once.
    if overlap.earlier != curve.section { curve = earlier.fit(overlap.earlier) }
    movements.push(
      subtract(after, points_around(overlap, before.distances, after.distances), curve)
    )
  }

  movements
}

// Returns the later points that span an overlap, and one more at each end, where the curve will be
// straight. Any more would reach farther into pipe that the earlier survey doesn't show.
fn points_around(overlap: Overlap, before: [F64], after: [F64]) -> Range {
  proved require overlap.earlier.start + min_points <= overlap.earlier.end <= before.size
  proved require overlap.later.start + min_points <= overlap.later.end <= after.size

  claim overlap.later.start <= result.start
  claim result.start + min_points <= result.end <= overlap.later.end

  offset = overlap.later.start
  earlier = before[overlap.earlier.start..overlap.earlier.end]
  later = after[offset..overlap.later.end]
  (start, _) = locate(later[1..later.size - 1], later_distance(earlier, 1, later))
  end = later_distance(earlier, earlier.size - 2, later)
  last = later[..later.size - 2].partition_point(distance => distance < end) + 1
  Range { start: offset + start, end: offset + max(last + 1, start + min_points) }
}

// Whether a movement is at the later points, and owes nothing to a curve at a mark of both years.
spec fn Movement.is_difference(self, later: Survey, earlier: Survey) -> Bool {
  later.is_complete()
    and earlier.is_complete()
    and identical(@rises.distances, later.distances)
    and every i in 0..later.distances.size {
      every j in 0..earlier.distances.size {
        if later.distances[i] == earlier.distances[j] {
          identical(@rises.heights[i], later.heights[i] - earlier.heights[j])
            and identical(@rises.errors[i], later.errors[i].hypot(earlier.errors[j]))
        }
      }
    }
}

fn subtract(after: Survey, points: Range, earlier: Curve) -> Movement {
  from after
  proved require after.is_complete(), points.start + min_points <= points.end <= after.size()
  proved require is_increasing(earlier.before.distances)

  claim never panics
  claim result.first == points.start
    and result.is_difference(part(after, points), part(earlier.before, earlier.section))

  later = part(after, points)
  var rises = copy later.heights, errors = copy later.errors
  for i in 0..later.size() {
    reading = earlier.read(later.distances, i)
    rises[i] -= reading.height
    errors[i] = errors[i].hypot(reading.error)
  }

  Movement { first: points.start, rises: Profile(later.distances, rises, errors) }
}
