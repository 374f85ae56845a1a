// Finds where a pipe has bent between two elevation surveys.

import ./curve
import ./smoothness
import ./stations { merge, resample }
import ./stretches { Stretch }
import ./survey { Flaw, Survey }

// What the engineers will accept. Both have to be above zero.
pub data Limits {
  // The largest change in curvature, up or down, in one over the unit of length.
  max_change: F64,
  // The farthest apart that two neighboring points of a survey may be.
  max_gap: F64,
}

pub data Report {
  // How many items of each array were filled.
  station_count: Size,
  // The whole line in order, from the first station to the last.
  stretches: List<Stretch>,
  // What cross-validation chose, or none if gaps left nothing of that survey to fit.
  smoothness_before: F64?,
  smoothness_after: F64?,
}

// `no_room` holds the size that each array needs.
pub type Problem = bad_before(Flaw) | bad_after(Flaw) | bad_max_change | bad_max_gap | no_room(Size)

// Fits a curve to each survey, and compares them at every distance that either one measured. Those
// distances go in `stations`, and the later curvature minus the earlier goes in `changes`, which is
// positive at the bottom of a new sag, and NaN where it's unknown. The two surveys' sizes added
// together are always enough for each array. Free the report when you've finished with it.
export fn compare(
  before: Survey,
  after: Survey,
  limits: Limits,
  edit stations: [F64],
  edit changes: [F64],
) -> Report fails Problem {
  if before.flaw() is some(flaw) { fail :bad_before(flaw) }
  if after.flaw() is some(flaw) { fail :bad_after(flaw) }
  if not limits.max_change > 0.0 { fail :bad_max_change }
  if not limits.max_gap > 0.0 { fail :bad_max_gap }

  merged = merge(before.distances, after.distances)
  count = merged.size
  if stations.size < count or changes.size < count { fail :no_room(count) }

  gap = limits.max_gap
  (smoothness_before, smoothness_after) =
    smoothness.choose(curve.parts(before, gap), curve.parts(after, gap))
  earlier = resample(before.distances, curve.curvatures(before, gap, smoothness_before), merged)
  later = resample(after.distances, curve.curvatures(after, gap, smoothness_after), merged)
  found = List.filled_by(count, k => change(earlier[k], later[k]))

  stations[..count].copy_from(merged)
  changes[..count].copy_from(found)
  Report {
    station_count: count,
    stretches: stretches.list(merged, found, limits.max_change),
    smoothness_before,
    smoothness_after,
  }
}

fn change(earlier: F64?, later: F64?) -> F64 {
  if earlier is some(from) and later is some(to) { to - from } else { F64.nan() }
}
