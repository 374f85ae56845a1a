// Decides which changes are unknown. There are two kinds of reason.
//
// A station has no change at all if a gap or an end keeps either survey from showing it
// (`sections.is_shown`), or if its piece has too few points to compare.
//
// Any other has a curve's change, which the heights may not bear out. `is_in_doubt` gives every
// reason for that. A curve that's too stiff for a bend understates it, so a doubted change stands
// if it's above the limit, and is otherwise withheld.

import ./bending { Bending }
import ./curves { Fit }
import ./limits { Limits }
import ./margins { Margin }
import ./stations { find_between, is_increasing }
import ./unexplained { Miss }
import ./vague { Sound }

// A change is near the limit if it's above this many thirds of it, and well above the limit if it's
// above this many. The spec functions write out their own numbers, so that they check these.
const thirds_when_near = 2.0
const thirds_when_well_above = 4.0

pub spec fn is_in_doubt(
  k: Int,
  bending: Bending,
  sound: Sound,
  stations: [F64],
  later: [F64],
  limits: Limits,
) -> Bool {
  0 <= k < stations.size
    and (rests_on_vague_points(stations[k], sound, limits.max_gap)
      or is_borderline(k, bending, limits.max_change)
      or is_poorly_fitted(stations[k], bending.fit, stations, later, limits.max_change)
      or (bending.tamed is some(tamed)
        and is_hidden_by_wild_rise(k, tamed, stations, later, limits.max_change)))
}

// Whether the sound points wouldn't show a station by themselves.
spec fn rests_on_vague_points(station: F64, sound: Sound, max_gap: F64) -> Bool {
  not sound.shows(station, max_gap)
}

// Whether a change is above two thirds of the limit, and a looser curve puts it above the limit. A
// curve that half follows a sag understates it, yet misses no point.
spec fn is_borderline(k: Int, bending: Bending, limit: F64) -> Bool {
  0 <= k < min(bending.fit.changes.size, bending.looser.size)
    and bending.fit.changes[k].abs() > 2.0 * limit / 3.0
    and bending.looser[k].abs() > limit
}

// Whether a station is beside a point that the curves miss, or in a margin that has a flag. That
// flag may be part of a bend that runs right to the end, where the curve is straight.
spec fn is_poorly_fitted(
  station: F64,
  fit: Fit,
  stations: [F64],
  later: [F64],
  limit: F64,
) -> Bool {
  is_beside(station, fit.misses, later)
    or is_in_flagged(station, fit.margins, stations, fit.changes, limit)
}

// Whether a station is above four thirds of the limit, or poorly fitted, once the wild rises are
// tamed. One can drag the curve right through the bottom of a sag, so that it misses no point
// there. A change that's only just above the limit without it doesn't count, as that's often noise.
spec fn is_hidden_by_wild_rise(
  k: Int,
  tamed: Fit,
  stations: [F64],
  later: [F64],
  limit: F64,
) -> Bool {
  0 <= k < min(stations.size, tamed.changes.size)
    and (tamed.changes[k].abs() > 4.0 * limit / 3.0
      or is_poorly_fitted(stations[k], tamed, stations, later, limit))
}

// Whether a station is from the point before a later point to the point after it.
pub spec fn surrounds(station: F64, later: [F64], point: Int) -> Bool {
  0 <= point < later.size
    and later[max(point - 1, 0)] <= station <= later[min(point + 1, later.size - 1)]
}

pub spec fn is_beside(station: F64, misses: [Miss], later: [F64]) -> Bool {
  any miss in misses { surrounds(station, later, miss.point) }
}

spec fn has_flag(margin: Margin, stations: [F64], changes: [F64], limit: F64) -> Bool {
  any k in 0..min(stations.size, changes.size) {
    margin.start <= stations[k] <= margin.end and changes[k].abs() > limit
  }
}

spec fn is_in_flagged(
  station: F64,
  margins: [Margin],
  stations: [F64],
  changes: [F64],
  limit: F64,
) -> Bool {
  any margin in margins {
    margin.start <= station <= margin.end and has_flag(margin, stations, changes, limit)
  }
}

pub spec fn withheld_if(has_doubt: Bool, change: F64, limit: F64) -> F64 {
  if has_doubt and not change.abs() > limit { F64.nan() } else { change }
}

// Whether the changes are the curves' own, but for those that are in doubt and so withheld.
pub spec fn withholds_just_doubts(
  changes: [F64],
  bending: Bending,
  sound: Sound,
  stations: [F64],
  later: [F64],
  limits: Limits,
) -> Bool {
  changes.size == bending.fit.changes.size and every k, change in bending.fit.changes {
    has_doubt = is_in_doubt(k, bending, sound, stations, later, limits)
    identical(changes[k], withheld_if(has_doubt, change, limits.max_change))
  }
}

// `later` has the later survey's distances.
pub fn changes_to_report(
  bending: Bending,
  sound: Sound,
  stations: [F64],
  later: [F64],
  limits: Limits,
) -> List<F64> {
  proved require bending.fit.suits(stations, later), is_increasing(stations)
  proved require bending.looser.size <= stations.size
  proved require if bending.tamed is some(tamed) { tamed.suits(stations, later) }
  proved require is_increasing(sound.earlier), is_increasing(sound.later)

  claim never panics
  claim withholds_just_doubts(result, bending, sound, stations, later, limits)

  // So only vague points get anything withheld from a shift, which has no flag, unexplained point
  // or wild rise (laws.stet).
  claim if bending.fit.misses.is_empty()
      and bending.tamed is none
      and not bending.fit.changes.any(change => change.abs() > limits.max_change)
      and not bending.looser.any(change => change.abs() > limits.max_change) {
    every k, change in bending.fit.changes {
      if sound.shows(stations[k], limits.max_gap) { identical(result[k], change) }
    }
  }

  limit = limits.max_change
  var doubted = sound.find_unshown(stations, limits.max_gap)
  mark_borderline(edit doubted, bending, limit)
  mark_poorly_fitted(edit doubted, bending.fit, stations, later, limit)
  if bending.tamed is some(tamed) { mark_hidden(edit doubted, tamed, stations, later, limit) }

  var changes = copy bending.fit.changes
  withhold(edit changes, doubted, limit)
  changes
}

// Withholds the changes beside some missed points, which another piece's curve may have found.
pub fn withhold_beside(
  edit changes: [F64],
  misses: [Miss],
  stations: [F64],
  later: [F64],
  limit: F64,
) {
  proved require changes.size == stations.size, is_increasing(stations)
  proved require every miss in misses { miss.point < later.size }

  claim never panics
  claim every k, change in old changes {
    identical(changes[k], withheld_if(is_beside(stations[k], misses, later), change, limit))
  }

  var doubted = List.filled(stations.size, false)
  mark_beside(edit doubted, misses, stations, later)
  withhold(edit changes, doubted, limit)
}

// Makes each doubted change unknown, unless it's above the limit.
fn withhold(edit changes: [F64], doubted: [Bool], limit: F64) {
  proved require doubted.size == changes.size

  claim never panics
  claim every k, change in old changes {
    identical(changes[k], withheld_if(doubted[k], change, limit))
  }

  for k, has_doubt in doubted {
    if has_doubt and not changes[k].abs() > limit { changes[k] = F64.nan() }
  }
}

fn mark_borderline(edit doubted: [Bool], bending: Bending, limit: F64) {
  proved require bending.looser.size <= doubted.size, bending.fit.changes.size == doubted.size

  claim never panics
  claim every k, was in old doubted { doubted[k] == (was or is_borderline(k, bending, limit)) }

  near = thirds_when_near * limit / 3.0
  for k, looser in bending.looser {
    if bending.fit.changes[k].abs() > near and looser.abs() > limit { doubted[k] = true }
  }
}

fn mark_poorly_fitted(edit doubted: [Bool], fit: Fit, stations: [F64], later: [F64], limit: F64) {
  proved require fit.suits(stations, later), is_increasing(stations), doubted.size == stations.size

  claim never panics
  claim every k, was in old doubted {
    doubted[k] == (was or is_poorly_fitted(stations[k], fit, stations, later, limit))
  }

  mark_beside(edit doubted, fit.misses, stations, later)
  for margin in fit.margins {
    (first, past) = find_between(stations, margin.start, margin.end)
    is_flagged = fit.changes[first..past].any(change => change.abs() > limit)
    if is_flagged { doubted[first..past].fill(true) }
  }
}

fn mark_hidden(edit doubted: [Bool], tamed: Fit, stations: [F64], later: [F64], limit: F64) {
  proved require tamed.suits(stations, later), is_increasing(stations)
  proved require doubted.size == stations.size

  claim never panics
  claim every k, was in old doubted {
    doubted[k] == (was or is_hidden_by_wild_rise(k, tamed, stations, later, limit))
  }

  well_above = thirds_when_well_above * limit / 3.0
  for k, change in tamed.changes {
    if change.abs() > well_above { doubted[k] = true }
  }

  mark_poorly_fitted(edit doubted, tamed, stations, later, limit)
}

fn mark_beside(edit doubted: [Bool], misses: [Miss], stations: [F64], later: [F64]) {
  proved require doubted.size == stations.size, is_increasing(stations)
  proved require every miss in misses { miss.point < later.size }

  claim never panics
  claim every k, was in old doubted { doubted[k] == (was or is_beside(stations[k], misses, later)) }

  for miss in misses {
    (start, end) = surroundings(later, miss.point)
    (first, past) = find_between(stations, start, end)
    doubted[first..past].fill(true)
  }
}

// Returns the ends of a later point's surroundings.
pub fn surroundings(later: [F64], point: Size) -> (F64, F64) {
  require point < later.size

  (later[max(point - 1, 0)], later[min(point + 1, later.size - 1)])
}
