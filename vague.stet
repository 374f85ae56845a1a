// Finds the pipe that was really measured. An archive may keep a lost reading by giving it a huge
// error. Such a point says nothing of the pipe, so it mustn't close a gap.

import ./sections { find_overlaps, is_covered, is_shown }
import ./stations { error_at, find_between, is_increasing }
import ./survey { Survey }

// A point is vague if its error is over this many times that of more than a quarter of its survey's
// points. Errors of 1 and 20 mm have to mix, and those of 3 and 100 mm mustn't.
const max_ratio = 25.0

// This many benchmarks make no point vague, however short the survey.
const few = 5

// Returns the largest of a survey's errors that wouldn't be vague.
fn largest_sound(errors: [F64]) -> F64 {
  claim never panics

  rank = max(errors.size / 4, few)
  if rank >= errors.size { return F64.infinity() }
  max_ratio * errors.sorted_by(error => error)[rank]
}

// The distances of each year's points that can close a gap.
pub data Sound { earlier: List<F64>, later: List<F64> }

// Leaves out the vague points, and each later one where the earlier survey is vague, since its rise
// says as little.
pub fn find_sound(before: Survey, after: Survey) -> Sound {
  proved require before.is_complete(), after.is_complete()
  proved require is_increasing(before.distances), is_increasing(after.distances)

  later = keep_sound(after.distances, after.distances, after.errors)
  Sound {
    earlier: keep_sound(before.distances, before.distances, before.errors),
    later: keep_sound(later, before.distances, before.errors),
  }
}

// Returns the places where a survey's stated error isn't vague.
fn keep_sound(places: [F64], distances: [F64], errors: [F64]) -> List<F64> {
  proved require is_increasing(places), distances.size >= 2, errors.size == distances.size

  claim never panics
  claim is_increasing(result)

  most = largest_sound(errors)
  places.filter(place => error_at(distances, errors, place) <= most)
}

// Whether both years' sound points would show the bending at a station by themselves.
pub spec fn Sound.shows(self, station: F64, max_gap: F64) -> Bool {
  is_shown(station, @earlier, max_gap) and is_shown(station, @later, max_gap)
}

// Returns whether each station is one that they don't show.
pub fn Sound.find_unshown(self, stations: [F64], max_gap: F64) -> List<Bool> {
  proved require is_increasing(@earlier), is_increasing(@later), is_increasing(stations)

  claim never panics
  claim result.size == stations.size
  claim every k, station in stations { result[k] == not @shows(station, max_gap) }

  overlaps = find_overlaps(@earlier, @later, max_gap)
  prove every station in stations { is_covered(station, overlaps) == @shows(station, max_gap) } by {
    sections.covers_what_is_shown(station, @earlier, @later, max_gap)
  }

  var unshown = List.filled(stations.size, true)
  for n, overlap in overlaps {
    invariant every k, station in stations { unshown[k] == not is_covered(station, overlaps[..n]) }

    (first, past) = find_between(stations, overlap.start, overlap.end)
    unshown[first..past].fill(false)
  }

  unshown
}
