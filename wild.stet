// Finds lone wild heights, such as one that was entered as 0. One is enough to choose a curve's
// smoothness, and to drag it far from all the other points. So they're found without any curve.

import ./survey { Profile, Survey }

// A height is wild if its kink is more than this many errors, plus this many times each kink that
// its nearest four neighbors have without it. At a real bend, theirs are about as large.
const max_errors = 10.0
const max_kinks = 5.0

// Returns the height at point b of the straight line from point a to point c.
fn chord(survey: Survey, a: Size, b: Size, c: Size) -> F64 {
  Survey { distances, heights, .. } = survey
  along = (distances[b] - distances[a]) / (distances[c] - distances[a])
  heights[a] + along * (heights[c] - heights[a])
}

// Returns how far point b is from that line.
fn kink(survey: Survey, a: Size, b: Size, c: Size) -> F64 {
  (survey.heights[b] - chord(survey, a, b, c)).abs()
}

// Returns a point's kink if its height is wild. An end takes the kink of the point next to it.
fn wild_kink(survey: Survey, i: Size) -> F64? {
  proved require survey.is_complete(), i < survey.size()

  claim never panics
  claim if survey.is_level() { result is none }

  middle = i.clamp(1, survey.size() - 2)
  own = kink(survey, middle - 1, middle, middle + 1)
  if own == 0.0 { return none }

  error = max(survey.errors[middle - 1], max(survey.errors[middle], survey.errors[middle + 1]))
  excess = own - max_errors * error
  if not excess > 0.0 { return none }

  first = max(0, min(i - 2, survey.size() - 5))
  for n in first..min(first + 2, survey.size() - 3) {
    theirs = kink(survey, skipping(i, n), skipping(i, n + 1), skipping(i, n + 2))
    if not excess > max_kinks * theirs { return none }
  }

  own
}

// Returns the point that would be number n if another were left out.
fn skipping(left_out: Size, n: Size) -> Int {
  if n < left_out { n } else { n + 1 }
}

pub fn has_wild_height(survey: Survey) -> Bool {
  proved require survey.is_complete()

  claim never panics
  claim if survey.is_level() { not result }

  for i in 0..survey.size() {
    if wild_kink(survey, i) is not none { return true }
  }

  false
}

// Makes each wild height count for next to nothing, by giving it its kink for an error. Unless it's
// an end, it's also put on its neighbors' line. A curve is worked out from the steps in height, and
// a huge one would round the others away.
pub fn tame(survey: Survey) -> Profile {
  proved require survey.is_complete()

  claim never panics
  claim identical(result.distances, survey.distances)

  var heights = copy survey.heights, errors = copy survey.errors
  for i in 0..survey.size() {
    errors[i] = wild_kink(survey, i) else continue
    if 0 < i < survey.size() - 1 { heights[i] = chord(survey, i - 1, i, i + 1) }
  }

  Profile(survey.distances, heights, errors)
}
