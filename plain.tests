// A slow model of the pipe's movement, as README.md and NOTES.md describe it. Its curves are the
// textbook's. All that it takes from the library is `choose`, which has tests of its own.

import ./samples { Sample }
import ./smoothness
import ./textbook

// A length whose bending is known, the movement around it, and the points of that movement that
// have a say in the smoothness.
pub data Overlap { start: F64, end: F64, movement: Sample, voters: Sample }

// Returns the runs of four or more points that have no gap.
fn runs(sample: Sample, max_gap: F64) -> List<Sample> {
  x = sample.distances
  starts = x.filter(start => not x.any(other => 0.0 < start - other <= max_gap))
  ends = x.filter(end => not x.any(other => 0.0 < other - end <= max_gap))
  List
    .filled_by(starts.size, n => sample.between(starts[n], ends[n]))
    .filter(run => run.distances.size >= 4)
}

// Whether two points are ten times nearer to each other than either is to any other of its year.
fn is_one_mark(earlier: Sample, then: F64, later: Sample, now: F64) -> Bool {
  reach = 10.0 * (now - then).abs()
  earlier.distances.all(other => other == then or (other - then).abs() >= reach)
    and later.distances.all(other => other == now or (other - now).abs() >= reach)
}

// Returns the distance that the later survey gives an earlier mark, if it has that mark.
fn as_later(earlier: Sample, then: F64, later: Sample) -> F64 {
  later.distances.first_where(now => is_one_mark(earlier, then, later, now)) else then
}

// Returns how far the middle one of three points in a row is from the line through the other two.
fn kink(sample: Sample, middle: Size) -> F64 {
  (x, h) = (sample.distances[middle - 1..], sample.heights[middle - 1..])
  (h[1] - (h[0] * (x[2] - x[1]) + h[2] * (x[1] - x[0])) / (x[2] - x[0])).abs()
}

// Returns the points with each wild one given its kink for an error, and put on its neighbors'
// line.
fn tamed(sample: Sample) -> Sample {
  (x, h) = (sample.distances, sample.heights)
  var found = copy sample
  for i, at in x {
    middle = i.clamp(1, x.size - 2)
    first = min(max(i - 2, 0), max(x.size - 5, 0))
    others = sample.between(x[first], x[min(first + 4, x.size - 1)]).only(other => other != at)
    theirs = max(kink(others, 1), kink(others, others.distances.size - 2))
    own = kink(sample, middle)
    if sample.errors[middle - 1..=middle + 1].any(it => own <= 10.0 * it + 5.0 * theirs) {
      continue
    }

    found.errors[i] = own
    if i == middle {
      found.heights[i] =
        (h[i - 1] * (x[i + 1] - at) + h[i + 1] * (at - x[i - 1])) / (x[i + 1] - x[i - 1])
    }
  }

  found
}

fn stated_error(sample: Sample, at: F64) -> F64 {
  (x, errors) = (sample.distances, sample.errors)
  left = x.find_last_where(distance => distance <= at) else return errors[0]
  if left == x.size - 1 { return errors[left] }
  errors[left] + (errors[left + 1] - errors[left]) * (at - x[left]) / (x[left + 1] - x[left])
}

// Returns the earlier height at one of the later distances, and its error.
fn reading(before: Sample, earlier: Sample, chosen: F64, later: Sample, at: F64) -> (F64, F64) {
  x = earlier.distances
  if x.find(at) is some(mark) { return (earlier.heights[mark], earlier.errors[mark]) }

  right = x.count(distance => distance < at).clamp(1, x.size - 1)
  left = right - 1
  (span, behind, ahead) = (x[right] - x[left], at - x[left], x[right] - at)
  stated = stated_error(earlier, at)
  tame = tamed(earlier)
  misses =
    [left, right].map(i => textbook.miss(tame, chosen, i) + earlier.heights[i] - tame.heights[i])
  miss = max(misses[0].abs(), misses[1].abs())
  doubt = miss * min(span, min(behind.abs(), ahead.abs())) / span
  curve = textbook.fit(tame, chosen)
  if before.distances.find_where(mark => not x.has(mark) and is_one_mark(before, mark, later, at))
      is some(across) {
    carried = curve.height_at(at) - curve.height_at(before.distances[across])
    return (before.heights[across] + carried, before.errors[across])
  }

  height = if x.find_where(mark => is_one_mark(earlier, mark, later, at)) is some(mark) {
    earlier.heights[mark] + curve.height_at(at) - curve.height_at(x[mark])
  } else {
    curve.height_at(at)
  }

  (height, (stated * stated + doubt * doubt).sqrt())
}

fn overlap(before: Sample, earlier: Sample, later: Sample, chosen: F64) -> Overlap? {
  (then, now) = (earlier.distances, later.distances)
  (start, end) = (max(then[1], now[1]), min(then[then.size - 2], now[now.size - 2]))
  if start > end { return none }

  // These are the later points that span the overlap, and one more at each end, or at least four.
  low = max(as_later(earlier, then[1], later), now[1])
  high = min(as_later(earlier, then[then.size - 2], later), now[now.size - 2])
  first = min(now.count(distance => distance <= low) - 2, now.size - 4)
  last = max(now.count(distance => distance < high) + 1, first + 3)
  var movement = later.between(now[first], now[last])
  for i in 0..movement.distances.size {
    (height, error) = reading(before, earlier, chosen, movement, movement.distances[i])
    movement.heights[i] -= height
    movement.errors[i] = (movement.errors[i].powi(2) + error.powi(2)).sqrt()
  }

  inside = movement.between(
    as_later(earlier, then[0], movement),
    as_later(earlier, then[then.size - 1], movement),
  )
  Overlap {
    start,
    end,
    movement,
    voters: if inside.distances.size < 4 { movement } else { inside },
  }
}

pub fn overlaps(before: Sample, after: Sample, max_gap: F64) -> List<Overlap> {
  sections = runs(before, max_gap)
  if sections.is_empty() { return [] }
  tame = sections.map(tamed)
  chosen = smoothness.choose(tame.map(section => section.survey()))
  sections.flat_map(
    earlier => runs(after, max_gap).filter_map(later => overlap(before, earlier, later, chosen))
  )
}

// Returns the distance and the miss of each point that an overlap's curve leaves unexplained.
pub fn Overlap.misses(self, after: Sample, chosen: F64) -> List<(F64, F64)> {
  curve = textbook.fit(@movement, chosen)
  var found = List<(F64, F64)>()
  for i, at in @movement.distances {
    miss = @movement.heights[i] - curve.heights[i]
    others = after.distances.filter(other => other != at)
    is_rounding = others.all(other => miss.abs() <= (other - at).abs() / 1e9)
    if miss.abs() > 5.0 * @movement.errors[i] and not is_rounding { found.push((at, miss)) }
  }

  found
}

// Returns the later points before and after a point.
pub fn around(after: Sample, at: F64) -> (F64, F64) {
  x = after.distances
  (x.last_where(it => it < at) else at, x.first_where(it => it > at) else at)
}

// Returns the ends of the surroundings of each point that an overlap's curve leaves unexplained.
pub fn Overlap.surroundings(self, after: Sample, chosen: F64) -> List<(F64, F64)> {
  @misses(after, chosen).map(((at, _)) => around(after, at))
}

// Returns what the report lists, given the misses of each curve in turn.
pub fn listed(after: Sample, misses: [(F64, F64)]) -> List<(F64, F64)> {
  after.distances.filter_map(at => {
    own = misses.filter(miss => miss.0 == at)
    own.first_where(miss => own.all(other => other.1.abs() <= miss.1.abs()))
  })
}

// Returns the ends of an overlap's two margins, where its curve would understate an even bend.
fn Overlap.margins(self, chosen: F64) -> List<(F64, F64)> {
  curve = textbook.fit(@movement.exactly(at => at * at), chosen)
  var first = @end, last = @start
  for i, at in curve.distances {
    if curve.curvatures[i] >= 2.0 { (first, last) = (min(first, at), max(last, at)) }
  }

  [(@start, first), (last, @end)]
}

// Returns the curves' change at each station, or NaN where there's no overlap.
fn curvatures(overlaps: [Overlap], chosen: F64, stations: [F64]) -> List<F64> {
  curves = overlaps.map(overlap => textbook.fit(overlap.movement, chosen))
  stations.map(at => {
    n = overlaps.find_where(overlap => overlap.start <= at <= overlap.end) else return F64.nan()
    curves[n].curvature_at(at)
  })
}

// Returns the ends of each unexplained point's surroundings, and of each margin that has a flag.
fn doubts(
  overlaps: [Overlap],
  chosen: F64,
  after: Sample,
  stations: [F64],
  limit: F64,
) -> List<(F64, F64)> {
  var flags = List<F64>()
  for k, change in curvatures(overlaps, chosen, stations) {
    if change.abs() > limit { flags.push(stations[k]) }
  }

  overlaps.flat_map(overlap => {
    margins = overlap.margins(chosen).filter(((start, end)) => flags.any(at => start <= at <= end))
    overlap.surroundings(after, chosen) + margins
  })
}

fn Overlap.with_tamed_rises(self) -> Overlap {
  movement = tamed(@movement)
  Overlap { ..self, movement, voters: movement.only(at => @voters.distances.has(at)) }
}

// Returns the change to report at each station.
pub fn changes(
  overlaps: [Overlap],
  chosen: F64,
  after: Sample,
  stations: [F64],
  limit: F64,
) -> List<F64> {
  // Without a wild rise, the second fit is just the first again.
  second = overlaps.map(overlap => overlap.with_tamed_rises())
  rechosen = smoothness.choose(second.map(overlap => overlap.voters.survey()))
  doubted = doubts(overlaps, chosen, after, stations, limit)
    + doubts(second, rechosen, after, stations, limit)
  looser = curvatures(overlaps, 0.1 * chosen, stations)
  refitted = curvatures(second, rechosen, stations)
  var found = curvatures(overlaps, chosen, stations)
  for k, at in stations {
    share = found[k].abs() / limit
    has_doubt = doubted.any(((start, end)) => start <= at <= end)
      or (share > 2.0 / 3.0 and looser[k].abs() > limit)
      or refitted[k].abs() / limit > 4.0 / 3.0

    if has_doubt and share <= 1.0 { found[k] = F64.nan() }
  }

  found
}

fn is_vague(error: F64, among: Sample) -> Bool {
  better = among.errors.count(other => error > 25.0 * other)
  better > 5 and 4 * better > among.errors.size
}

// Returns each year's points that can close a gap.
pub fn sound(before: Sample, after: Sample) -> (Sample, Sample) {
  (
    before.only(at => not is_vague(stated_error(before, at), before)),
    after.only(
      at => not is_vague(stated_error(before, at), before)
        and not is_vague(stated_error(after, at), after)
    ),
  )
}
