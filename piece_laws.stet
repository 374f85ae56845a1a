// The laws of laws.stet, carried over to a line that's judged in pieces. None of this runs.

part of pieces

// Two pipes whose marks rose alike get the very same answer, wherever the boundaries fall.
pub proof fn old_shape_is_ignored(
  before: Survey,
  after: Survey,
  other_before: Survey,
  other_after: Survey,
  limits: Limits,
  stations: [F64],
) {
  require rise_alike(before, after, other_before, other_after)
  require adds_no_marks(before.distances, after.distances)
  require can_judge(before, after, limits, stations)
  require judge(before, after, limits, stations) returns _
  require judge(other_before, other_after, limits, stations) returns _

  claim identical(
    judge(before, after, limits, stations),
    judge(other_before, other_after, limits, stations),
  )

  runs = divide(stations, limits.piece_length)
  found = judge_each(before, after, limits, stations, runs)
  others = judge_each(other_before, other_after, limits, stations, runs)
  prove every n, own in runs { identical(found[n], others[n]) } by {
    piece_ignores_old_shape(before, after, other_before, other_after, limits, stations, own)
  }

  prove identical(found, others)
}

proof fn piece_ignores_old_shape(
  before: Survey,
  after: Survey,
  other_before: Survey,
  other_after: Survey,
  limits: Limits,
  stations: [F64],
  own: Range,
) {
  require rise_alike(before, after, other_before, other_after)
  require adds_no_marks(before.distances, after.distances)
  require can_judge(before, after, limits, stations), is_piece(own, stations, limits.piece_length)
  require judge_piece(before, after, limits, stations, own) returns _
  require judge_piece(other_before, other_after, limits, stations, own) returns _

  claim identical(
    judge_piece(before, after, limits, stations, own),
    judge_piece(other_before, other_after, limits, stations, own),
  )

  number = number_at(stations[own.start], limits.piece_length)
  (earlier, later) = find_compared(before.distances, after.distances, limits, number)
  if earlier.size() >= min_points and later.size() >= min_points {
    Range { start, end } = find_nearby(stations, number, limits.piece_length)
    (then, now) = (part(before, earlier), part(after, later))
    (other_then, other_now) = (part(other_before, earlier), part(other_after, later))
    keeps_marks(before.distances, after.distances, limits, number)
    stays_usable(before, earlier)
    stays_usable(after, later)
    stays_usable(other_before, earlier)
    stays_usable(other_after, later)
    bending.old_shape_is_ignored(
      then,
      now,
      other_then,
      other_now,
      limits.max_gap,
      stations[start..end],
    )
  }
}

// A pipe whose marks all rose by one amount shows no bending in any piece, and has no unexplained
// point.
pub proof fn shift_is_not_bending(
  before: Survey,
  after: Survey,
  shift: F64,
  limits: Limits,
  stations: [F64],
) {
  require is_shifted(before, after, shift), adds_no_marks(before.distances, after.distances)
  require can_judge(before, after, limits, stations)
  require judge(before, after, limits, stations) returns _

  claim every change in judge(before, after, limits, stations).0.changes { is_zero_or_nan(change) }
  claim judge(before, after, limits, stations).0.misses.is_empty()

  runs = divide(stations, limits.piece_length)
  found = judge_each(before, after, limits, stations, runs)
  prove every n, own in runs {
    found[n].misses.is_empty() and every change in found[n].changes { is_zero_or_nan(change) }
  } by {
    piece_ignores_shift(before, after, shift, limits, stations, own)
  }

  whole = judge(before, after, limits, stations).0
  prove every k in 0..stations.size { is_zero_or_nan(whole.changes[k]) }
}

proof fn piece_ignores_shift(
  before: Survey,
  after: Survey,
  shift: F64,
  limits: Limits,
  stations: [F64],
  own: Range,
) {
  require is_shifted(before, after, shift), adds_no_marks(before.distances, after.distances)
  require can_judge(before, after, limits, stations), is_piece(own, stations, limits.piece_length)
  require judge_piece(before, after, limits, stations, own) returns _

  claim every change in judge_piece(before, after, limits, stations, own).changes {
    is_zero_or_nan(change)
  }

  claim judge_piece(before, after, limits, stations, own).misses.is_empty()

  number = number_at(stations[own.start], limits.piece_length)
  (earlier, later) = find_compared(before.distances, after.distances, limits, number)
  if earlier.size() >= min_points and later.size() >= min_points {
    Range { start, end } = find_nearby(stations, number, limits.piece_length)
    (then, now) = (part(before, earlier), part(after, later))
    keeps_marks(before.distances, after.distances, limits, number)
    bending.shift_is_not_bending(then, now, shift, limits.max_gap, stations[start..end])
  }
}

// The joining distance has no effect on what's found.
pub proof fn joining_is_ignored(
  before: Survey,
  after: Survey,
  limits: Limits,
  other: Limits,
  stations: [F64],
) {
  require identical(other, Limits { ..limits, joining_distance: other.joining_distance })
  require can_judge(before, after, limits, stations)
  require judge(before, after, limits, stations) returns _
  require judge(before, after, other, stations) returns _

  claim identical(judge(before, after, limits, stations), judge(before, after, other, stations))
}

// A mark that has one distance in both years is on the same side of every boundary in both.
proof fn keeps_marks(before: [F64], after: [F64], limits: Limits, number: F64) {
  require is_increasing(before), is_increasing(after), is_length(limits.piece_length)
  require adds_no_marks(before, after)

  claim {
    (earlier, later) = find_compared(before, after, limits, number)
    adds_no_marks(before[earlier.start..earlier.end], after[later.start..later.end])
  }

  (earlier, later) = find_compared(before, after, limits, number)
  prove every i in later.start..later.end { before[earlier.start..earlier.end].has(after[i]) } by {
    if before.find(after[i]) is some(j) {
      numbers_agree(before[j], after[i], number, limits.piece_length)
    }
  }
}

// Equal distances may still differ in the sign of a zero.
proof fn numbers_agree(one: F64, other: F64, number: F64, length: F64) {
  require one == other, is_length(length)

  claim is_nearby(one, number, length) == is_nearby(other, number, length)

  prove one / length <= other / length and other / length <= one / length
  prove number_at(one, length) <= number_at(other, length)
  prove number_at(other, length) <= number_at(one, length)
}

proof fn stays_usable(survey: Survey, points: Range) {
  require survey.is_usable(), points.start + min_points <= points.end <= survey.size()

  claim part(survey, points).is_usable()
}
