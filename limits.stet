// What the engineers will accept, how much of the line is judged at once, and which flags are one.

// The first two have to be above zero.
pub data Limits {
  // The largest change in curvature, up or down, in one over the unit of length.
  max_change: F64,
  // The farthest apart that two neighboring points of a survey may be.
  max_gap: F64,
  // The length of the pieces that each get their own smoothness, or zero to judge the line whole.
  // Any other has to be finite, and at least three times `max_gap`.
  piece_length: F64 = 0.0,
  // The farthest apart that two flagged stretches may be and still be reported as one, or zero to
  // join none. It has to be finite, and not negative. Flags are never joined across a gap.
  joining_distance: F64 = 0.0,
}

pub fn Limits.has_pieces(self) -> Bool { @piece_length != 0.0 }
