// Decides the earlier height at each later point, which its rise is measured from. A mark that both
// years leveled keeps its own height, and any other is read from the earlier survey's curve.

import ./ranges { Range, part }
import ./sections { find_sections }
import ./smoothness
import ./spline { Knot }
import ./stations { error_along, find_partner, is_increasing, locate, merge }
import ./survey { Profile, Survey, min_points }
import ./wild { tame }

// The earlier survey, and what its sections' curves are fitted from. Those are of the tamed
// heights, since a wild one would drag its curve, and choose one too stiff to predict any point.
pub type Baseline { pub readonly before: Survey, tamed: Profile?, chosen: F64 }
  claim @before.is_complete()
  claim if @tamed is some(tamed) { tamed.distances.size == @before.distances.size }

// `later` has the later survey's distances.
pub fn Baseline.new(before: Survey, later: [F64], max_gap: F64) -> Baseline {
  from before
  proved require before.is_complete(), is_increasing(before.distances), is_increasing(later)
  proved require find_sections(before.distances, max_gap).size > 0

  claim never panics except [smoothness.overflowed]
  claim identical(result.before, before)

  // A curve is only read at distances that it lacks, so without any it needs no taming or search.
  has_new_distances = merge(before.distances, later).size > before.size()
  if not has_new_distances { return Baseline { before, tamed: none, chosen: 1.0 } }

  sections = find_sections(before.distances, max_gap)
  tamed = tame_each(before, sections)
  chosen = smoothness.choose(sections.map(section => part(tamed.survey(), section)))
  Baseline { before, tamed, chosen }
}

// Tames each section by itself, since a height can't be told from its neighbors across a gap.
fn tame_each(before: Survey, sections: [Range]) -> Profile {
  from before
  proved require before.is_complete()
  proved require every section in sections {
    section.start + min_points <= section.end <= before.size()
  }

  claim never panics
  claim identical(result.distances, before.distances)

  var heights = copy before.heights, errors = copy before.errors
  for section in sections {
    tamed = tame(part(before, section))
    heights[section.start..section.end].copy_from(tamed.heights)
    errors[section.start..section.end].copy_from(tamed.errors)
  }

  Profile(before.distances, heights, errors)
}

// The curve of one section of the earlier survey.
pub type Curve { pub readonly before: Survey, pub readonly section: Range, knots: List<Knot> }
  claim @before.is_complete() and @knots.size == @section.size()
  claim @section.start + min_points <= @section.end <= @before.distances.size

pub fn Baseline.fit(self, section: Range) -> Curve {
  proved require section.start + min_points <= section.end <= @before.size()

  claim never panics
  claim identical(result.before, @before) and result.section == section

  // The knots are made relative to the heights as they were measured. So the curve still misses a
  // wild one, which makes only the readings next to it count for less.
  measured = part(@before, section)
  tamed = if @tamed is some(whole) { part(whole.survey(), section) } else { measured }
  var knots = spline.fit(tamed, @chosen)
  for i in 0..knots.size {
    moved = tamed.heights[i] - measured.heights[i]
    knots[i].offset += moved
    knots[i].miss += moved
  }

  Curve { before: @before, section, knots }
}

pub data Reading { height: F64, error: F64 }

// Returns the earlier height at later point i, and its error.
pub fn Curve.read(self, later: [F64], i: Size) -> Reading {
  proved require is_increasing(@before.distances), i < later.size

  claim never panics
  claim every j, distance in part(@before, @section).distances {
    if distance == later[i] {
      identical(result, Reading {
        height: part(@before, @section).heights[j],
        error: part(@before, @section).errors[j],
      })
    }
  }

  points = part(@before, @section)
  (span, along) = locate(points.distances, later[i])
  for j in span..=span + 1 {
    if points.distances[j] == later[i] {
      return Reading { height: points.heights[j], error: points.errors[j] }
    }
  }

  height = spline.height(points, @knots, span, along)
  mark = find_partner(later, i, @before.distances)
    else return Reading { height, error: @estimate_error(span, along) }

  // A mark whose distance has slipped keeps its own height, and takes only the slope from the
  // curve. Whatever the curve rounds off there would otherwise look like movement.
  if @section.start <= mark < @section.end {
    offset = @knots[mark - @section.start].offset
    return Reading { height: height - offset, error: @estimate_error(span, along) }
  }

  // So does a mark across a gap, since rounding can make a span a gap in just the earlier year.
  (end_span, beyond) = locate(points.distances, @before.distances[mark])
  carried = height - spline.height(points, @knots, end_span, beyond)
  Reading { height: @before.heights[mark] + carried, error: @before.errors[mark] }
}

// A curve that can't predict the points on each side of a span, as at a sharp bend, is unsure
// between them too, and more so the farther it is from both.
fn Curve.estimate_error(self, span: Size, along: F64) -> F64 {
  stated = error_along(@before.errors, @section.start + span, along)
  remoteness = min(1.0, min(along.abs(), (1.0 - along).abs()))
  miss = max(@knots[span].miss.abs(), @knots[span + 1].miss.abs())
  stated.hypot(remoteness * miss)
}
