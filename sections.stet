// Divides surveys at their gaps. Each section between gaps gets its own spline, since a point that
// had to be predicted from across a gap would miss by enough to decide the smoothness alone.

import ./ranges { Range }
import ./stations { is_increasing }
import ./survey { Survey, min_points }

// Whether point i and the next are too far apart.
pub spec fn is_gap(distances: [F64], i: Int, max_gap: F64) -> Bool {
  0 <= i < distances.size - 1 and distances[i + 1] - distances[i] > max_gap
}

// Whether point i and the next three have no gap.
spec fn starts_run(distances: [F64], i: Int, max_gap: F64) -> Bool {
  0 <= i < distances.size - 3
    and not is_gap(distances, i, max_gap)
    and not is_gap(distances, i + 1, max_gap)
    and not is_gap(distances, i + 2, max_gap)
}

// Whether a survey shows the bending at a place, which has to be in the middle span of four points
// that have no gap.
pub spec fn is_shown(place: F64, distances: [F64], max_gap: F64) -> Bool {
  any i in 0..distances.size - 3 {
    starts_run(distances, i, max_gap) and distances[i + 1] <= place <= distances[i + 2]
  }
}

// Whether a range is a section, which runs from one gap or end to the next and is long enough to
// fit.
pub spec fn is_section(points: Range, distances: [F64], max_gap: F64) -> Bool {
  points.start + min_points <= points.end <= distances.size
    and (points.start == 0 or is_gap(distances, points.start - 1, max_gap))
    and (points.end == distances.size or is_gap(distances, points.end - 1, max_gap))
    and every i in points.start..points.end - 1 { not is_gap(distances, i, max_gap) }
}

spec fn is_ordered(sections: [Range]) -> Bool {
  every j in 0..sections.size {
    every i in 0..j { sections[i].end <= sections[j].start }
  }
}

spec fn has_run(sections: [Range], i: Int) -> Bool {
  any section in sections { section.start <= i and i + 4 <= section.end }
}

// Returns each run of points that has no gap and is long enough to fit.
pub fn find_sections(distances: [F64], max_gap: F64) -> List<Range> {
  claim every section in result { is_section(section, distances, max_gap) }
  claim is_ordered(result)
  claim every i in 0..distances.size {
    if starts_run(distances, i, max_gap) { has_run(result, i) }
  }

  var sections = List<Range>(), start = 0
  for end in 1..distances.size + 1 {
    invariant is_ordered(sections)
    invariant every i in 0..start {
      if starts_run(distances, i, max_gap) { has_run(sections, i) }
    }

    if end == distances.size or distances[end] - distances[end - 1] > max_gap {
      if end - start >= min_points { sections.push(Range { start, end }) }
      start = end
    }
  }

  sections
}

// A length of pipe whose bending is shown by a section of each survey, and the distances of its
// ends. It leaves out each section's first and last spans, since a spline ends straight whatever
// the pipe does.
pub data Overlap { earlier: Range, later: Range, start: F64, end: F64 }

// Whether an overlap is within a section, and clear of its first and last spans.
pub spec fn Overlap.is_inside(self, section: Range, distances: [F64], max_gap: F64) -> Bool {
  is_section(section, distances, max_gap)
    and distances[section.start + 1] <= @start
    and @end <= distances[section.end - 2]
}

pub spec fn Overlap.covers(self, place: F64) -> Bool { @start <= place <= @end }

// Whether a place is within a section, and clear of its first and last spans.
spec fn section_covers(section: Range, place: F64, distances: [F64]) -> Bool {
  section.start + min_points <= section.end <= distances.size
    and distances[section.start + 1] <= place <= distances[section.end - 2]
}

pub spec fn is_covered(place: F64, overlaps: [Overlap]) -> Bool {
  any overlap in overlaps { overlap.covers(place) }
}

pub fn find_overlaps(before: [F64], after: [F64], max_gap: F64) -> List<Overlap> {
  proved require is_increasing(before), is_increasing(after)

  claim every overlap in result { overlap.start <= overlap.end }
  claim if result.size > 0 { find_sections(before, max_gap).size > 0 }
  claim every overlap in result {
    overlap.is_inside(overlap.earlier, before, max_gap)
      and overlap.is_inside(overlap.later, after, max_gap)
  }

  // No place that a section of each survey covers is left out.
  claim every place: F64 {
    every earlier in find_sections(before, max_gap) {
      every later in find_sections(after, max_gap) {
        if section_covers(earlier, place, before) and section_covers(later, place, after) {
          is_covered(place, result)
        }
      }
    }
  }

  (earlier_sections, later_sections) =
    (find_sections(before, max_gap), find_sections(after, max_gap))
  var overlaps = List<Overlap>(), i = 0, j = 0
  while i < earlier_sections.size and j < later_sections.size {
    invariant every place: F64 {
      every m, earlier in earlier_sections {
        every n, later in later_sections {
          if (m < i or n < j)
              and section_covers(earlier, place, before)
              and section_covers(later, place, after) {
            is_covered(place, overlaps)
          }
        }
      }
    }

    (earlier, later) = (earlier_sections[i], later_sections[j])
    (earlier_end, later_end) = (before[earlier.end - 2], after[later.end - 2])
    start = max(before[earlier.start + 1], after[later.start + 1])
    end = min(earlier_end, later_end)

    // The section that ends first can be passed, since it ends before the other survey's next
    // begins.
    prove every n in j + 1..later_sections.size { later_end < after[later_sections[n].start + 1] }

    // The same goes for the earlier section.
    prove every m in i + 1..earlier_sections.size {
      earlier_end < before[earlier_sections[m].start + 1]
    }

    if start <= end { overlaps.push(Overlap { earlier, later, start, end }) }
    if earlier_end < later_end { i += 1 } else { j += 1 }
  }

  overlaps
}

// The overlaps cover just those places that both surveys show.
pub proof fn covers_what_is_shown(place: F64, before: [F64], after: [F64], max_gap: F64) {
  require is_increasing(before), is_increasing(after)

  claim is_covered(place, find_overlaps(before, after, max_gap))
    == (is_shown(place, before, max_gap) and is_shown(place, after, max_gap))

  prove if is_shown(place, before, max_gap) {
    any section in find_sections(before, max_gap) { section_covers(section, place, before) }
  }

  prove if is_shown(place, after, max_gap) {
    any section in find_sections(after, max_gap) { section_covers(section, place, after) }
  }

  prove every overlap in find_overlaps(before, after, max_gap) {
    if overlap.covers(place) {
      is_shown(place, before, max_gap) and is_shown(place, after, max_gap)
    }
  } by {
    section_shows(place, overlap.earlier, before, max_gap)
    section_shows(place, overlap.later, after, max_gap)
  }
}

proof fn section_shows(place: F64, section: Range, distances: [F64], max_gap: F64) {
  require is_increasing(distances), section_covers(section, place, distances)
  require every i in section.start..section.end - 1 { not is_gap(distances, i, max_gap) }
  decreases section.end - section.start

  claim is_shown(place, distances, max_gap)

  if place > distances[section.start + 2] {
    section_shows(place, Range { ..section, start: section.start + 1 }, distances, max_gap)
  }
}
