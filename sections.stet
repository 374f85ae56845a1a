// Divides surveys at their gaps. Each section between gaps gets its own spline, since a point that
// had to be predicted from across a gap would miss by enough to decide the smoothness alone.

import ./stations { is_increasing }
import ./survey { Survey, min_points }

// The points start..end of a survey.
pub data Section { start: Size, end: Size }

// Whether point i and the next are too far apart.
pub spec fn is_gap(distances: [F64], i: Int, max_gap: F64) -> Bool {
  0 <= i < distances.size - 1 and distances[i + 1] - distances[i] > max_gap
}

pub spec fn is_section(section: Section, distances: [F64], max_gap: F64) -> Bool {
  section.start + min_points <= section.end <= distances.size
    and every i in section.start..section.end - 1 { not is_gap(distances, i, max_gap) }
}

// Returns each run of points that has no gap and is long enough to fit.
pub fn find_sections(distances: [F64], max_gap: F64) -> List<Section> {
  claim every section in result { is_section(section, distances, max_gap) }

  var sections = List<Section>(), start = 0
  for end in 1..=distances.size {
    if end == distances.size or distances[end] - distances[end - 1] > max_gap {
      if end - start >= min_points { sections.push(Section { start, end }) }
      start = end
    }
  }

  sections
}

pub fn part(survey: Survey, section: Section) -> Survey {
  Survey {
    distances: survey.distances[section.start..section.end],
    heights: survey.heights[section.start..section.end],
    errors: survey.errors[section.start..section.end],
  }
}

// A length of pipe whose bending is shown by a section of each survey, and the distances of its
// ends. It leaves out each section's first and last spans, since a spline ends straight whatever
// the pipe does.
pub data Overlap { earlier: Section, later: Section, start: F64, end: F64 }

// Whether an overlap is within a section, and clear of its first and last spans.
pub spec fn Overlap.is_inside(self, section: Section, distances: [F64], max_gap: F64) -> Bool {
  is_section(section, distances, max_gap)
    and distances[section.start + 1] <= @start
    and @end <= distances[section.end - 2]
}

pub fn find_overlaps(before: [F64], after: [F64], max_gap: F64) -> List<Overlap> {
  proved require is_increasing(before), is_increasing(after)

  claim if result.size > 0 { find_sections(before, max_gap).size > 0 }
  claim every overlap in result {
    overlap.is_inside(overlap.earlier, before, max_gap)
      and overlap.is_inside(overlap.later, after, max_gap)
  }

  (earlier_sections, later_sections) =
    (find_sections(before, max_gap), find_sections(after, max_gap))
  var overlaps = List<Overlap>(), i = 0, j = 0
  while i < earlier_sections.size and j < later_sections.size {
    (earlier, later) = (earlier_sections[i], later_sections[j])
    (earlier_end, later_end) = (before[earlier.end - 2], after[later.end - 2])
    start = max(before[earlier.start + 1], after[later.start + 1])
    end = min(earlier_end, later_end)
    if start <= end { overlaps.push(Overlap { earlier, later, start, end }) }
    if earlier_end < later_end { i += 1 } else { j += 1 }
  }

  overlaps
}
