// Fits a whole survey, gaps and all. Each section between gaps gets its own spline, since a point
// that had to be predicted from across a gap would miss by enough to decide the smoothness alone.

import ./spline
import ./survey { Survey, min_points }

// The points start..end of a survey.
pub data Section { start: Size, end: Size }

// Whether point i and the next are too far apart.
pub spec fn is_gap(distances: [F64], i: Int, max_gap: F64) -> Bool {
  0 <= i < distances.size - 1 and distances[i + 1] - distances[i] > max_gap
}

// Returns each run of points that has no gap and is long enough to fit.
fn find_sections(distances: [F64], max_gap: F64) -> List<Section> {
  claim every section in result {
    every i in section.start..section.end - 1 { not is_gap(distances, i, max_gap) }
  }

  var sections = List<Section>(), start = 0
  for end in 1..=distances.size {
    if end == distances.size or distances[end] - distances[end - 1] > max_gap {
      if end - start >= min_points { sections.push(Section { start, end }) }
      start = end
    }
  }

  sections
}

fn part(survey: Survey, section: Section) -> Survey {
  Survey {
    distances: survey.distances[section.start..section.end],
    heights: survey.heights[section.start..section.end],
    errors: survey.errors[section.start..section.end],
  }
}

// Returns the parts of a survey that get a spline each.
pub fn parts(survey: Survey, max_gap: F64) -> List<Survey> {
  find_sections(survey.distances, max_gap).map(section => part(survey, section))
}

// Returns the curvature at each point, or none where the survey doesn't show it. That includes a
// section's first and last points, where a spline is straight whatever the pipe does.
pub fn curvatures(survey: Survey, max_gap: F64, smoothness: F64?) -> List<F64?> {
  claim result.size == survey.size()
  claim every i in 0..result.size {
    if result[i] is not none {
      0 < i < result.size - 1
        and not is_gap(survey.distances, i - 1, max_gap)
        and not is_gap(survey.distances, i, max_gap)
    }
  }

  var known = List<F64?>.filled(survey.size(), none)
  for section in find_sections(survey.distances, max_gap) {
    chosen = smoothness else panic("a survey that has a section has a smoothness")
    fitted = spline.curvatures(part(survey, section), chosen)
    for i in section.start + 1..section.end - 1 { known[i] = fitted[i - section.start] }
  }

  known
}
