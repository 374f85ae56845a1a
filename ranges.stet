// Names a run of neighboring points or stations by their indexes.

import ./survey { Survey }

// The points start..end of a survey, or the stations start..end.
pub data Range { start: Size, end: Size }

pub fn Range.size(self) -> Int { @end - @start }

pub fn part(survey: Survey, points: Range) -> Survey {
  Survey {
    distances: survey.distances[points.start..points.end],
    heights: survey.heights[points.start..points.end],
    errors: survey.errors[points.start..points.end],
  }
}
