// Made-up surveys for the tests.

import random
import ./survey { Survey }

// A survey that owns its numbers.
pub data Sample { distances: List<F64>, heights: List<F64>, errors: List<F64> }

pub fn Sample.survey(self) -> Survey {
  Survey { distances: @distances, heights: @heights, errors: @errors }
}

// Surveys a shape from distance 0, at steps of 1 to 3, with noise of 0.001 to 0.003.
pub fn surveyed(seed: Int, size: Size, shape: fn(F64) -> F64) -> Sample {
  var rng = random.new(seed), distance = 0.0
  var sample = Sample { distances: [], heights: [], errors: [] }
  for _ in 0..size {
    error = 0.001 + 0.002 * rng.float()
    sample.distances.push(distance)
    sample.heights.push(shape(distance) + error * rng.normal())
    sample.errors.push(error)
    distance += 1.0 + 2.0 * rng.float()
  }

  sample
}

pub fn hills(distance: F64) -> F64 { 0.3 * (distance / 15.0).sin() }

pub fn level(_distance: F64) -> F64 { 0.0 }

// Returns the same points, with the ground's movement added to their heights.
pub fn Sample.moved(self, movement: fn(F64) -> F64) -> Sample {
  heights = List.filled_by(@heights.size, i => @heights[i] + movement(@distances[i]))
  Sample { ..self, heights }
}

// A bell-shaped sag. Its curvature is depth / width^2 at the bottom.
pub fn sag(distance: F64, center: F64, width: F64, depth: F64) -> F64 {
  -depth * (-((distance - center) / width).powi(2) / 2.0).exp()
}

// Returns the survey without its points between two distances.
pub fn Sample.without(self, start: F64, end: F64) -> Sample {
  var kept = Sample { distances: [], heights: [], errors: [] }
  for i, distance in @distances {
    if start < distance < end { continue }
    kept.distances.push(distance)
    kept.heights.push(@heights[i])
    kept.errors.push(@errors[i])
  }

  kept
}

// Returns the same points, with a shape's true heights.
pub fn Sample.exactly(self, shape: fn(F64) -> F64) -> Sample {
  Sample { ..self, heights: @distances.map(shape) }
}
