// Made-up surveys for the tests.

import random
import ./survey { Survey }

// A survey that owns its numbers.
pub data Sample { distances: List<F64>, heights: List<F64>, errors: List<F64> }

pub fn Sample.survey(self) -> Survey {
  Survey { distances: @distances, heights: @heights, errors: @errors }
}

// Surveys a shape from distance 0, at steps of 1 to 3, with noise of 0.001 to 0.003.
pub fn surveyed(seed: Int, size: Size, shape: fn(F64) -> F64) -> Sample {
  var rng = random.new(seed), distance = 0.0
  var sample = Sample { distances: [], heights: [], errors: [] }
  for _ in 0..size {
    error = 0.001 + 0.002 * rng.float()
    sample.distances.push(distance)
    sample.heights.push(shape(distance) + error * rng.normal())
    sample.errors.push(error)
    distance += 1.0 + 2.0 * rng.float()
  }

  sample
}

pub fn hills(distance: F64) -> F64 { 0.3 * (distance / 15.0).sin() }

pub fn level(_distance: F64) -> F64 { 0.0 }

// Returns the same points, with the ground's movement added to their heights.
pub fn Sample.moved(self, movement: fn(F64) -> F64) -> Sample {
  heights = List.filled_by(@heights.size, i => @heights[i] + movement(@distances[i]))
  Sample { ..self, heights }
}

// A bell-shaped sag. Its curvature is depth / width^2 at the bottom.
pub fn sag(distance: F64, center: F64, width: F64, depth: F64) -> F64 {
  -depth * (-((distance - center) / width).powi(2) / 2.0).exp()
}

// Returns the points whose distances pass a test.
pub fn Sample.only(self, is_kept: fn(F64) -> Bool) -> Sample {
  var kept = Sample { distances: [], heights: [], errors: [] }
  for i, distance in @distances {
    if not is_kept(distance) { continue }
    kept.distances.push(distance)
    kept.heights.push(@heights[i])
    kept.errors.push(@errors[i])
  }

  kept
}

pub fn Sample.between(self, start: F64, end: F64) -> Sample {
  @only(distance => start <= distance <= end)
}

// Returns the survey without its points between two distances.
pub fn Sample.without(self, start: F64, end: F64) -> Sample {
  @only(distance => not start < distance < end)
}

// Returns the same points, with a shape's true heights.
pub fn Sample.exactly(self, shape: fn(F64) -> F64) -> Sample {
  Sample { ..self, heights: @distances.map(shape) }
}

// A shape's true heights at evenly spaced marks from distance 0, each with an error of 0.003.
pub fn marked(size: Size, spacing: F64, shape: fn(F64) -> F64) -> Sample {
  distances = List.filled_by(size, i => spacing * F64(i))
  Sample { distances, heights: distances.map(shape), errors: List.filled(size, 0.003) }
}

// Adds from -0.005 to 0.005 to each height.
pub fn Sample.noisy(self, seed: Int) -> Sample {
  var state = seed
  @moved(_ => {
    state = state * 16807 % 2147483647
    F64(state % 11 - 5) / 1000.0
  })
}

// Adds that noise from a drawn seed. The seed has to be from 1 to 2,147,483,646, since a state of
// zero would stay zero, and lower every height alike.
pub fn Sample.freshly_noisy(self, edit rng: random.Rng) -> Sample {
  @noisy(1 + rng.below(2_000_000_000))
}

// A level line with marks 3 apart, and that noise.
pub fn level_line(seed: Int, length: Size = 300) -> Sample {
  marked(length / 3 + 1, 3.0, level).noisy(seed)
}

// Adds normal noise of 0.003 to each height.
pub fn Sample.leveled(self, edit rng: random.Rng) -> Sample { @moved(_ => 0.003 * rng.normal()) }

pub fn Sample.missing(self, mark: F64) -> Sample { @without(mark - 0.1, mark + 0.1) }

// A level pipe that was built to turn up by six degrees at 150.
pub fn elbow(distance: F64) -> F64 {
  if distance <= 147.0 { return 0.0 }
  if distance <= 153.0 { 0.00875 * (distance - 147.0).powi(2) } else { 0.105 * (distance - 150.0) }
}

// One to three short sections with a wave in them. Each error is that of two years together, and a
// year's is 1, 2, 3 or 20 mm. Such a mixture often gives the prediction error several dips.
pub fn mixed_sections(seed: Int) -> List<Sample> {
  var rng = random.new(seed)
  grades = [0.001, 0.002, 0.003, 0.02]
  (height, length) = (0.1 * rng.float().powi(3), 2.0 + 20.0 * rng.float())
  List.filled_by(1 + rng.below(3), n => {
    marks = surveyed(rng.below(1_000_000), 4 + rng.below(16), level)
    distances = marks.distances.map(distance => distance + 100.0 * F64(n))
    errors = distances.map(_ => grades[rng.below(4)].hypot(grades[rng.below(4)]))
    Sample { distances, heights: errors.map(error => error * rng.normal()), errors }.moved(
      distance => height * (distance / length).sin()
    )
  })
}

// Two years' surveys of hills that have sagged. Each has its own ends, marks, gaps and errors. The
// marks from 25 to 37 are never missed, so that there are always four.
pub fn ragged_pair(seed: Int) -> (Sample, Sample) {
  var rng = random.new(seed)
  marks = surveyed(seed, 36, level)
  years = List.filled_by(2, _ => {
    share = [1.0, 0.9, 0.7][rng.below(3)]
    reached = marks.between(15.0 * rng.float(), 50.0 + 20.0 * rng.float())
    distances = reached.distances.filter(distance => 25.0 <= distance <= 37.0 or rng.chance(share))
    errors = distances.map(_ => [0.001, 0.002, 0.003, 0.02][rng.below(4)])
    Sample { distances, heights: errors.map(error => error * rng.normal()), errors }.moved(hills)
  })

  (center, depth) = (70.0 * rng.float(), 0.1 * rng.float())
  (years[0], years[1].moved(distance => sag(distance, center, 8.0, depth)))
}

// Returns the survey with up to two of its heights misread by as much as 0.5.
pub fn Sample.misread(self, edit rng: random.Rng) -> Sample {
  var sample = copy self
  for _ in 0..rng.below(3) {
    sample.heights[rng.below(@heights.size)] += rng.float() - 0.5
  }

  sample
}

pub fn misread_pair(seed: Int) -> (Sample, Sample) {
  var rng = random.new(seed)
  (before, after) = ragged_pair(seed)
  (before.misread(edit rng), after.misread(edit rng))
}

pub fn Sample.rechained(self, slip: fn(F64) -> F64) -> Sample {
  Sample { ..self, distances: @distances.map(distance => distance + slip(distance)) }
}

pub fn Sample.lowered(self, mark: F64, drop: F64) -> Sample {
  @moved(distance => if distance == mark { -drop } else { 0.0 })
}

// The elbow, with marks 3 apart and noise.
pub fn bent_line(seed: Int) -> Sample { marked(101, 3.0, elbow).noisy(seed) }

pub fn resurveyed(shape: fn(F64) -> F64, edit rng: random.Rng) -> Sample {
  marked(101, 3.0, shape).freshly_noisy(edit rng)
}

pub type Step = Int where 1 <= it <= 7

// Whole distances make the two years share points, and make spans of exactly the most allowed.
pub fn stepped(steps: [Step]) -> Sample {
  distances = List.filled_by(steps.size, i => F64(steps[..=i].sum(step => Int(step))))
  Sample { distances, heights: distances.map(hills), errors: distances.map(_ => 0.002) }
}

// Drawn marks make a pipe of any shape, with gaps, and with errors from 0.1 mm to 1 m.
pub type Grade = Int where 0 <= it <= 4
pub data Mark { step: Step, built: i16, movement: i8, grades: (Grade, Grade) }
pub type Marks = List<Mark> where 8 <= it.size <= 40

// Returns both years' surveys of the pipe as it was built.
pub fn unmoved(marks: [Mark]) -> (Sample, Sample) {
  distances = stepped(marks.map(mark => mark.step)).distances.map(distance => 1.5 * distance)
  heights = marks.map(mark => F64(mark.built) / 1000.0)
  (
    Sample { distances, heights, errors: marks.map(mark => F64(0.1).powi(mark.grades.0)) },
    Sample { distances, heights, errors: marks.map(mark => F64(0.1).powi(mark.grades.1)) },
  )
}
