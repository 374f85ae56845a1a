// One year's measurements, and what makes them fit to use.

// One year's survey, as three arrays with an item for each point. All are in one unit of length.
pub data Survey {
  // Horizontal distances along the line, in increasing order.
  distances: [F64],
  heights: [F64],
  // The standard deviation of each height. A point's weight is one over its square.
  errors: [F64],
}

// Why a survey can't be used. A number is the index of the first point that's at fault.
pub type Flaw =
  | sizes_differ
  | too_few_points
  | bad_distance(Size)
  | bad_height(Size)
  | bad_error(Size)
  | out_of_order(Size)

pub Flaw is Shown {
  fn text(self) -> Text {
    match self {
      :sizes_differ => "its three arrays aren't the same size"
      :too_few_points => "it has fewer than {min_points} points"
      :bad_distance(i) => "point {i + 1}'s distance isn't a number between -1e20 and 1e20"
      :bad_height(i) => "point {i + 1}'s height isn't a number between -1e20 and 1e20"
      :bad_error(i) => "point {i + 1}'s error isn't a number between 1e-20 and 1e20"
      :out_of_order(i) => "point {i + 1} isn't farther along than point {i}"
    }
  }
}

// It takes three points to see a bend, and one more to leave out.
pub const min_points = 4

// The fit multiplies about a dozen lengths together. Within these bounds no such product overflows
// a double, which could give a wrong answer that looks like a right one.
pub const min_length = 1e-20
pub const max_length = 1e20

pub fn Survey.size(self) -> Size { @distances.size }

pub fn Survey.weight(self, i: Size) -> F64 { 1.0 / (@errors[i] * @errors[i]) }

pub spec fn Survey.is_level(self) -> Bool {
  every height in @heights { height == @heights[0] }
}

// Whether the three arrays are the same size, and long enough to fit a curve to.
pub spec fn Survey.is_complete(self) -> Bool {
  @heights.size == @distances.size
    and @errors.size == @distances.size
    and @distances.size >= min_points
}

pub spec fn Survey.is_usable(self) -> Bool {
  @is_complete() and every i in 0..@distances.size { @is_usable_point(i) }
}

spec fn Survey.is_usable_point(self, i: Int) -> Bool {
  0 <= i < min(@distances.size, min(@heights.size, @errors.size))
    and @distances[i].abs() <= max_length
    and @heights[i].abs() <= max_length
    and min_length <= @errors[i] <= max_length
    and (i == 0 or @distances[i] - @distances[i - 1] >= min_length)
}

pub fn Survey.flaw(self) -> Flaw? {
  claim (result is none) == @is_usable()

  if @heights.size != @size() or @errors.size != @size() { return :sizes_differ }
  if @size() < min_points { return :too_few_points }

  // Each test is written so that a NaN fails it.
  for i, distance in @distances {
    if not distance.abs() <= max_length { return :bad_distance(i) }
    if not @heights[i].abs() <= max_length { return :bad_height(i) }
    if not min_length <= @errors[i] <= max_length { return :bad_error(i) }

    // A point that's listed twice would predict itself, and so defeat cross-validation.
    if i > 0 and not distance - @distances[i - 1] >= min_length { return :out_of_order(i) }
  }

  none
}

// A survey's distances, with heights and errors that were worked out and not measured.
pub type Profile {
  pub readonly distances: [F64],
  pub readonly heights: List<F64>,
  pub readonly errors: List<F64>,
}
  claim @heights.size == @distances.size and @errors.size == @distances.size
  claim @distances.size >= min_points

pub fn Profile.new(distances: [F64], take heights: List<F64>, take errors: List<F64>) -> Profile {
  proved require heights.size == distances.size, errors.size == distances.size
  proved require distances.size >= min_points

  Profile { distances, heights, errors }
}

pub fn Profile.survey(self) -> Survey {
  Survey { distances: @distances, heights: @heights, errors: @errors }
}
