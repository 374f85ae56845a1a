// Decides how much say each point has in the smoothness. That's usually its weight. But a point is
// predicted from its neighbors, so their noise alone misses a benchmark by many times its own
// error. At its full weight that miss would outweigh any sag, and choose the smoothness by chance.

import ./survey { Survey }

// A point's error counts as at least this share of each neighbor's. A spline's reliance on a point
// falls about as fast with each point in between, so a run of precise points keeps its say inside.
const neighbor_share = 1.0 / 3.0

// A section, and what each point's squared miss is multiplied by.
pub type Ballot { pub readonly section: Survey, pub readonly says: List<F64> }
  claim @section.is_complete() and @says.size == @section.distances.size

pub fn weigh(sections: [Survey]) -> List<Ballot> {
  require not sections.is_empty()
  proved require every section in sections { section.is_complete() }

  claim result.size == sections.size

  ordinary = ordinary_error(sections)
  sections.map(section => Ballot { section, says: says(section.errors, ordinary) })
}

// Returns the error that at most a quarter of the points do better than.
fn ordinary_error(sections: [Survey]) -> F64 {
  require not sections.is_empty()
  proved require every section in sections { section.is_complete() }

  var errors = copy sections[0].errors
  for section in sections[1..] { errors.extend(section.errors) }
  errors.sort_by(error => error)
  errors[errors.size / 4]
}

// A neighbor counts as no worse than ordinary, or a wild one would silence the points around it.
fn says(errors: [F64], ordinary: F64) -> List<F64> {
  claim result.size == errors.size

  var counted = copy errors
  for i in 1..counted.size {
    counted[i] = max(counted[i], neighbor_share * min(counted[i - 1], ordinary))
  }

  for i in reverse 1..counted.size {
    counted[i - 1] = max(counted[i - 1], neighbor_share * min(counted[i], ordinary))
  }

  counted.map(error => 1.0 / (error * error))
}
