import ./samples { level, marked, mixed_sections }
import ./textbook

test "each point's say is the plain rule's" (seed: Int, benchmarks: [u8; 4]) {
  var drawn = mixed_sections(seed)
  for i in benchmarks {
    edit errors = drawn[0].errors
    errors[Int(i) % errors.size] /= 100.0
  }

  for n, ballot in weigh(drawn.map(sample => sample.survey())) {
    for i, wanted in textbook.says(drawn[n], drawn) {
      expect (ballot.says[i] - wanted).abs() <= 1e-12 * wanted
    }
  }
}

test "a wild point takes no say from its neighbors" {
  var sample = marked(9, 3.0, level)
  sample.errors[4] = 1e20
  for i, say in weigh([sample.survey()])[0].says { expect say == sample.survey().weight(i) }
}
