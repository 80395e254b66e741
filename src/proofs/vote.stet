// Why the middle one of the sorted answers is the typical one.

part of vote

proof fn the_middle_is_typical(sorted: [Answer], middle: Int) {
  require sorted.size > 0, middle == (sorted.size - 1) / 2
  require sorted.sorted((a, b) => tally.precedes(a, b))

  claim tally.is_typical(sorted, sorted[middle])

  typical = sorted[middle]
  prove sorted[middle..].count(answer => tally.precedes(answer, typical)) == 0
  prove sorted[..middle + 1].count(answer => tally.precedes(typical, answer)) == 0
  prove sorted.count(answer => tally.precedes(answer, typical)) <= middle
  prove sorted.count(answer => tally.precedes(typical, answer)) <= sorted.size - middle - 1
}

// A value that carries the cell has most of the data near it, which leaves under half ambiguous.
pub proof fn a_value_has_a_majority(answers: [Answer], typical: Answer, separation: Int) {
  require not typical.is_ambiguous, answers.size > 0
  require 4 * tally.support(answers, typical, separation) >= 3 * answers.size

  claim 2 * answers.count(answer => tally.is_value_near(answer, typical.span.low, separation)) > answers.size
  claim 2 * answers.count(answer => answer.is_ambiguous) < answers.size

  counts_overlap(answers, answer => answer.is_ambiguous, answer => tally.agree(answer, typical, separation))
}
