// Why the middle answer is the typical one, and what follows when enough agree with it.

part of vote

proof fn the_middle_is_typical(sorted: [Answer], middle: Int) {
  require sorted.size > 0, middle == (sorted.size - 1) / 2
  require sorted.sorted((a, b) => tally.precedes(a, b))

  claim tally.is_typical(sorted, sorted[middle])
}

// A value that carries the cell has most of the data near it, which leaves under half ambiguous.
pub proof fn a_value_has_a_majority(answers: [Answer], typical: Answer, separation: Int) {
  require not typical.is_ambiguous, answers.size > 0
  require 4 * tally.support(answers, typical, separation) >= 3 * answers.size

  claim 2 * answers.count(answer => tally.is_value_near(answer, typical.span.low, separation))
    > answers.size
  claim 2 * answers.count(answer => answer.is_ambiguous) < answers.size
}
