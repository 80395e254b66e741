// Why the middle one of the sorted answers is the typical one.

part of vote

proof fn the_middle_is_typical(sorted: [Answer], middle: Int) {
  require sorted.size > 0, middle == (sorted.size - 1) / 2
  require sorted.sorted((a, b) => tally.precedes(a, b))

  claim tally.is_typical(sorted, sorted[middle])

  typical = sorted[middle]
  prove sorted[middle..].count(answer => tally.precedes(answer, typical)) == 0
  prove sorted[..middle + 1].count(answer => tally.precedes(typical, answer)) == 0
  prove sorted.count(answer => tally.precedes(answer, typical)) <= middle
  prove sorted.count(answer => tally.precedes(typical, answer)) <= sorted.size - middle - 1
}
