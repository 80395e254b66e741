// Decides what a table's cell stands for, from the answers that its pixels have. It goes by places
// on the bar and not by values, so the scale's spacing makes no difference.

part proofs/vote

import ./project { Match }
import ./scale { Span }
import ./tally

// What one data pixel says. A value is its own two ends.
pub data Answer { span: Span, is_ambiguous: Bool }

pub type Verdict =
  | empty
  // Enough pixels agree with the typical one, whose answer this is.
  | agreed(Answer)
  // The lowest and highest ends in the data.
  | unclear(Span)

// Returns none for a pixel that isn't data.
pub fn answer_of(found: Match) -> Answer? {
  match found {
    :nowhere => none
    :at(place) => Answer { span: Span { low: place, high: place }, is_ambiguous: false }
    :band(span) | :scattered(span) => Answer { span, is_ambiguous: true }
  }
}

// `answers` are those of a cell's data, and `pixels` counts the rest of the cell too.
pub fn decide(take answers: List<Answer>, pixels: Int, separation: Int) -> Verdict {
  require pixels > 0

  claim tally.gives(old answers, pixels, separation, result)

  if 10 * answers.size < pixels { return :empty }

  answers.sort_by(answer => (answer.span.low, answer.span.high))
  typical = answers[(answers.size - 1) / 2]
  agreeing = answers.count(answer => answer.agrees_with(typical, separation))
  proof the_middle_is_typical(answers, (answers.size - 1) / 2)
  prove agreeing == tally.support(old answers, typical, separation)
  if 4 * agreeing >= 3 * answers.size and 4 * agreeing >= pixels { return :agreed(typical) }

  highest = answers.max_by(answer => answer.span.high) else panic("the cell has data")
  :unclear(Span { low: answers[0].span.low, high: highest.span.high })
}

fn Answer.agrees_with(self, other: Answer, separation: Int) -> Bool {
  @is_ambiguous == other.is_ambiguous
    and (Int(@span.low) - other.span.low).abs() <= separation
    and (Int(@span.high) - other.span.high).abs() <= separation
}
