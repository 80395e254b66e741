// Defines what a table's cell should be, by counting its data. Only claims use this, and it uses
// none of the library's code.

import ./scale { Span }
import ./vote { Answer, Verdict }

// Answers go in order of their low ends, and then their high ends.
pub spec fn precedes(a: Answer, b: Answer) -> Bool {
  a.span.low < b.span.low or (a.span.low == b.span.low and a.span.high < b.span.high)
}

// Whether an answer is the middle one, or the earlier of two.
pub spec fn is_typical(answers: [Answer], typical: Answer) -> Bool {
  answers.has(typical)
    and 2 * answers.count(answer => precedes(answer, typical)) < answers.size
    and 2 * answers.count(answer => precedes(typical, answer)) <= answers.size
}

pub spec fn agree(a: Answer, b: Answer, separation: Int) -> Bool {
  a.is_ambiguous == b.is_ambiguous
    and -separation <= a.span.low - b.span.low <= separation
    and -separation <= a.span.high - b.span.high <= separation
}

pub spec fn support(answers: [Answer], typical: Answer, separation: Int) -> Int {
  answers.count(answer => agree(answer, typical, separation))
}

// Whether three quarters of the data agree with an answer, and a quarter of all the pixels.
pub spec fn carries(answers: [Answer], typical: Answer, pixels: Int, separation: Int) -> Bool {
  agreeing = support(answers, typical, separation)
  4 * agreeing >= 3 * answers.size and 4 * agreeing >= pixels
}

// Whether a span runs from the lowest end among the answers to the highest.
pub spec fn is_extent(answers: [Answer], span: Span) -> Bool {
  (every answer in answers {
    span.low <= answer.span.low and answer.span.high <= span.high
  })
    and (any answer in answers { answer.span.low == span.low })
    and any answer in answers { answer.span.high == span.high }
}

// Whether a verdict is the right one for a cell that has these answers among its `pixels`.
pub spec fn gives(answers: [Answer], pixels: Int, separation: Int, verdict: Verdict) -> Bool {
  (verdict is :empty) == (10 * answers.size < pixels) and match verdict {
    :empty => true
    :agreed(typical) =>
      is_typical(answers, typical) and carries(answers, typical, pixels, separation)
    :unclear(span) => is_extent(answers, span) and any typical in answers {
      is_typical(answers, typical) and not carries(answers, typical, pixels, separation)
    }
  }
}

pub spec fn is_value_near(answer: Answer, place: Int, separation: Int) -> Bool {
  not answer.is_ambiguous and -separation <= answer.span.low - place <= separation
}
