import ./scale { Place }

const separation = 10

fn value(place: Place) -> Answer {
  Answer { span: Span { low: place, high: place }, is_ambiguous: false }
}

fn range(low: Place, high: Place) -> Answer {
  Answer { span: Span { low, high }, is_ambiguous: true }
}

fn unclear(low: Place, high: Place) -> Verdict { :unclear(Span { low, high }) }

// Decides a cell that's all data.
fn decide_all(answers: [Answer]) -> Verdict { decide(answers, answers.size, separation) }

test "a cell is empty if under a tenth of it is data" {
  expect decide([], 1, separation) == :empty
  expect decide([value(5), value(5)], 21, separation) == :empty
  expect decide([value(5), value(5)], 20, separation) == unclear(5, 5)
}

test "a quarter of its pixels have to agree" {
  answers = [value(5), value(90), value(5), value(5)]
  expect decide(answers, 12, separation) == :agreed(value(5))
  expect decide(answers, 13, separation) == unclear(5, 90)
}

test "so do three quarters of its data" {
  expect decide_all([value(50)].repeat(75) + [value(0)].repeat(25)) == :agreed(value(50))
  expect decide_all([value(50)].repeat(74) + [value(0)].repeat(25)) == unclear(0, 50)
}

test "the typical pixel is the middle one, or the earlier of two" {
  expect decide_all([value(9), value(1), value(2)]) == :agreed(value(2))
  expect decide_all([value(9), value(4), value(1), value(2)]) == :agreed(value(2))
}

test "ranges go by their low ends, and then their high ends" {
  expect decide_all([range(3, 50), range(1, 52), range(2, 59)]) == :agreed(range(2, 59))
  expect decide_all([range(1, 59), range(1, 50), range(1, 52)]) == :agreed(range(1, 52))
}

test "each end may be as far as the separation from the typical pixel's" {
  expect decide_all([value(10), value(20), value(30)]) == :agreed(value(20))
  expect decide_all([value(9), value(20), value(30)]) == unclear(9, 30)
  expect decide_all([range(0, 50), range(10, 60)]) == :agreed(range(0, 50))
  expect decide_all([range(0, 50), range(11, 50)]) == unclear(0, 50)
  expect decide_all([range(0, 61), range(1, 50)]) == unclear(0, 61)
}

test "a value never agrees with a range, however near its ends are" {
  expect decide_all([range(0, 12), value(6), value(6)]) == unclear(0, 12)
  expect decide_all([range(0, 12), value(6), range(7, 18)]) == unclear(0, 18)
}

test "a band and a scattered color are both just ambiguous" {
  span = Span { low: 0, high: 50 }
  expect answer_of(each(:band(span), :scattered(span))) == range(0, 50)
}
