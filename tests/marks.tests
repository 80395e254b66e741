// Frames and tick marks on clean bars, whatever the size of their steps.

import ../src/charts { rect }
import ../src/color { black, rgb, white }
import ./stepped { Lie, full_chart, grown }

const gray = rgb(128, 128, 128)
const square = rect(60, 230, 12, 12)

test "black, white and gray marks across thin steps aren't data, and every step is" {
  var chart = full_chart(:rainbow, 50, 200)
  marks = [(54, black), (108, white), (163, gray)]
  for (row, ink) in marks { chart.canvas.fill(chart.row(row), ink) }
  outcome = chart.read(each(Lie.all))
  chart.expect_every_step(outcome)
  for (row, _) in marks { expect outcome.leaves_alone(chart.row(row)) }
}

test "a black mark on the bar doesn't give a value to a black square in the plot" {
  var chart = full_chart(:rainbow, 50, 200)
  chart.canvas.fill(chart.row(54), black)
  chart.canvas.fill(square, black)
  expect chart.read(each(Lie.all)).leaves_alone(square)
}

test "nor does the bar's frame make the square ambiguous" {
  var chart = full_chart(:rainbow, 50, 200)
  chart.canvas.fill(square, black)
  outcome = chart.read(each(Lie.all), 1)
  expect outcome.leaves_alone(square)
  expect outcome.leaves_alone(grown(chart.bar, 1), except: chart.bar)
}
