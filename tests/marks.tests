// Frames and tick marks on clean bars, whatever the size of their steps.

import random
import ../heatmap { Rect }
import ../src/color { Color, black, rgb, white }
import ./kit/canvas { grown, rect }
import ./kit/color_maps { ColorMap }
import ./kit/outcome { Lie, Margin, Outcome }
import ./kit/steps { Steps, any_even_steps, bar_alone, end_to_end, even_steps, peak_chart }

const mid_gray = rgb(128, 128, 128)
const inks: List<Color> = [black, white, mid_gray]
const square = rect(60, 230, 12, 12)

test "black, white and gray marks across thin steps aren't data, and every step is" {
  steps = even_steps(:rainbow, 50, 200)
  var chart = peak_chart(steps)
  marks = [(54, black), (108, white), (163, mid_gray)]
  for (row, ink) in marks { chart.canvas.fill(chart.row(row), ink) }
  outcome = Outcome(chart, each(Lie.all))
  steps.expect_every_step(outcome)
  for (row, _) in marks { expect outcome.leaves_alone(chart.row(row)) }
}

test "a black mark on the bar doesn't give a value to a black square in the plot" {
  var chart = peak_chart(even_steps(:rainbow, 50, 200))
  chart.canvas.fill(chart.row(54), black)
  chart.canvas.fill(square, black)
  expect Outcome(chart, each(Lie.all)).leaves_alone(square)
}

test "nor does the bar's frame make the square ambiguous" {
  var chart = peak_chart(even_steps(:rainbow, 50, 200))
  chart.canvas.fill(square, black)
  outcome = Outcome(chart, each(Lie.all), 1)
  expect outcome.leaves_alone(square)
  expect outcome.leaves_alone(grown(chart.bar, 1), except: chart.bar)
}

// Draws the marks, and a square of each ink on a plot. Expects all of that and the frame to be left
// alone, and every level that still shows to be read.
fn expect_only_levels(steps: Steps, marks: [(Rect, Color)], lie: Lie, margin: Margin) {
  var inked = bar_alone(steps)
  inked.canvas.fill(inked.plot, steps.colors[0])
  squares = List.filled_by(inks.size, i => (rect(5, 10 + 14 * i, 10, 10), inks[i]))
  for (area, ink) in squares + marks { inked.canvas.fill(area, ink) }

  outcome = Outcome(inked, lie, margin)
  for (area, _) in squares + marks { expect outcome.leaves_alone(area) }
  expect outcome.leaves_alone(grown(inked.bar, 4), except: inked.bar)
  steps.expect_levels(outcome)
}

test "no frame or tick mark is data or costs a level, whatever the size of the steps" (
  seed: u32,
  lie: Lie,
  margin: Margin,
) {
  var rng = random.new(seed)
  for map in [ColorMap.rainbow, :red_to_blue] {
    steps = any_even_steps(edit rng, map, 100)
    chart = bar_alone(steps)
    var marks = List<(Rect, Color)>(), row = rng.between(1, 40)
    while row < steps.rows.size {
      width = if rng.chance(0.5) { 16 } else { rng.between(1, 15) }
      mark = Rect { ..chart.row(row), width, height: rng.between(1, 2) }
      marks.push((mark, inks[rng.below(inks.size)]))
      row += rng.between(20, 80)
    }

    expect_only_levels(steps, marks, lie, margin)
  }
}

test "nor is a white mark anywhere in the pale middle of a red-to-blue bar" {
  (count, length) = each((24, 96), (25, 106), (50, 100), (50, 200), (60, 70), (120, 120), (11, 220))
  steps = even_steps(:red_to_blue, count, length)
  chart = bar_alone(steps)
  expect_only_levels(steps, [(chart.row(length / 2 + each(-8..8)), white)], :upright, 0)
}

test "nor are lines between all of the steps" {
  (count, width) = (40, each(3, 5, 8))
  steps = even_steps(each(ColorMap.rainbow, :red_to_blue), count, count * width)
  chart = bar_alone(steps)
  lines = List.filled_by(count - 1, i => (chart.row((i + 1) * width), black))
  expect_only_levels(steps, lines, :upright, each(0, 1))
}

test "a darker stripe among thin steps gives no value, and makes exactly its color ambiguous" {
  steps = even_steps(:rainbow, 50, each(200, 217))
  var chart = peak_chart(steps)

  // These are darker forms of the blue around them, and the second is the lowest step's color too.
  chart.canvas.fill(chart.row(30), rgb(0, 13, 110))
  chart.canvas.fill(chart.row(21), steps.colors[0])
  chart.canvas.fill(square, rgb(0, 13, 110))
  outcome = Outcome(chart, :upright)
  expect outcome.leaves_alone(square) and outcome.leaves_alone(chart.row(30))
  expect outcome.cell(20, 20) is :ambiguous(_) and outcome.reads(40, 20, 3.0)
}

test "the frame and the page are left alone where the bar fades to black and to white" {
  steps = even_steps(:heat, 50, 217)
  chart = peak_chart(steps)
  outcome = Outcome(chart, each(Lie.all), each(0, 1, 3))
  expect steps.colors[0] == rgb(7, 0, 0)
  expect outcome.leaves_alone(grown(chart.bar, 3), except: chart.bar)
  steps.expect_levels(outcome)
}

test "no frame or margin is data or costs a level, whatever colors the bar ends in" (
  seed: u32,
  lie: Lie,
  margin: Margin,
  reaches_ends: Bool,
) {
  map = each(ColorMap.rainbow, :red_to_blue, :heat, :grays)
  var rng = random.new(seed)
  var steps = any_even_steps(edit rng, map, 100)

  // The outer steps may be pure black and white, like the frame and the page.
  if reaches_ends { steps.colors = end_to_end(map, steps.colors.size) }
  var chart = bar_alone(steps)
  chart.canvas.fill(Rect { ..chart.row(steps.rows.size / 2), x: chart.bar.x - 3, width: 7 }, black)

  outcome = Outcome(chart, lie, margin)
  expect outcome.leaves_alone(grown(chart.bar, 4), except: chart.bar)
  steps.expect_levels(outcome)
}

test "a black or white end is the bar's own if the rectangle only takes in the frame's sides" {
  steps = Steps(end_to_end(:heat, 101), each(101, 404))
  chart = bar_alone(steps)
  wider = Rect { ..chart.bar, x: chart.bar.x - 3, width: 22 }
  steps.expect_levels(Outcome(chart, each(Lie.all), drawn: wider))
}

test "a gray mark that goes halfway across the bar doesn't give a value to a new color" {
  steps = even_steps(:rainbow, 50, 200)
  var chart = peak_chart(steps)
  chart.canvas.fill(Rect { ..chart.row(41), width: 8 }, mid_gray)

  // This has the higher of each channel, from the mark and from the step that it's on.
  expect steps.colors[10] == rgb(0, 87, 255)
  chart.canvas.fill(square, rgb(128, 128, 255))
  expect Outcome(chart, each(Lie.all)).leaves_alone(square)
}

test "a white mark that passes for a gray bar's end doesn't let the other marks through" {
  var chart = bar_alone(even_steps(:grays, 33, 129))
  for row in 31..129 by 32 { chart.canvas.fill(chart.row(row), white) }
  outcome = Outcome(chart, :upright)
  for row in 31..100 by 32 { expect outcome.leaves_alone(chart.row(row)) }
}
