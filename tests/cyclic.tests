// Bars that end in the color that they begin with, such as those for a phase or a direction.

import math { tau }
import random
import ../heatmap { Options, Reading, Tick }
import ../src/color { black, white }
import ./kit/answers { cells_in }
import ./kit/canvas { Canvas, rect }
import ./kit/color_maps { ColorMap }
import ./kit/jpeg { saved_as_jpeg }
import ./kit/outcome { Outcome }
import ./kit/small { plot_cell, shows, small_bar, small_chart }
import ./kit/steps { bar_alone, even_steps }

test "red is still ambiguous on a hue circle whose rectangle is a pixel short" {
  chart = small_chart(:hue_circle, (_, _) => 1.0)
  short = rect(small_bar.x, small_bar.y + 1, small_bar.width, small_bar.height - 1)
  reading = chart.read(drawn: short)
  expect plot_cell(reading, 9, 9) is :ambiguous(_)
}

test "and on one whose frame covers its last pixel" {
  var chart = small_chart(:hue_circle, (_, _) => 1.0)
  chart.canvas.fill(rect(small_bar.x, small_bar.y, small_bar.width, 1), black, each(0.5, 1.0))
  expect plot_cell(chart.read(), 9, 9) is :ambiguous(_)
}

test "no color gets a value from the wrong end of a cyclic bar, wherever the rectangle stops" (
  seed: u32,
) {
  // The hue circle turns six corners, and the wheel has none.
  cycle = each(ColorMap.hue_circle, :round_wheel)
  var rng = random.new(seed)
  (length, phase) = (rng.between(140, 600), rng.float())
  (top, bottom) = (rng.between(0, 7), rng.between(0, 7))

  // The plot is a second copy of the bar, so each row's true share is known.
  var canvas = Canvas(30, length, white)
  for y in 0..length {
    color = cycle.color(phase + F64(y) / F64(length - 1))
    for x in [0, 20] { canvas.fill(rect(x, y, 10, 1), color) }
  }

  ends = [Tick { position: 0.0, value: 0.0 }, Tick { position: F64(length - 1), value: 100.0 }]
  area = rect(20, top, 10, length - top - bottom)
  reading = Reading(canvas.bytes, 30, length, area, ends, Options {})
  for y, cell in cells_in(reading, rect(5, 0, 1, length)) {
    share = F64(y) / F64(length - 1)
    if cell is :value(value) { expect (value - 100.0 * share).abs() <= 5.0 }
    if top + 4 <= y < length - bottom - 4 { expect shows(cell, share) }
  }
}

test "a short rainbow's ends aren't ambiguous, though both are heading for black" {
  length = each(20, 40, 60)
  var canvas = Canvas(8, length, white)
  canvas.draw_gradient(rect(0, 0, 8, length), :jet)
  ends = [Tick { position: 0.0, value: 100.0 }, Tick { position: F64(length - 1), value: 0.0 }]
  reading =
    Reading(canvas.bytes, 8, length, rect(0, 0, 8, length), ends, Options { separation: 10 })
  expect reading.cell(4, 0) == :value(100.0) and reading.cell(4, length - 1) == :value(0.0)
}

test "nor are they in a JPEG, where the frame darkens them" {
  (top, length) = (each(4..12), each(64, 80, 100))
  area = rect(8, top, 16, length)
  var canvas = Canvas(32, 128, white)
  canvas.fill(rect(7, top - 1, 18, length + 2), black)
  canvas.draw_gradient(area, :jet)
  ends = [Tick { position: 12.0, value: 100.0 }, Tick { position: 60.0, value: 0.0 }]
  options = Options { tolerance: 24, separation: 10 }
  reading = Reading(saved_as_jpeg(canvas, 75).bytes, 32, 128, area, ends, options)
  expect cells_in(reading, rect(16, top, 1, length)).all(cell => cell is not :ambiguous(_))
}

test "nor are the outer steps of a stepped cyclic bar" {
  count = each(25, 40, 60)
  steps = even_steps(:round_wheel, count, 4 * count)
  steps.expect_levels(Outcome(bar_alone(steps), :upright))
}
