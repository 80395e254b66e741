// Bars that end in the color that they begin with, such as those for a phase or a direction.

import ../heatmap { Options, Reading, Tick }
import ../src/charts { Canvas, ColorMap, rect }
import ../src/color { black }
import ./figure { bar, draw, plot_cell, read, ticks }

test "red is still ambiguous on a hue circle whose rectangle is a pixel short" {
  canvas = draw(:hue_circle, (_, _) => 1.0)
  short = rect(bar.x, bar.y + 1, bar.width, bar.height - 1)
  reading = Reading(canvas.bytes, canvas.width, canvas.height, short, ticks, Options {})
  expect plot_cell(reading, 9, 9) is :ambiguous(_)
}

test "and on one whose frame covers its last pixel" {
  var canvas = draw(:hue_circle, (_, _) => 1.0)
  canvas.fill(rect(bar.x, bar.y, bar.width, 1), black, each(0.5, 1.0))
  expect plot_cell(read(canvas), 9, 9) is :ambiguous(_)
}
