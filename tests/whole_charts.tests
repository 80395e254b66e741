// A full-size chart of one color, with one thing about it changed in each test.

import ../heatmap { Reading, Rect }
import ../src/color { black, rgb, white }
import ./kit/answers { has_no_data, has_value }
import ./kit/canvas { Canvas, rect }
import ./kit/chart { Chart, full_bar }
import ./kit/color_maps { ColorMap }

const cyan = rgb(0, 255, 255)
const blue = rgb(0, 0, 255)

// On the rainbow, cyan stands for 37.5.
fn cyan_chart(bar: Rect = full_bar) -> Chart {
  var chart = Chart.full_size(bar)
  chart.draw_bar(share => ColorMap.rainbow.color(share))
  chart.draw_cells(1, 1, (_, _) => cyan)
  chart
}

fn reads(reading: Reading, x: Int, y: Int, expected: F64, slack: F64) -> Bool {
  reading.cell(x, y) is some(:value(value)) and (value - expected).abs() <= slack
}

fn pixels_in(canvas: Canvas, area: Rect) -> List<[u8]> {
  List.filled_by(area.width * area.height, i => {
    canvas.pixel(area.x + i % area.width, area.y + i / area.width)
  })
}

test "a square bar counts as upright" {
  expect reads(cyan_chart(rect(550, 40, 60, 60)).read(), 290, 220, 37.5, 1.0)
}

test "the default colors run over the whole rectangle" {
  chart = cyan_chart()
  (tight, loose) = (chart.read(), chart.read(drawn: rect(556, 34, 28, 372)))
  expect [399, 40].map(y => chart.repainted(tight).color(570, y))
    == [rgb(8, 24, 88), rgb(255, 240, 140)]
  expect [399, 40].map(y => chart.repainted(loose).color(570, y))
    == [rgb(12, 27, 89), rgb(251, 237, 139)]
  expect reads(tight, 290, 220, 37.5, 0.2) and loose.cell(290, 220) == tight.cell(290, 220)
}

test "a color that a clean bar keeps for a long stretch gets its range, and one shade" {
  var chart = Chart.full_size()
  chart.draw_bar(share => ColorMap.blue_to_red.color(max(share - 0.3, 0.0) / 0.7))
  chart.draw_cells(1, 1, (_, _) => blue)
  chart.expect_range(0.0, 30.0, 0.5)

  after = chart.repainted(chart.read())
  for area in [rect(66, 56, 448, 328), rect(560, 300, 20, 100)] {
    expect pixels_in(after, area).all(pixel => pixel == [45, 56, 96, 255])
  }
}

test "two panels share the bar, and what's between them is left alone" {
  var chart = Chart.full_size()
  chart.draw_bar(share => ColorMap.rainbow.color(share))
  for (x, color) in [(50, cyan), (310, rgb(255, 0, 0))] {
    chart.plot = rect(x, 40, 220, 360)
    chart.draw_cells(1, 1, (_, _) => color)
  }

  (reading, between) = (chart.read(), rect(270, 40, 40, 360))
  expect reads(reading, 160, 220, 37.5, 0.2) and reads(reading, 420, 220, 87.5, 0.2)
  expect has_no_data(reading, between)
  expect pixels_in(chart.repainted(reading), between) == pixels_in(chart.canvas, between)
}

test "a cell that isn't opaque is empty, and isn't repainted" {
  var chart = cyan_chart()
  half = rect(290, 40, 240, 360)
  chart.canvas.set_alpha(half, 254)
  reading = chart.read()
  cells = reading.table(chart.plot, 2, 1)
  expect has_value(cells.cell(0, 0), 37.5, 0.2) and cells.cell(1, 0) == :empty
  expect pixels_in(chart.repainted(reading), half) == pixels_in(chart.canvas, half)
}

test "a repeated color has its range on a logarithmic scale" {
  var chart = cyan_chart()
  chart.draw_bar(share => ColorMap.rainbow.color((2.0 * share - 1.0).abs()))
  reading = chart.read_logarithmic()
  expect reading.cell(290, 220) is some(:ambiguous(range))
    and (range.low / 17.8 - 1.0).abs() <= 0.03
    and (range.high / 562.0 - 1.0).abs() <= 0.03

  after = chart.repainted(reading)
  expect after.color(290, 220) == white and after.color(292, 220) == black
}
