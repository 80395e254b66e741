// Pictures with two backgrounds.

import random
import ../heatmap { Reading }
import ../src/color { Color, black, white }
import ./kit/answers { middle_of }
import ./kit/canvas { Canvas, grown, rect }
import ./kit/chance { pick }
import ./kit/chart { Chart, full_bar, full_plot, matrix_share }
import ./kit/color_maps { ColorMap, gray }

// Expects nothing outside the two frames to be data, or to be changed.
fn Chart.expect_page_alone(self, reading: Reading) {
  (after, frames) = (@repainted(reading), [grown(@plot, 1), grown(@bar, 1)])
  for y in 0..@canvas.height {
    for x in 0..@canvas.width {
      if frames.any(frame => frame.has(x, y)) { continue }
      expect reading.cell(x, y) == :not_data and after.pixel(x, y) == @canvas.pixel(x, y)
    }
  }
}

// Draws the matrix with one cell in a color of the page's, and expects that to keep its value.
fn expect_only_matrix(take page: Chart, map: ColorMap, odd: Color, value: F64) {
  var chart = page
  chart.draw_matrix(map)
  chart.canvas.fill(chart.cell(8, 8, 2, 1), odd)
  reading = chart.read()
  chart.expect_page_alone(reading)
  chart.expect_values(reading, 0.5, (column, row) => {
    if (column, row) == (2, 1) { value } else { 100.0 * matrix_share(column, row) }
  })

  chart.save_as_jpeg(90)
  expect chart.read().cell(5, 5) == :not_data
}

test "a white page is left alone when there's a gray panel behind the bar" {
  var chart = Chart.full_size()
  chart.canvas.fill(rect(545, 25, 70, 390), gray(238))
  expect_only_matrix(chart, :blue_to_red, white, 50.0)
}

test "so is a viewer's black or gray surround" {
  (map, surround, odd, value) =
    each((ColorMap.hot, black, black, 0.0), (ColorMap.rd_bu, gray(245), gray(247), 50.0))
  var chart = Chart(Canvas(640, 448, surround), full_plot, full_bar)
  chart.canvas.fill(rect(16, 16, 608, 416), white)
  expect_only_matrix(chart, map, odd, value)
}

test "any plain gray that reaches all four sides is page, and is data inside the frame" (
  seed: u32,
  level: u8,
) {
  var rng = random.new(seed)
  outer = pick(edit rng, [0, 255, Int(level)])
  inner = gray(u8(40 + (outer + rng.between(-20, 150)) % 216))
  if inner.is_near(gray(u8(outer)), 12) { return }

  // The other background is behind the whole figure, or just behind the bar. It may run off the
  // picture, and so hide most of one side.
  var chart = Chart(Canvas(130, 130, gray(u8(outer))), rect(20, 25, 50, 80), rect(92, 25, 8, 80))
  left = if outer < 20 { 14 } else { pick(edit rng, [14, 80]) }
  (top, right) = (rng.between(0, 12), pick(edit rng, [112, 125, 130]))
  chart.canvas.fill(rect(left, max(top, right - 129), right - left, 110), inner)
  chart.draw_bar(share => ColorMap.grays.color(share))
  chart.draw_cells(1, 1, (_, _) => gray(u8(outer)))

  reading = chart.read()
  chart.expect_page_alone(reading)
  expect middle_of(reading, chart.plot) is :value(value)
    and (value - F64(outer) / 2.55).abs() <= 1.0
}

test "a gray area that misses one side isn't page" {
  var chart = Chart(Canvas(130, 130, white), rect(0, 0, 70, 130), rect(92, 25, 8, 80))
  chart.canvas.fill(chart.plot, gray(102))
  chart.draw_bar(share => ColorMap.grays.color(share))
  expect middle_of(chart.read(), chart.plot) is :value(value) and (value - 40.0).abs() <= 0.5
}
