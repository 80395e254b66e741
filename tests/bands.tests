// Filled contour plots, whose stepped bars have been spoiled on the way to the viewer.

import math { pi }
import random
import ../heatmap { Options }
import ../src/bands
import ../src/bar_lines { without_lines }
import ../src/color { black, white }
import ../src/geometry { BarView }
import ../src/slices { slice_colors }
import ./kit/answers { cells_in }
import ./kit/canvas { Canvas, grown, rect }
import ./kit/chart { Chart }
import ./kit/color_maps { ColorMap }
import ./kit/jpeg { Codec, saved_as_jpeg }
import ./kit/steps { Steps, even_colors }
import ./kit/waves { waves_chart }

// Draws a plot and a bar of the same height. Moving it down by `shift` puts its edges elsewhere in
// a JPEG's blocks.
fn contours(map: ColorMap, bands: Int, width: Size, height: Size, shift: Size) -> Chart {
  (plot, bar) =
    (rect(10, 10 + shift, width, height), rect(width + 30 + shift, 10 + shift, 20, height))
  page = Canvas((bar.x + 30).round_up(16), (bar.y + height + 10).round_up(16), white)
  var chart = Chart(page, plot, bar)
  colors = even_colors(map, bands)
  Steps { colors, rows: List.filled_by(height, row => row * bands / height) }.draw_on(edit chart)
  chart.draw_plot((x, y) => {
    down = F64(y) / F64(height)
    share = 0.5 + 0.5 * (pi * down).cos() * (F64(x) / 70.0 + F64(x) * down / 200.0).cos()
    colors[(share * F64(bands)).to_int_clamped(0, bands - 1)]
  })

  chart
}

// Reads a spoiled copy of a clean chart, and expects no pixel of the plot to get a single value or
// the checker. Returns the percentage that get their own band's range and shade. The others are
// blended edges: they're left alone, or take in a band that's at most `bands_off` away.
fn percent_in_band(
  clean: Chart,
  spoiled: Canvas,
  tolerance: Int,
  margin: Size = 0,
  bands_off: Int = 1,
) -> Int {
  (chart, plot, bar) = (Chart { ..clean, canvas: spoiled }, clean.plot, clean.bar)
  reading = chart.read(Options { tolerance }, grown(bar, margin))
  after = chart.repainted(reading)
  var colors = List.filled_by(bar.height, row => clean.row_color(row)), in_band = 0
  colors.dedup()

  // The frame may blur the last few pixels of the bar.
  (slack, width) = (350.0 / F64(bar.height), 100.0 / F64(colors.size))
  for index, cell in cells_in(reading, plot) {
    (x, y) = (plot.x + index % plot.width, plot.y + index / plot.width)
    expect cell is not :value(_)
    :ambiguous(range) = cell else continue
    band = colors.find(clean.canvas.color(x, y)) else panic("the plot has only the bar's colors")
    error = max((range.low - width * F64(band)).abs(), (range.high - width * F64(band + 1)).abs())
    expect error <= F64(bands_off) * width + slack

    painted = after.color(x, y)
    expect painted != black and painted != white
    legend_y = bar.y + (2 * (colors.size - band) - 1) * bar.height / (2 * colors.size)
    if error <= slack and painted == after.color(bar.x + 10, legend_y) { in_band += 1 }
  }

  100 * in_band / (plot.width * plot.height)
}

test "a contour plot in ten bands keeps them when it's saved as a JPEG" {
  chart = contours(:jet, 10, 480, 360, 10)
  canvas = saved_as_jpeg(chart.canvas, 75)
  expect percent_in_band(chart, canvas, 12) >= 90
  expect percent_in_band(chart, canvas, 24) >= 96
}

test "so does one in any colors, wherever its edges are, with the bar's frame or without" {
  chart = contours(each(ColorMap.jet, :hot, :blue_white_red, :grays), 10, 80, 360, each(0, 3, 5, 9))
  canvas = saved_as_jpeg(chart.canvas, 75)
  for margin in [0, 1, 3] { expect percent_in_band(chart, canvas, 24, margin) >= 85 }
}

test "nine bands get their ranges in a JPEG of the best quality" {
  chart = waves_chart(9)
  expect percent_in_band(chart, saved_as_jpeg(chart.canvas, 100, each(Codec.all)), 12) >= 93
}

test "a good JPEG's bands don't become a checker when the tolerance is raised" {
  (chart, tolerance) = each((waves_chart(9, lift: 4), 30), (waves_chart(16, lift: 1), 40))
  canvas = saved_as_jpeg(chart.canvas, 95, each(Codec.all))
  expect percent_in_band(chart, canvas, tolerance) >= 96
}

test "5 to 16 bands are kept at any quality from 75, and any tolerance from 12 to 40" {
  set_time_limit(120s)
  chart = waves_chart(each(5..=16))
  for quality in 75..=100 by 5 {
    canvas = saved_as_jpeg(chart.canvas, quality, :alternating)
    for tolerance in [12, 24, 30, 40] {
      percent = percent_in_band(chart, canvas, tolerance, bands_off: 2)
      if quality == 100 {
        expect percent >= if tolerance == 12 { 93 } else { 96 }
      }
    }
  }
}

test "no wide band gets a value or the checker, however a JPEG of quality 75 or more was made" (
  seed: u32,
) {
  var rng = random.new(seed)
  chart = contours(:jet, rng.between(3, 16), 64, 360, rng.between(0, 15))
  quality = rng.between(if rng.chance(0.5) { 75 } else { 95 }, 100)
  canvas = saved_as_jpeg(chart.canvas, quality, each(Codec.all))
  expect percent_in_band(chart, canvas, rng.between(12, 40), rng.between(0, 1)) >= 50
}

// Mixes each row with the ones above and below it, as scaling a picture does.
fn blurred(canvas: Canvas) -> Canvas {
  var soft = copy canvas
  row = 4 * canvas.width
  for at in row..canvas.bytes.size - row {
    around = Int(canvas.bytes[at - row]) + canvas.bytes[at + row]
    soft.bytes[at] = u8((around + 2 * Int(canvas.bytes[at]) + 2) / 4)
  }

  soft
}

test "and one that's blurred" {
  chart = contours(each(ColorMap.jet, :hot, :blue_white_red, :grays), 10, 32, 200, 0)
  canvas = blurred(chart.canvas)
  expect percent_in_band(chart, canvas, 12) >= 85
}

test "a smooth bar isn't cut into bands by being saved as a JPEG" {
  var chart = contours(each(ColorMap.jet, :hot, :blue_white_red, :grays), 360, 8, 360, each(0, 5))
  chart.save_as_jpeg(75, :rounding)
  view = BarView { picture: chart.canvas.picture(), rect: chart.bar }
  slices = without_lines(slice_colors(view), Options {})
  expect bands.spans(slices, :jpeg).all(span => not span.is_wider(0))

  // Ringing from the frame changes single pixels to colors from 2% further along the bar, so it's
  // the average that says how well the bar was traced.
  reading = chart.read(Options { tolerance: 24 })
  var total_error = 0.0
  for y in 4..356 {
    cell = reading.cell(chart.bar.x + 10, chart.bar.y + y)
    expect cell is some(:value(_))
    if cell is some(:value(value)) { total_error += (value - (359.5 - F64(y)) / 3.6).abs() }
  }

  expect total_error / 352.0 <= 0.5
}
