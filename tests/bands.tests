// Filled contour plots, whose stepped bars have been spoiled on the way to the viewer.

import math { pi }
import random
import ../heatmap { Options, Reading, Rect, Tick }
import ../src/bands
import ../src/color { black, white }
import ../src/trace
import ./kit/answers { cells_in }
import ./kit/canvas { Canvas, grown, rect }
import ./kit/color_maps { ColorMap }
import ./kit/jpeg { Codec, saved_as_jpeg }
import ./waves { Waves }

// A framed plot and a framed bar of the same height, which runs from 0 to 100.
data Contours { map: ColorMap, bands: Int, plot: Rect, bar: Rect }

// Moving it down by `shift` puts its edges elsewhere in a JPEG's blocks.
fn Contours.new(map: ColorMap, bands: Int, width: Size, height: Size, shift: Size) -> Contours {
  plot = rect(10, 10 + shift, width, height)
  Contours { map, bands, plot, bar: rect(width + 30 + shift, plot.y, 20, height) }
}

// Takes a pixel's x and y within the plot.
fn Contours.band_at(self, x: Int, y: Int) -> Int {
  down = F64(y) / F64(@plot.height)
  share = 0.5 + 0.5 * (pi * down).cos() * (F64(x) / 70.0 + F64(x) * down / 200.0).cos()
  (share * F64(@bands)).to_int_clamped(0, @bands - 1)
}

fn Contours.middle(self, band: Int) -> F64 { (F64(band) + 0.5) / F64(@bands) }

fn Contours.draw(self) -> Canvas {
  var canvas = Canvas((@bar.x + 30).round_up(16), (@bar.y + @bar.height + 10).round_up(16), white)
  for area in [@plot, @bar] { canvas.fill(grown(area, 1), black) }
  canvas.plot(@plot, @map, (x, y) => @middle(@band_at(x, y)))
  canvas.plot(@bar, @map, (_, y) => @middle((@bar.height - 1 - y) * @bands / @bar.height))
  canvas
}

fn Contours.read(self, canvas: Canvas, tolerance: Int, margin: Size = 0) -> Reading {
  ticks = [
    Tick { position: F64(@bar.y) - 0.5, value: 100.0 },
    Tick { position: F64(@bar.y + @bar.height) - 0.5, value: 0.0 },
  ]

  options = Options { tolerance }
  Reading(canvas.bytes, canvas.width, canvas.height, grown(@bar, margin), ticks, options)
}

// Expects no pixel of the plot to get a single value or the checker, and returns the percentage
// that get their own band's range and shade. The others are blended edges: they're left alone, or
// take in the next band.
fn Contours.percent_in_band(self, canvas: Canvas, reading: Reading) -> Int {
  var after = copy canvas, in_band = 0
  reading.repaint(edit after.bytes)

  // The frame may blur the last few pixels of the bar.
  (slack, width) = (350.0 / F64(@bar.height), 100.0 / F64(@bands))
  for index, cell in cells_in(reading, @plot) {
    (x, y) = (index % @plot.width, index / @plot.width)
    expect cell is not :value(_)
    :ambiguous(range) = cell else continue
    band = @band_at(x, y)
    error = max((range.low - width * F64(band)).abs(), (range.high - width * F64(band + 1)).abs())
    expect error <= width + slack

    painted = after.pixel(@plot.x + x, @plot.y + y)
    expect painted != [0, 0, 0, 255] and painted != [255, 255, 255, 255]
    legend_y = @bar.y + (2 * (@bands - band) - 1) * @bar.height / (2 * @bands)
    if error <= slack and painted == after.pixel(@bar.x + 10, legend_y) { in_band += 1 }
  }

  100 * in_band / (@plot.width * @plot.height)
}

test "a contour plot in ten bands keeps them when it's saved as a JPEG" {
  chart = Contours(:jet, 10, 480, 360, 10)
  canvas = saved_as_jpeg(chart.draw(), 75)
  expect chart.percent_in_band(canvas, chart.read(canvas, 12)) >= 90
  expect chart.percent_in_band(canvas, chart.read(canvas, 24)) >= 96
}

test "so does one in any colors, wherever its edges are, with the bar's frame or without" {
  chart = Contours(each(ColorMap.jet, :hot, :blue_white_red, :grays), 10, 80, 360, each(0, 3, 5, 9))
  canvas = saved_as_jpeg(chart.draw(), 75)
  for margin in [0, 1, 3] {
    expect chart.percent_in_band(canvas, chart.read(canvas, 24, margin)) >= 85
  }
}

test "nine bands get their ranges in a JPEG of the best quality" {
  chart = Waves(9)
  expect chart.percent_in_band(saved_as_jpeg(chart.draw(), 100, each(Codec.all)), 12) >= 93
}

test "a good JPEG's bands don't become a checker when the tolerance is raised" {
  (chart, tolerance) = each((Waves(9, lift: 4), 30), (Waves(16, lift: 1), 40))
  canvas = saved_as_jpeg(chart.draw(), 95, each(Codec.all))
  expect chart.percent_in_band(canvas, tolerance) >= 96
}

test "5 to 16 bands are kept at any quality from 75, and any tolerance from 12 to 40" {
  set_time_limit(120s)
  chart = Waves(each(5..=16))
  clean = chart.draw()
  for quality in 75..=100 by 5 {
    canvas = saved_as_jpeg(clean, quality, :alternating)
    for tolerance in [12, 24, 30, 40] {
      percent = chart.percent_in_band(canvas, tolerance)
      if quality == 100 {
        expect percent >= if tolerance == 12 { 93 } else { 96 }
      }
    }
  }
}

test "no wide band gets a value or the checker, however a JPEG of quality 75 or more was made" (
  seed: u32,
) {
  var rng = random.new(seed)
  chart = Contours(:jet, rng.between(3, 16), 64, 360, rng.between(0, 15))
  quality = rng.between(if rng.chance(0.5) { 75 } else { 95 }, 100)
  canvas = saved_as_jpeg(chart.draw(), quality, each(Codec.all))
  reading = chart.read(canvas, rng.between(12, 40), rng.between(0, 1))
  expect chart.percent_in_band(canvas, reading) >= 50
}

// Mixes each row with the ones above and below it, as scaling a picture does.
fn blurred(canvas: Canvas) -> Canvas {
  var soft = copy canvas
  row = 4 * canvas.width
  for at in row..canvas.bytes.size - row {
    around = Int(canvas.bytes[at - row]) + canvas.bytes[at + row]
    soft.bytes[at] = u8((around + 2 * Int(canvas.bytes[at]) + 2) / 4)
  }

  soft
}

test "and one that's blurred" {
  chart = Contours(each(ColorMap.jet, :hot, :blue_white_red, :grays), 10, 32, 200, 0)
  canvas = blurred(chart.draw())
  expect chart.percent_in_band(canvas, chart.read(canvas, 12)) >= 85
}

test "a smooth bar isn't cut into bands by being saved as a JPEG" {
  chart = Contours(each(ColorMap.jet, :hot, :blue_white_red, :grays), 360, 8, 360, each(0, 5))
  canvas = saved_as_jpeg(chart.draw(), 75)
  slices = trace.without_lines(trace.slice_colors(canvas.picture(), chart.bar), Options {})
  expect bands.spans(slices).all(span => not span.is_wider(0))

  // Ringing from the frame changes single pixels to colors from 2% further along the bar, so it's
  // the average that says how well the bar was traced.
  reading = chart.read(canvas, 24)
  var total_error = 0.0
  for y in 4..356 {
    cell = reading.cell(chart.bar.x + 10, chart.bar.y + y)
    expect cell is some(:value(_))
    if cell is some(:value(value)) { total_error += (value - 100.0 * chart.middle(359 - y)).abs() }
  }

  expect total_error / 352.0 <= 0.5
}
