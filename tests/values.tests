import random
import ../heatmap { Options, Reading, Tick }
import ../src/color { white }
import ./kit/answers { middle_of }
import ./kit/canvas { Canvas, rect }
import ./kit/chance { pick }
import ./kit/chart { Chart, matrix_share }
import ./kit/color_maps { ColorMap }
import ./kit/small { plot_cell, shows, slope, small_bar, small_chart, small_plot, small_ticks }

test "every pixel of a smooth plot gets its value" {
  reading = small_chart(each(ColorMap.jet, :hot, :blue_white_red, :grays), slope).read()
  for y in 0..small_plot.height {
    for x in 0..small_plot.width { expect shows(plot_cell(reading, x, y), slope(x, y)) }
  }
}

test "a level bar is read in either direction, and on a logarithmic scale" {
  (left, right) = each((1.0, 10_000.0), (10_000.0, 1.0))
  var canvas = Canvas(101, 30, white)
  canvas.plot(rect(0, 0, 101, 15), :jet, (_, _) => 0.25)
  canvas.plot(rect(0, 24, 101, 6), :jet, (x, _) => F64(x) / 100.0)
  ends = [Tick { position: 0.0, value: left }, Tick { position: 100.0, value: right }]
  options = Options { spacing: :logarithmic }
  reading = Reading(canvas.bytes, 101, 30, rect(0, 24, 101, 6), ends, options)
  expected = if left < right { 10.0 } else { 1000.0 }
  expect reading.cell(50, 5) is some(:value(value)) and (value / expected - 1.0).abs() < 0.01
}

test "the color at both ends of a cyclic bar is ambiguous, and the others have values" {
  reading = small_chart(:hue_circle, slope).read()
  expect plot_cell(reading, 0, 0) is :ambiguous(range) and range.low < 0.5 and range.high > 99.5
  expect plot_cell(reading, 79, 71) is :ambiguous(_)
  expect shows(plot_cell(reading, 40, 40), slope(40, 40))
}

test "a wide band has a range and no value" {
  reading = small_chart(:six_bands, (_, _) => 0.25).read()
  expect plot_cell(reading, 9, 9) is :ambiguous(range)
    and range.low.is_near(17.0, 1e-9)
    and range.high.is_near(33.0, 1e-9)
}

test "the page, the frame and pixels that aren't opaque aren't data" {
  var chart = small_chart(:jet, slope)
  chart.canvas.set_alpha(rect(30, 30, 10, 10), each(0, 254))
  reading = chart.read()
  for (x, y) in [(0, 0), (9, 30), (35, 35)] { expect reading.cell(x, y) == :not_data }
}

test "there's no cell outside the picture" {
  reading = small_chart(:jet, slope).read()
  for (x, y) in [(-1, 1), (130, 0), (0, -1), (0, 120)] { expect reading.cell(x, y) is none }
}

test "the grid has each cell's value, or else NaN" {
  reading = small_chart(:hue_circle, slope).read()
  var grid = List.filled(130 * 120, 7.0)
  reading.fill_values(edit grid)
  for index, number in grid {
    match reading.cell(index % 130, index / 130) {
      some(:value(value)) => expect number == value
      else => expect number.is_nan()
    }
  }
}

test "a grid of the wrong size is refused and left alone" {
  var grid = [7.0, 7.0]
  expect small_chart(:jet, slope).read().fill_values(edit grid) fails :wrong_grid_size
  expect grid == [7.0, 7.0]
}

test "a wrong size or a wrong rectangle is refused" {
  bytes = small_chart(:jet, slope).canvas.bytes
  expect Reading(
    bytes,
    130,
    each(0, 119, 121, 1 << 56),
    small_bar,
    small_ticks,
    Options {},
  ) fails :wrong_pixel_count
  expect Reading(
    bytes,
    130,
    120,
    rect(125, 10, 8, 101),
    small_ticks,
    Options {},
  ) fails :bar_outside_picture
  expect Reading(
    bytes,
    130,
    120,
    rect(120, 10, each(0, 8), 101),
    small_ticks,
    Options {},
  ) fails :flat_bar
  expect Reading([], 0, 0, rect(0, 0, 0, 0), small_ticks, Options {}) fails :flat_bar
}

test "a bar with no thickness is refused, however long it is" {
  expect Reading([], 1 << 56, 0, rect(0, 0, 1 << 56, 0), small_ticks, Options {}) fails :flat_bar
}

test "the caller says how wide a separation is" {
  // This band's ends are 16% of the bar apart.
  chart = small_chart(:six_bands, (_, _) => 0.25)
  expect plot_cell(chart.read(Options { separation: 15 }), 9, 9) is :ambiguous(_)
  expect shows(plot_cell(chart.read(Options { separation: 16 }), 9, 9), 0.25)
}

test "the caller says how far from the bar a color may be" {
  var chart = small_chart(:jet, (_, _) => 0.25)
  chart.canvas.fill(small_plot, white, 0.08)
  expect plot_cell(chart.read(), 9, 9) is :not_data
  expect plot_cell(chart.read(Options { tolerance: 24 }), 9, 9) is :value(value)
    and value.is_near(26.0, 0.5)
}

test "an ordinary matrix has its values, clean or in a JPEG" {
  var chart = Chart.full_size()
  chart.draw_matrix(each(ColorMap.rainbow, :blues, :blue_to_red, :hot, :rd_bu))
  quality: Int? = each(none, 75, 90)
  if quality is some(level) { chart.save_as_jpeg(level) }
  slack = if quality is none { 0.5 } else { 2.0 }
  chart.expect_values(chart.read(), slack, (column, row) => 100.0 * matrix_share(column, row))
}

test "and so it has wherever its bar lies among a JPEG's blocks" (seed: u32) {
  var rng = random.new(seed)
  map = pick(edit rng, [ColorMap.rainbow, :blues, :blue_to_red, :hot, :rd_bu])
  var chart =
    Chart.around(rect(16, 16, 32, 320), rect(rng.between(56, 71), rng.between(8, 23), 20, 360))
  chart.draw_bar(share => map.color(share))
  chart.draw_cells(1, 10, (_, row) => map.color(matrix_share(seed % 20, row)))
  chart.save_as_jpeg(rng.between(75, 100))
  reading = chart.read()
  for row in 0..10 {
    expect middle_of(reading, chart.cell(1, 10, 0, row)) is :value(value)
      and (value - 100.0 * matrix_share(seed % 20, row)).abs() <= 2.5
  }
}
