import random
import ../src/color { black, white }
import ./kit/answers { has_no_data }
import ./kit/canvas { grown, rect }
import ./kit/color_maps { ColorMap }
import ./kit/outcome { Outcome }
import ./kit/small { expect_data_except, small_bar, small_chart, small_plot }
import ./kit/steps { even_steps, peak_chart }

// On the rainbow, both are on the straight stretch from blue to cyan, and so is every blend of
// them.
const low = 0.15
const high = 0.35

fn two_cells(x: Int, _y: Int) -> F64 {
  if x < 40 { low } else { high }
}

test "the seam between two cells isn't data, though its color is on the bar" {
  map = each(ColorMap.jet, :hot, :blue_white_red, :grays)
  var chart = small_chart(map, two_cells)
  seam = rect(50, 20, 1, 72)
  chart.canvas.fill(seam, map.color(low), each(0.25, 0.5, 0.75))
  expect_data_except(chart.read(), [seam], two_cells)
}

fn two_rows(_x: Int, y: Int) -> F64 {
  if y < 30 { low } else { high }
}

test "nor is a level seam that's two pixels wide" {
  var chart = small_chart(:jet, two_rows)
  chart.canvas.fill(rect(10, 50, 80, 1), ColorMap.jet.color(low), 0.7)
  chart.canvas.fill(rect(10, 51, 80, 1), ColorMap.jet.color(low), 0.3)
  expect_data_except(chart.read(), [rect(10, 50, 80, 2)], two_rows)
}

test "nor is the edge where a plot with no frame fades into the page" {
  var chart = small_chart(:blue_white_red, two_cells)
  chart.canvas.fill(rect(9, 19, 1, 74), white)
  edge = rect(10, 20, 1, 72)
  chart.canvas.fill(edge, white, 0.5)
  expect_data_except(chart.read(), [edge], two_cells)
}

fn three_cells(x: Int, y: Int) -> F64 {
  if x is 40 | 41 { 0.25 } else { two_cells(x, y) }
}

test "a narrow cell between a lower and a higher one is data" {
  expect_data_except(small_chart(:jet, three_cells).read(), [], three_cells)
}

test "the faint outer edge of the plot's frame isn't data" {
  // A line of 0.8 points is 1.11 pixels wide at 100 to the inch, which leaves this on each side.
  var chart = peak_chart(even_steps(:red_to_blue, 25, 106))
  edge = rect(8, 139, 1, 202)
  for side in [edge, rect(10, 140, 1, 200)] { chart.canvas.fill(side, black, 0.055) }
  expect Outcome(chart, :upright).leaves_alone(edge)
}

test "no soft edge of a frame or a tick mark is data, however faint it is" (seed: u32) {
  var rng = random.new(seed)
  var chart = small_chart(:grays, (_, _) => 0.7)
  opacity = 0.01 + 0.49 * rng.float()
  tick = rect(rng.between(12, 85), 93, 1, 6)
  for area in [grown(small_plot, 2), grown(small_bar, 2), rect(tick.x - 1, 94, 3, 5)] {
    chart.canvas.fill(area, black, opacity)
  }

  for area in [grown(small_plot, 1), grown(small_bar, 1), tick] { chart.canvas.fill(area, black) }
  chart.canvas.plot(small_plot, :grays, (_, _) => 0.7)
  chart.canvas.draw_gradient(small_bar, :grays)

  reading = chart.read()
  expect_data_except(reading, [], (_, _) => 0.7)
  for side in [rect(8, 19, 2, 74), rect(90, 19, 2, 74), rect(9, 18, 82, 2), rect(9, 92, 82, 8)] {
    expect has_no_data(reading, side)
  }

  expect has_no_data(reading, rect(98, 9, 2, 103)) and has_no_data(reading, rect(108, 9, 2, 103))
}
