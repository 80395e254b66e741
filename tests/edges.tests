import random
import ../src/color { black, white }
import ./figure { bar, draw, expect_data_except, has_no_data, plot, read }
import ./kit/canvas { grown, rect }
import ./kit/color_maps { ColorMap }
import ./stepped { full_chart }

// On the rainbow, both are on the straight stretch from blue to cyan, and so is every blend of
// them.
const low = 0.15
const high = 0.35

fn two_cells(x: Int, _y: Int) -> F64 {
  if x < 40 { low } else { high }
}

test "the seam between two cells isn't data, though its color is on the bar" {
  map = each(ColorMap.jet, :hot, :blue_white_red, :grays)
  var canvas = draw(map, two_cells)
  seam = rect(50, 20, 1, 72)
  canvas.fill(seam, map.color(low), each(0.25, 0.5, 0.75))
  expect_data_except(read(canvas), [seam], two_cells)
}

fn two_rows(_x: Int, y: Int) -> F64 {
  if y < 30 { low } else { high }
}

test "nor is a level seam that's two pixels wide" {
  var canvas = draw(:jet, two_rows)
  canvas.fill(rect(10, 50, 80, 1), ColorMap.jet.color(low), 0.7)
  canvas.fill(rect(10, 51, 80, 1), ColorMap.jet.color(low), 0.3)
  expect_data_except(read(canvas), [rect(10, 50, 80, 2)], two_rows)
}

test "nor is the edge where a plot with no frame fades into the page" {
  var canvas = draw(:blue_white_red, two_cells)
  canvas.fill(rect(9, 19, 1, 74), white)
  edge = rect(10, 20, 1, 72)
  canvas.fill(edge, white, 0.5)
  expect_data_except(read(canvas), [edge], two_cells)
}

fn three_cells(x: Int, y: Int) -> F64 {
  if x is 40 | 41 { 0.25 } else { two_cells(x, y) }
}

test "a narrow cell between a lower and a higher one is data" {
  expect_data_except(read(draw(:jet, three_cells)), [], three_cells)
}

test "the faint outer edge of the plot's frame isn't data" {
  // A line of 0.8 points is 1.11 pixels wide at 100 to the inch, which leaves this on each side.
  var chart = full_chart(:red_to_blue, 25, 106)
  edge = rect(8, 139, 1, 202)
  for side in [edge, rect(10, 140, 1, 200)] { chart.canvas.fill(side, black, 0.055) }
  expect chart.read(:upright).leaves_alone(edge)
}

test "no soft edge of a frame or a tick mark is data, however faint it is" (seed: u32) {
  var rng = random.new(seed)
  var canvas = draw(:grays, (_, _) => 0.7)
  opacity = 0.01 + 0.49 * rng.float()
  tick = rect(rng.between(12, 85), 93, 1, 6)
  for area in [grown(plot, 2), grown(bar, 2), rect(tick.x - 1, 94, 3, 5)] {
    canvas.fill(area, black, opacity)
  }

  for area in [grown(plot, 1), grown(bar, 1), tick] { canvas.fill(area, black) }
  canvas.plot(plot, :grays, (_, _) => 0.7)
  canvas.draw_bar(bar, :grays)

  reading = read(canvas)
  expect_data_except(reading, [], (_, _) => 0.7)
  for side in [rect(8, 19, 2, 74), rect(90, 19, 2, 74), rect(9, 18, 82, 2), rect(9, 92, 82, 8)] {
    expect has_no_data(reading, side)
  }

  expect has_no_data(reading, rect(98, 9, 2, 103)) and has_no_data(reading, rect(108, 9, 2, 103))
}
