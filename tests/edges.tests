import ../src/charts { ColorMap, rect }
import ../src/color { black, white }
import ./figure { draw, expect_data_except, read }
import ./stepped { full_chart }

// On the rainbow, both are on the straight stretch from blue to cyan, and so is every blend of
// them.
const low = 0.15
const high = 0.35

fn two_cells(x: Int, _y: Int) -> F64 {
  if x < 40 { low } else { high }
}

test "the seam between two cells isn't data, though its color is on the bar" {
  map = each(ColorMap.jet, :hot, :blue_white_red, :grays)
  var canvas = draw(map, two_cells)
  seam = rect(50, 20, 1, 72)
  canvas.fill(seam, map.color(low), each(0.25, 0.5, 0.75))
  expect_data_except(read(canvas), [seam], two_cells)
}

fn two_rows(_x: Int, y: Int) -> F64 {
  if y < 30 { low } else { high }
}

test "nor is a level seam that's two pixels wide" {
  var canvas = draw(:jet, two_rows)
  canvas.fill(rect(10, 50, 80, 1), ColorMap.jet.color(low), 0.7)
  canvas.fill(rect(10, 51, 80, 1), ColorMap.jet.color(low), 0.3)
  expect_data_except(read(canvas), [rect(10, 50, 80, 2)], two_rows)
}

test "nor is the edge where a plot with no frame fades into the page" {
  var canvas = draw(:blue_white_red, two_cells)
  canvas.fill(rect(9, 19, 1, 74), white)
  edge = rect(10, 20, 1, 72)
  canvas.fill(edge, white, 0.5)
  expect_data_except(read(canvas), [edge], two_cells)
}

fn three_cells(x: Int, y: Int) -> F64 {
  if x is 40 | 41 { 0.25 } else { two_cells(x, y) }
}

test "a narrow cell between a lower and a higher one is data" {
  expect_data_except(read(draw(:jet, three_cells)), [], three_cells)
}

test "the faint outer edge of the plot's frame isn't data" {
  // A line of 0.8 points is 1.11 pixels wide at 100 to the inch, which leaves this on each side.
  var chart = full_chart(:red_to_blue, 25, 106)
  edge = rect(8, 139, 1, 202)
  for side in [edge, rect(10, 140, 1, 200)] { chart.canvas.fill(side, black, 0.055) }
  expect chart.read(:upright).leaves_alone(edge)
}
