import ../heatmap { Options }
import ../src/color { black, rgb, white }
import ./kit/answers { has_no_data }
import ./kit/canvas { rect }
import ./kit/chance { scatter }
import ./kit/color_maps { ColorMap }
import ./kit/small { expect_data_except, slope, small_chart, small_plot }

// Keeps to the middle of the bar's lower half, where none of the maps is near black or white.
fn gentle(x: Int, y: Int) -> F64 { 0.2 + 0.15 * slope(x, y) }

test "black or white text over the plot isn't data, and what's around it is" {
  map = each(ColorMap.jet, :hot, :blue_white_red, :grays)
  var chart = small_chart(map, gentle)
  marks = chart.canvas.draw_letter(rect(20, 30, 6, 9), 1, black)
    + chart.canvas.draw_letter(rect(28, 30, 6, 9), 1, white)
    + chart.canvas.draw_letter(rect(50, 50, 14, 20), 4, white)

  expect_data_except(chart.read(), marks, gentle)
}

test "faint grid lines aren't data, even where they cross" {
  (map, ink) =
    each((ColorMap.blue_white_red, white), (ColorMap.hot, black), (ColorMap.grays, white))
  var chart = small_chart(map, gentle)
  lines = [rect(10, 50, 80, 1), rect(40, 20, 2, 72)]
  for line in lines { chart.canvas.fill(line, ink, 0.3) }
  expect_data_except(chart.read(), lines, gentle)
}

test "text in one of the bar's hues is known by its soft edge" {
  red = rgb(255, 0, 0)
  var chart = small_chart(:jet, gentle)
  soft_edge = rect(39, 40, 4, 12)
  chart.canvas.fill(soft_edge, red, 0.5)
  chart.canvas.fill(rect(40, 40, 2, 12), red)
  expect_data_except(chart.read(), [soft_edge], gentle)
}

test "the caller can say that strokes are wider" {
  var chart = small_chart(:hot, gentle)
  marks = chart.canvas.draw_letter(rect(35, 40, 24, 30), 7, black)
  expect_data_except(chart.read(Options { widest_stroke: 7 }), marks, gentle)
}

test "the frame and its tick marks aren't data" {
  var chart = small_chart(:hot, gentle)
  tick = rect(40, 92, 1, 5)
  chart.canvas.fill(tick, black)
  for area in [tick, rect(9, 19, 82, 1), rect(9, 19, 1, 74)] {
    expect has_no_data(chart.read(), area)
  }
}

fn with_outlier(x: Int, y: Int) -> F64 {
  if (x, y) == (30, 30) { 0.9 } else { gentle(x, y) }
}

test "one outlying pixel is data" {
  expect_data_except(
    small_chart(each(ColorMap.jet, :hot, :blue_white_red), with_outlier).read(),
    [],
    with_outlier,
  )
}

// The last row takes in what's left over, since a thin gray sliver among broad cells is pixel for
// pixel the same as a dash.
fn cells(x: Int, y: Int, side: Int) -> F64 {
  scatter(x / side, min(y / side, small_plot.height / side - 1))
}

test "data that's all noise is still data, in cells of any size" {
  (map, side) = (each(ColorMap.jet, :hot, :blue_white_red, :grays), each(1, 2, 3, 5))
  reading = small_chart(map, (x, y) => cells(x, y, side)).read()
  expect_data_except(reading, [], (x, y) => cells(x, y, side))
}

fn steep(x: Int, _y: Int) -> F64 { (F64(x - 35) / 10.0).clamp(0.0, 1.0) }

test "a steep slope through white isn't a white line" {
  expect_data_except(small_chart(:blue_white_red, steep).read(), [], steep)
}

fn star(x: Int, y: Int) -> F64 {
  min(0.1 + (-F64((x - 30).pow(2) + (y - 30).pow(2)) / 6.0).exp(), 1.0)
}

test "a sharp peak that ends in white or in a dark red isn't ink" {
  expect_data_except(small_chart(each(ColorMap.hot, :jet), star).read(), [], star)
}

fn grainy(x: Int, y: Int) -> F64 { gentle(x, y) + 0.04 * scatter(x, y) }

test "text over grainy data isn't data, and the grain is" {
  (map, ink) = each((ColorMap.hot, black), (ColorMap.hot, white), (ColorMap.grays, white))
  var chart = small_chart(map, grainy)
  marks = chart.canvas.draw_letter(rect(30, 40, 10, 14), 2, ink)
  expect_data_except(chart.read(), marks, grainy)
}
