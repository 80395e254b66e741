import random
import ../heatmap { Rect }
import ../src/color { black, rgb, white }
import ./kit/answers { cells_in, has_no_data }
import ./kit/canvas { grown, rect }
import ./kit/chart { Chart }
import ./kit/color_maps { ColorMap }
import ./kit/small { shows, slope, small_bar, small_chart, small_page, small_plot }

const below_plot = rect(0, 94, 98, 26)

test "a white or black page isn't data, though the bar has its color" {
  (map, page) = each((ColorMap.blue_white_red, white), (ColorMap.hot, white), (ColorMap.hot, black))
  expect has_no_data(small_chart(map, slope, page).read(), below_plot)
}

test "white data inside the frame is still data" {
  reading = small_chart(:blue_white_red, (_, _) => 0.5).read()
  expect cells_in(reading, small_plot).all(cell => shows(cell, 0.5))
}

test "the page is found inside a window's border" {
  var chart = small_chart(:blue_white_red, slope)
  _ = chart.canvas.draw_letter(rect(0, 0, 130, 120), 2, rgb(40, 90, 40))
  expect has_no_data(chart.read(), below_plot)
}

test "data that runs to the picture's edge isn't taken for the page" {
  var chart = small_page(ColorMap.jet.color(0.25))
  chart.canvas.draw_gradient(small_bar, :jet)
  expect cells_in(chart.read(), below_plot).all(cell => shows(cell, 0.25))
}

test "letters on the page aren't data, whatever their color, and nor are their holes" {
  (color, stroke) = each((black, 1), (black, 6), (rgb(255, 0, 0), 3))
  var chart = small_chart(:hot, slope)
  _ = chart.canvas.draw_letter(rect(20, 96, 20, 22), stroke, color)
  expect has_no_data(chart.read(), below_plot)
}

test "letters on a transparent page aren't data" {
  var chart = small_chart(:hot, slope)
  chart.canvas.set_alpha(below_plot, 0)
  for area in chart.canvas.draw_letter(rect(20, 96, 20, 22), 2, black) {
    chart.canvas.set_alpha(area, 255)
  }

  expect has_no_data(chart.read(), below_plot)
}

test "cells that stand apart on the page are data, even gray ones" {
  map = each(ColorMap.jet, :grays)
  var chart = small_chart(map, slope)
  cell = rect(20, 100, 6, 6)
  chart.canvas.plot(cell, map, (_, _) => 0.3)
  expect cells_in(chart.read(), cell).all(found => shows(found, 0.3))
}

test "in a loose rectangle, the bar is data and its frame and margin aren't" {
  chart = small_chart(:blue_white_red, slope)
  reading = chart.read(drawn: rect(97, 7, 14, 107))
  for y in 0..101 {
    expect cells_in(reading, rect(100, 10 + y, 8, 1)).all(cell => shows(cell, 1.0 - F64(y) / 100.0))
  }

  expect has_no_data(reading, rect(97, 7, 14, 3)) and has_no_data(reading, rect(97, 7, 3, 107))
}

test "a cream page isn't data, though it's close to the palest yellow on the bar" {
  expect has_no_data(small_chart(:hot, slope, rgb(253, 246, 227)).read(), below_plot)
}

test "no page is data unless the bar has its color, to within noise" (seed: u32) {
  var rng = random.new(seed)
  map = each(ColorMap.jet, :hot, :blue_white_red, :grays)
  near = map.color(rng.float())
  page = rgb(nudged(edit rng, near.red), nudged(edit rng, near.green), nudged(edit rng, near.blue))
  if any step in 0..=1000 { map.color(F64(step) / 1000.0).is_near(page, 7) } { return }

  reading = small_chart(map, slope, page).read()
  expect has_no_data(reading, below_plot)
  expect cells_in(reading, small_plot).all(cell => cell is :value(_))
}

fn nudged(edit rng: random.Rng, level: u8) -> u8 {
  u8((Int(level) + rng.between(-14, 14)).clamp(0, 255))
}

// Draws a framed plot that's all white on a white page, `gap` pixels to the left of the bar's
// frame.
fn beside_bar(top: Size, height: Size, gap: Size) -> (Chart, Rect) {
  var chart = small_page()
  chart.canvas.fill(rect(9, top - 1, 90 - gap, height + 2), black)
  chart.canvas.fill(rect(10, top, 88 - gap, height), white)
  chart.canvas.fill(rect(99, 9, 10, 103), black)
  chart.canvas.draw_gradient(small_bar, :blue_white_red)
  (chart, rect(10, top, 88 - gap, height))
}

test "white data is still data when the bar is right against the plot" {
  (chart, area) = beside_bar(10, 101, 0)
  expect cells_in(chart.read(), area).all(cell => shows(cell, 0.5))
}

test "a frame keeps data from the page wherever the bar is, and however loose its rectangle" (
  seed: u32,
) {
  var rng = random.new(seed)
  (top, gap, margin) = (rng.between(4, 40), rng.between(0, 8), rng.between(0, 3))
  var (chart, area) = beside_bar(top, rng.between(66, 116 - top), gap)

  // With a window's border, the page can only be found from the bar.
  _ = chart.canvas.draw_letter(rect(0, 0, 130, 120), 2, rgb(40, 90, 40))
  left = small_bar.x - min(margin, gap + 1)
  loose = rect(left, small_bar.y - margin, 108 + margin - left, small_bar.height + 2 * margin)
  reading = chart.read(drawn: loose)
  expect cells_in(reading, area).all(cell => shows(cell, 0.5))
  expect has_no_data(reading, rect(109, 2, 19, 116))
}

// Draws rings of these grays around the bar, from the inside out.
fn with_rings(map: ColorMap, levels: [u8]) -> Chart {
  var chart = small_chart(map, slope)
  for i, level in reverse levels {
    chart.canvas.fill(grown(small_bar, i + 1), rgb(level, level, level))
  }

  chart.canvas.draw_gradient(small_bar, map)
  chart
}

test "a white page isn't data when scaling has blurred the bar's frame" {
  expect has_no_data(
    with_rings(:blue_white_red, [60, 60, 181, 245, 252]).read(),
    rect(0, 96, 90, 24),
  )
}

test "the page is found past any frame, and past its blur or ringing" (seed: u32) {
  var rng = random.new(seed)
  frame = List.filled(rng.between(1, 4), u8(rng.between(0, 100)))
  blurs: List<List<u8>> = [[], [200, 245], [158, 255, 249], [181, 245, 252]]
  blur = blurs[rng.below(blurs.size)]
  chart = with_rings(
    each(ColorMap.hot, :blue_white_red, :grays),
    frame + blur[..min(blur.size, 6 - frame.size)],
  )
  expect has_no_data(chart.read(), rect(0, 96, 90, 24))
}

// Draws a framed gray plot on the page, with tick marks this long on its bottom and left.
fn strip(area: Rect, tick_length: Size, share: fn(Int, Int) -> F64) -> Chart {
  var chart = small_page()
  for framed in [area, small_bar] { chart.canvas.fill(grown(framed, 1), black) }
  chart.canvas.plot(area, :grays, share)
  chart.canvas.draw_gradient(small_bar, :grays)
  for x in area.x..area.x + area.width by 16 {
    chart.canvas.fill(rect(x, area.y + area.height + 1, 1, tick_length), black)
  }

  chart.canvas.fill(rect(area.x - 1 - tick_length, area.y, tick_length, 1), black)
  chart
}

test "a low gray plot with tick marks isn't a letter" {
  area = rect(10, 20, 80, 40)
  expect cells_in(strip(area, 4, (_, _) => 0.4).read(), area).all(cell => shows(cell, 0.4))
}

fn rising(x: Int, _y: Int) -> F64 { 0.3 + F64(x) / 200.0 }

test "a framed gray plot of any size is data, and its tick marks aren't" (seed: u32) {
  var rng = random.new(seed)
  area = rect(10, 10, rng.between(10, 80), rng.between(10, 80))
  reading = strip(area, rng.between(0, 6), rising).read()
  for i, cell in cells_in(reading, area) { expect shows(cell, rising(i % area.width, 0)) }
  expect has_no_data(reading, rect(0, area.y + area.height, 96, 8))
}

test "a bold gray letter is still a letter if its stem is all that's broad" {
  var chart = small_chart(:grays, slope)
  chart.canvas.fill(rect(30, 97, each(5, 6, 8), 20), black)
  chart.canvas.fill(rect(26, 97, 16, 2), black)
  expect has_no_data(chart.read(), below_plot)
}
