// Charts that are repainted in the caller's own colors.

import ../heatmap { Palette, Reading, Tick }
import ../src/color { Color, black, rgb, white }
import ./kit/canvas { Canvas, grown, rect }
import ./kit/chart { Chart, full_bar, full_plot }
import ./kit/matrix { columns_chart, inked_table }

const brown: List<Color> = [rgb(40, 10, 0), rgb(250, 220, 200)]
const ember: List<Color> = [rgb(20, 10, 60), rgb(200, 60, 70), rgb(255, 230, 180)]

// Their values are about 2.5, 37.5, 72.5 and 97.5.
const four_pixels: List<(Int, Int)> = [(55, 45), (115, 45), (175, 45), (295, 90)]

fn is_about(pixel: [u8], color: Color) -> Bool {
  levels = [color.red, color.green, color.blue, 255]
  every channel in 0..4 { (Int(pixel[channel]) - levels[channel]).abs() <= 1 }
}

fn expect_four_pixels(canvas: Canvas, colors: [Color; 4]) {
  for at, (x, y) in four_pixels { expect is_about(canvas.pixel(x, y), colors[at]) }
}

fn expect_bar_row(canvas: Canvas, y: Int, color: Color) {
  for x in full_bar.x..full_bar.x + full_bar.width {
    expect canvas.pixel(x, y) == [color.red, color.green, color.blue, 255]
  }
}

test "two colors run from the bar's bottom to its top, and only data is repainted" {
  before = inked_table()
  after = before.repainted(before.read(), brown)
  expect_four_pixels(after, [
    rgb(45, 15, 5),
    rgb(119, 89, 75),
    rgb(193, 163, 145),
    rgb(245, 215, 195),
  ])
  expect_bar_row(after, 399, brown[0])
  expect_bar_row(after, 40, brown[1])

  // The page, the frames, the ink and the missing cell are all that's black or white.
  for y in 0..before.canvas.height {
    for x in 0..before.canvas.width {
      pixel = before.canvas.pixel(x, y)
      if pixel == [0, 0, 0, 255] or pixel == [255, 255, 255, 255] {
        expect after.pixel(x, y) == pixel
      }
    }
  }
}

test "a third color is halfway along the bar" {
  before = inked_table()
  after = before.repainted(before.read(), ember)
  expect_four_pixels(after, [
    rgb(28, 12, 60),
    rgb(155, 47, 67),
    rgb(225, 137, 120),
    rgb(252, 222, 175),
  ])
  expect is_about(after.pixel(570, 220), rgb(199, 60, 70))
}

fn grid_of(reading: Reading) -> List<u64> {
  var grid = List.filled(640 * 448, 0.0)
  reading.fill_values(edit grid)
  grid.map(value => value.bits())
}

test "repainting again leaves no trace of the first colors, and changes no answer" {
  before = inked_table()
  reading = before.read()
  (grid, table_before) = (grid_of(reading), reading.table(full_plot, 8, 8))
  twice = Chart { ..before, canvas: before.repainted(reading, brown) }.repainted(reading, ember)
  expect twice == before.repainted(before.read(), ember)
  expect grid_of(reading) == grid
  table_after = reading.table(full_plot, 8, 8)
  for at in 0..64 {
    expect table_after.cell(at % 8, at / 8) == table_before.cell(at % 8, at / 8)
  }
}

test "navy and pale yellow give the same picture as no colors" {
  before = inked_table()
  reading = before.read()
  own = before.repainted(reading, [rgb(8, 24, 88), rgb(255, 240, 140)])
  expect own == before.repainted(reading)
}

test "the first color is for the lowest value, even at the top of the bar" {
  var before = inked_table()
  before.ticks = [Tick { position: 39.5, value: 0.0 }, Tick { position: 399.5, value: 100.0 }]
  after = before.repainted(before.read(), ember)
  expect_four_pixels(after, [
    rgb(252, 222, 175),
    rgb(214, 103, 98),
    rgb(119, 37, 65),
    rgb(28, 12, 60),
  ])
  expect_bar_row(after, 40, ember[0])
}

test "the colors are spaced along the bar on a logarithmic scale too" {
  before = inked_table()
  logarithmic = before.read_logarithmic()
  expect before.repainted(logarithmic, ember) == before.repainted(before.read(), ember)
}

test "a wide band gets the shade of its middle, in the chart and on the bar" {
  before = inked_table(bands: 10)
  after = before.repainted(before.read(), ember)
  expect_four_pixels(after, [
    rgb(38, 15, 61),
    rgb(146, 45, 67),
    rgb(228, 145, 125),
    rgb(250, 213, 169),
  ])
  for at, (x, y) in four_pixels {
    expect after.pixel(570, [380, 270, 130, 40][at]) == after.pixel(x, y)
  }
}

test "a color from both ends of the bar keeps the checker" {
  before = columns_chart(:hue_circle, [0.0, 0.03, 0.97, 0.5])
  reading = before.read()
  (after, plain) = (before.repainted(reading, ember), before.repainted(reading))
  expect after.pixel(52, 40) == [0, 0, 0, 255] and after.pixel(50, 40) == [255, 255, 255, 255]
  others = [rgb(30, 13, 61), rgb(252, 220, 174), rgb(200, 60, 70)]
  for y in 40..400 {
    for x in 50..170 { expect after.pixel(x, y) == plain.pixel(x, y) }
    for x in 170..530 { expect is_about(after.pixel(x, y), others[(x - 170) / 120]) }
  }
}

fn curve(count: Size) -> List<Color> {
  List.filled_by(count, k => rgb(u8(min(10 + k * k, 255)), u8(20 + 10 * k), u8(30 + 5 * k)))
}

test "sixteen colors are evenly spaced" {
  before = inked_table()
  expect_four_pixels(before.repainted(before.read(), curve(16)), [
    rgb(10, 23, 32),
    rgb(42, 76, 58),
    rgb(129, 129, 84),
    rgb(225, 167, 103),
  ])
}

test "a list that can't be used is refused before there's a picture to change" {
  expect Palette([]) fails :too_few_colors
  expect Palette(brown[..1]) fails :too_few_colors
  expect Palette(curve(17)) fails :too_many_colors
  expect Palette(brown.reversed()) fails :darker_color(1)
}

test "a picture of the wrong size is refused and left alone" {
  before = inked_table()
  var short = copy before.canvas.bytes[4..]
  expect before.read().repaint_with(edit short, Palette(brown)) fails :wrong_pixel_count
  expect short == before.canvas.bytes[4..]
}

test "the colors run between the bar's own ends, whatever else the rectangle takes in" {
  before = inked_table(each(none, some(10)))
  after =
    before.repainted(before.read(drawn: each(grown(full_bar, 1), rect(558, 15, 24, 392))), ember)
  expect after == before.repainted(before.read(), ember)
}

test "black and white may be in the list" {
  before = columns_chart(:rainbow, [0.5])
  after = before.repainted(before.read(), [black, white])
  expect_bar_row(after, 399, black)
  expect_bar_row(after, 40, white)
}
