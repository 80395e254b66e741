import ../src/color { black }
import ./kit/canvas { rect }
import ./kit/color_maps { ColorMap }
import ./kit/small { slope, small_bar, small_chart, small_plot }

fn luma(pixel: [u8]) -> Int {
  2126 * Int(pixel[0]) + 7152 * Int(pixel[1]) + 722 * Int(pixel[2])
}

test "the bar runs from navy to pale yellow, and gets lighter at each pixel" {
  chart = small_chart(:jet, slope)
  after = chart.repainted(chart.read())
  expect after.pixel(small_bar.x, 110) == [8, 24, 88, 255]
  expect after.pixel(small_bar.x, 10) == [255, 240, 140, 255]
  for y in 10..110 {
    expect luma(after.pixel(small_bar.x, y)) > luma(after.pixel(small_bar.x, y + 1))
  }
}

test "the repainted bar is still the legend of the repainted plot" {
  map = each(ColorMap.jet, :hot, :blue_white_red, :grays, :six_bands)
  before = small_chart(map, (x, _) => 1.0 - F64(x) / 100.0)
  for canvas in [before.canvas, before.repainted(before.read())] {
    for x in 0..small_plot.width {
      expect canvas.pixel(small_plot.x + x, 50) == canvas.pixel(small_bar.x, small_bar.y + x)
    }
  }
}

test "only data is repainted" {
  var before = small_chart(:jet, slope)
  before.canvas.fill(rect(10, 40, 80, 1), black)
  before.canvas.set_alpha(rect(10, 60, 80, 1), 128)
  after = before.repainted(before.read())
  for y in 0..before.canvas.height {
    for x in 0..before.canvas.width {
      is_data = small_bar.has(x, y) or (small_plot.has(x, y) and y != 40 and y != 60)
      expect (after.pixel(x, y) != before.canvas.pixel(x, y)) == is_data
    }
  }
}

test "each wide band is one shade, and a higher band is lighter" {
  chart = small_chart(:six_bands, (x, _) => F64(x) / 79.0)
  after = chart.repainted(chart.read())
  shades = List.filled_by(small_plot.width, x => luma(after.pixel(small_plot.x + x, 50)))
  expect shades.is_sorted() and Set.of(shades).size == 6
}

test "a color from both ends of the bar becomes a checker" {
  chart = small_chart(:hue_circle, (_, _) => 0.0)
  after = chart.repainted(chart.read())
  expect after.pixel(20, 40) == [0, 0, 0, 255] and after.pixel(22, 42) == [0, 0, 0, 255]
  expect after.pixel(22, 40) == [255, 255, 255, 255] and after.pixel(20, 42) == [255, 255, 255, 255]
}

test "a picture of another size is refused and left alone" {
  chart = small_chart(:jet, slope)
  var short = copy chart.canvas.bytes[4..]
  expect chart.read().repaint(edit short) fails :wrong_pixel_count
  expect short == chart.canvas.bytes[4..]
}
