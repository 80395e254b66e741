import ../src/color { black }
import ./figure { bar, draw, plot, read, slope }
import ./kit/canvas { Canvas, rect }
import ./kit/color_maps { ColorMap }

fn repainted(canvas: Canvas) -> Canvas {
  var after = copy canvas
  read(canvas).repaint(edit after.bytes)
  after
}

fn luma(pixel: [u8]) -> Int {
  2126 * Int(pixel[0]) + 7152 * Int(pixel[1]) + 722 * Int(pixel[2])
}

test "the bar runs from navy to pale yellow, and gets lighter at each pixel" {
  after = repainted(draw(:jet, slope))
  expect after.pixel(bar.x, 110) == [8, 24, 88, 255]
  expect after.pixel(bar.x, 10) == [255, 240, 140, 255]
  for y in 10..110 {
    expect luma(after.pixel(bar.x, y)) > luma(after.pixel(bar.x, y + 1))
  }
}

test "the repainted bar is still the legend of the repainted plot" {
  map = each(ColorMap.jet, :hot, :blue_white_red, :grays, :six_bands)
  before = draw(map, (x, _) => 1.0 - F64(x) / 100.0)
  for canvas in [before, repainted(before)] {
    for x in 0..plot.width {
      expect canvas.pixel(plot.x + x, 50) == canvas.pixel(bar.x, bar.y + x)
    }
  }
}

test "only data is repainted" {
  var before = draw(:jet, slope)
  before.fill(rect(10, 40, 80, 1), black)
  before.set_alpha(rect(10, 60, 80, 1), 128)
  after = repainted(before)
  for y in 0..before.height {
    for x in 0..before.width {
      is_data = bar.has(x, y) or (plot.has(x, y) and y != 40 and y != 60)
      expect (after.pixel(x, y) != before.pixel(x, y)) == is_data
    }
  }
}

test "each wide band is one shade, and a higher band is lighter" {
  after = repainted(draw(:six_bands, (x, _) => F64(x) / 79.0))
  shades = List.filled_by(plot.width, x => luma(after.pixel(plot.x + x, 50)))
  expect shades.is_sorted() and Set.of(shades).size == 6
}

test "a color from both ends of the bar becomes a checker" {
  after = repainted(draw(:hue_circle, (_, _) => 0.0))
  expect after.pixel(20, 40) == [0, 0, 0, 255] and after.pixel(22, 42) == [0, 0, 0, 255]
  expect after.pixel(22, 40) == [255, 255, 255, 255] and after.pixel(20, 42) == [255, 255, 255, 255]
}

test "a picture of another size is refused and left alone" {
  canvas = draw(:jet, slope)
  var short = copy canvas.bytes[4..]
  expect read(canvas).repaint(edit short) fails :wrong_pixel_count
  expect short == canvas.bytes[4..]
}
