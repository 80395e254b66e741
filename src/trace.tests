import ../tests/kit/canvas { Canvas, rect }
import ../tests/kit/color_maps { ColorMap, each_kind }
import ./color { black, rgb, white }
import ./picture { Rect }

const bar = Rect { x: 4, y: 4, width: 8, height: 60 }

fn framed_bar(map: ColorMap) -> Canvas {
  var canvas = Canvas(16, 68, white)
  canvas.fill(rect(3, 3, 10, 62), black)
  canvas.draw_gradient(bar, map)
  canvas
}

fn colors_of(canvas: Canvas, area: Rect) -> List<Color?> {
  slice_colors(BarView { picture: canvas.picture(), rect: area })
}

fn slices_of(canvas: Canvas, area: Rect) -> List<Color?> {
  without_lines(colors_of(canvas, area), Options {})
}

test "each slice has the bar's color, despite short tick marks" {
  map = each(each_kind)
  var canvas = framed_bar(map)
  canvas.fill(rect(9, 20, 3, 1), black)
  for y, slice in slices_of(canvas, bar) { expect slice == map.color(1.0 - F64(y) / 59.0) }
}

test "a slice has the bar's color or the ink's, however far across a mark goes" (
  color: Color,
  level: u8,
) {
  ink = rgb(level, level, level)
  var canvas = Canvas(16, 68, white)
  canvas.fill(rect(3, 3, 10, 62), black)
  canvas.fill(bar, color)
  for length in 1..=8 { canvas.fill(rect(4, 4 + length, length, 1), ink) }

  for area in [bar, rect(3, 4, 10, 60), rect(1, 4, 14, 60)] {
    for slice in colors_of(canvas, area) {
      // The ink may be close enough to the frame or the page for those to mix.
      expect slice is some(found)
        and (found == color or [ink, black, white].any(gray => found.is_near(gray, 12)))
    }
  }
}

test "a slice has the color of most of its pixels, however they were rounded" (
  color: Color,
  side: Color,
  is_rounded: [Bool; 6],
) {
  var canvas = Canvas(16, 68, side)
  rounded = Color { ..color, blue: color.blue ^ 1 }
  for i, flag in is_rounded {
    canvas.fill(rect(5 + i, 4, 1, 60), if flag { rounded } else { color })
  }

  expect colors_of(canvas, bar)[0] is some(found) and found.is_near(color, 12)
}

test "a tinted page in a loose rectangle isn't taken for a narrow gray bar" {
  var canvas = Canvas(16, 68, rgb(250, 240, 200))
  canvas.fill(rect(4, 3, 8, 62), black)
  canvas.draw_gradient(rect(5, 4, 6, 60), :grays)
  for y, slice in colors_of(canvas, rect(2, 4, 12, 60)) {
    expect slice == ColorMap.grays.color(1.0 - F64(y) / 59.0)
  }
}

test "a level bar is sliced from left to right" {
  var canvas = Canvas(40, 3, white)
  canvas.plot(rect(0, 0, 40, 3), :jet, (x, _) => F64(x) / 39.0)
  slices = slices_of(canvas, rect(0, 0, 40, 3))
  expect slices.size == 40
  for x, slice in slices { expect slice == ColorMap.jet.color(F64(x) / 39.0) }
}

test "the frame and margin that a loose rectangle takes in are left out" {
  canvas = framed_bar(each(ColorMap.jet, :blue_white_red, :six_bands))
  margin: List<Color?> = [none, none, none]
  expect slices_of(canvas, rect(2, 1, 12, 66)) == margin + slices_of(canvas, bar) + margin
}

test "a line right across the bar is left out, and a thin stripe of another hue is kept" {
  var canvas = framed_bar(:jet)
  canvas.fill(rect(4, 24, 8, 2), black, each(1.0, 0.5))
  canvas.fill(rect(4, 44, 8, 1), rgb(255, 0, 255))
  slices = slices_of(canvas, bar)
  expect slices[20] is none and slices[21] is none
  expect slices.count(slice => slice is none) == 2
  expect slices[40] == rgb(255, 0, 255)
}

test "a transparent slice has no color" {
  var canvas = framed_bar(:jet)
  canvas.set_alpha(rect(4, 4, 8, 1), 0)
  expect slices_of(canvas, bar)[0] is none
}

test "the path fills in a gradient" {
  points = path(slices_of(framed_bar(:jet), bar), Options {})
  expect points[0].span == Span.of_pixels(0, 0) and points.last()?.span == Span.of_pixels(59, 59)
  for i in 1..points.size {
    expect points[i].span.low > points[i - 1].span.high
    expect points[i].color.is_near(points[i - 1].color, 4)
  }
}

test "the path doesn't fill in the jump between two bands" {
  points = path(slices_of(framed_bar(:six_bands), bar), Options {})
  expect Set.of(points.map(point => point.color)).size == 6
}

test "a bar of one color, or of none, is refused" {
  expect path([white, rgb(250, 250, 250), white], Options {}) fails :flat_bar
  expect path([none, none], Options {}) fails :flat_bar
}

test "a thin band that's between its neighbors in color isn't a line" {
  var canvas = Canvas(4, 22, black)
  canvas.fill(rect(0, 10, 4, 2), rgb(100, 100, 100))
  canvas.fill(rect(0, 12, 4, 10), white)
  expect slices_of(canvas, rect(0, 0, 4, 22))[10] == rgb(100, 100, 100)
}

test "a ripple in a band isn't a line" {
  var canvas = framed_bar(:six_bands)
  canvas.fill(rect(4, 18, 8, 1), black, 0.05)
  expect slices_of(canvas, bar).all(slice => slice is not none)
}
