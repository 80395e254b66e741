import ../tests/kit/lone_bar { bar_area, colors_of, framed_bar, slices_of }
import ../tests/kit/canvas { Canvas, rect }
import ../tests/kit/color_maps { ColorMap, each_kind }
import ./color { black, rgb, white }

test "each slice has the bar's color, despite short tick marks" {
  map = each(each_kind)
  var canvas = framed_bar(map)
  canvas.fill(rect(9, 20, 3, 1), black)
  for y, slice in slices_of(canvas, bar_area) { expect slice == map.color(1.0 - F64(y) / 59.0) }
}

test "a slice has the bar's color or the ink's, however far across a mark goes" (
  color: Color,
  level: u8,
) {
  ink = rgb(level, level, level)
  var canvas = Canvas(16, 68, white)
  canvas.fill(rect(3, 3, 10, 62), black)
  canvas.fill(bar_area, color)
  for length in 1..=8 { canvas.fill(rect(4, 4 + length, length, 1), ink) }

  for area in [bar_area, rect(3, 4, 10, 60), rect(1, 4, 14, 60)] {
    for slice in colors_of(canvas, area) {
      // The ink may be close enough to the frame or the page for those to mix.
      expect slice is some(found)
        and (found == color or [ink, black, white].any(gray => found.is_near(gray, 12)))
    }
  }
}

test "a slice has the color of most of its pixels, however they were rounded" (
  color: Color,
  side: Color,
  is_rounded: [Bool; 6],
) {
  var canvas = Canvas(16, 68, side)
  rounded = Color { ..color, blue: color.blue ^ 1 }
  for i, flag in is_rounded {
    canvas.fill(rect(5 + i, 4, 1, 60), if flag { rounded } else { color })
  }

  expect colors_of(canvas, bar_area)[0] is some(found) and found.is_near(color, 12)
}

test "a tinted page in a loose rectangle isn't taken for a narrow gray bar" {
  var canvas = Canvas(16, 68, rgb(250, 240, 200))
  canvas.fill(rect(4, 3, 8, 62), black)
  canvas.draw_gradient(rect(5, 4, 6, 60), :grays)
  for y, slice in colors_of(canvas, rect(2, 4, 12, 60)) {
    expect slice == ColorMap.grays.color(1.0 - F64(y) / 59.0)
  }
}

test "a level bar is sliced from left to right" {
  var canvas = Canvas(40, 3, white)
  canvas.plot(rect(0, 0, 40, 3), :jet, (x, _) => F64(x) / 39.0)
  slices = slices_of(canvas, rect(0, 0, 40, 3))
  expect slices.size == 40
  for x, slice in slices { expect slice == ColorMap.jet.color(F64(x) / 39.0) }
}

test "a transparent slice has no color" {
  var canvas = framed_bar(:jet)
  canvas.set_alpha(rect(4, 4, 8, 1), 0)
  expect slices_of(canvas, bar_area)[0] is none
}
