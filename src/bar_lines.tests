import ../tests/kit/lone_bar { bar_area, framed_bar, slices_of }
import ../tests/kit/canvas { Canvas, rect }
import ../tests/kit/color_maps { ColorMap }
import ./color { black, rgb, white }

test "the frame and margin that a loose rectangle takes in are left out" {
  canvas = framed_bar(each(ColorMap.jet, :blue_white_red, :six_bands))
  margin: List<Color?> = [none, none, none]
  expect slices_of(canvas, rect(2, 1, 12, 66)) == margin + slices_of(canvas, bar_area) + margin
}

test "a line right across the bar is left out, and a thin stripe of another hue is kept" {
  var canvas = framed_bar(:jet)
  canvas.fill(rect(4, 24, 8, 2), black, each(1.0, 0.5))
  canvas.fill(rect(4, 44, 8, 1), rgb(255, 0, 255))
  slices = slices_of(canvas, bar_area)
  expect slices[20] is none and slices[21] is none
  expect slices.count(slice => slice is none) == 2
  expect slices[40] == rgb(255, 0, 255)
}

test "a thin band that's between its neighbors in color isn't a line" {
  var canvas = Canvas(4, 22, black)
  canvas.fill(rect(0, 10, 4, 2), rgb(100, 100, 100))
  canvas.fill(rect(0, 12, 4, 10), white)
  expect slices_of(canvas, rect(0, 0, 4, 22))[10] == rgb(100, 100, 100)
}

test "a ripple in a band isn't a line" {
  var canvas = framed_bar(:six_bands)
  canvas.fill(rect(4, 18, 8, 1), black, 0.05)
  expect slices_of(canvas, bar_area).all(slice => slice is not none)
}
