import ../tests/kit/canvas { Canvas, rect }
import ./color { black, rgb, white }
import ./picture { Rect }

const bar = Rect { x: 20, y: 10, width: 12, height: 60 }

fn rainbow(is_framed: Bool) -> Canvas {
  var canvas = Canvas(52, 80, white)
  if is_framed { canvas.fill(rect(19, 9, 14, 62), black) }
  canvas.draw_gradient(bar, :jet)
  canvas
}

fn sides_of(canvas: Canvas, area: Rect) -> List<Side> {
  find_sides(BarView { picture: canvas.picture(), rect: area }, 4)
}

test "both sides are found, whether the rectangle is wider than the bar or narrower" {
  (is_framed, extra) = (each(true, false), each(-3..=3))
  (canvas, area) = (rainbow(is_framed), rect(20 - extra, 0, 12 + 2 * extra, 80))
  outermost = sides_of(canvas, area).map(side => area.x + side.lanes[0])
  expect outermost == if is_framed { [19, 32] } else { [20, 31] }
}

test "a slice is full, narrow or blank, even outside the rectangle or on a transparent page" {
  var canvas = rainbow(false)
  canvas.fill(rect(23, 9, 6, 1), rgb(250, 250, 240))
  if each(true, false) {
    canvas.set_alpha(rect(0, 0, 52, 80), 0)
    for area in [bar, rect(23, 9, 6, 1)] { canvas.set_alpha(area, 255) }
  }

  found = sides_of(canvas, bar)
  expect found.size == 2
  for side in found {
    expect side.width(0) == :full and side.width(-1) == :narrow(3) and side.width(-2) == :blank
  }
}

test "a side that's hard against the plot isn't found" {
  var canvas = rainbow(true)
  canvas.plot(rect(0, 0, 19, 80), :hot, (_, y) => F64(y) / 79.0)
  expect sides_of(canvas, bar).map(side => side.lanes[0]) == [12]
}

test "a bar is noisy if rounding has roughened it, and not if it only passes its frame's gray" {
  var canvas = Canvas(52, 80, white)
  canvas.fill(rect(19, 9, 14, 62), rgb(128, 128, 128))
  canvas.draw_gradient(bar, :grays)
  expect sides_of(canvas, bar).map(side => side.is_rough) == [false, false]

  canvas.fill(rect(22, 36, 1, 8), black, 0.01)
  expect sides_of(canvas, bar).map(side => side.is_rough) == [true, true]
}
