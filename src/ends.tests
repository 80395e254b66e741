import random
import ../tests/kit/canvas { Canvas, rect }
import ../tests/kit/color_maps { ColorMap, each_kind }
import ./color { black, rgb, white }

test "a clean bar with square ends is never trimmed, whatever its colors and its marks" (
  seed: u32,
  page: Color,
  frame: Color?,
  level: u8,
) {
  map = each(each_kind)
  var rng = random.new(seed)
  bar = rect(20, 20, rng.between(6, 20), rng.between(40, 160))
  var canvas = Canvas(60, 200, if rng.chance(0.5) { white } else { page })
  if frame is some(ink) {
    canvas.fill(rect(19, 19, bar.width + 2, bar.height + 2), ink)
  }

  steps = F64(rng.between(3, 160))
  canvas.plot(bar, map, (_, y) => ((steps * F64(y) / F64(bar.height)).floor() + 0.5) / steps)

  // The marks come in from both sides, and have the page's color as often as not.
  mark = if rng.chance(0.5) { canvas.picture().color(0) } else { rgb(level, level, level) }
  (length, thickness) = (rng.between(1, bar.width / 2), rng.between(1, 2))
  for y in bar.y + rng.below(4)..bar.y + bar.height - 1 by 19 {
    for x in [bar.x, bar.x + bar.width - length] {
      canvas.fill(rect(x, y, length, thickness), mark)
    }
  }

  (above, below, beside) = (rng.between(0, 20), rng.between(0, 20), rng.between(0, 3))
  drawn = rect(20 - beside, 20 - above, bar.width + 2 * beside, bar.height + above + below)
  expect straight_part(canvas.picture(), drawn, [], 4) == drawn
}

test "nor is one whose frame is nearly the page's color" {
  var canvas = Canvas(60, 100, rgb(0, 0, 1))
  canvas.fill(rect(19, 19, 18, 62), black)
  canvas.plot(rect(20, 20, 16, 60), :hot, (_, y) => F64(y / 20) / 2.0)
  for x in [20, 32] { canvas.fill(rect(x, 35, 4, 2), rgb(1, 1, 1)) }
  expect straight_part(canvas.picture(), rect(17, 2, 22, 90), [], 4) == rect(17, 2, 22, 90)
}

test "a rounded corner isn't a point" {
  var canvas = Canvas(40, 80, white)
  canvas.draw_gradient(rect(10, 10, 20, 60), :jet)
  for y, inset in [4, 2, 1, 1] {
    for x in [10, 30 - inset] { canvas.fill(rect(x, 10 + y, inset, 1), white) }
  }

  expect straight_part(canvas.picture(), rect(10, 8, 20, 62), [], 4) == rect(10, 8, 20, 62)
}

test "a round cap is" {
  var canvas = Canvas(40, 80, white)
  canvas.draw_gradient(rect(10, 20, 20, 50), :jet)
  for y, inset in [7, 5, 3, 2, 2, 1, 1, 0, 0, 0] {
    canvas.fill(rect(10 + inset, 10 + y, 20 - 2 * inset, 1), ColorMap.jet.color(1.0))
  }

  expect 17 <= straight_part(canvas.picture(), rect(10, 8, 20, 62), [], 4).y <= 20
}

// Draws a point of 10 rows over a bar whose top two rows have a color of their own.
fn pointed(step: Color, point: Color) -> Canvas {
  var canvas = Canvas(40, 80, white)
  canvas.fill(rect(14, 20, 12, 51), black)
  canvas.fill(rect(15, 20, 10, 25), rgb(255, 128, 0))
  canvas.fill(rect(15, 45, 10, 25), rgb(0, 128, 255))
  canvas.fill(rect(15, 20, 10, 2), step)
  for distance in 1..=10 {
    inset = distance / 2
    canvas.fill(rect(14 + inset, 20 - distance, 12 - 2 * inset, 1), black)
    canvas.fill(rect(15 + inset, 20 - distance, 10 - 2 * inset, 1), point)
  }

  canvas
}

test "a point is cut at its base, and only takes a last step that's thin, odd and in its color" {
  (orange, red, violet) = (rgb(255, 128, 0), rgb(255, 0, 0), rgb(128, 0, 255))
  (step, point, top) =
    each((orange, orange, 20), (orange, red, 20), (red, violet, 20), (red, red, 22))
  trimmed = straight_part(pointed(step, point).picture(), rect(14, 5, 12, 65), [], 4)
  expect trimmed == rect(14, top, 12, 70 - top)
}
