// Tries the rules in NOTES.md from the outside, on pictures that nobody chose.

import random
import ../heatmap { Options, Palette, Reading, Rect, Tick }
import ../src/color { Color, black, rgb, white }
import ./kit/answers { cells_in }
import ./kit/canvas { Canvas, rect }
import ./kit/chance { scatter }
import ./kit/color_maps { ColorMap, each_kind }
import ./kit/small { plot_cell, shows, small_chart }

type Knot = Int where 0 <= it <= 5

test "a color that a winding bar comes back to is ambiguous" (
  colors: [Color; 6],
  a: Knot,
  b: Knot,
) {
  if a == b { return }
  var knots = colors
  knots[b] = knots[a]
  expect_ambiguous(knots, knots[a])
}

test "so is one beside a long flat stretch, which might pass for noise in a band" {
  (speck, faint) = (rgb(0, 0, 9), rgb(0, 5, 0))
  expect_ambiguous([speck, black, black, black, rgb(0, 81, 211), speck], speck)
  expect_ambiguous([black, rgb(0, 24, 1), faint, faint, rgb(0, 6, 0), rgb(0, 10, 0)], faint)
}

// Draws a bar that fades from each knot to the next, beside a plot that's all one color.
fn expect_ambiguous(knots: [Color; 6], color: Color) {
  var canvas = Canvas(30, 101, color)
  for y in 0..101 {
    knot = min(y / 20, 4)
    canvas.fill(rect(26, y, 4, 1), knots[knot])
    canvas.fill(rect(26, y, 4, 1), knots[knot + 1], F64(y - 20 * knot) / 20.0)
  }

  ticks = [Tick { position: 0.0, value: 0.0 }, Tick { position: 100.0, value: 1.0 }]
  reading = Reading(canvas.bytes, 30, 101, rect(26, 0, 4, 101), ticks, Options {}) catch :flat_bar {
    expect knots.all(knot => knot.is_near(knots[0], 24))
    return
  }

  // The plot has no frame, so in gray it's taken for the page.
  expect cells_in(reading, rect(0, 0, 26, 101)).all(cell => {
    cell is :ambiguous(_) or (cell is :not_data and color.is_gray())
  })
}

test "on any picture, only data changes and a higher value is never darker" (
  seed: u32,
  options: Options,
) {
  var rng = random.new(seed)
  (width, height) = (rng.between(1, 24), rng.between(2, 24))
  var canvas = Canvas(width, height, white)
  map = each_kind[rng.below(each_kind.size)]
  canvas.plot(any_rect(edit rng, canvas), map, scatter)
  for _ in 0..rng.below(6) {
    color = if rng.chance(0.5) { map.color(rng.float()) } else { rgb(u8(rng.below(256)), 40, 40) }
    canvas.fill(any_rect(edit rng, canvas), color, rng.float() + 0.3)
  }

  if rng.chance(0.2) {
    canvas.set_alpha(any_rect(edit rng, canvas), u8(rng.below(256)))
  }

  bar = any_rect(edit rng, canvas)
  if bar.height > 1 and rng.chance(0.8) { canvas.draw_gradient(bar, map) }
  start = F64(if bar.height >= bar.width { bar.y } else { bar.x })
  ticks = [
    Tick { position: start, value: 1.0 },
    Tick { position: start + 3.0, value: 2.0 * rng.float() + 0.01 },
  ]
  reading = Reading(canvas.bytes, width, height, bar, ticks, options) catch :flat_bar { return }

  var after = copy canvas
  reading.repaint(edit after.bytes)
  expect_fair_repainting(reading, canvas, after)
  reading.repaint_with(edit after.bytes, any_palette(edit rng))
  expect_fair_repainting(reading, canvas, after)
}

fn any_palette(edit rng: random.Rng) -> Palette {
  count = rng.between(2, 16)
  levels = List.filled_by(3, _ => List.filled_by(count, _ => u8(rng.below(256))).sorted())
  Palette(List.filled_by(count, at => rgb(levels[0][at], levels[1][at], levels[2][at])))
}

fn expect_fair_repainting(reading: Reading, canvas: Canvas, after: Canvas) {
  var painted = List<(F64, List<u8>)>()
  for index, cell in cells_in(reading, rect(0, 0, canvas.width, canvas.height)) {
    (x, y) = (index % canvas.width, index / canvas.width)
    if cell is :not_data { expect after.pixel(x, y) == canvas.pixel(x, y) }
    if cell is :value(value) { painted.push((value, copy after.pixel(x, y))) }
  }

  painted.sort_by(((value, _)) => value)
  for i in 1..painted.size {
    for channel in 0..4 { expect painted[i].1[channel] >= painted[i - 1].1[channel] }
  }
}

fn any_rect(edit rng: random.Rng, canvas: Canvas) -> Rect {
  (width, height) = (rng.between(1, canvas.width), rng.between(1, canvas.height))
  rect(rng.between(0, canvas.width - width), rng.between(0, canvas.height - height), width, height)
}

test "a hue is ambiguous even if one of its places is a stripe that could pass for a line" {
  // This is a darker form of the red around it.
  stripe = ColorMap.hot.color(0.2)
  var chart = small_chart(:hot, (x, _) => if x < 40 { 0.2 } else { 0.25 })
  chart.canvas.fill(rect(100, 75, 8, each(1, 4)), stripe)
  reading = chart.read()
  expect plot_cell(reading, 9, 9) is :ambiguous(range) and range.low < 20.1 and range.high > 34.9
  expect shows(plot_cell(reading, 70, 9), 0.25)
}
