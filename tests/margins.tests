// Rectangles that were drawn by hand, and so take in some of the page around the bar.

import random
import ../heatmap { Options, Reading, Rect, Tick }
import ../src/color { Color, black, rgb, white }
import ../src/ends
import ./kit/canvas { Canvas, grown, rect }
import ./kit/color_maps { ColorMap }
import ./kit/jpeg { Codec, saved_as_jpeg }
import ./stepped { Lie, SteppedChart, any_even_bar, are_alike, even_colors, even_rows }
import ./waves { Waves, bottom_square, keeps_white, square_reads, top_square, white_square }

// This part of a framed plot has no data, so the page shows through.
pub const hole = rect(6, 6, 10, 10)

pub fn on_page(colors: [Color], rows: [Int], page: Color, frame: Color?) -> SteppedChart {
  bar = rect(50, 20, 16, rows.size)
  var chart = SteppedChart { canvas: Canvas(96, rows.size + 40, page), bar, colors, rows }
  chart.canvas.fill(grown(hole, 6), colors[0])
  chart.canvas.fill(hole, page)
  if frame is some(ink) { chart.canvas.fill(grown(bar, 1), ink) }
  for row, step in rows { chart.canvas.fill(chart.row(row), colors[step]) }
  chart
}

fn rainbow_on(page: Color, frame: Color?) -> SteppedChart {
  on_page(even_colors(:rainbow, 200), even_rows(200, 200), page, frame)
}

test "white gets no value from a rectangle that runs six pixels past the bar" {
  chart = rainbow_on(white, black)
  outcome = chart.read_in(rect(50, 14, 16, 206), each(Lie.all))
  expect outcome.leaves_alone(hole) and outcome.leaves_alone(rect(40, 0, 50, 20))
}

test "a tinted page isn't data because the rectangle takes in two pixels of it" {
  chart = rainbow_on(rgb(229, 236, 246), none)
  expect chart.read(each(Lie.all), 2).leaves_alone(rect(30, 0, 60, 240), except: chart.bar)
}

// Returns a rectangle that runs up to 12 pixels past each end, and is up to 3 pixels wider or 2
// narrower on each side.
fn drawn_by_hand(edit rng: random.Rng, bar: Rect) -> Rect {
  (left, right) = (rng.between(-2, 3), rng.between(-2, 3))
  (top, bottom) = (rng.between(0, 12), rng.between(0, 12))
  rect(bar.x - left, bar.y - top, bar.width + left + right, bar.height + top + bottom)
}

// A page or a frame that has one of the bar's own colors, or the next one, is another matter.
pub fn off_bar(color: Color, map: ColorMap) -> Color {
  is_on_bar = any step in 0..=500 { map.color(F64(step) / 500.0).is_near(color, 24) }
  if is_on_bar { rgb(255, 200, 255) } else { color }
}

test "no margin is data or costs a level, however deep it is and whatever the page's color" (
  seed: u32,
  page: Color,
  is_framed: Bool,
  lie: Lie,
) {
  var rng = random.new(seed)
  for map in [ColorMap.rainbow, :red_to_blue] {
    even = any_even_bar(edit rng, map, 100)

    paper = off_bar(page, map)
    chart = on_page(even.colors, even.rows, paper, if is_framed { black } else { none })
    outcome = chart.read_in(drawn_by_hand(edit rng, chart.bar), lie)
    expect outcome.leaves_alone(hole)
      and outcome.leaves_alone(grown(chart.bar, 14), except: chart.bar)
    chart.expect_levels(outcome)
  }
}

test "a white last band on a white page is the bar's, if the frame or a tick shows that it is" {
  colors = even_colors(:rainbow, 9) + [white]
  (frame, top_tick) = each((some(black), 40.0), (none, 19.5), (none, 29.5))
  chart = on_page(colors, even_rows(10, 200), white, frame)
  ticks = [Tick { position: top_tick, value: 1.0 }, Tick { position: 200.0, value: 0.0 }]
  reading = Reading(chart.canvas.bytes, 96, 240, chart.bar, ticks, Options {})
  expect reading.cell(10, 10) is some(:ambiguous(_))
}

test "so is a thin one that's the next step" {
  steps = each(20, 32)
  colors = List.filled_by(steps, step => ColorMap.heat.color(F64(step) / F64(steps - 1)))
  chart = on_page(colors, even_rows(steps, each(64, 70)), white, none)
  chart.expect_levels(chart.read(:upright))
}

test "a navy frame isn't data, and doesn't give navy a value" {
  navy = rgb(42, 63, 95)
  var chart = rainbow_on(white, navy)
  chart.canvas.fill(hole, navy)
  outcome = chart.read(each(Lie.all), 2)
  expect outcome.leaves_alone(hole) and outcome.leaves_alone(grown(chart.bar, 4), except: chart.bar)
}

test "no frame is data or costs a level, whatever its color and however much of it is taken in" (
  seed: u32,
  color: Color,
  lie: Lie,
) {
  map = each(ColorMap.rainbow, :red_to_blue, :heat, :grays)
  var rng = random.new(seed)
  (even, ink) = (any_even_bar(edit rng, map, 100), each(off_bar(color, map), black))
  chart = on_page(even.colors, even.rows, white, ink)
  outcome = chart.read_in(drawn_by_hand(edit rng, chart.bar), lie)
  expect outcome.leaves_alone(grown(chart.bar, 1), except: chart.bar)
  chart.expect_levels(outcome)
}

test "white gets no value from a JPEG's margins, six pixels deep or twelve" {
  chart = Waves(none)
  drawn = chart.draw_with_squares()
  canvas = saved_as_jpeg(drawn, each(75, 90), each(Codec.rounding, :alternating))
  for area in [rect(559, 34, 22, 372), rect(559, 28, 22, 384)] {
    outcome = chart.read_in(canvas, area, :upright)
    expect outcome.leaves_alone(white_square) and keeps_white(outcome, drawn)
    expect square_reads(outcome, top_square, 100.0, 1.0)
    expect square_reads(outcome, bottom_square, 0.0, 1.0)
  }
}

test "no JPEG's margin is data or costs the bar an end, however deep it is" (
  seed: u32,
  codec: Codec,
  lie: Lie,
) {
  expect_only_margins_cut(seed, codec, lie)
}

test "nor does a dark red end on a dark page, though its last slice is blurred halfway to that" {
  expect_only_margins_cut(105, :repeating, :level)
}

fn expect_only_margins_cut(seed: u32, codec: Codec, lie: Lie) {
  var rng = random.new(seed)
  steps = if rng.chance(0.5) { 200 } else { rng.between(5, 9) }
  page = [white, white, rgb(229, 236, 246), rgb(60, 60, 60)][rng.below(4)]
  ink = if page.red > 128 { black } else { white }
  frame = if rng.chance(0.7) { some(ink) } else { none }
  plain = on_page(even_colors(:rainbow, steps), even_rows(steps, 200), page, frame)

  // Move the bar down a longer page, to any place in the JPEG's blocks.
  shift = rng.between(40, 55)
  var canvas = Canvas(96, 336, page)
  for at, byte in plain.canvas.bytes { canvas.bytes[4 * 96 * shift + at] = byte }
  bar = Rect { ..plain.bar, y: plain.bar.y + shift }
  chart = SteppedChart { ..plain, canvas: saved_as_jpeg(canvas, rng.between(75, 100), codec), bar }

  deepest = if rng.chance(0.5) { 12 } else { 60 }
  (above, below, beside) = (rng.between(0, deepest), rng.between(0, deepest), rng.between(0, 3))
  drawn = rect(bar.x - beside, bar.y - above, 16 + 2 * beside, 200 + above + below)
  outcome = chart.read_in(drawn, lie)
  expect outcome.leaves_alone(Rect { ..hole, y: hole.y + shift })
  expect outcome.leaves_alone(rect(40, 0, 36, bar.y - 2))
  expect outcome.leaves_alone(rect(40, bar.y + 202, 36, 134 - bar.y))

  kept = ends.straight_part(chart.canvas.picture(), drawn, [], 4)
  expect kept.y <= bar.y and kept.y + kept.height >= bar.y + 200
}

test "a JPEG's pale end with no frame isn't taken for a margin" {
  steps = each(8, 20, 200)
  var chart = on_page(even_colors(:heat, steps), even_rows(steps, 200), white, none)
  chart.canvas = saved_as_jpeg(chart.canvas, each(80, 100), :alternating)

  // No tick says where the bar ends.
  ticks = [Tick { position: 69.5, value: 75.0 }, Tick { position: 169.5, value: 25.0 }]
  reading = Reading(chart.canvas.bytes, 96, 240, chart.bar, ticks, Options {})
  expect match reading.cell(58, 22) {
    some(:value(value)) => value > 97.0
    some(:ambiguous(range)) => range.high > 99.0
    else => false
  }
}

test "a tinted page in the margins doesn't make a color that's near the bar's ambiguous" {
  page = rgb(229, 236, 246)
  chart = on_page(even_colors(:red_to_blue, 200), even_rows(200, 200), page, black)
  expect chart.read_in(rect(50, 14, 16, 212), each(Lie.all)).cell(10, 10) is :value(_)
}

test "no margin changes what the page's color stands for, however near the bar that is" (
  seed: u32,
  lie: Lie,
) {
  var rng = random.new(seed)
  even = any_even_bar(edit rng, each(ColorMap.rainbow, :red_to_blue), 100)
  page = even.colors[rng.below(even.colors.size)].toward(white, rng.between(0, 5), 100)
  chart = on_page(even.colors, even.rows, page, black)
  outcome = chart.read_in(drawn_by_hand(edit rng, chart.bar), lie)
  expect are_alike(outcome.cell(10, 10), chart.read(lie).cell(10, 10), 0.01)
}
