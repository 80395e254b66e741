// Rectangles that were drawn by hand, and so take in some of the page around the bar.

import random
import ../heatmap { Rect, Tick }
import ../src/color { Color, black, rgb, white }
import ../src/ends
import ./kit/answers { are_alike }
import ./kit/canvas { Canvas, grown, rect }
import ./kit/chart { Chart }
import ./kit/color_maps { ColorMap }
import ./kit/jpeg { Codec }
import ./kit/outcome { Lie, Outcome }
import ./kit/steps {
  Steps, any_even_steps, end_to_end, even_colors, even_steps, hole, off_bar, on_page,
}
import ./kit/waves {
  bottom_square, keeps_white, square_reads, top_square, waves_with_squares, white_square,
}

fn rainbow_on(page: Color, frame: Color?) -> Chart {
  on_page(even_steps(:rainbow, 200, 200), page, frame)
}

test "white gets no value from a rectangle that runs six pixels past the bar" {
  chart = rainbow_on(white, black)
  outcome = Outcome(chart, each(Lie.all), drawn: rect(50, 14, 16, 206))
  expect outcome.leaves_alone(hole) and outcome.leaves_alone(rect(40, 0, 50, 20))
}

test "a tinted page isn't data because the rectangle takes in two pixels of it" {
  chart = rainbow_on(rgb(229, 236, 246), none)
  expect Outcome(chart, each(Lie.all), 2).leaves_alone(rect(30, 0, 60, 240), except: chart.bar)
}

// Returns a rectangle that runs up to 12 pixels past each end, and is up to 3 pixels wider or 2
// narrower on each side.
fn drawn_by_hand(edit rng: random.Rng, bar: Rect) -> Rect {
  (left, right) = (rng.between(-2, 3), rng.between(-2, 3))
  (top, bottom) = (rng.between(0, 12), rng.between(0, 12))
  rect(bar.x - left, bar.y - top, bar.width + left + right, bar.height + top + bottom)
}

test "no margin is data or costs a level, however deep it is and whatever the page's color" (
  seed: u32,
  page: Color,
  is_framed: Bool,
  lie: Lie,
) {
  var rng = random.new(seed)
  for map in [ColorMap.rainbow, :red_to_blue] {
    steps = any_even_steps(edit rng, map, 100)
    paper = off_bar(page, map)
    chart = on_page(steps, paper, if is_framed { black } else { none })
    outcome = Outcome(chart, lie, drawn: drawn_by_hand(edit rng, chart.bar))
    expect outcome.leaves_alone(hole)
      and outcome.leaves_alone(grown(chart.bar, 14), except: chart.bar)
    steps.expect_levels(outcome)
  }
}

test "a white last band on a white page is the bar's, if the frame or a tick shows that it is" {
  colors = even_colors(:rainbow, 9) + [white]
  (frame, top_tick) = each((some(black), 40.0), (none, 19.5), (none, 29.5))
  var chart = on_page(Steps(colors, 200), white, frame)
  chart.ticks = [Tick { position: top_tick, value: 1.0 }, Tick { position: 200.0, value: 0.0 }]
  expect chart.read().cell(10, 10) is some(:ambiguous(_))
}

test "so is a thin one that's the next step" {
  steps = Steps(end_to_end(:heat, each(20, 32)), each(64, 70))
  chart = on_page(steps, white, none)
  steps.expect_levels(Outcome(chart, :upright))
}

test "a navy frame isn't data, and doesn't give navy a value" {
  navy = rgb(42, 63, 95)
  var chart = rainbow_on(white, navy)
  chart.canvas.fill(hole, navy)
  outcome = Outcome(chart, each(Lie.all), 2)
  expect outcome.leaves_alone(hole) and outcome.leaves_alone(grown(chart.bar, 4), except: chart.bar)
}

test "no frame is data or costs a level, whatever its color and however much of it is taken in" (
  seed: u32,
  color: Color,
  lie: Lie,
) {
  map = each(ColorMap.rainbow, :red_to_blue, :heat, :grays)
  var rng = random.new(seed)
  (steps, ink) = (any_even_steps(edit rng, map, 100), each(off_bar(color, map), black))
  chart = on_page(steps, white, ink)
  outcome = Outcome(chart, lie, drawn: drawn_by_hand(edit rng, chart.bar))
  expect outcome.leaves_alone(grown(chart.bar, 1), except: chart.bar)
  steps.expect_levels(outcome)
}

test "white gets no value from a JPEG's margins, six pixels deep or twelve" {
  var chart = waves_with_squares(none)
  drawn = copy chart.canvas
  chart.save_as_jpeg(each(75, 90), each(Codec.rounding, :alternating))
  for area in [rect(559, 34, 22, 372), rect(559, 28, 22, 384)] {
    outcome = Outcome(chart, :upright, drawn: area)
    expect outcome.leaves_alone(white_square) and keeps_white(outcome, drawn)
    expect square_reads(outcome, top_square, 100.0, 1.0)
    expect square_reads(outcome, bottom_square, 0.0, 1.0)
  }
}

test "no JPEG's margin is data or costs the bar an end, however deep it is" (
  seed: u32,
  codec: Codec,
  lie: Lie,
) {
  expect_only_margins_cut(seed, codec, lie)
}

test "nor does a dark red end on a dark page, though its last slice is blurred halfway to that" {
  expect_only_margins_cut(105, :repeating, :level)
}

fn expect_only_margins_cut(seed: u32, codec: Codec, lie: Lie) {
  var rng = random.new(seed)
  count = if rng.chance(0.5) { 200 } else { rng.between(5, 9) }
  page = [white, white, rgb(229, 236, 246), rgb(60, 60, 60)][rng.below(4)]
  ink = if page.red > 128 { black } else { white }
  frame = if rng.chance(0.7) { some(ink) } else { none }
  plain = on_page(even_steps(:rainbow, count, 200), page, frame)

  // Move the bar down a longer page, to any place in the JPEG's blocks.
  shift = rng.between(40, 55)
  var canvas = Canvas(96, 336, page)
  for at, byte in plain.canvas.bytes { canvas.bytes[4 * 96 * shift + at] = byte }
  bar = Rect { ..plain.bar, y: plain.bar.y + shift }
  var chart = Chart(canvas, Rect { ..plain.plot, y: shift }, bar)
  chart.save_as_jpeg(rng.between(75, 100), codec)

  deepest = if rng.chance(0.5) { 12 } else { 60 }
  (above, below, beside) = (rng.between(0, deepest), rng.between(0, deepest), rng.between(0, 3))
  drawn = rect(bar.x - beside, bar.y - above, 16 + 2 * beside, 200 + above + below)
  outcome = Outcome(chart, lie, drawn: drawn)
  expect outcome.leaves_alone(Rect { ..hole, y: hole.y + shift })
  expect outcome.leaves_alone(rect(40, 0, 36, bar.y - 2))
  expect outcome.leaves_alone(rect(40, bar.y + 202, 36, 134 - bar.y))

  kept = ends.straight_part(chart.canvas.picture(), drawn, [], 4)
  expect kept.y <= bar.y and kept.y + kept.height >= bar.y + 200
}

test "a JPEG's pale end with no frame isn't taken for a margin" {
  count = each(8, 20, 200)
  var chart = on_page(even_steps(:heat, count, 200), white, none)
  chart.save_as_jpeg(each(80, 100))

  // No tick says where the bar ends.
  chart.ticks = [Tick { position: 69.5, value: 75.0 }, Tick { position: 169.5, value: 25.0 }]
  expect match chart.read().cell(58, 22) {
    some(:value(value)) => value > 97.0
    some(:ambiguous(range)) => range.high > 99.0
    else => false
  }
}

test "a tinted page in the margins doesn't make a color that's near the bar's ambiguous" {
  page = rgb(229, 236, 246)
  chart = on_page(even_steps(:red_to_blue, 200, 200), page, black)
  expect Outcome(chart, each(Lie.all), drawn: rect(50, 14, 16, 212)).cell(10, 10) is :value(_)
}

test "no margin changes what the page's color stands for, however near the bar that is" (
  seed: u32,
  lie: Lie,
) {
  var rng = random.new(seed)
  steps = any_even_steps(edit rng, each(ColorMap.rainbow, :red_to_blue), 100)
  page = steps.colors[rng.below(steps.colors.size)].toward(white, rng.between(0, 5), 100)
  chart = on_page(steps, page, black)
  outcome = Outcome(chart, lie, drawn: drawn_by_hand(edit rng, chart.bar))
  expect are_alike(outcome.cell(10, 10), Outcome(chart, lie).cell(10, 10), 0.01)
}
