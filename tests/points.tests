// Bars that end in a triangle, with a rectangle that takes in some or all of it.

import random
import ../heatmap { Rect, Tick }
import ../src/color { Color, black, rgb, white }
import ./kit/answers { are_alike }
import ./kit/canvas { Canvas, grown, rect }
import ./kit/chart { Chart }
import ./kit/color_maps { ColorMap }
import ./kit/jpeg { Codec }
import ./kit/outcome { Lie, Outcome }
import ./kit/steps { Steps, any_even_steps, even_steps, hole, off_bar, on_page }
import ./kit/waves {
  bottom_square, keeps_white, square_reads, top_square, waves_chart, waves_with_squares,
  white_square,
}

const magenta = rgb(255, 0, 255)

type BarEnd = top | bottom

data Tip { end: BarEnd, length: Size, color: Color }

// Draws a point in place of the frame's end, with an outline if the bar has a frame.
fn Tip.draw(self, edit canvas: Canvas, bar: Rect, page: Color, frame: Color?) {
  for distance in 1..=@length {
    y = if @end is :top { bar.y - distance } else { bar.y + bar.height - 1 + distance }
    inset = distance * bar.width / (2 * @length)
    row = rect(bar.x + inset, y, bar.width - 2 * inset, 1)
    canvas.fill(rect(bar.x - 1, y, bar.width + 2, 1), page)
    if frame is some(ink) { canvas.fill(rect(row.x - 1, y, row.width + 2, 1), ink) }
    canvas.fill(row, @color)
  }
}

// The top point and its square have the top row's color, unless they're given another.
fn pointed(bands: Int?, over: Color? = none) -> Chart {
  var chart = waves_with_squares(bands)
  (top, bottom) = (over else chart.row_color(359), chart.row_color(0))
  chart.canvas.fill(top_square, top)
  Tip { end: :top, length: 20, color: top }.draw(edit chart.canvas, chart.bar, white, black)
  Tip { end: :bottom, length: 20, color: bottom }.draw(edit chart.canvas, chart.bar, white, black)
  chart
}

const whole_bar = rect(559, 20, 22, 400)
const around_points: List<Rect> = [whole_bar, rect(557, 17, 26, 406), rect(559, 26, 22, 388)]

test "the page beside a bar's points isn't data, and its ends keep their values" {
  (bands, top, bottom): (Int?, F64, F64) = each((none, 99.86, 0.14), (25, 98.06, 1.94))
  chart = pointed(bands)
  outcome = Outcome(chart, each(Lie.all), drawn: each(around_points))
  expect outcome.leaves_alone(white_square) and keeps_white(outcome, chart.canvas)
  expect square_reads(outcome, top_square, top, 0.56)
  expect square_reads(outcome, bottom_square, bottom, 0.56)
  expect outcome.after.pixel(570, 35) == outcome.after.pixel(216, 116)
  expect outcome.after.pixel(570, 35) != chart.canvas.pixel(570, 35)
}

test "a color that only a point has isn't data" {
  chart = pointed(none, magenta)
  outcome = Outcome(chart, each(Lie.all), drawn: each(around_points + [chart.bar]))
  expect outcome.leaves_alone(top_square) and outcome.leaves_alone(rect(550, 10, 40, 30))
  expect keeps_white(outcome, chart.canvas) and square_reads(outcome, bottom_square, 0.14, 0.56)
}

test "nor is one that's only a little darker than the bar's end" {
  bands = each(none, some(25), some(60), some(90))
  top = waves_chart(bands).row_color(359)
  chart = pointed(bands, Color { ..top, red: top.red - 20 })
  for area in [whole_bar, rect(559, 39, 22, 362)] {
    expect Outcome(chart, :upright, drawn: area).leaves_alone(top_square)
  }
}

test "a JPEG's points are left out too" {
  var chart = pointed(none)
  chart.save_as_jpeg(90, each(Codec.rounding, :alternating))
  outcome = Outcome(chart, each(Lie.all), drawn: whole_bar)
  expect outcome.leaves_alone(white_square)
  expect square_reads(outcome, top_square, 99.72, 0.56)
  expect square_reads(outcome, bottom_square, 0.14, 0.56)
}

// This has the color that only a point has.
const patch = rect(6, 40, 10, 10)

// Draws a bar with a point on one end or both, in the end's color or in magenta. Returns it with a
// rectangle that takes in any amount of each, and is up to 3 pixels wider or 2 narrower on each
// side.
fn any_pointed(edit rng: random.Rng, steps: Steps, page: Color) -> (Chart, Rect) {
  frame = if rng.chance(0.7) { some(black) } else { none }
  var chart = on_page(steps, page, frame)
  chart.canvas.fill(grown(patch, 6), steps.colors[0])
  chart.canvas.fill(patch, magenta)

  ends: List<List<BarEnd>> = [[:top], [:bottom], [:top, :bottom]]
  (length, bar) = (rng.between(6, 20), chart.bar)
  var (above, below) = (0, 0)
  for end in ends[rng.below(3)] {
    own = if end is :top { steps.colors[steps.colors.size - 1] } else { steps.colors[0] }
    color = if rng.chance(0.4) { magenta } else { own }
    Tip { end, length, color }.draw(edit chart.canvas, bar, page, frame)
    if end is :top { above = rng.between(1, 20) } else { below = rng.between(1, 20) }
  }

  (left, right) = (rng.between(-2, 3), rng.between(-2, 3))
  (chart, rect(bar.x - left, bar.y - above, bar.width + left + right, bar.height + above + below))
}

test "every answer is the straight part's, whatever the points and however much is taken in" (
  seed: u32,
  page: Color,
  lie: Lie,
) {
  var rng = random.new(seed)
  for map in [ColorMap.rainbow, :red_to_blue] {
    steps = any_even_steps(edit rng, map, 100)
    paper = if rng.chance(0.5) { white } else { off_bar(page, map) }
    (chart, drawn) = any_pointed(edit rng, steps, paper)
    (outcome, straight) = (Outcome(chart, lie, drawn: drawn), Outcome(chart, lie))
    expect outcome.leaves_alone(patch)

    // The rectangle's own width decides what's made of the pixels beside the bar.
    slack = 200.0 / F64(chart.bar.height)
    for y in 0..chart.canvas.height {
      for x in [10, chart.bar.x + 8] {
        expect are_alike(outcome.cell(x, y), straight.cell(x, y), slack)
      }
    }
  }
}

test "no point gives a color a value in a JPEG, or takes one far past the scale's ends" (
  seed: u32,
  codec: Codec,
  lie: Lie,
) {
  var rng = random.new(seed)
  count = if rng.chance(0.5) { 200 } else { rng.between(5, 9) }
  var (chart, drawn) = any_pointed(edit rng, even_steps(:rainbow, count, 200), white)
  chart.save_as_jpeg(rng.between(75, 100), codec)
  outcome = Outcome(chart, lie, drawn: drawn)
  expect outcome.leaves_alone(hole) and outcome.leaves_alone(patch)
  for y in 0..chart.canvas.height {
    expect match outcome.cell(chart.bar.x + 8, y) {
      :value(value) => -1.5 <= value <= 101.5
      :ambiguous(range) => -1.5 <= range.low and range.high <= 101.5
      :not_data => true
    }
  }
}

test "a tick may be anywhere on the rectangle, even in a point" {
  var chart = pointed(none)
  chart.ticks = [Tick { position: 21.5, value: 105.0 }, Tick { position: 417.5, value: -5.0 }]
  reading = chart.read(drawn: whole_bar)
  expect reading.cell(116, 116) == :not_data
  expect reading.cell(216, 116) is some(:value(value)) and (value - 99.86).abs() <= 0.56
}

test "a point that narrows at once costs no level, however thin the steps" {
  count = each(120, 100, 80, 60, 40, 10)
  steps = even_steps(:rainbow, count, 120)
  var chart = on_page(steps, white, black)

  // Its first slice, which has the bar's full width, is drawn over the bar's last.
  shorter = Rect { ..chart.bar, y: chart.bar.y + 1 }
  Tip { end: :top, length: 16, color: steps.colors[count - 1] }.draw(
    edit chart.canvas,
    shorter,
    white,
    black,
  )
  outcome = Outcome(chart, :upright, drawn: rect(49, 2, 18, 138))
  expect outcome.cell(58, 20) is not :not_data
  expect are_alike(
    outcome.cell(58, 20),
    Outcome(chart, :upright).cell(58, 20),
    100.0 / 120.0 + 0.01,
  )
}
