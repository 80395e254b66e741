// Clean bars whose steps are as thin as lines.

import random
import ../src/color { black, rgb }
import ./kit/canvas { grown, rect }
import ./kit/color_maps { ColorMap }
import ./stepped {
  Lie, Margin, SteppedChart, any_even_bar, bar_alone, even_colors, even_rows, full_chart,
}

test "a peak in 50 levels keeps its summit and its floor, with the bar's frame or without" {
  chart = full_chart(:rainbow, 50, 217)
  outcome = chart.read(each(Lie.all), each(0, 1, 3))
  chart.expect_every_step(outcome)
  expect chart.colors[49] == rgb(138, 0, 0) and outcome.reads(110, 240, 99.0)
  expect chart.colors[0] == rgb(0, 0, 138) and outcome.reads(20, 150, 1.0)
  expect outcome.leaves_alone(grown(chart.bar, 6), except: chart.bar)

  summit = outcome.after.pixel(110, 240)
  expect every y in 0..420 {
    every x in 0..260 {
      outcome.cell(x, y) is :not_data
        or every channel, level in outcome.after.pixel(x, y) { level <= summit[channel] }
    }
  }
}

test "a rainbow of 25 levels keeps the two at each end" {
  chart = full_chart(:rainbow, 25, 106)
  chart.expect_every_step(chart.read(each(Lie.all)))
}

test "a red-to-blue bar keeps its near-white middle, and the page isn't taken for that" {
  chart = full_chart(:red_to_blue, 25, 106)
  outcome = chart.read(each(Lie.all))
  chart.expect_every_step(outcome)
  expect chart.colors[12] == rgb(247, 247, 247) and outcome.reads(60, 40, 50.0)
  expect outcome.leaves_alone(rect(0, 342, 260, 78)) and outcome.leaves_alone(rect(0, 72, 218, 66))
}

test "a bar of even steps has every level, however many and however long" (
  seed: u32,
  lie: Lie,
  margin: Margin,
) {
  var rng = random.new(seed)
  for map in [ColorMap.rainbow, :red_to_blue] {
    chart = any_even_bar(edit rng, map, 17)
    chart.expect_levels(chart.read(lie, margin))
  }
}

test "a step that's narrower than the rest is read, at either end and in the middle" {
  (map, steps) = (each(ColorMap.rainbow, :red_to_blue), each(13, 16, 25, 41))
  (usual, thin) = (each(5, 12), each(1, 2, 4))
  var rows = List<Int>()
  for step in 0..steps {
    is_thin = step == 0 or step == steps / 2 or step == steps - 1
    rows.grow_by(if is_thin { thin } else { usual }, step)
  }

  chart = bar_alone(even_colors(map, steps), rows)
  chart.expect_levels(chart.read(:upright, each(0, 3)))
}

test "a nearly black last step is read if it's as wide as the others, and is ink if it isn't" {
  colors = even_colors(:grays, 16)
  whole = bar_alone(colors, even_rows(16, 64))
  expect colors[0] == rgb(8, 8, 8)
  whole.expect_levels(whole.read(:upright, each(0, 1)))

  cut = bar_alone(colors, even_rows(16, 64)[2..])
  outcome = cut.read(:upright)
  expect outcome.leaves_alone(cut.row(0)) and outcome.leaves_alone(cut.row(1))
  expect outcome.cell(cut.bar.x, cut.row(2).y) is not :not_data
}

test "a thin frame isn't a step, even where the bar's grays are heading" {
  colors =
    List.filled_by(6, step => rgb(u8(40 + 40 * step), u8(40 + 40 * step), u8(40 + 40 * step)))
  chart = bar_alone(colors, even_rows(6, each(24, 120)))

  // This takes in the frame's ends and not its sides.
  longer = SteppedChart {
    ..chart,
    bar: rect(chart.bar.x, chart.bar.y - 1, 16, chart.bar.height + 2),
  }

  expect longer.read(:upright).leaves_alone(grown(chart.bar, 1), except: chart.bar)
}

test "a faint fringe inside the frame doesn't cost a level" {
  var chart = full_chart(:rainbow, 50, 217)
  for row in [0, 216] { chart.canvas.fill(chart.row(row), black, 0.06) }
  chart.expect_every_step(chart.read(:upright, each(0, 1)))
}
