// Clean bars whose steps are as thin as lines.

import random
import ../src/color { black, rgb }
import ./kit/canvas { grown, rect }
import ./kit/chart { Chart }
import ./kit/color_maps { ColorMap, gray }
import ./kit/outcome { Lie, Margin, Outcome }
import ./kit/steps { Steps, any_even_steps, bar_alone, even_colors, even_steps, peak_chart }

test "a peak in 50 levels keeps its summit and its floor, with the bar's frame or without" {
  steps = even_steps(:rainbow, 50, 217)
  chart = peak_chart(steps)
  outcome = Outcome(chart, each(Lie.all), each(0, 1, 3))
  steps.expect_every_step(outcome)
  expect steps.colors[49] == rgb(138, 0, 0) and outcome.reads(110, 240, 99.0)
  expect steps.colors[0] == rgb(0, 0, 138) and outcome.reads(20, 150, 1.0)
  expect outcome.leaves_alone(grown(chart.bar, 6), except: chart.bar)

  summit = outcome.after.pixel(110, 240)
  expect every y in 0..420 {
    every x in 0..260 {
      outcome.cell(x, y) is :not_data
        or every channel, level in outcome.after.pixel(x, y) { level <= summit[channel] }
    }
  }
}

test "a rainbow of 25 levels keeps the two at each end" {
  steps = even_steps(:rainbow, 25, 106)
  chart = peak_chart(steps)
  steps.expect_every_step(Outcome(chart, each(Lie.all)))
}

test "a red-to-blue bar keeps its near-white middle, and the page isn't taken for that" {
  steps = even_steps(:red_to_blue, 25, 106)
  chart = peak_chart(steps)
  outcome = Outcome(chart, each(Lie.all))
  steps.expect_every_step(outcome)
  expect steps.colors[12] == rgb(247, 247, 247) and outcome.reads(60, 40, 50.0)
  expect outcome.leaves_alone(rect(0, 342, 260, 78)) and outcome.leaves_alone(rect(0, 72, 218, 66))
}

test "a bar of even steps has every level, however many and however long" (
  seed: u32,
  lie: Lie,
  margin: Margin,
) {
  var rng = random.new(seed)
  for map in [ColorMap.rainbow, :red_to_blue] {
    steps = any_even_steps(edit rng, map, 17)
    steps.expect_levels(Outcome(bar_alone(steps), lie, margin))
  }
}

test "a step that's narrower than the rest is read, at either end and in the middle" {
  (map, count) = (each(ColorMap.rainbow, :red_to_blue), each(13, 16, 25, 41))
  (usual, thin) = (each(5, 12), each(1, 2, 4))
  var rows = List<Int>()
  for step in 0..count {
    is_thin = step == 0 or step == count / 2 or step == count - 1
    rows.grow_by(if is_thin { thin } else { usual }, step)
  }

  steps = Steps { colors: even_colors(map, count), rows }
  steps.expect_levels(Outcome(bar_alone(steps), :upright, each(0, 3)))
}

test "a nearly black last step is read if it's as wide as the others, and is ink if it isn't" {
  whole = even_steps(:grays, 16, 64)
  expect whole.colors[0] == rgb(8, 8, 8)
  whole.expect_levels(Outcome(bar_alone(whole), :upright, each(0, 1)))

  cut = bar_alone(Steps { ..whole, rows: whole.rows[2..] })
  outcome = Outcome(cut, :upright)
  expect outcome.leaves_alone(cut.row(0)) and outcome.leaves_alone(cut.row(1))
  expect outcome.cell(cut.bar.x, cut.row(2).y) is not :not_data
}

test "a thin frame isn't a step, even where the bar's grays are heading" {
  colors = List.filled_by(6, step => gray(u8(40 + 40 * step)))
  chart = bar_alone(Steps(colors, each(24, 120)))

  // This takes in the frame's ends and not its sides.
  longer =
    Chart(chart.canvas, chart.plot, rect(chart.bar.x, chart.bar.y - 1, 16, chart.bar.height + 2))
  expect Outcome(longer, :upright).leaves_alone(grown(chart.bar, 1), except: chart.bar)
}

test "a faint fringe inside the frame doesn't cost a level" {
  steps = even_steps(:rainbow, 50, 217)
  var chart = peak_chart(steps)
  for row in [0, 216] { chart.canvas.fill(chart.row(row), black, 0.06) }
  steps.expect_every_step(Outcome(chart, :upright, each(0, 1)))
}
