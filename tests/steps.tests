// Clean bars whose steps are as thin as lines.

import ../src/charts { rect }
import ../src/color { rgb }
import ./stepped { Chart, Lie, Outcome, cell_of, full_chart, grown }

// Expects each cell to have its step's value, and to be repainted as that step is on the bar.
fn expect_every_step(chart: Chart, outcome: Outcome) {
  for step, color in chart.colors {
    (x, y) = (cell_of(step).x + 10, cell_of(step).y + 10)
    expect outcome.reads(x, y, 100.0 * (F64(step) + 0.5) / F64(chart.colors.size))
    expect outcome.after.pixel(x, y) != outcome.before.pixel(x, y)
    for row in 0..chart.rows.size {
      (bar_x, bar_y) = (chart.bar.x + 8, chart.row(row).y)
      if chart.canvas.pixel(bar_x, bar_y)[..3] == [color.red, color.green, color.blue] {
        expect outcome.after.pixel(bar_x, bar_y) == outcome.after.pixel(x, y)
      }
    }
  }
}

test "a peak in 50 levels keeps its summit and its floor, with the bar's frame or without" {
  chart = full_chart(:rainbow, 50, 217)
  outcome = chart.read(each(Lie.all), each(0, 1, 3))
  expect_every_step(chart, outcome)
  expect chart.colors[49] == rgb(138, 0, 0) and outcome.reads(110, 240, 99.0)
  expect chart.colors[0] == rgb(0, 0, 138) and outcome.reads(20, 150, 1.0)
  expect outcome.leaves_alone(grown(chart.bar, 6), except: chart.bar)

  summit = outcome.after.pixel(110, 240)
  expect every y in 0..420 {
    every x in 0..260 {
      outcome.cell(x, y) is :not_data
        or every channel, level in outcome.after.pixel(x, y) { level <= summit[channel] }
    }
  }
}

test "a rainbow of 25 levels keeps the two at each end" {
  chart = full_chart(:rainbow, 25, 106)
  expect_every_step(chart, chart.read(each(Lie.all)))
}

test "a red-to-blue bar keeps its near-white middle, and the page isn't taken for that" {
  chart = full_chart(:red_to_blue, 25, 106)
  outcome = chart.read(each(Lie.all))
  expect_every_step(chart, outcome)
  expect chart.colors[12] == rgb(247, 247, 247) and outcome.reads(60, 40, 50.0)
  expect outcome.leaves_alone(rect(0, 342, 260, 78)) and outcome.leaves_alone(rect(0, 72, 218, 66))
}
