// Clean bars of even steps, whose colors change far faster in some places than in others.

import random
import ../src/color { Color, black, rgb, white }
import ./kit/canvas { grown, rect }
import ./kit/chance { pick }
import ./kit/chart { Chart }
import ./kit/color_maps { ColorMap }
import ./kit/outcome { Lie, Margin, Outcome }
import ./kit/steps { Steps, bar_alone, end_to_end }

test "a spectral scale keeps the steps at its ends, in the plot and on the bar" {
  (steps, length) = each((64, 256), (64, 192), (50, 200))
  colors = end_to_end(:spectral, steps)
  var chart = Chart.full_size(rect(560, 40, 20, length))
  chart.draw_bar(share => colors[(share * F64(steps)).to_int_clamped()])
  chart.draw_cells(8, 8, (column, row) => colors[min(8 * row + column, steps - 1)])
  reading = chart.read()
  chart.expect_values(reading, 0.6, (column, row) => {
    100.0 * (F64(min(8 * row + column, steps - 1)) + 0.5) / F64(steps)
  })

  after = chart.repainted(reading)
  for step in 0..steps {
    cell = chart.cell(8, 8, step % 8, step / 8)
    painted = after.pixel(cell.x + 30, cell.y + 22)
    expect painted != chart.canvas.pixel(cell.x + 30, cell.y + 22)
    expect painted == after.pixel(570, 39 + length - step * length / steps)
  }
}

// Returns a slow scale from blue to green to red, which takes a few great strides at each end.
fn with_steep_ends(edit rng: random.Rng, steps: Int) -> List<Color> {
  body =
    List.filled_by(steps, step => ColorMap.rainbow.color(0.125 + 0.75 * F64(step) / F64(steps - 1)))
  ends = [body[0], body[steps - 1]].map(from => {
    // It heads for a gray, and gets there unless one step would have to show the way.
    (gray, count) = (pick(edit rng, [black, white, rgb(160, 160, 160)]), rng.between(1, 4))
    whole = count + if count > 1 and from == body[0] { 0 } else { 1 }
    List.filled_by(count, step => from.toward(gray, step + 1, whole))
  })

  ends[0].reversed() + body + ends[1]
}

test "even steps of three pixels or more are all read, however steep they are" (
  seed: u32,
  lie: Lie,
  margin: Margin,
) {
  var rng = random.new(seed)
  count = rng.between(40, 130)
  colors = if rng.chance(0.5) {
    with_steep_ends(edit rng, count)
  } else {
    end_to_end(:spectral, count)
  }

  steps = Steps(colors, rng.between(3 * colors.size, 5 * colors.size))
  chart = bar_alone(steps)
  outcome = Outcome(chart, lie, margin)
  steps.expect_levels(outcome)
  expect outcome.leaves_alone(grown(chart.bar, 4), except: chart.bar)
}

test "so are thinner ones, if they keep their pace for five pixels" {
  steps = Steps(end_to_end(:spectral, 64), each(112..192))
  steps.expect_levels(Outcome(bar_alone(steps), :upright))
}

test "a darker stripe that hides a whole step is still a mark, since the bar comes back" {
  colors = end_to_end(:rainbow, 50)
  var chart = bar_alone(Steps(colors, 200))
  step = each(10, 25, 40)
  mark = rect(chart.bar.x, chart.row(4 * step + 3).y, 16, 4)
  chart.canvas.fill(mark, colors[step - 1].toward(black, 1, 2))
  expect Outcome(chart, :upright).leaves_alone(mark)
}
