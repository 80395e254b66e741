// Clean, smooth bars that run much faster for a stretch, toward black, white or a gray.

import random
import ../src/color { Color, rgb }
import ./kit/canvas { grown, rect }
import ./kit/color_maps { ColorMap }
import ./kit/outcome { Lie, Margin, Outcome }
import ./kit/steps { Steps, bar_alone }

// A rainbow from blue to red, which then runs straight on to `tip` in its last few pixels.
fn tipped(length: Int, tip: Color, tip_length: Int) -> List<Color> {
  body = length - tip_length
  rainbow = List.filled_by(body, i => ColorMap.rainbow.color(0.125 + 0.75 * F64(i) / F64(body - 1)))
  rainbow + List.filled_by(tip_length, i => rgb(255, 0, 0).toward(tip, i + 1, tip_length))
}

test "a rainbow that ends in a quick fade to gray keeps its highest values" {
  steps = Steps(tipped(200, rgb(204, 204, 204), 7), 200)
  steps.expect_levels(Outcome(bar_alone(steps), each(Lie.all)))
}

test "every color of a steep stretch has its value, at an end or in the middle" (
  seed: u32,
  level: u8,
  lie: Lie,
  margin: Margin,
) {
  var rng = random.new(seed)
  (length, steep, gray) = (rng.between(140, 300), rng.between(5, 12), rgb(level, level, level))
  var colors = tipped(length, gray, steep)
  if rng.chance(0.5) {
    // Come back out of the gray to a violet, and fade that slowly.
    violet = rgb(255, 0, 255)
    colors.append(List.filled_by(steep, i => gray.toward(violet, i + 1, steep)))
    colors.append(List.filled_by(25, i => violet.toward(rgb(150, 0, 255), i + 1, 25)))
  }

  // The plot has a color from between two of the stretch's pixels.
  steps = Steps(colors, colors.size)
  var chart = bar_alone(steps)
  row = length - rng.between(2, steep)
  chart.canvas.fill(rect(2, 8, 16, 16), rgb(0, 0, 255))
  chart.canvas.fill(rect(5, 11, 10, 10), colors[row].toward(colors[row + 1], 1, 2))

  outcome = Outcome(chart, lie, margin)
  steps.expect_levels(outcome)
  expect outcome.reads(10, 16, 100.0 * F64(row + 1) / F64(colors.size))
  expect outcome.leaves_alone(grown(chart.bar, 4), except: chart.bar)
}
