import ../src/color { black, white }
import ./kit/answers { has_no_data }
import ./kit/canvas { rect }
import ./kit/chance { scatter }
import ./kit/color_maps { ColorMap }
import ./kit/small { expect_data_except, small_chart }

// Stays clear of black and white at the ends, which would run into the lines.
fn noise(x: Int, y: Int) -> F64 { 0.1 + 0.8 * scatter(x, y) }

test "grid lines and the frame aren't data, even over noise" {
  var chart = small_chart(:hot, noise)
  lines = [rect(10, 50, 80, 1), rect(40, 20, 2, 72)]
  ink = each(black, white)
  for line in lines { chart.canvas.fill(line, ink) }
  reading = chart.read()
  expect_data_except(reading, lines, noise)
  expect has_no_data(reading, rect(9, 19, 82, 1)) and has_no_data(reading, rect(9, 19, 1, 74))
}

fn streak(x: Int, y: Int) -> F64 {
  if y == 30 { 0.85 } else { noise(x, y) }
}

test "a long thin row of one hue is data" {
  expect_data_except(small_chart(each(ColorMap.jet, :hot), streak).read(), [], streak)
}
