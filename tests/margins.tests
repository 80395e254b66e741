// Rectangles that were drawn by hand, and so take in some of the page around the bar.

import ../src/charts { Canvas, rect }
import ../src/color { Color, black, rgb, white }
import ./stepped { Chart, Lie, even_colors, even_rows, grown }

// This part of a framed plot has no data, so the page shows through.
const hole = rect(6, 6, 10, 10)

fn on_page(colors: [Color], rows: [Int], page: Color, frame: Color?) -> Chart {
  bar = rect(50, 20, 16, rows.size)
  var chart = Chart { canvas: Canvas(90, rows.size + 40, page), bar, colors, rows }
  chart.canvas.fill(grown(hole, 6), colors[0])
  chart.canvas.fill(hole, page)
  if frame is some(ink) { chart.canvas.fill(grown(bar, 1), ink) }
  for row, step in rows { chart.canvas.fill(chart.row(row), colors[step]) }
  chart
}

fn rainbow_on(page: Color, frame: Color?) -> Chart {
  on_page(even_colors(:rainbow, 200), even_rows(200, 200), page, frame)
}

test "white gets no value from a rectangle that runs six pixels past the bar" {
  chart = rainbow_on(white, black)
  outcome = chart.read_in(rect(50, 14, 16, 206), each(Lie.all))
  expect outcome.leaves_alone(hole) and outcome.leaves_alone(rect(40, 0, 50, 20))
}

test "a tinted page isn't data because the rectangle takes in two pixels of it" {
  chart = rainbow_on(rgb(229, 236, 246), none)
  expect chart.read(each(Lie.all), 2).leaves_alone(rect(0, 0, 90, 240), except: chart.bar)
}
