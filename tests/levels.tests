// Clean bars of even steps, whose colors change far faster in some places than in others.

import ../src/charts { rect }
import ./scales { Scale, Sheet, pick }

test "a spectral scale keeps the steps at its ends, in the plot and on the bar" {
  (steps, length) = each((64, 256), (64, 192), (50, 200))
  colors = List.filled_by(steps, step => Scale.spectral.color(F64(step) / F64(steps - 1)))
  var sheet = Sheet(rect(560, 40, 20, length))
  sheet.draw_bar(share => colors[(share * F64(steps)).to_int_clamped()])
  sheet.draw_cells(8, 8, (column, row) => colors[min(8 * row + column, steps - 1)])
  reading = sheet.read()
  sheet.expect_values(reading, 0.6, (column, row) => {
    100.0 * (F64(min(8 * row + column, steps - 1)) + 0.5) / F64(steps)
  })

  after = sheet.repainted(reading)
  for step in 0..steps {
    cell = sheet.cell(8, 8, step % 8, step / 8)
    painted = after.pixel(cell.x + 30, cell.y + 22)
    expect painted != sheet.canvas.pixel(cell.x + 30, cell.y + 22)
    expect painted == after.pixel(570, 39 + length - step * length / steps)
  }
}
