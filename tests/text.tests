// Black and white labels on a plot whose scale has those colors too.

import random
import ../heatmap { Reading, Rect }
import ../src/color { Color, black, white }
import ./kit/answers { cells_in, has_value }
import ./kit/canvas { rect }
import ./kit/chance { pick, scatter }
import ./kit/chart { Chart }
import ./kit/color_maps { ColorMap }
import ./kit/jpeg { Codec }

// These are 01234 and 56789 in DejaVu Sans of 20 pixels, with each pixel's ink from 0 to 15.
const digits: List<Text> = [
  "................................................................",
  "...2aefd81.....59cefa......15adeec6......7bdeec71.........5ff8..",
  "..3efa8cfc1....cfedfa......7ffcabffa.....febabefd2.......1eef8..",
  "..cf6...af7....42.4fa......561...2ef5....2.....af9.......ae8f8..",
  ".3fc....2fd.......4fa.............7f9..........4fb......6f47f8..",
  ".7f8.....cf2......4fa.............6f9..........9f8.....2e9.7f8..",
  ".9f6.....af5......4fa.............cf4......89adfc1.....bd1.7f8..",
  ".af5.....9f5......4fa............8fa.......efffb1.....7f4..7f8..",
  ".af5.....9f5......4fa...........6fc1.........15de3...3f9...7f8..",
  ".9f6.....af5......4fa..........7fc1............3fc...cd1...7f8..",
  ".7f8.....cf2......4fa.........8fc1..............ef1..ffffffffff9",
  ".3fc....2fd.......4fa........8fb1..............1ff1..999999cfc96",
  "..cf6...af7.......4fa.......9fb1........33....1afb.........7f8..",
  "..3efa8cfc1....599bfd998...7ffa999997...7fdbabefe2.........7f8..",
  "...2aefd81.....8fffffffd...8ffffffffb...28cefec71..........7f8..",
  "................................................................",
  "...dffffffe.......4aefda4...5fffffffff.....5bdfda3......6ceec7..",
  "...df999999......8ffbabe8...3999999cfb....9fea8bff6....9fea9dfa.",
  "...df...........6fc2....1..........bf5...2fe2...5fd...4fd1...bf6",
  "...df...........ee1...............2fe....4fb.....fe...9f6....3fc",
  "...df79961.....4fa.5874...........8f8....2fe1...4fa...bf4....1ff",
  "...dfffffe5....7f9dffffc1.........ef2.....7fea8bfb1...af6....3ff",
  "...741139ff4...9ffd413bfb........5fb.......5efffd5....5fd1...aff",
  ".........8fb...9ff2...1df3.......bf5......7f8213bf8....afe98cfdf",
  ".........2fe...8fc.....9f6......2fe......4fa....1df2....7cfeb3cf",
  ".........1fe...6fb.....8f7......8f8......9f6.....af5.........1fe",
  ".........5fc...2fe.....bf5......ef2......9f7.....bf4.........7f9",
  "..33....3df7....af8...4fe1.....5fb.......5fe2...5fe1...2....5ee2",
  "..7fdbacffa.....2dfc9bff5......bf5........bfea9bff6....cdbacfe4.",
  "..39cefeb5.......19dfea3......2fe..........7cefea4.....6cefd92..",
]

// A pixel of a label, and how much of it is ink.
data Dot { x: Int, y: Int, opacity: F64 }

fn soft_digits(left: Int, baseline: Int) -> List<Dot> {
  var dots = List<Dot>()
  for line, row in digits {
    for x, byte in row.bytes {
      level = byte.to_digit(16) else continue
      dots.push(Dot {
        x: left + 64 * (line / 15) + x,
        y: baseline - 15 + line % 15,
        opacity: F64(level) / 15.0,
      })
    }
  }

  dots
}

// Three digits with hard edges, each a box's outline with a bar across its middle.
fn eights(first: Rect, stroke: Int) -> List<Dot> {
  middle = (first.height - stroke) / 2
  var dots = List<Dot>()
  for y in 0..first.height {
    for x in 0..first.width {
      is_inside = stroke <= x < first.width - stroke and stroke <= y < first.height - stroke
      if is_inside and not (middle <= y < middle + stroke) { continue }
      for digit in 0..3 {
        dots.push(Dot { x: first.x + digit * (first.width + 2) + x, y: first.y + y, opacity: 1.0 })
      }
    }
  }

  dots
}

fn Chart.write(edit self, label: [Dot], ink: Color) {
  for dot in label { @canvas.fill(rect(dot.x, dot.y, 1, 1), ink, dot.opacity) }
}

// Counts the pixels that are at least half ink, but are taken for data or are repainted.
fn Chart.count_spoiled(self, reading: Reading, label: [Dot]) -> Int {
  after = @repainted(reading)
  label.count(dot => {
    dot.opacity >= 0.5
      and (reading.cell(dot.x, dot.y) != :not_data
        or after.pixel(dot.x, dot.y) != @canvas.pixel(dot.x, dot.y))
  })
}

test "a label on a smooth plot is left alone, with hard edges or soft ones" {
  (map, ink) = each((ColorMap.blues, white), (ColorMap.hot, black))
  label = if each(false, true) { soft_digits(300, 200) } else { eights(rect(400, 200, 8, 13), 2) }
  var chart = Chart.full_size()
  chart.draw_bar(share => map.color(share))
  chart.draw_cells(480, 1, (x, _) => map.color((F64(x) + 0.5) / 480.0))
  chart.write(label, ink)
  expect chart.count_spoiled(chart.read(), label) == 0
}

test "so are nine tenths of a label in a JPEG, and its cell keeps its value" {
  label = eights(rect(183, 53, 10, 18), 2)
  var chart = Chart.full_size()
  chart.draw_matrix(:blues)
  chart.write(label, white)
  chart.save_as_jpeg(90)
  reading = chart.read()
  expect label.size == 324 and chart.count_spoiled(reading, label) <= 32
  expect has_value(reading.table(chart.plot, 8, 8).cell(2, 0), 72.5, 2.0)
}

// A scale, an ink that it has, and the shares between which that stands well out from it.
const pairings: List<(ColorMap, Color, F64, F64)> = [
  (:blues, white, 0.35, 1.0),
  (:hot, black, 0.25, 0.9),
  (:hot, white, 0.0, 0.55),
  (:blue_to_red, white, 0.0, 0.3),
  (:rd_bu, white, 0.7, 1.0),
  (:grays, black, 0.3, 1.0),
  (:grays, white, 0.0, 0.7),
]

// Returns a chart with a label of any size, in one line or two, on data that's flat or sloping.
fn any_labeled(edit rng: random.Rng) -> (Chart, List<Dot>) {
  (map, ink, low, high) = pick(edit rng, pairings)
  (from, to) = (rng.float(), rng.float())
  slope = pick(edit rng, [0.0, (to - from) / 160.0])
  var chart = Chart.around(rect(8, 8, 160, 88), rect(184, 8, 16, 88))
  chart.draw_bar(share => map.color(share))
  chart.draw_cells(160, 1, (x, _) => map.color(low + (high - low) * (from + slope * F64(x))))

  stroke = rng.between(1, 4)
  (width, height) = (2 * stroke + rng.between(2, 12), 3 * stroke + rng.between(4, 18))
  (left, is_soft) = (rng.between(12, 30), rng.chance(0.3))
  var label = List<Dot>(), top = rng.between(12, 27)
  for _ in 0..rng.between(1, 2) {
    label += if is_soft {
      soft_digits(left, top + 15)
    } else {
      eights(rect(left, top, width, height), stroke)
    }

    top += rng.between(2, 4) + if is_soft { 15 } else { height }
  }

  chart.write(label, ink)
  (chart, label)
}

test "no label that stands out is data, and the plot beyond its edge is" (seed: u32) {
  var rng = random.new(seed)
  (chart, label) = any_labeled(edit rng)
  reading = chart.read()
  expect chart.count_spoiled(reading, label) == 0

  right = label.map(dot => dot.x).max() else 0
  expect cells_in(reading, rect(right + 1, 8, 167 - right, 88)).all(cell => cell is :value(_))
}

test "nor is more than a tenth of one in a JPEG of quality 90 or more" (seed: u32) {
  var rng = random.new(seed)
  var (chart, label) = any_labeled(edit rng)
  chart.save_as_jpeg(rng.between(90, 100), pick(edit rng, Codec.all))
  expect 10 * chart.count_spoiled(chart.read(), label) <= label.count(dot => dot.opacity >= 0.5)
}

test "a label that runs across small cells isn't data either" {
  (map, ink, low, high) = pairings[each(0..pairings.size)]
  var chart = Chart.around(rect(8, 8, 160, 80), rect(184, 8, 16, 80))
  chart.draw_bar(share => map.color(share))
  chart.draw_cells(8, 4, (column, row) => map.color(low + (high - low) * scatter(column, row)))
  label = eights(rect(41, 36, 12, 22), each(1, 2, 3))
  chart.write(label, ink)
  expect chart.count_spoiled(chart.read(), label) == 0
}

test "nor is a dense one in a corner, which has even data on only two sides" {
  var chart = Chart.around(rect(8, 8, 160, 88), rect(184, 8, 16, 88))
  chart.draw_bar(share => ColorMap.hot.color(share))
  chart.draw_cells(1, 1, (_, _) => ColorMap.hot.color(0.11))
  label = eights(rect(12, 12, 10, 21), 3) + eights(rect(12, 37, 10, 21), 3)
  chart.write(label, white)
  expect chart.count_spoiled(chart.read(), label) == 0
}

test "steep data is still data right up to a hard edge, and in the holes of letters" {
  (map, ink) = each((ColorMap.rainbow, black), (ColorMap.hot, black), (ColorMap.blues, white))
  var chart = Chart.around(rect(8, 8, 96, 64), rect(120, 8, 16, 64))
  chart.draw_bar(share => map.color(share))
  chart.draw_cells(96, 64, (x, y) => map.color(0.3 + F64(x + y) / 240.0))
  label = eights(rect(36, 30, 10, 18), 2)
  chart.write(label, ink)
  reading = chart.read()
  expect chart.count_spoiled(reading, label) == 0
  expect cells_in(reading, chart.plot).count(cell => cell is not :value(_)) == label.size
}

test "black or white cells are data, even where they run together like letters" {
  (map, side) = (each(ColorMap.blues, :hot), each(2, 3, 5, 8))
  var chart = Chart.around(rect(8, 8, 120, 120), rect(144, 8, 16, 120))
  chart.draw_bar(share => map.color(share))
  chart.draw_cells(120 / side, 120 / side, (x, y) => map.color((5.0 * scatter(x, y)).floor() / 4.0))

  // A few that are between two larger patches look just like dashes.
  expect cells_in(chart.read(), chart.plot).count(cell => cell is :not_data) <= 144
}
