// Smooth bars that pass through their colors more than once.

import random
import ../src/color { black, rgb, white }
import ./kit/answers { middle_of }
import ./kit/canvas { rect }
import ./kit/chance { pick }
import ./kit/chart { Chart }
import ./kit/color_maps { ColorMap }
import ./kit/jpeg { Codec }

fn twice(share: F64) -> F64 { 2.0 * share - (2.0 * share).floor() }

fn mirrored(share: F64) -> F64 { (2.0 * share - 1.0).abs() }

test "yellow and red get their ranges on a bar that goes twice around the hues" {
  (yellow, red) = (rgb(255, 255, 0), rgb(255, 0, 0))
  (length, color) = each((101, yellow), (121, yellow), (151, yellow), (151, red))
  (low, high) = if color == yellow { (8.3, 58.3) } else { (0.0, 100.0) }
  var chart = Chart.full_size(rect(560, 40, 20, length))
  chart.draw_bar(share => ColorMap.wheel.color(twice(share)))
  chart.draw_cells(1, 1, (_, _) => color)
  chart.expect_range(low, high, 1.0)
}

test "a mirrored rainbow's colors get their ranges in a JPEG" {
  (data, quality, codec) =
    each((0.13, 75, Codec.alternating), (0.17, 80, Codec.alternating), (0.186, 90, Codec.repeating))
  var chart = Chart.full_size()
  chart.draw_bar(share => ColorMap.rainbow.color(mirrored(share)))
  chart.draw_cells(1, 1, (_, _) => ColorMap.rainbow.color(mirrored(data)))
  chart.save_as_jpeg(quality, codec)
  chart.expect_range(100.0 * data, 100.0 - 100.0 * data, 3.0)
}

// A bar that runs through a scale twice, the second time the same way or the other.
type Fold = twice | mirrored

fn Fold.along(self, share: F64) -> F64 {
  if self is :twice { twice(share) } else { mirrored(share) }
}

// Returns the two values that stand for a share of the scale.
fn Fold.values(self, along: F64) -> (F64, F64) {
  (if self is :twice { 50.0 * along } else { 50.0 - 50.0 * along }, 50.0 + 50.0 * along)
}

// Expects each share of the scale to get a range that takes in both of its values. Those in
// `hidden` may be left as not data instead.
fn Chart.expect_both(self, fold: Fold, shares: [F64], slack: F64, hidden: [F64] = []) {
  reading = @read()
  for row, along in shares {
    (low, high) = fold.values(along)
    if high - low < 10.0 { continue }
    cell = middle_of(reading, @cell(1, shares.size, 0, row))
    if cell is :not_data and hidden.has(along) { continue }
    expect cell is :ambiguous(range) and range.low <= low + slack and range.high >= high - slack
  }
}

test "every color that a clean bar repeats gets both places, whatever the bar's length" (
  seed: u32,
  fold: Fold,
) {
  var rng = random.new(seed)
  map = pick(edit rng, [ColorMap.wheel, :rainbow, :blue_to_red, :hot, :blues])

  // The scale's corners and ends are the furthest from the bar's pixels. It has three or more of
  // those from each corner to the next.
  legs = map.legs()
  length = max(6 * legs, 12) + rng.below(pick(edit rng, [30, 120, 400]))
  shares = List.filled_by(12, i => if i <= legs { F64(i) / F64(legs) } else { rng.float() })
  var chart = Chart.around(rect(4, 4, 12, 144), rect(28, 8, 8, length))
  chart.draw_bar(share => map.color(fold.along(share)))
  chart.draw_cells(1, 12, (_, row) => map.color(shares[row]))

  // README.md allows for the reds at the jump of these three bars.
  hides_red = map is :blue_to_red and fold is :twice and length is 13 | 15 | 17
  hidden = shares.filter(along => hides_red and along > 0.955)
  chart.expect_both(fold, shares, 101.0 / F64(length), hidden)
}

test "a very short bar leaves the red at its jump alone" {
  var chart = Chart.around(rect(4, 4, 12, 144), rect(28, 8, 8, each(13, 15, 17)))
  chart.draw_bar(share => ColorMap.blue_to_red.color(twice(share)))
  chart.draw_cells(1, 1, (_, _) => rgb(255, 0, 0))
  expect middle_of(chart.read(), chart.plot) == :not_data
}

test "and so it does in a JPEG of quality 75 or more, wherever the bar lies" (
  seed: u32,
  fold: Fold,
) {
  var rng = random.new(seed)
  map = pick(edit rng, [ColorMap.wheel, :rainbow, :blue_to_red, :hot, :blues])
  bar = rect(rng.between(56, 71), rng.between(8, 23), 20, rng.between(240, 360))

  // The frame and the jump spoil the colors right beside them.
  shares = List.filled_by(7, _ => 0.08 + 0.84 * rng.float())
  var chart = Chart.around(rect(16, 16, 32, 224), bar)
  chart.draw_bar(share => map.color(fold.along(share)))
  chart.draw_cells(1, 7, (_, row) => map.color(shares[row]))
  chart.save_as_jpeg(rng.between(75, 100), pick(edit rng, Codec.all))
  chart.expect_both(fold, shares, 3.0)
}

test "a mirrored rainbow's colors get their ranges through seams, and through marks in a JPEG" {
  (data, quality): (F64, Int?) = (each(0.13, 0.3, 0.42), each(none, 75, 90))
  var chart = Chart.full_size()
  chart.draw_cells(1, 1, (_, _) => ColorMap.rainbow.color(mirrored(data)))
  if quality is some(level) {
    chart.draw_bar(share => ColorMap.rainbow.color(mirrored(share)))
    chart.draw_marks(4, black)
    chart.save_as_jpeg(level)
  } else {
    chart.draw_strips(256, white, share => ColorMap.rainbow.color(mirrored(share)))
  }

  chart.expect_range(100.0 * data, 100.0 - 100.0 * data, 4.0)
}

// Turns back from 0.46 to 0.54, and then goes on.
fn turning_back(share: F64) -> F64 {
  (if share < 0.46 { share } else if share < 0.54 { 0.92 - share } else { share - 0.16 }) / 0.84
}

test "a short turn back gives a range, clean or in a JPEG, and even with a mark on it" {
  var chart = Chart.full_size()
  chart.draw_bar(share => ColorMap.rainbow.color(turning_back(share)))
  chart.draw_marks(each(0, 1, 6), black)
  chart.draw_cells(1, 1, (_, _) => rgb(128, 255, 127))
  if each(false, true) { chart.save_as_jpeg(90) }
  chart.expect_range(42.0, 58.0, 2.0)
}

test "and so it does through seams" {
  var chart = Chart.full_size()
  chart.draw_strips(each(128, 256), white, share => ColorMap.rainbow.color(turning_back(share)))
  chart.draw_cells(1, 1, (_, _) => rgb(128, 255, 127))
  chart.expect_range(42.0, 58.0, 2.0)
}

test "every color that a bar of strips repeats gets both places, on a white page or a black one" (
  seed: u32,
  fold: Fold,
) {
  var rng = random.new(seed)
  map = pick(edit rng, [ColorMap.rainbow, :viridis, :rd_yl_gn, :blue_to_red, :hot, :blues])
  shares = List.filled_by(12, _ => 0.02 + 0.96 * rng.float())
  var chart = Chart.around(rect(4, 4, 12, 144), rect(28, 8, 8, rng.between(340, 500)))
  page = pick(edit rng, [white, black])
  chart.draw_strips(rng.between(128, 256), page, share => map.color(fold.along(share)))
  chart.draw_cells(1, 12, (_, row) => map.color(shares[row]))
  chart.expect_both(fold, shares, 2.0)
}

test "and so does every one that a JPEG's bar repeats, wherever its marks are" (
  seed: u32,
  fold: Fold,
) {
  var rng = random.new(seed)
  map = pick(edit rng, [ColorMap.rainbow, :viridis, :rd_yl_gn, :blue_to_red, :hot, :blues])
  bar = rect(rng.between(56, 71), rng.between(8, 23), 20, rng.between(240, 360))
  shares = List.filled_by(7, _ => 0.08 + 0.84 * rng.float())
  var chart = Chart.around(rect(16, 16, 32, 224), bar)
  chart.draw_bar(share => map.color(fold.along(share)))
  marks = rng.between(1, 9)
  chart.draw_marks(marks, pick(edit rng, [black, white]))
  chart.draw_cells(1, 7, (_, row) => map.color(shares[row]))
  chart.save_as_jpeg(rng.between(75, 100), pick(edit rng, Codec.all))

  // The bar may not show a color at all, if both of its places are within three pixels of a mark.
  gap = 100.0 / F64(marks + 1)
  hidden = shares.filter(along => {
    (low, high) = fold.values(along)
    [low, high].all(value => {
      any mark in 1..=marks { (value - gap * F64(mark)).abs() * F64(bar.height) <= 300.0 }
    })
  })

  chart.expect_both(fold, shares, 3.0, hidden)
}

test "a repeated color that a JPEG's marks hide in both places is left alone" {
  var chart = Chart.around(rect(16, 16, 32, 224), rect(66, 11, 20, 326))
  chart.draw_bar(share => ColorMap.rd_yl_gn.color(twice(share)))
  chart.draw_marks(7, white)
  chart.draw_cells(1, 1, (_, _) => rgb(138, 205, 103))
  chart.save_as_jpeg(75)
  expect middle_of(chart.read(), chart.plot) == :not_data
}

test "a sharp turn isn't taken for a seam, or for a mark's blur in a JPEG" {
  // In six pixels it runs on by a tenth of the scale, and in six more it's back. It passes none of
  // the scale's corners on the way, since a clean bar needs three pixels between those.
  (map, middle) = (each(ColorMap.rainbow, :blues), each(0.14, 0.25, 0.4, 0.51, 0.65, 0.76))
  var chart = Chart.around(rect(16, 16, 48, 48), rect(80, 16, 20, 360))
  chart.draw_bar(share => map.color(share + max(1.0 - 60.0 * (share - middle).abs(), 0.0) / 10.0))
  chart.draw_cells(1, 1, (_, _) => map.color(middle + 0.08))
  quality: Int? = each(none, 75, 90)
  if quality is some(level) { chart.save_as_jpeg(level) }
  chart.expect_range(100.0 * middle, 100.0 * middle + 8.0, 3.0)
}

test "a faint scale's turn back stays a checker in a JPEG with marks, and isn't painted as a band" {
  var chart = Chart.around(rect(16, 16, 48, 48), rect(80, 16, 20, 360))
  chart.draw_bar(share => ColorMap.blues.color(turning_back(share)))
  chart.draw_marks(5, black)
  chart.draw_cells(1, 1, (_, _) => ColorMap.blues.color(turning_back(0.41)))
  chart.save_as_jpeg(75)
  after = chart.repainted(chart.read())
  expect after.pixel(40, 40) != after.pixel(42, 40)
}
