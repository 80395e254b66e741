import random
import ./color { rgb }

// Each slice is a blue of this level.
fn spans_of(levels: [Int]) -> List<Span> {
  spans(levels.map(level => some(rgb(0, 0, u8(level)))), :jpeg)
}

fn noisy(level: Int, length: Int) -> List<Int> { List.filled_by(length, at => level + at % 3) }

fn is_band(found: [Span], first: Int, last: Int) -> Bool {
  found[first..=last].all(span => span == Span.of_pixels(first, last))
}

fn has_no_band(found: [Span]) -> Bool { found.all(span => not span.is_wider(0)) }

test "blur and ringing go to the band on their side of the edge" {
  found = spans_of(noisy(50, 20) + [62, 38, 50, 80, 125, 150, 168, 140] + noisy(150, 20))
  expect is_band(found, 0, 23) and is_band(found, 24, 47)
}

test "a band carries on across a line" {
  var slices = (noisy(50, 30) + noisy(150, 30)).map(level => some(rgb(0, 0, u8(level))))
  slices[10] = none
  found = spans(slices, :jpeg)
  expect found[9] == Span.of_pixels(0, 29) and found[11] == found[9]
}

test "a thin stripe of another color isn't part of the band around it" {
  found = spans_of(noisy(50, 20) + [120] + noisy(50, 20) + noisy(200, 20))
  expect found[20] == Span.of_pixels(20, 20) and found[0] == Span.of_pixels(0, 40)
}

test "a gradient that a band runs into isn't its blur" {
  found = spans_of(noisy(50, 120) + List.filled_by(30, at => 56 + 4 * at))
  expect is_band(found, 0, 121) and has_no_band(found[122..])
}

test "a gradient isn't a band, even a faint one beside a jump" {
  step = each(1, 5)
  expect has_no_band(spans_of(List.filled_by(30, at => step * at) + List.filled(30, 255)))
}

test "clean bands aren't run together, however alike they are" {
  expect has_no_band(spans_of(List.filled_by(60, at => 50 + 4 * (at / 20))))
}

test "bands of any widths and levels are found exactly through mild noise" (seed: u32) {
  var rng = random.new(seed)
  var levels = List<Int>(), bands = List<(Int, Int)>(), level = rng.between(10, 245)
  for _ in 0..rng.between(1, 8) {
    width = rng.between(13, 40)
    bands.push((levels.size, levels.size + width - 1))
    for at in 0..width { levels.push(level + 2 * rng.between(-1, 1) + at % 2) }
    level = (level - 10 + rng.between(40, 196)) % 236 + 10
  }

  found = spans_of(levels)
  for (first, last) in bands { expect is_band(found, first, last) }
}

test "a clear edge isn't the ringing of a far stronger one nearby" {
  found = spans_of(noisy(70, 33) + noisy(30, 13) + noisy(222, 25))
  expect is_band(found, 0, 32) and is_band(found, 33, 45) and is_band(found, 46, 70)
}

test "a band is one band if a JPEG has only rounded some of its blocks the other way" {
  found = spans_of(noisy(120, 30) + List.filled(8, 70) + List.filled(22, 69) + noisy(20, 30))
  expect is_band(found, 30, 59)
}

test "the thin halo around a sharp edge goes to the bands beside it" {
  halo = each([rgb(0, 123, 228), rgb(29, 178, 255)], [rgb(1, 104, 255), rgb(1, 104, 255)])
  beyond = List.filled(30, rgb(1, 197, 255)) + List.filled(30, rgb(35, 255, 220))
  found =
    spans((List.filled(30, rgb(0, 104, 255)) + halo[..] + beyond).map(color => some(color)), :jpeg)
  expect found[30] == found[0] and found[30].is_wider(0) and found[31].is_wider(0)
}

test "the slices that the frame has darkened go to the last band" {
  found = spans_of([60, 110] + noisy(180, 30) + noisy(250, 30))
  expect is_band(found, 0, 31)
}

test "a band that's far from its neighbors may ripple further than a faint one" {
  rippled = each(
    List.filled(14, 120) + noisy(135, 46),
    List.filled_by(60, at => [128, 128, 112, 112, 144, 144][at % 6]),
  )
  found = spans_of(noisy(10, 30) + rippled + noisy(250, 30))
  expect is_band(found, 30, 89)
}

test "any slices at all are each inside their own span" (slices: List<Color?>) {
  for at, span in spans(slices, :jpeg) { expect span.low <= 16 * at <= span.high }
}
