// The scale of a bar that covers the coordinates 100 to 200.
fn scale_of(ticks: [(F64, F64)], spacing: Spacing = :linear) -> Scale {
  Scale.new(ticks.map(((position, value)) => Tick { position, value }), spacing, 100, 101)
}

fn Scale.is_near(self, pixel: Int, value: F64) -> Bool {
  (@values[pixel * places_per_pixel] - value).abs() < 1e-9
}

test "values run between the ticks and on to the bar's ends" {
  scale = scale_of([(125.0, -1.0), (175.0, 1.0)])
  expect not scale.is_reversed
  expect scale.values.size == 1601
  expect scale.is_near(0, -2.0) and scale.is_near(50, 0.0) and scale.is_near(100, 2.0)
}

test "places begin at the low end of a bar whose values fall" {
  scale = scale_of([(110.0, 9.0), (200.0, 0.0)])
  expect scale.is_reversed
  expect scale.is_near(0, 0.0) and scale.is_near(90, 9.0) and scale.is_near(100, 10.0)
}

test "uneven ticks, in any order, are each met" {
  scale = scale_of([(200.0, 50.0), (100.0, -5.0), (150.0, 0.0)])
  expect scale.is_near(25, -2.5) and scale.is_near(50, 0.0) and scale.is_near(75, 25.0)
}

test "a logarithmic scale multiplies" {
  scale = scale_of([(125.0, 1.0), (175.0, 100.0)], :logarithmic)
  expect scale.is_near(0, 0.1) and scale.is_near(50, 10.0) and scale.is_near(100, 1000.0)
}

test "a tick may be on the frame, just past the bar's end" {
  expect scale_of([(98.0, 0.0), (202.0, 104.0)]).is_near(0, 2.0)
}

test "ticks that don't make a scale are refused" {
  good = (100.0, 1.0)
  expect scale_of([]) fails :too_few_ticks
  expect scale_of([good]) fails :too_few_ticks
  expect scale_of([good, (each(91.0, 209.0, F64.nan()), 2.0)]) fails :tick_off_bar(1)
  expect scale_of([good, (150.0, each(F64.nan(), F64.infinity()))]) fails :bad_tick_value(1)
  expect scale_of([(150.0, 0.0), good], :logarithmic) fails :bad_tick_value(0)
  expect scale_of([good, (100.0, 2.0)]) fails :ticks_out_of_order
  expect scale_of([good, (150.0, 1.0)]) fails :ticks_out_of_order
  expect scale_of([good, (150.0, 3.0), (200.0, 2.0)]) fails :ticks_out_of_order
  expect scale_of([good, (101.0, 1e308)]) fails :values_overflow
}

test "each tick is met exactly, however its value rounds" {
  spacing = each(Spacing.linear, :logarithmic)
  (low, middle, high) = each((0.1, 0.7, 2.9), (0.3, 0.9, 1e9), (1.1, 7.7, 15.1))
  scale = scale_of([(100.0, high), (150.0, middle), (200.0, low)], spacing)
  expect scale.values[0] == low and scale.values[800] == middle and scale.values[1600] == high
}

test "a logarithmic scale may span more than one number can hold" {
  scale = scale_of([(100.0, 1e200), (200.0, 1e-200)], :logarithmic)
  expect scale.is_near(50, 1.0)
}

type Exponent = Int where -300 <= it <= 300

test "the exponent runs evenly between any two logarithmic ticks" (a: Exponent, b: Exponent) {
  if a == b { return }
  scale = scale_of([(100.0, F64(10).powi(a)), (200.0, F64(10).powi(b))], :logarithmic)
  for pixel in 0..=100 {
    expected = F64(min(a, b)) + F64((a - b).abs() * pixel) / 100.0
    expect scale.values[pixel * places_per_pixel].log10().is_near(expected, 1e-9)
  }
}
