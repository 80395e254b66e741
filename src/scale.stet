// Turns the labeled ticks into a value for each place on the color bar.

import ./labels { Labels }
import ./problem { Problem }

// A label on the color bar. Its position is a y in the picture if the bar is upright, and an x if
// it's wider than it's tall. A whole number is the middle of that row or column of pixels.
pub data Tick { position: F64, value: F64 }

// How the values run from one tick to the next, and on past the outer ones.
pub type Spacing = linear | logarithmic

// A distance from the bar's low-valued end, in fractions of a pixel.
pub type Place = u32

// A chart has more colors than a short bar has pixels, so places are finer than pixels.
pub const places_per_pixel = 16

// The first and last of some places.
pub data Span { low: Place, high: Place }

// Returns the places from one pixel of the bar to another, counting from its low end.
pub fn Span.of_pixels(first: Int, last: Int) -> Span {
  Span { low: Place(first * places_per_pixel), high: Place(last * places_per_pixel) }
}

// Returns the shortest span that takes in both.
pub fn Span.joined(self, other: Span) -> Span {
  Span { low: min(@low, other.low), high: max(@high, other.high) }
}

// Returns the shortest span that takes in all of these, if there are any.
pub fn around(spans: [Span]) -> Span? {
  claim if result is some(all) {
    (every span in spans { all.takes_in(span) })
      and (any span in spans { span.low == all.low })
      and any span in spans { span.high == all.high }
  }

  Span {
    low: (try spans.min_by(span => span.low)).low,
    high: (try spans.max_by(span => span.high)).high,
  }
}

pub fn Span.takes_in(self, other: Span) -> Bool { @low <= other.low and other.high <= @high }

pub fn Span.overlaps(self, other: Span) -> Bool { @low <= other.high and other.low <= @high }

pub fn Span.middle(self) -> Place { Place((Int(@low) + @high) / 2) }

pub fn Span.is_wider(self, places: Int) -> Bool { Int(@high) - @low > places }

// A rectangle is often drawn just inside the bar's frame, which leaves the outer ticks beyond its
// ends. A tick that's further off than this was measured on the wrong axis or from the wrong
// origin.
const tick_margin = 8.0

pub type Scale {
  pub readonly last: Place,
  // The value at each place from 0 to the last.
  pub readonly values: List<F64>,
  // Whether the values fall as the picture's coordinate grows, as on most upright bars.
  pub readonly is_reversed: Bool,
} where last > 0 and values.size == Int(last) + 1
  claim every a in 0..@values.size {
    every b in a..@values.size { @values[a] <= @values[b] }
  }

// Returns the place of a slice, which counts from the bar's first in the picture.
pub spec fn Scale.place_of(self, slice: Int) -> Int {
  if @is_reversed { @last - 16 * slice } else { 16 * slice }
}

// Whether each place has the value that the ticks give it, on a bar that begins at `start`.
pub spec fn Scale.follows(self, ticks: [Tick], spacing: Spacing, start: Size) -> Bool {
  Labels { ticks, spacing, is_reversed: @is_reversed }.give_all(start, @last, @values)
}

// Makes the scale of a bar that's `length` pixels long, and begins at the coordinate `start`. If
// that was trimmed from a longer rectangle, `drawn` has the start and length that the ticks are
// beside.
pub fn Scale.new(
  ticks: [Tick],
  spacing: Spacing,
  start: Size,
  length: Size,
  drawn: (Size, Size)? = none,
) -> Scale {
  require length >= 2

  claim if succeeds { result.last == 16 * (length - 1) }
  claim if succeeds { result.follows(ticks, spacing, start) }

  (drawn_start, drawn_length) = drawn else (start, length)
  check_ticks(ticks, spacing, F64(drawn_start), F64(drawn_start + drawn_length - 1))
  (sorted, is_reversed) = in_order(ticks)
  last = Place((length - 1) * places_per_pixel)
  spec given = Labels { ticks, spacing, is_reversed }
  var values = List<F64>()
  for place in 0..Int(last) + 1 {
    invariant given.give_all(start, last, values)

    offset = if is_reversed { last - place } else { place }
    position = F64(start * places_per_pixel + offset) / F64(places_per_pixel)
    value = value_at(sorted, spacing, is_reversed, position)
    prove identical(position, given.position(start, last, place))
    proof labels.order_of_ticks_is_ignored(
      Labels { ..given, ticks: sorted },
      ticks,
      position,
      value,
    )
    proof labels.a_dip_can_be_filled(given, start, last, values, value)

    // Rounding could otherwise make the values dip where they're very close together.
    values.push(if values.last() is some(previous) and previous > value { previous } else { value })
  }

  Scale { last, values, is_reversed }
}

fn check_ticks(ticks: [Tick], spacing: Spacing, first: F64, last: F64) {
  claim if succeeds {
    ticks.size >= 2 and every tick in ticks { is_number(tick) }
  }

  if ticks.size < 2 { fail Problem.too_few_ticks }
  for index, tick in ticks {
    if not first - tick_margin <= tick.position <= last + tick_margin {
      fail Problem.tick_off_bar(index)
    }

    if not tick.value.is_finite() or (spacing is :logarithmic and tick.value <= 0.0) {
      fail Problem.bad_tick_value(index)
    }
  }
}

spec fn is_number(tick: Tick) -> Bool { not tick.position.is_nan() and not tick.value.is_nan() }

spec fn precedes(a: Tick, b: Tick, is_reversed: Bool) -> Bool {
  a.position < b.position and if is_reversed { a.value > b.value } else { a.value < b.value }
}

spec fn are_in_order(ticks: [Tick], is_reversed: Bool) -> Bool {
  ticks.size >= 2 and every b in 0..ticks.size {
    every a in 0..b { precedes(ticks[a], ticks[b], is_reversed) }
  }
}

// Returns the ticks in order of position, and whether their values fall.
fn in_order(ticks: [Tick]) -> (List<Tick>, Bool) {
  require ticks.size >= 2

  claim if succeeds {
    is_permutation(result.0, ticks) and are_in_order(result.0, result.1)
  }

  sorted = ticks.sorted_by(tick => tick.position)
  is_reversed = sorted[0].value > sorted[1].value
  for i in 1..sorted.size {
    (a, b) = (sorted[i - 1], sorted[i])
    keeps_direction = if is_reversed { a.value > b.value } else { a.value < b.value }
    if not (a.position < b.position and keeps_direction) { fail Problem.ticks_out_of_order }
  }

  (sorted, is_reversed)
}

// Past the outer ticks, the nearest two set the rate.
fn value_at(ticks: [Tick], spacing: Spacing, is_reversed: Bool, position: F64) -> F64 {
  proved require are_in_order(ticks, is_reversed) and not position.is_nan()

  claim if succeeds {
    Labels { ticks, spacing, is_reversed }.give(position, result, none)
  }

  next = ticks.partition_point(tick => tick.position <= position).clamp(1, ticks.size - 1)
  (a, b) = (ticks[next - 1], ticks[next])
  share = (position - a.position) / (b.position - a.position)
  var value = match spacing {
    :linear => a.value + (b.value - a.value) * share
    :logarithmic => (a.value.ln() + (b.value.ln() - a.value.ln()) * share).exp()
  }

  if not value.is_finite() { fail Problem.values_overflow }
  if overshoots(a, position, value, is_reversed) { value = a.value }
  if overshoots(b, position, value, is_reversed) { value = b.value }
  value
}

// Whether rounding has left a value on the wrong side of a tick's, or has missed it at the tick.
fn overshoots(tick: Tick, position: F64, value: F64, is_reversed: Bool) -> Bool {
  if position == tick.position { return value != tick.value }
  is_high_side = (position > tick.position) != is_reversed
  if is_high_side { value < tick.value } else { value > tick.value }
}
