// Turns the labeled ticks into a value for each place on the color bar.

import ./problem { Problem }

// A label on the color bar. Its position is a y in the picture if the bar is upright, and an x if
// it's wider than it's tall. A whole number is the middle of that row or column of pixels.
pub data Tick { position: F64, value: F64 }

// How the values run from one tick to the next, and on past the outer ones.
pub type Spacing = linear | logarithmic

// A distance from the bar's low-valued end, in fractions of a pixel.
pub type Place = u32

// A chart has more colors than a short bar has pixels, so places are finer than pixels.
pub const places_per_pixel = 16

// The first and last of some places.
pub data Span { low: Place, high: Place }

// Returns the places from one pixel of the bar to another, counting from its low end.
pub fn Span.of_pixels(first: Int, last: Int) -> Span {
  Span { low: Place(first * places_per_pixel), high: Place(last * places_per_pixel) }
}

pub fn Span.middle(self) -> Place { Place((Int(@low) + @high) / 2) }

pub fn Span.is_wider(self, places: Int) -> Bool { Int(@high) - @low > places }

// A rectangle is often drawn just inside the bar's frame, which leaves the outer ticks beyond its
// ends. A tick that's further off than this was measured on the wrong axis or from the wrong
// origin.
const tick_margin = 8.0

pub type Scale {
  pub readonly last: Place,
  // The value at each place from 0 to the last.
  pub readonly values: List<F64>,
  // Whether the values fall as the picture's coordinate grows, as on most upright bars.
  pub readonly is_reversed: Bool,
} where last > 0 and values.size == Int(last) + 1
  claim every a in 0..@values.size {
    every b in a..@values.size { @values[a] <= @values[b] }
  }

// Makes the scale of a bar that's `length` pixels long, and begins at the coordinate `start`.
pub fn Scale.new(ticks: [Tick], spacing: Spacing, start: Size, length: Size) -> Scale {
  require length >= 2

  (first, last) = (F64(start), F64(start + length - 1))
  check_ticks(ticks, spacing, first, last)
  sorted = ticks.sorted_by(tick => tick.position)
  is_reversed = sorted[0].value > sorted[1].value
  for i in 1..sorted.size {
    (a, b) = (sorted[i - 1], sorted[i])
    keeps_direction = if is_reversed { a.value > b.value } else { a.value < b.value }
    if a.position == b.position or not keeps_direction { fail Problem.ticks_out_of_order }
  }

  last_place = Place((length - 1) * places_per_pixel)
  var values = List<F64>()
  for place in 0..Int(last_place) + 1 {
    offset = F64(place) / F64(places_per_pixel)
    value = interpolate(sorted, spacing, if is_reversed { last - offset } else { first + offset })
    if not value.is_finite() { fail Problem.values_overflow }

    // Rounding could otherwise make the values dip where they're very close together.
    values.push(if values.last() is some(previous) and previous > value { previous } else { value })
  }

  Scale { last: last_place, values, is_reversed }
}

fn check_ticks(ticks: [Tick], spacing: Spacing, first: F64, last: F64) {
  if ticks.size < 2 { fail Problem.too_few_ticks }
  for index, tick in ticks {
    if not first - tick_margin <= tick.position <= last + tick_margin {
      fail Problem.tick_off_bar(index)
    }

    if not tick.value.is_finite() or (spacing is :logarithmic and tick.value <= 0.0) {
      fail Problem.bad_tick_value(index)
    }
  }
}

// The ticks are in order of position. Past the outer ones, the nearest two set the rate.
fn interpolate(ticks: [Tick], spacing: Spacing, position: F64) -> F64 {
  next = ticks.partition_point(tick => tick.position <= position).clamp(1, ticks.size - 1)
  (a, b) = (ticks[next - 1], ticks[next])
  share = (position - a.position) / (b.position - a.position)
  match spacing {
    :linear => a.value + (b.value - a.value) * share
    :logarithmic => a.value * (b.value / a.value).pow(share)
  }
}
