// Why a blend is rounded as it should be, and why one that's further along is no darker.

part of palette

proof fn toward_is_between(from: Color, to: Color, part: Int, whole: Int) {
  require 0 <= part <= whole, 0 < whole <= Place.max_value()

  claim is_between(from.toward(to, part, whole), from, to, part, whole)
}

proof fn further_is_no_darker(
  colors: [Color],
  near: Color,
  far: Color,
  low: Int,
  high: Int,
  whole: Int,
) {
  require never_darkens(colors), low <= high, whole > 0
  require is_along(near, colors, low, whole), is_along(far, colors, high, whole)

  claim is_no_darker(far, near)

  gaps = colors.size - 1
  prove every a in 0..gaps {
    every b in 0..gaps {
      if is_between(near, colors[a], colors[a + 1], low * gaps - a * whole, whole)
          and is_between(far, colors[b], colors[b + 1], high * gaps - b * whole, whole) {
        is_no_darker(far, near)
      }
    }
  } by {
    prove low * gaps <= high * gaps
    between_is_in_order(near, colors[a], colors[a + 1], low * gaps - a * whole, whole)
    between_is_in_order(far, colors[b], colors[b + 1], high * gaps - b * whole, whole)
    prove if a > b {
      a == b + 1 and low * gaps == a * whole and high * gaps == a * whole
    }
  }
}

proof fn between_is_in_order(color: Color, from: Color, to: Color, part: Int, whole: Int) {
  require is_no_darker(to, from), whole > 0, is_between(color, from, to, part, whole)

  claim is_no_darker(color, from) and is_no_darker(to, color)
  claim if part == 0 { color == from }
  claim if part == whole { color == to }
  claim every other: Color {
    every further in part..=whole {
      if is_between(other, from, to, further, whole) { is_no_darker(other, color) }
    }
  }
}
