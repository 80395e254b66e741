// Finds the long stretches where a noisy bar keeps one color. Unlike a band, such a stretch has no
// edges, and its noise may leave a slice at one end nearer to that color than all the rest are.

import ./color { Color, median }
import ./options { Percent }
import ./project { Match }
import ./scale { Span, places_per_pixel }

// How far from a stretch's color most of its slices are, and how far its two halves may differ.
const flat_ripple = 4
const drift = 2

// The frame's ringing may take a whole stretch this far from the same color in the plot.
const offset = 12

// A JPEG can flatten or spoil this many slices.
const block = 8

// `around` also takes in the slopes beside the stretch, for as far as they could be mistaken for
// it.
pub data Flat { color: Color, span: Span, around: Span }

// The slices begin at the bar's low end.
pub fn find(slices: [Color?], separation: Percent) -> List<Flat> {
  indexes = List.filled_by(slices.size, at => at).filter(at => slices[at] is not none)
  colors = slices.filter_map(slice => slice)
  length = max(colors.size * separation / 100 + 1, block)
  var flats = List<Flat>(), start = 0
  while start + length <= colors.size {
    middle = start + length / 2
    if flat_color(colors[start..start + length]) is some(color)
        and stretch_around(colors, middle, color) is some(stretch) {
      flats.push(Flat {
        color,
        span: Span.of_pixels(indexes[stretch.first], indexes[stretch.last]),
        around: Span.of_pixels(indexes[stretch.before], indexes[stretch.after]),
      })

      start = max(start, stretch.last)
    }

    start += 1
  }

  flats
}

fn flat_color(colors: [Color]) -> Color? {
  if not colors[0].is_near(colors[colors.size - 1], 2 * flat_ripple) { return none }
  usual = try median(colors)
  (early, late) = (try median(colors[..colors.size / 2]), try median(colors[colors.size / 2..]))
  is_level = 4 * colors.count(color => color.is_near(usual, flat_ripple)) >= 3 * colors.size
  if is_level and early.is_near(late, drift) { usual } else { none }
}

// The first and last slices of a stretch, and of the slopes beside it.
data Stretch { before: Int, first: Int, last: Int, after: Int }

fn stretch_around(colors: [Color], middle: Int, usual: Color) -> Stretch? {
  var low = middle, high = middle
  while low > 0 and colors[low - 1].is_near(usual, offset) { low -= 1 }
  while high < colors.size and colors[high].is_near(usual, offset) { high += 1 }
  first = low + try colors[low..high].find_where(color => color.is_near(usual, flat_ripple))
  last = low + try colors[low..high].find_last_where(color => color.is_near(usual, flat_ripple))

  // A slow gradient looks level too, but it takes three times as long to go three times as far.
  if 2 * (last + 1 - first) < high - low { return none }

  // The frame hides how a stretch ends, if it comes that near.
  end = colors.size - 1
  Stretch {
    before: max(low - block, 0),
    first: if low <= block { 0 } else { first },
    last: if high + block > end { end } else { last },
    after: min(high + block - 1, end),
  }
}

// Whether a color could be this stretch's, though its match leaves the stretch out. A band that's
// been found by its edges is taken at its word, unless it's only a part of the stretch.
pub fn Flat.is_missed_by(self, found: Match, color: Color) -> Bool {
  blur = block * places_per_pixel
  color.is_near(@color, offset) and match found {
    :nowhere => false
    :at(_) | :scattered(_) => true
    :band(band) =>
      band.overlaps(@span) and (band.low > @span.low + blur or band.high + blur < @span.high)
  }
}

// Whether a match makes one band with this stretch, and isn't from somewhere else on the bar.
pub fn Flat.is_beside(self, found: Match) -> Bool {
  found is :band(_) or (found.span() is some(span) and @around.takes_in(span))
}
