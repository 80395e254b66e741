// Colors, and the geometry of the space that they're in.
//
// That space is plain sRGB, and not a perceptual one, because it's where charts interpolate their
// color maps and where renderers blend text and edges. A blend there is on a straight line.

pub data Color { red: u8, green: u8, blue: u8 }

pub const black = Color { red: 0, green: 0, blue: 0 }
pub const white = Color { red: 255, green: 255, blue: 255 }

// The most that the channels of a gray may differ by. Compression tints a gray slightly.
const gray_spread = 8

pub fn rgb(red: u8, green: u8, blue: u8) -> Color { Color { red, green, blue } }

pub fn Color.squared_distance(self, other: Color) -> Int {
  claim 0 <= result <= 3 * 255 * 255
  claim result
    == (Int(@red) - other.red).power(2)
      + (Int(@green) - other.green).power(2)
      + (Int(@blue) - other.blue).power(2)
  claim (result == 0) == (self == other)

  red = Int(@red) - other.red
  green = Int(@green) - other.green
  blue = Int(@blue) - other.blue
  red * red + green * green + blue * blue
}

// Rounds down.
pub fn Color.distance(self, other: Color) -> Int { @squared_distance(other).isqrt() }

pub fn Color.is_near(self, other: Color, distance: Int) -> Bool {
  @squared_distance(other) <= distance * distance
}

// Black and white count as grays.
pub fn Color.is_gray(self) -> Bool {
  max(@red, max(@green, @blue)) - min(@red, min(@green, @blue)) <= gray_spread
}

pub fn Color.is_black_or_white(self, distance: Int) -> Bool {
  @is_near(black, distance) or @is_near(white, distance)
}

// This is what a JPEG keeps at full resolution. It runs from 0 to 255,000.
pub fn Color.brightness(self) -> Int { 299 * Int(@red) + 587 * Int(@green) + 114 * Int(@blue) }

// Returns the color that's `part` / `whole` of the way from this one to `other`.
pub fn Color.toward(self, other: Color, part: Int, whole: Int) -> Color {
  require 0 <= part <= whole, whole > 0

  rgb(
    mix(@red, other.red, part, whole),
    mix(@green, other.green, part, whole),
    mix(@blue, other.blue, part, whole),
  )
}

fn mix(from: u8, to: u8, part: Int, whole: Int) -> u8 {
  u8((Int(from) * (whole - part) + Int(to) * part + whole / 2) / whole)
}

// Returns the color that's as far in the other direction, or the nearest that there is to it.
pub fn Color.away_from(self, other: Color, part: Int, whole: Int) -> Color {
  toward = @toward(other, part, whole)
  rgb(mirror(toward.red, @red), mirror(toward.green, @green), mirror(toward.blue, @blue))
}

fn mirror(level: u8, middle: u8) -> u8 { u8((2 * Int(middle) - level).clamp(0, 255)) }

pub fn Color.is_midway(self, a: Color, b: Color, distance: Int) -> Bool {
  @is_near(a.toward(b, 1, 2), distance)
}

// Returns how far this color is from the one that's `count` more steps along the way from `a` to
// `b`, which may be outside the range of colors.
pub fn Color.distance_from_run(self, a: Color, b: Color, count: Int) -> Int {
  channels = [(a.red, b.red, @red), (a.green, b.green, @green), (a.blue, b.blue, @blue)]
  channels.sum(((from, to, level)) => (to + count * (Int(to) - from) - level).pow(2)).isqrt()
}

// Whether some mixture of `a` and `b` is within `distance` of this color.
pub fn Color.is_blend(self, a: Color, b: Color, distance: Int) -> Bool {
  @is_near(@nearest_blend(a, b), distance)
}

// Returns the mixture of `a` and `b` that's nearest to this color.
pub fn Color.nearest_blend(self, a: Color, b: Color) -> Color {
  span = a.squared_distance(b)
  if span == 0 { return a }

  // This is the dot product of (self - a) and (b - a), by the law of cosines.
  along = (@squared_distance(a) + span - @squared_distance(b)) / 2
  a.toward(b, along.clamp(0, span), span)
}

// Whether gray ink, at any opacity, could have turned `surface` into this color. Such colors fill
// the triangle between black, white and the surface.
pub fn Color.is_inked(self, surface: Color, distance: Int) -> Bool {
  for (a, b) in [(black, white), (surface, black), (surface, white)] {
    if @is_blend(a, b, distance) { return true }
  }

  // Ink scales down the differences between the channels, so those say how much surface is left.
  whole = surface.chroma_product(surface)
  left = @chroma_product(surface)
  0 < left < whole
    and @is_blend(black.toward(surface, left, whole), white.toward(surface, left, whole), distance)
}

// Three times the dot product of the two colors, once the gray has been taken out of each.
fn Color.chroma_product(self, other: Color) -> Int {
  (Int(@red) - @green) * (Int(other.red) - other.green)
    + (Int(@green) - @blue) * (Int(other.green) - other.blue)
    + (Int(@blue) - @red) * (Int(other.blue) - other.red)
}

// Takes the median of each channel.
pub fn median(colors: [Color]) -> Color? {
  claim every color: Color {
    if 2 * colors.count(other => other == color) > colors.size { result == color }
  }

  if colors.is_empty() { return none }
  reds = colors.map(color => color.red)
  greens = colors.map(color => color.green)
  blues = colors.map(color => color.blue)
  prove every color: Color {
    votes = colors.count(other => other == color)
    reds.count(level => level == color.red) >= votes
      and greens.count(level => level == color.green) >= votes
      and blues.count(level => level == color.blue) >= votes
  }

  rgb(median_level(reds), median_level(greens), median_level(blues))
}

fn median_level(levels: [u8]) -> u8 {
  require not levels.is_empty()

  claim every level: u8 {
    if 2 * levels.count(other => other == level) > levels.size { result == level }
  }

  sorted = levels.sorted()
  middle = levels.size / 2

  sorted[middle]
}
