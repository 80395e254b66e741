import ./scale { Spacing }

// A distance between two colors, in a straight line through red, green and blue of 0 to 255.
pub type Tolerance = Int where 0 <= it <= 255
pub type Percent = Int where 0 <= it <= 100
pub type StrokeWidth = Int where 2 <= it <= 100

pub data Options {
  spacing: Spacing = :linear,
  // How far a pixel's color may be from the bar's and still be data. Raise it for a JPEG.
  tolerance: Tolerance = 12,
  // A color is ambiguous if its places on the bar are more than this share of its length apart.
  separation: Percent = 5,
  // The thickest that text and lines are, in pixels. Raise it for a picture that's been enlarged.
  widest_stroke: StrokeWidth = 4,
}

// How far apart two colors may be and still look alike. Rounding alone needs some room, however
// strict the caller is about what's on the bar.
pub fn Options.noise(self) -> Int { max(@tolerance / 2, 6) }

// How far a mark's color has to be from its surroundings to stand out from them.
pub fn Options.contrast(self) -> Int { 3 * @noise() }
