// Measures how much black or white ink is in a pixel, given the ground that it's on.

import ./color { Color }
import ./ground { Ground }
import ./options { Options }
import ./picture { Picture }

// The percentages of ink that make a pixel part of a stroke, and part of its solid middle.
pub const least_cover = 40
pub const solid_cover = 60

// A pixel that's within this percentage of its ground has no ink to speak of.
pub const clear_cover = 20

// A JPEG leaves solid ink about this near to its own brightness.
const ink_ringing = 24_000

// Black or white ink, and what it may have been drawn on.
pub data Pen {
  color: Color,
  picture: Picture,
  grounds: [Ground?],
  is_surface: [Bool],
  is_jpeg: Bool,
  options: Options,
}

// Returns the percentage of the way from a ground to the ink that a pixel is, if it stands out
// enough and gray ink could have made it. This goes by brightness, since a JPEG smears the hue of
// anything thin.
pub fn Pen.cover_over(self, under: Ground, at: Int) -> Int? {
  (color, contrast) = (@picture.color(at), @options.contrast())
  room = under.color.distance(@color)
  if room <= under.leeway(@options) { return none }
  if not color.is_inked(under.color, max(contrast, room / 4)) { return none }
  base = under.color.brightness()
  100 * (color.brightness() - base) / (@color.brightness() - base)
}

// Returns the percentage of ink over a pixel's own ground, or 0 if it can't be measured.
pub fn Pen.cover(self, at: Int) -> Int {
  if @grounds[at] is some(under) { @cover_over(under, at) else 0 } else { 0 }
}

pub fn Pen.is_pure(self, at: Int) -> Bool {
  color = @picture.color(at)
  color.is_near(@color, @options.noise())
    or (@is_jpeg and (color.brightness() - @color.brightness()).abs() <= ink_ringing)
}

// Whether a pixel has its ground's color, apart from any hue that a JPEG has smeared over it.
pub fn Pen.is_bare(self, at: Int, under: Ground) -> Bool {
  @picture.color(at).is_near(under.color, under.leeway(@options))
    or (@is_jpeg and @cover_over(under, at) is some(cover) and cover.abs() <= clear_cover)
}

// Whether a pixel has more ink than grain could explain, and isn't just a pale hue of the bar's.
pub fn Pen.is_plain_at(self, at: Int) -> Bool {
  under = @grounds[at] else return false
  is_faint = not @is_jpeg and @picture.color(at).is_near(under.color, 4 * @options.contrast())
  least = if is_faint or under.texture is :grainy { 80 } else { 50 }
  @cover(at) >= least and (@is_jpeg or @picture.color(at).is_inked(under.color, @options.noise()))
}

// Whether a pixel beside a stroke has some of its ink, going by its ground or by the next one out.
pub fn Pen.is_soft_edge(self, at: Int, dx: Int, dy: Int) -> Bool {
  if @grounds[at] is some(under) and under.texture is :smooth {
    // Faint ink has to be exact, or the drift of steep data would pass for it.
    color = @picture.color(at)
    is_faintly_inked = not color.is_near(under.color, @options.contrast())
      and color.is_blend(under.color, @color, @options.noise())

    if is_faintly_inked or @cover(at) >= least_cover { return true }
  }

  beyond = @step(at, dx, dy) else return false
  (@cover_over(Ground { color: @picture.color(beyond), texture: :grainy }, at) else 0)
    >= least_cover
}

pub fn Pen.step(self, from: Int, dx: Int, dy: Int) -> Int? {
  @picture.find(from % @picture.width + dx, from / @picture.width + dy)
}
