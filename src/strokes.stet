// Finds text and lines that are drawn over the chart in colors that the bar has too.
//
// A surface is an even area that's broader than any stroke, or the background of a cell with
// writing in it. Being thin isn't enough to make a pixel a stroke, as noisy data is thin
// everywhere. It also has to interrupt a surface, and look like ink.

part proofs/strokes

import ./bar { Bar }
import ./color { Color, white }
import ./legend
import ./mask
import ./options { Options, StrokeWidth }
import ./picture { Picture }
import ./project { Match }

const directions = [(1, 0), (0, 1), (1, 1), (1, -1)]

// Small text has no surface between its strokes, so the nearest may be this many strokes away.
const strokes_to_surface = 3

// How uneven a surface may be. The rougher it is, the more a stroke has to stand out from it.
pub table Texture | roughness: Int {
  smooth          | 1
  grainy          | 6
}

// On a smooth slope, a pixel's place is within this fraction of the bar's length from halfway
// between its neighbors' places.
const bends_per_bar = 128

pub type Surfaces {
  pub readonly picture: Picture,
  matches: [Match],
  pub readonly is_blank: [Bool],
  pub readonly is_cell: [Bool],
  // The even areas without their outermost pixels, which may be the soft edge of something else.
  pub readonly is_core: List<Bool>,
  pub readonly is_surface: List<Bool>,
  // How far a stroke's color has to be from the surfaces beside it.
  contrast: Int,
  options: Options,
}

pub fn Surfaces.new(
  picture: Picture,
  bar: Bar,
  matches: [Match],
  is_blank: [Bool],
  is_cell: [Bool],
  texture: Texture,
  options: Options,
) -> Surfaces {
  claim identical(result.picture, picture)
  claim every x in 0..picture.width {
    every y in 0..picture.height {
      every color: Color {
        if legend.is_patch(picture.bytes, picture.width, x, y, options.widest_stroke, color) {
          result.is_surface.get(y * picture.width + x) == true
        }
      }
    }
  }

  max_bend = texture.roughness * bar.scale.last / bends_per_bar
  unevenness = texture.roughness * options.noise()
  is_smooth = find_smooth(picture, matches, max_bend, unevenness)
  prove every x in 0..picture.width {
    every y in 0..picture.height {
      every color: Color {
        if legend.is_patch(picture.bytes, picture.width, x, y, options.widest_stroke, color) {
          mask.has_square(is_smooth, picture.width, x, y, options.widest_stroke - 1)
        }
      }
    }
  } by {
    a_patch_is_smooth(picture, is_smooth, x, y, options.widest_stroke, color)
  }

  // A smooth pixel vouches for its neighbors too, which adds one on each side of a square.
  is_core = mask.in_squares(is_smooth, picture.width, u8(options.widest_stroke - 1))
  is_broad = mask.grown(is_core, picture.width)
  is_surface = List.filled_by(is_broad.size, at => is_broad[at] or is_cell[at])
  contrast = 2 * unevenness + options.noise()
  Surfaces { picture, matches, is_blank, is_cell, is_core, is_surface, contrast, options }
}

// Flags the pixels that are midway between their neighbors in every direction.
fn find_smooth(picture: Picture, matches: [Match], max_bend: Int, unevenness: Int) -> List<Bool> {
  claim flags_flat_pixels(picture, result, picture.height - 1, 0)

  var is_smooth = List.filled(picture.size(), false)
  for y in 1..picture.height - 1 {
    for x in 1..picture.width - 1 {
      invariant flags_flat_pixels(picture, is_smooth, y, x)

      at = picture.index(x, y)
      if is_smooth_at(picture, matches, at, max_bend, unevenness) { is_smooth[at] = true }
    }
  }

  is_smooth
}

fn is_smooth_at(
  picture: Picture,
  matches: [Match],
  at: Int,
  max_bend: Int,
  unevenness: Int,
) -> Bool {
  claim if is_flat(picture, at) { result }

  directions.all(((dx, dy)) => {
    step = dy * picture.width + dx
    is_midway_in_place(matches[at - step], matches[at], matches[at + step], max_bend)
      or picture.color(at).is_midway(picture.color(at - step), picture.color(at + step), unevenness)
  })
}

// A steep slope is straight in places even where the bar's path turns a corner.
fn is_midway_in_place(before: Match, middle: Match, after: Match, max_bend: Int) -> Bool {
  before is :at(a)
    and middle is :at(place)
    and after is :at(b)
    and ((Int(a) + b) / 2 - place).abs() <= max_bend
}

pub fn Surfaces.is_stroke(self, x: Int, y: Int) -> Bool {
  claim if @is_surface.get(y * @picture.width + x) == true { not result }

  if @is_surface[@picture.index(x, y)] { return false }

  // Only the diagonals reach a surface from where two lines cross. One alone may just cut a corner.
  @is_stroke_across(x, y, 1, 0)
    or @is_stroke_across(x, y, 0, 1)
    or (@is_stroke_across(x, y, 1, 1) and @is_stroke_across(x, y, 1, -1))
}

// The way from a pixel to the first surface in one direction.
data Approach { surface: Color, start: Int, step: Int, distance: Int }

fn Surfaces.is_stroke_across(self, x: Int, y: Int, dx: Int, dy: Int) -> Bool {
  before = @find_approach(x, y, -dx, -dy) else return false
  after = @find_approach(x, y, dx, dy) else return false
  color = @picture.color(before.start)
  if color.is_blend(before.surface, after.surface, @contrast) { return false }
  [before, after].any(approach => @is_gray_ink(approach) or @has_fringe(approach))
}

// The page only counts as a surface if nothing else is in the way, or the corner of a noisy plot
// would be a stroke across it. A transparent page counts as white.
fn Surfaces.find_approach(self, x: Int, y: Int, dx: Int, dy: Int) -> Approach? {
  start = @picture.index(x, y)
  var is_unbroken = true
  for distance in 1..=strokes_to_surface * @options.widest_stroke {
    at = try @picture.find(x + distance * dx, y + distance * dy)
    if @is_blank[at] and not is_unbroken { return none }
    if @is_blank[at] or @is_surface[at] {
      surface = if @picture.is_opaque(at) { @picture.color(at) } else { white }
      return Approach { surface, start, step: dy * @picture.width + dx, distance }
    }

    is_unbroken =
      is_unbroken and @picture.color(at).is_near(@picture.color(start), @options.noise())
  }

  none
}

// Whether gray ink on the surface explains the pixel. A sharp peak in the data may end in white
// too, but it climbs through the bar's other hues on the way.
fn Surfaces.is_gray_ink(self, approach: Approach) -> Bool {
  if not @picture.color(approach.start).is_inked(approach.surface, @options.noise()) {
    return false
  }

  for distance in 1..approach.distance {
    at = approach.start + distance * approach.step
    is_inked = @picture.color(at).is_inked(approach.surface, @contrast)
    if not is_inked and @matches[at] is not :nowhere { return false }
  }

  true
}

// Whether the pixel's color fades into the surface through one that isn't on the bar, as the edge
// of colored text does. Data would keep to the bar's colors.
fn Surfaces.has_fringe(self, approach: Approach) -> Bool {
  color = @picture.color(approach.start)
  for distance in 1..min(approach.distance, @options.widest_stroke + 1) {
    at = approach.start + distance * approach.step
    next = @picture.color(at)
    if next.is_near(color, @options.noise()) { continue }
    return @matches[at] is :nowhere
      and not next.is_near(approach.surface, @options.noise())
      and next.is_blend(color, approach.surface, @options.contrast())
  }

  false
}
