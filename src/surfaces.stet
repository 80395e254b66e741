// Finds the even areas of the data, which ink and blended edges are judged against.
//
// A surface is an even area that's broader than any stroke, or the background of a cell with
// writing in it.

part proofs/surfaces

import ./bar { Bar }
import ./color { Color }
import ./legend
import ./mask
import ./options { Options, StrokeWidth }
import ./picture { Picture }
import ./project { Match }

const directions = [(1, 0), (0, 1), (1, 1), (1, -1)]

// How uneven a surface may be. The rougher it is, the more a stroke has to stand out from it.
pub table Texture | roughness: Int {
  smooth          | 1
  grainy          | 6
}

// On a smooth slope, a pixel's place is within this fraction of the bar's length from halfway
// between its neighbors' places.
const bends_per_bar = 128

pub type Surfaces {
  pub readonly picture: Picture,
  pub readonly matches: [Match],
  pub readonly is_blank: [Bool],
  pub readonly is_cell: [Bool],
  // The even areas without their outermost pixels, which may be the soft edge of something else.
  pub readonly is_core: List<Bool>,
  pub readonly is_surface: List<Bool>,
  // How far a stroke's color has to be from the surfaces beside it.
  pub readonly contrast: Int,
  pub readonly options: Options,
}

pub fn Surfaces.new(
  picture: Picture,
  bar: Bar,
  matches: [Match],
  is_blank: [Bool],
  is_cell: [Bool],
  texture: Texture,
  options: Options,
) -> Surfaces {
  claim identical(result.picture, picture)
  claim every x in 0..picture.width {
    every y in 0..picture.height {
      every color: Color {
        if legend.is_patch(picture.bytes, picture.width, x, y, options.widest_stroke, color) {
          result.is_surface.get(y * picture.width + x) == true
        }
      }
    }
  }

  max_bend = texture.roughness * bar.scale.last / bends_per_bar
  unevenness = texture.roughness * options.noise()
  is_smooth = find_smooth(picture, matches, max_bend, unevenness)
  prove every x in 0..picture.width {
    every y in 0..picture.height {
      every color: Color {
        if legend.is_patch(picture.bytes, picture.width, x, y, options.widest_stroke, color) {
          mask.has_square(is_smooth, picture.width, x, y, options.widest_stroke - 1)
        }
      }
    }
  } by {
    a_patch_is_smooth(picture, is_smooth, x, y, options.widest_stroke, color)
  }

  // A smooth pixel vouches for its neighbors too, which adds one on each side of a square.
  is_core = mask.in_squares(is_smooth, picture.width, u8(options.widest_stroke - 1))
  is_broad = mask.grown(is_core, picture.width)
  is_surface = List.filled_by(is_broad.size, at => is_broad[at] or is_cell[at])
  contrast = 2 * unevenness + options.noise()
  Surfaces { picture, matches, is_blank, is_cell, is_core, is_surface, contrast, options }
}

// Flags the pixels that are midway between their neighbors in every direction.
fn find_smooth(picture: Picture, matches: [Match], max_bend: Int, unevenness: Int) -> List<Bool> {
  claim flags_flat_pixels(picture, result, picture.height - 1, 0)

  var is_smooth = List.filled(picture.size(), false)
  for y in 1..picture.height - 1 {
    for x in 1..picture.width - 1 {
      invariant flags_flat_pixels(picture, is_smooth, y, x)

      at = picture.index(x, y)
      if is_smooth_at(picture, matches, at, max_bend, unevenness) { is_smooth[at] = true }
    }
  }

  is_smooth
}

fn is_smooth_at(
  picture: Picture,
  matches: [Match],
  at: Int,
  max_bend: Int,
  unevenness: Int,
) -> Bool {
  claim if is_flat(picture, at) { result }

  directions.all(((dx, dy)) => {
    step = dy * picture.width + dx
    is_midway_in_place(matches[at - step], matches[at], matches[at + step], max_bend)
      or picture.color(at).is_midway(picture.color(at - step), picture.color(at + step), unevenness)
  })
}

// A steep slope is straight in places even where the bar's path turns a corner.
fn is_midway_in_place(before: Match, middle: Match, after: Match, max_bend: Int) -> Bool {
  before is :at(a)
    and middle is :at(place)
    and after is :at(b)
    and ((Int(a) + b) / 2 - place).abs() <= max_bend
}
