// Finds text and lines that are drawn over the chart in colors that the bar has too.
//
// A surface is a smooth area that's broader than any stroke. Being thin isn't enough to make a
// pixel a stroke, as noisy data is thin everywhere. It also has to interrupt a surface, and look
// like ink.

import ./bar { Bar }
import ./color { Color, white }
import ./mask
import ./options { Options }
import ./picture { Picture }
import ./project { Match }

const directions = [(1, 0), (0, 1), (1, 1), (1, -1)]

// Small text has no surface between its strokes, so the nearest may be this many strokes away.
const reach_in_strokes = 3

// A slope is smooth if each pixel's place is this close to halfway between its neighbors' places,
// as a share of the bar's length.
const bends_per_bar = 128

pub type Surfaces {
  picture: Picture,
  matches: [Match],
  is_blank: [Bool],
  is_surface: List<Bool>,
  options: Options,
}

pub fn Surfaces.new(
  picture: Picture,
  bar: Bar,
  matches: [Match],
  is_blank: [Bool],
  options: Options,
) -> Surfaces {
  max_bend = Int(bar.scale.last) / bends_per_bar
  var is_smooth = List.filled(picture.size(), false)
  for y in 1..picture.height - 1 {
    for x in 1..picture.width - 1 {
      at = picture.index(x, y)
      is_smooth[at] = directions.all(((dx, dy)) => {
        step = dy * picture.width + dx
        is_midway_in_place(matches[at - step], matches[at], matches[at + step], max_bend)
          or picture.color(at).is_near(
            picture.color(at - step).toward(picture.color(at + step), 1, 2),
            options.noise(),
          )
      })
    }
  }

  // A smooth pixel vouches for its neighbors too, which adds one on each side of a square.
  cores = mask.in_squares(is_smooth, picture.width, u8(options.widest_stroke - 1))
  Surfaces { picture, matches, is_blank, is_surface: mask.grown(cores, picture.width), options }
}

// A steep slope is straight in places even where the bar's path turns a corner.
fn is_midway_in_place(before: Match, middle: Match, after: Match, max_bend: Int) -> Bool {
  before is :at(a)
    and middle is :at(place)
    and after is :at(b)
    and ((Int(a) + b) / 2 - place).abs() <= max_bend
}

pub fn Surfaces.is_stroke(self, x: Int, y: Int) -> Bool {
  if @is_surface[@picture.index(x, y)] { return false }

  // Only the diagonals reach a surface from where two lines cross. One alone may just cut a corner.
  @is_stroke_across(x, y, 1, 0)
    or @is_stroke_across(x, y, 0, 1)
    or (@is_stroke_across(x, y, 1, 1) and @is_stroke_across(x, y, 1, -1))
}

fn Surfaces.is_stroke_across(self, x: Int, y: Int, dx: Int, dy: Int) -> Bool {
  before = @nearest_surface(x, y, -dx, -dy) else return false
  after = @nearest_surface(x, y, dx, dy) else return false
  color = @picture.color(@picture.index(x, y))
  if color.is_blend(before, after, @options.contrast()) { return false }

  color.is_inked(before, @options.noise())
    or color.is_inked(after, @options.noise())
    or @has_fringe(x, y, -dx, -dy, before)
    or @has_fringe(x, y, dx, dy, after)
}

// Returns the color of the first surface in one direction. The page only counts if nothing else is
// in the way, or the corner of a noisy plot would be a stroke across it.
fn Surfaces.nearest_surface(self, x: Int, y: Int, dx: Int, dy: Int) -> Color? {
  color = @picture.color(@picture.index(x, y))
  var is_unbroken = true
  for distance in 1..=reach_in_strokes * @options.widest_stroke {
    at = try @picture.find(x + distance * dx, y + distance * dy)
    next = if @picture.is_opaque(at) { @picture.color(at) } else { white }
    if @is_blank[at] {
      return if is_unbroken { next } else { none }
    }

    if @is_surface[at] { return next }
    is_unbroken = is_unbroken and next.is_near(color, @options.noise())
  }

  none
}

// Whether the pixel's color fades into the surface through one that isn't on the bar, as the edge
// of colored text does. Data would keep to the bar's colors.
fn Surfaces.has_fringe(self, x: Int, y: Int, dx: Int, dy: Int, surface: Color) -> Bool {
  color = @picture.color(@picture.index(x, y))
  for distance in 1..=@options.widest_stroke {
    at = @picture.find(x + distance * dx, y + distance * dy) else return false
    next = @picture.color(at)
    if next.is_near(color, @options.noise()) { continue }
    return @matches[at] is :nowhere
      and not next.is_near(surface, @options.noise())
      and next.is_blend(color, surface, @options.contrast())
  }

  false
}
