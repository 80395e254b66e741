// Finds the bar's frame by its long sides, since color alone can't tell it from a step, or from a
// bar that fades to the same black or white.
//
// A lane is a line of pixels down the bar's length.

import ./color { Color }
import ./legend { Legend }
import ./margin { Margins }
import ./options { StrokeWidth }
import ./picture { Picture, Rect }
import ./trace

// Leaves out the slices that show an end of the frame, or the margin beyond it.
pub fn without_frame(
  slices: [Color?],
  picture: Picture,
  bar: Rect,
  margins: Margins,
  widest_stroke: StrokeWidth,
) -> List<Color?> {
  spec shown = Legend { bytes: picture.bytes, width: picture.width, rect: bar }

  proved require margins.are_page(shown, widest_stroke)

  claim result.size == slices.size
  claim every at, slice in result {
    slice == slices[at] or (slice is none and shown.may_be_frame(at, widest_stroke))
  }

  (_, length) = trace.extent(bar)
  var kept = copy slices
  for side in find_sides(picture, bar, widest_stroke) {
    if inner_edge(picture, bar, side, margins.before, 1, widest_stroke) is some(edge) {
      kept[..=edge].fill(none)
    }

    if inner_edge(picture, bar, side, length - 1 - margins.after, -1, widest_stroke) is some(edge) {
      kept[edge..].fill(none)
    }
  }

  kept
}

// Returns the indexes of a gray frame's pixels, if they're in the rectangle or within a stroke of
// it. Some of the bar's own may be among them.
pub fn find_pixels(picture: Picture, bar: Rect, widest_stroke: StrokeWidth) -> List<Int> {
  claim every index in result { picture.color(index).is_gray() }

  sides = find_sides(picture, bar, widest_stroke)
  grays = sides.map(side => side.color).filter(color => color.is_gray())

  // What's past the outermost side may be a plot.
  (thickness, middle) = (trace.thickness(bar), trace.thickness(bar) / 2)
  first = sides.filter(side => side.across < middle).map(side => side.across + 1 - side.width).min()
  end = sides.filter(side => side.across > middle).map(side => side.across + side.width).max()
  var pixels = List<Int>()
  for slice in -widest_stroke..trace.extent(bar).1 + widest_stroke {
    for across in (first else -widest_stroke)..(end else thickness + widest_stroke) {
      if trace.color_at(picture, bar, slice, across) is some(color) and grays.has(color) {
        pixels.push(trace.pixel_index(picture, bar, slice, across))
      }
    }
  }

  pixels
}

// A side of the frame, or a margin. `across` is the one of its lanes that's nearest to the bar.
data Side { color: Color, across: Int, width: Int }

spec fn is_side(picture: Picture, bar: Rect, side: Side, widest_stroke: Int) -> Bool {
  shown = Legend { bytes: picture.bytes, width: picture.width, rect: bar }
  -widest_stroke <= side.across <= shown.thickness() + widest_stroke
    and legend.is_colored(picture.bytes, shown.index(shown.length() / 2, side.across), side.color)
}

fn find_sides(picture: Picture, bar: Rect, widest_stroke: StrokeWidth) -> List<Side> {
  claim every side in result {
    1 <= side.width <= widest_stroke and is_side(picture, bar, side, widest_stroke)
  }

  middle = trace.thickness(bar) / 2
  inside = lane_color(picture, bar, middle)
  var sides = List<Side>()
  for outward in [-1, 1] {
    var previous = inside
    for distance in 1..=middle + widest_stroke {
      across = middle + outward * distance
      lane = lane_color(picture, bar, across)
      if lane is some(color) and lane != previous and lane != inside {
        for width in 1..=widest_stroke {
          if lane_color(picture, bar, across + outward * width) == lane { continue }
          sides.push(Side { color, across, width })
          break
        }
      }

      previous = lane
    }
  }

  sides
}

// Returns the color at a lane's middle, if most of the lane has it.
fn lane_color(picture: Picture, bar: Rect, across: Int) -> Color? {
  (_, length) = trace.extent(bar)
  middle = try trace.color_at(picture, bar, length / 2, across)
  lane = List.filled_by(length, slice => trace.color_at(picture, bar, slice, across))
  if 2 * lane.count(color => color == middle) > length { middle } else { none }
}

// Returns the frame's innermost slice at one end of the rectangle, if that takes any in. The
// frame's end begins where its side does, which may be outside, and is as thick.
fn inner_edge(
  picture: Picture,
  bar: Rect,
  side: Side,
  end: Int,
  inward: Int,
  widest_stroke: StrokeWidth,
) -> Int? {
  spec shown = Legend { bytes: picture.bytes, width: picture.width, rect: bar }

  proved require is_side(picture, bar, side, widest_stroke)

  claim if result is some(edge) {
    0 <= edge < shown.length()
      and shown.has_side_color(edge, widest_stroke)
      and (inward != 1 or edge < end + widest_stroke + side.width)
      and (inward != -1 or edge > end - widest_stroke - side.width)
  }

  for depth in -side.width..=widest_stroke {
    if trace.color_at(picture, bar, end + inward * depth, side.across) != side.color { continue }
    edge = end + inward * (depth + side.width - 1)
    is_inside = 0 <= edge < trace.extent(bar).1
    crosses_bar = trace.color_at(picture, bar, edge, trace.thickness(bar) / 2) == side.color
    return if is_inside and crosses_bar { edge } else { none }
  }

  none
}
