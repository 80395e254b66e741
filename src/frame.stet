// Finds the bar's frame by its long sides, since color alone can't tell it from a step, or from a
// bar that fades to the same black or white.

import ./color { Color }
import ./geometry { BarView }
import ./legend
import ./margin { Margins }
import ./options { StrokeWidth }

// Leaves out the slices that show an end of the frame, or the margin beyond it.
pub fn without_frame(
  slices: [Color?],
  bar: BarView,
  margins: Margins,
  widest_stroke: StrokeWidth,
) -> List<Color?> {
  spec shown = bar.legend()

  proved require margins.are_page(shown, widest_stroke)

  claim result.size == slices.size
  claim every at, slice in result {
    slice == slices[at] or (slice is none and shown.may_be_frame(at, widest_stroke))
  }

  length = bar.length()
  var kept = copy slices
  for border in find_borders(bar, widest_stroke) {
    if inner_edge(bar, border, margins.before, 1, widest_stroke) is some(edge) {
      kept[..=edge].fill(none)
    }

    if inner_edge(bar, border, length - 1 - margins.after, -1, widest_stroke) is some(edge) {
      kept[edge..].fill(none)
    }
  }

  kept
}

// Returns the indexes of a gray frame's pixels, if they're in the rectangle or within a stroke of
// it. Some of the bar's own may be among them.
pub fn find_pixels(bar: BarView, widest_stroke: StrokeWidth) -> List<Int> {
  claim every index in result { bar.picture.color(index).is_gray() }

  borders = find_borders(bar, widest_stroke)
  grays = borders.map(border => border.color).filter(color => color.is_gray())

  // What's past the outermost side may be a plot.
  (thickness, middle) = (bar.thickness(), bar.middle())
  first = borders
    .filter(border => border.across < middle)
    .map(border => border.across + 1 - border.width)
    .min()
  end = borders
    .filter(border => border.across > middle)
    .map(border => border.across + border.width)
    .max()
  var pixels = List<Int>()
  for slice in -widest_stroke..bar.length() + widest_stroke {
    for across in (first else -widest_stroke)..(end else thickness + widest_stroke) {
      if bar.color(slice, across) is some(color) and grays.has(color) {
        pixels.push(bar.index(slice, across))
      }
    }
  }

  pixels
}

// A side of the frame, or a margin. `across` is the one of its lanes that's nearest to the bar.
data Border { color: Color, across: Int, width: Int }

spec fn is_border(bar: BarView, border: Border, widest_stroke: Int) -> Bool {
  shown = bar.legend()
  -widest_stroke <= border.across <= shown.thickness() + widest_stroke
    and legend.is_colored(
      bar.picture.bytes,
      shown.index(shown.length() / 2, border.across),
      border.color,
    )
}

fn find_borders(bar: BarView, widest_stroke: StrokeWidth) -> List<Border> {
  claim every border in result {
    1 <= border.width <= widest_stroke and is_border(bar, border, widest_stroke)
  }

  middle = bar.middle()
  inside = lane_color(bar, middle)
  var borders = List<Border>()
  for outward in [-1, 1] {
    var previous = inside
    for distance in 1..=middle + widest_stroke {
      across = middle + outward * distance
      lane = lane_color(bar, across)
      if lane is some(color) and lane != previous and lane != inside {
        for width in 1..=widest_stroke {
          if lane_color(bar, across + outward * width) == lane { continue }
          borders.push(Border { color, across, width })
          break
        }
      }

      previous = lane
    }
  }

  borders
}

// Returns the color at a lane's middle, if most of the lane has it.
fn lane_color(bar: BarView, across: Int) -> Color? {
  length = bar.length()
  middle = try bar.color(length / 2, across)
  lane = List.filled_by(length, slice => bar.color(slice, across))
  if 2 * lane.count(color => color == middle) > length { middle } else { none }
}

// Returns the frame's innermost slice at one end of the rectangle, if that takes any in. The
// frame's end begins where its side does, which may be outside, and is as thick.
fn inner_edge(
  bar: BarView,
  border: Border,
  end: Int,
  inward: Int,
  widest_stroke: StrokeWidth,
) -> Int? {
  spec shown = bar.legend()

  proved require is_border(bar, border, widest_stroke)

  claim if result is some(edge) {
    0 <= edge < shown.length()
      and shown.has_side_color(edge, widest_stroke)
      and (inward != 1 or edge < end + widest_stroke + border.width)
      and (inward != -1 or edge > end - widest_stroke - border.width)
  }

  for depth in -border.width..=widest_stroke {
    if bar.color(end + inward * depth, border.across) != border.color { continue }
    edge = end + inward * (depth + border.width - 1)
    is_inside = 0 <= edge < bar.length()
    crosses_bar = bar.color(edge, bar.middle()) == border.color
    return if is_inside and crosses_bar { edge } else { none }
  }

  none
}
