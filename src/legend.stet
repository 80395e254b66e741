// What the color bar's rectangle shows, read straight from the caller's bytes. Only claims use
// this, so that they don't rely on the tracing that they judge.

import ./color { Color }
import ./options { Options }
import ./picture { Rect }

// The bar in a picture that's `width` pixels wide. A slice is a line of pixels across it.
pub spec data Legend { bytes: [u8], width: Size, rect: Rect }

pub spec fn Legend.is_upright(self) -> Bool { @rect.height >= @rect.width }

pub spec fn Legend.start(self) -> Size {
  if @is_upright() { @rect.y } else { @rect.x }
}

pub spec fn Legend.length(self) -> Size { max(@rect.width, @rect.height) }

pub spec fn Legend.thickness(self) -> Size { min(@rect.width, @rect.height) }

// Whether a rectangle is another one with some slices cut off its ends, and still lies the same
// way.
pub spec fn is_stretch_of(part: Rect, whole: Rect) -> Bool {
  if whole.height >= whole.width {
    (part.x, part.width) == (whole.x, whole.width)
      and whole.y <= part.y <= whole.y + whole.height - part.height
      and part.height >= part.width
  } else {
    (part.y, part.height) == (whole.y, whole.height)
      and whole.x <= part.x <= whole.x + whole.width - part.width
      and part.width > part.height
  }
}

pub spec fn Legend.is_outside(self, x: Int, y: Int) -> Bool {
  x < @rect.x or x >= @rect.x + @rect.width or y < @rect.y or y >= @rect.y + @rect.height
}

pub spec fn Legend.index(self, slice: Int, across: Int) -> Int {
  (x, y) = if @is_upright() { (across, slice) } else { (slice, across) }
  (@rect.y + y) * @width + @rect.x + x
}

// Whether a pixel is opaque and has exactly this color.
pub spec fn is_colored(bytes: [u8], index: Int, color: Color) -> Bool {
  0 <= 4 * index
    and 4 * index + 3 < bytes.size
    and bytes[4 * index] == color.red
    and bytes[4 * index + 1] == color.green
    and bytes[4 * index + 2] == color.blue
    and bytes[4 * index + 3] == 255
}

// Whether every pixel within `reach` of x and y is in the picture, and has exactly this color.
pub spec fn is_patch(bytes: [u8], width: Size, x: Int, y: Int, reach: Int, color: Color) -> Bool {
  reach <= x < width - reach and reach <= y and every row in y - reach..=y + reach {
    every column in x - reach..=x + reach { is_colored(bytes, row * width + column, color) }
  }
}

// Whether most of a slice has exactly this color. The rest may be a frame or a tick mark.
pub spec fn Legend.shows(self, slice: Int, color: Color) -> Bool {
  opaque

  2 * @votes(slice, color, @thickness()) > @thickness()
}

// Counts the pixels that have this color, among the first few of a slice.
pub spec fn Legend.votes(self, slice: Int, color: Color, pixels: Int) -> Int {
  if pixels <= 0 { return 0 }
  vote = if is_colored(@bytes, @index(slice, pixels - 1), color) { 1 } else { 0 }
  @votes(slice, color, pixels - 1) + vote
}

// Whether a color is on two slices that are further apart than the caller's share of the rectangle.
// A gray only counts where it's unbroken, as the frame is at both ends too.
pub spec fn Legend.repeats(self, color: Color, options: Options) -> Bool {
  any a in 0..@length() {
    any b in 0..@length() {
      @shows(a, color)
        and @shows(b, color)
        and 100 * (b - a) > (@length() - 1) * options.separation
        and ((@has_hue(a, color, options.widest_stroke)
            and @has_hue(b, color, options.widest_stroke))
          or (@is_unbroken(a, options.widest_stroke) and @is_unbroken(b, options.widest_stroke)))
    }
  }
}

// Whether the color that a slice shows is neither a gray nor, for all that's known, the page.
pub spec fn Legend.has_hue(self, slice: Int, color: Color, widest_stroke: Int) -> Bool {
  is_hue(color, 8) and not @may_be_margin(slice, widest_stroke)
}

// Whether a slice is in a stretch that's too wide to be a line, along which the color changes by
// no more than 12 a pixel.
pub spec fn Legend.is_unbroken(self, slice: Int, widest_stroke: Int) -> Bool {
  any first in 0..@length() - widest_stroke {
    first <= slice <= first + widest_stroke
      and (every at in first..=first + widest_stroke { @is_inside(at, widest_stroke) })
      and every at in first..first + widest_stroke { @runs_on(at) }
  }
}

pub spec fn Legend.is_inside(self, slice: Int, widest_stroke: Int) -> Bool {
  not @may_be_margin(slice, widest_stroke) and not @may_be_frame(slice, widest_stroke)
}

// Whether a slice joins the page, and so do all from there to an end of the rectangle.
pub spec fn Legend.may_be_margin(self, slice: Int, widest_stroke: Int) -> Bool {
  @is_page(0, slice + 1, widest_stroke) or @is_page(slice, @length(), widest_stroke)
}

pub spec fn Legend.is_page(self, start: Int, end: Int, widest_stroke: Int) -> Bool {
  every slice in start..end { @joins_page(slice, widest_stroke) }
}

// Whether a slice has one color from its middle to more than a stroke beyond one side of the
// rectangle, and that color is beside the bar elsewhere too.
pub spec fn Legend.joins_page(self, slice: Int, widest_stroke: Int) -> Bool {
  any page: Color {
    @joins(slice, -widest_stroke - 1, page) or @joins(slice, @thickness() + widest_stroke, page)
  }
}

pub spec fn Legend.joins(self, slice: Int, lane: Int, page: Color) -> Bool {
  middle = @thickness() / 2
  @is_beside(lane, page) and every across in min(lane, middle)..=max(lane, middle) {
    is_colored(@bytes, @index(slice, across), page)
  }
}

// Whether a lane has this color somewhere that the bar's middle doesn't.
pub spec fn Legend.is_beside(self, lane: Int, color: Color) -> Bool {
  any slice in 0..@length() {
    is_colored(@bytes, @index(slice, lane), color)
      and not is_colored(@bytes, @index(slice, @thickness() / 2), color)
  }
}

// Whether a slice is near an end or its margin, and it or one further in has the color of the
// frame's side.
pub spec fn Legend.may_be_frame(self, slice: Int, widest_stroke: Int) -> Bool {
  any edge in 0..@length() {
    ((slice <= edge and @is_page(0, edge + 1 - 2 * widest_stroke, widest_stroke))
        or (edge <= slice and @is_page(edge + 2 * widest_stroke, @length(), widest_stroke)))
      and @has_side_color(edge, widest_stroke)
  }
}

// Whether a slice's middle pixel has a color that's also halfway along the rectangle, inside it or
// within a stroke, as the frame's is.
pub spec fn Legend.has_side_color(self, slice: Int, widest_stroke: Int) -> Bool {
  any color: Color {
    is_colored(@bytes, @index(slice, @thickness() / 2), color)
      and any across in -widest_stroke..=@thickness() + widest_stroke {
        is_colored(@bytes, @index(@length() / 2, across), color)
      }
  }
}

pub spec fn Legend.runs_on(self, slice: Int) -> Bool {
  any color: Color {
    any next: Color {
      @shows(slice, color) and @shows(slice + 1, next) and are_near(color, next, 12)
    }
  }
}

pub spec fn Legend.has_unbroken(self, color: Color, widest_stroke: Int) -> Bool {
  any slice in 0..@length() { @shows(slice, color) and @is_unbroken(slice, widest_stroke) }
}

// Whether a pixel has one of the bar's vivid colors, and so has everything within a stroke of it.
pub spec fn Legend.has_vivid_patch(self, x: Int, y: Int, options: Options) -> Bool {
  any color: Color {
    is_patch(@bytes, @width, x, y, options.widest_stroke, color)
      and is_vivid(color, options)
      and @has_unbroken(color, options.widest_stroke)
  }
}

// Whether each slice has its own color this far across it, as it doesn't in the frame's side.
pub spec fn Legend.is_clear_lane(self, across: Int) -> Bool {
  every slice in 0..@length() {
    any color: Color {
      @shows(slice, color) and is_colored(@bytes, @index(slice, across), color)
    }
  }
}

pub spec fn are_near(a: Color, b: Color, distance: Int) -> Bool {
  (red, green, blue) = (Int(a.red) - b.red, Int(a.green) - b.green, Int(a.blue) - b.blue)
  red * red + green * green + blue * blue <= distance * distance
}

// Whether a color is too far from gray to be taken for a gray page, and the tolerance leaves room
// to tell it from a tinted one.
pub spec fn is_vivid(color: Color, options: Options) -> Bool {
  options.tolerance >= 6 and is_hue(color, 8 + max(options.tolerance, 12))
}

// Whether two of a color's channels differ by more than `spread`.
pub spec fn is_hue(color: Color, spread: Int) -> Bool {
  (red, green, blue) = (Int(color.red), Int(color.green), Int(color.blue))
  (red - green).abs() > spread or (green - blue).abs() > spread or (blue - red).abs() > spread
}
