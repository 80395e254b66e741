// A color bar that's been traced and labeled, and so can say what a color stands for.

import ./color { Color }
import ./options { Options, Tolerance }
import ./picture { Picture, Rect }
import ./problem { Problem }
import ./project { Match }
import ./scale { Scale, Span, Tick }
import ./trace { Point }

pub data Bar {
  rect: Rect,
  scale: Scale,
  // The color of each line of pixels across the bar, in the picture's order.
  slices: List<Color?>,
  path: List<Point>,
  // Where the rectangle has each color that isn't a gray, even in what was taken for a line.
  hues: Map<Color, Span>,
  tolerance: Tolerance,
  // Places that are further apart than this are widely separated.
  separation: Int,
}

pub fn Bar.new(picture: Picture, rect: Rect, ticks: [Tick], options: Options) -> Bar {
  if not picture.encloses(rect) { fail Problem.bar_outside_picture }
  (start, length) = trace.extent(rect)
  if length < 2 or trace.thickness(rect) == 0 { fail Problem.flat_bar }

  bar_scale = Scale(ticks, options.spacing, start, length)
  colors = trace.slice_colors(picture, rect)
  slices = trace.without_lines(colors, options)
  path = trace.path(from_low_end(slices, bar_scale), options)
  hues = find_hues(from_low_end(colors, bar_scale))
  places = Int(path[path.size - 1].span.high) - path[0].span.low
  separation = places * options.separation / 100
  Bar { rect, scale: bar_scale, slices, path, hues, tolerance: options.tolerance, separation }
}

fn from_low_end(slices: [Color?], bar_scale: Scale) -> List<Color?> {
  if bar_scale.is_reversed { slices.reversed() } else { slices }
}

fn find_hues(slices: [Color?]) -> Map<Color, Span> {
  var hues = Map<Color, Span>()
  for at, slice in slices {
    color = slice else continue
    if color.is_gray() { continue }
    here = Span.of_pixels(at, at)
    hues[color] = Span { low: (hues.get(color) else here).low, high: here.high }
  }

  hues
}

// Whether the bar has exactly this color at widely separated places.
pub spec fn Bar.repeats(self, color: Color) -> Bool {
  project.is_repeated(@path, color, @separation)
}

pub fn Bar.locate(self, color: Color) -> Match {
  found = project.locate(@path, color, @tolerance, @separation)

  // A thin stripe in a darker or paler form of its surroundings may be a line or may be the bar's
  // own. The path leaves it out, so that it gives no values, but it does count against one.
  if found is :at(_) and @hues.get(color) is some(span) and span.is_wider(@separation) {
    return :scattered(span)
  }

  found
}

// Returns the indexes of the pixels that show the bar itself, and not its frame or a tick mark.
pub fn Bar.own_pixels(self, picture: Picture) -> List<Int> {
  colored_slices = @slices.count(slice => slice is not none)
  var own = List<Int>()
  for across in 0..trace.thickness(@rect) {
    var lane = List<Int>()
    for slice, color in @slices {
      index = trace.pixel_index(picture, @rect, slice, across)
      if color is some(expected) and picture.color(index).is_near(expected, @tolerance) {
        lane.push(index)
      }
    }

    // A margin or a side of the frame only matches where the bar passes through its color.
    if 2 * lane.size > colored_slices { own.append(lane) }
  }

  own
}

// Locates every pixel's color. A pixel that isn't opaque has no definite color, so it's nowhere.
pub fn Bar.locate_pixels(self, picture: Picture) -> List<Match> {
  claim result.size == picture.size()
  claim every index, found in result {
    found == if picture.is_opaque(index) { @locate(picture.color(index)) } else { :nowhere }
  }

  // A chart has far fewer colors than pixels.
  var known = Map<Color, Match>(), matches = List<Match>()
  for index in 0..picture.size() {
    invariant every color, found in known { found == @locate(color) }

    color = picture.color(index)
    if picture.is_opaque(index) {
      matches.push(known.get_or_insert_by(color, () => @locate(color)))
    } else {
      matches.push(:nowhere)
    }
  }

  matches
}
