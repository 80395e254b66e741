// Finds whether a bar ends in the color that it begins with. Its slices may not show that, since
// the frame, blur or a rectangle that's a little short can hide the last few.

import ./color { Color, black, white }

// How many slices an end may have lost. On a short bar that's limited to a share of its length.
const most_hidden = 8
const length_per_hidden = 16

// How near two colors of one gradient are, and how near the ends come if they meet.
const gradient_step = 12
const meeting = 18

// Any two dark ends meet at black, and any two pale ones at white, so this near them doesn't count.
const extreme = 50

// An end is followed on in this many hops, to keep them shorter than `meeting`.
const hops = 16

// Whether the bar's two ends would meet, if they ran on a little.
pub fn is_cyclic(slices: [Color?]) -> Bool {
  colors = slices.filter_map(slice => slice)
  reach = min(most_hidden, colors.size / length_per_hidden)
  if reach == 0 { return false }
  (start, end) = (run_on(colors[..=reach]), run_on(colors.reversed()[..=reach]))
  start.any(a => end.any(b => a.is_near(b, meeting)))
}

// Given the slices from an end inward, returns the colors that as many more would pass through. A
// stepped bar has none, since its last step is the last.
fn run_on(colors: [Color]) -> List<Color> {
  (end, inner) = (colors[0], colors[colors.size - 1])
  next = colors.first_where(color => color != end) else return []
  if colors[1] == end and not next.is_near(end, gradient_step) { return [] }
  List
    .filled_by(hops + 1, hop => end.away_from(inner, hop, hops))
    .filter(color => not color.is_near(black, extreme) and not color.is_near(white, extreme))
}
