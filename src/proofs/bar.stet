// Why an unbroken stretch of the bar's pixels is never left out as a line.

part of bar

proof fn unbroken_slices_are_kept(
  shown: Legend,
  colors: [Color?],
  kept: [Color?],
  widest_stroke: StrokeWidth,
  slice: Int,
) {
  require colors.size == shown.length(),
    kept.size == colors.size,
    shown.is_unbroken(slice, widest_stroke)
  require every at, found in colors {
    every color: Color {
      if shown.shows(at, color) and shown.is_inside(at, widest_stroke) { found == color }
    }
  }

  require every first in 0..colors.size - widest_stroke {
    if bar_lines.runs_on(colors, first, first + widest_stroke) {
      every at in first..=first + widest_stroke { kept[at] == colors[at] }
    }
  }

  claim kept[slice] == colors[slice] and colors[slice] is not none
}
