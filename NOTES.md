# Notes

## Open questions
There are none.

## Rules that must always hold
1. A color that's at widely separated places on the bar is marked ambiguous, and I'm never given a
   single value for it, even where it falls between two of the bar's pixels or the bar has seams or
   tick marks. Nor does saving a contour plot as a JPEG turn a wide band into single values or
   checker. That's all within the limits that README.md gives.
2. Text, and every other pixel that's judged not to be data, stays byte for byte as it was.
   The page, and black or white text, get no value, within the limits that README.md gives.
3. A higher value is never painted darker than a lower one, in my own colors too.
4. The value that I'm given for a pixel is the one that the bar shows for its color.
5. The bar is repainted as the chart is, in my own colors too, so it still works as the chart's
   legend.
6. On a clean bar of even steps, I get every level, however many there are, however long the bar
   is and however steeply its colors change, within the limits that README.md gives.
7. The bar's frame and its black, white or gray tick marks never give a color a value, and stay byte
   for byte as they were. The page and the pointed ends that my rectangle takes in never give a
   color a value or a range. Both are within the limits that README.md gives.
8. Seams and tick marks on the bar don't turn a color that the scale has once into a range or a
   checker, within the limits that README.md gives.
9. A table cell's value is one that a pixel of that cell has, and that most of its data agrees
   with. It's never an average, and a cell whose data is mostly ambiguous never gets one.
10. Asking for a table changes no pixel's answer, and nothing in the repainted picture. My colors
    change no pixel's value or range, and no table's cell.
11. A call that's refused changes neither my picture nor my grid.

## Other rules
- A square bar counts as upright.
- A rectangle whose colors are all within the tolerance of its first is refused.
- Ticks may come in any order, and may be up to 8 pixels past the rectangle as I drew it, so one
  may be in a point. Their values have to be finite, to keep rising or keep falling along the bar,
  and to be positive on a logarithmic scale. Past the outer ticks, the nearest two set the rate.
- An end of the rectangle whose color carries on into the page beside the bar is margin, unless the
  bar is fading to that color there. In a JPEG, the margin is what's past the end of the bar's
  sides. Neither is margin if a tick is more than 2 pixels into it.
- The bar is its straight part. What's trimmed off is read like the rest of the picture, so a point
  in its end's color is repainted as that end is.
- A point is an end that narrows against the page through at least three widths, to half of the
  bar's or less, losing a pixel from each side at least every two strokes. A round cap counts, and a
  rounded corner doesn't. It takes the stripe of its own color at its base if that breaks the bar's
  run of colors. Otherwise it takes what a triangle of its slope would, but no step of an even bar.
- A bar counts as a JPEG's if it has small ripples along it or across it, so a dithered one does
  too. Those that seams make don't count.
- A stripe across the bar that's no wider than a stroke is a step if it carries on the bar's run of
  colors. A black, white or gray one has to be about where the two steps before it point, and at an
  end of the bar it has to be as wide as the other steps, to within a pixel. Among even steps, a
  tinted one only has to be as wide as the others.
- Any other thin black, white or gray stripe is ink, and doesn't make that color ambiguous. One in a
  darker or paler form of the bar's color gives no values either, but it does make exactly that
  color ambiguous.
- A stripe that's paler or darker than the bar on both sides is a seam or a mark, if it's no wider
  than a stroke, and no wider than half of the separation. The scale is taken to run straight on
  under it. In a JPEG, its blur and ringing go with it, for 8 pixels on each side.
- A color that's about as near to two distant stretches of the bar is ambiguous. So is one that a
  JPEG's bar comes within 19 of, goes 10 further from, and comes back to at a widely separated
  place.
- A smooth bar is cyclic if its ends would meet when run on for 8 pixels each, or for a sixteenth of
  its length if that's less. The colors at its very ends are then ambiguous. Meeting near black or
  white doesn't count.
- A band that's no wider than the separation gets the value of its middle.
- The blur and ringing at the edge of a band, as in a JPEG, count as that band.
- The page runs on wherever its color is joined to it, and a plain area is within 6 of one color, or
  half the tolerance if that's more. Data of that color keeps its value if a frame keeps it apart.
- There's no option to say that a plot has no ink, or that a bar is stepped.
- The bar's own pixels have cells and values, as its points may, so leave them out of any
  statistics.
- The whole picture is read with the one bar. To read one panel of several, crop it first.
- Repainting checks only the buffer's size, so pass it the picture that was read, or one that was
  repainted from that.
