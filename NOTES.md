# Notes

## Open questions
There are none.

## Rules that must always hold
1. A color that's at widely separated places on the bar is marked ambiguous, and I'm never given a
   single value for it, even where it falls between two of the bar's pixels or the bar has seams or
   tick marks. Nor does saving a contour plot as a JPEG turn a wide band into single values or
   checker. That's all within the limits that README.md gives.
2. Text, and every other pixel that's judged not to be data, stays byte for byte as it was.
   The page, and black or white text, get no value, within the limits that README.md gives.
3. A higher value is never painted darker than a lower one, in my own colors too.
4. The value that I'm given for a pixel is the one that the bar shows for its color.
5. The bar is repainted as the chart is, in my own colors too, so it still works as the chart's
   legend.
6. On a clean bar of even steps, I get every level, however many there are, however long the bar
   is and however steeply its colors change, within the limits that README.md gives.
7. The bar's frame and its black, white or gray tick marks never give a color a value, and stay byte
   for byte as they were. The page and the pointed ends that my rectangle takes in never give a
   color a value or a range. Both are within the limits that README.md gives.
8. Seams and tick marks on the bar don't turn a color that the scale has once into a range or a
   checker, within the limits that README.md gives.
9. A table cell's value is one that a pixel of that cell has, and that most of its data agrees
   with. It's never an average, and a cell whose data is mostly ambiguous never gets one.
10. Asking for a table changes no pixel's answer, and nothing in the repainted picture. My colors
    change no pixel's value or range, and no table's cell.
11. A call that's refused changes neither my picture nor my grid.

## Other rules
- A square bar counts as upright.
- A rectangle whose colors are all within the tolerance of its first is refused.
- Ticks may come in any order, and may be up to 8 pixels past the rectangle as I drew it, so one
  may be in a point. Their values have to be finite, to keep rising or keep falling along the bar,
  and to be positive on a logarithmic scale. Past the outer ticks, the nearest two set the rate.
- An end of the rectangle whose color carries on into the page beside the bar is margin, unless the
  bar is fading to that color there. In a JPEG, the margin is what's past the end of the bar's
  sides. Neither is margin if a tick is more than 2 pixels into it.
- A bar counts as a JPEG's if it has small ripples along it or across it, so a dithered one does
  too. Those that seams make don't count.
- A thin black, white or gray stripe of ink on the bar doesn't make that color ambiguous, whatever
  the size of the steps around it. One in a darker or paler form of the bar's color gives no values
  either, but it does make exactly that color ambiguous.
- A color that's about as near to two distant stretches of the bar is ambiguous.
- A smooth bar is cyclic if its ends would meet when run on for 8 pixels each, or for a sixteenth of
  its length if that's less. The colors at its very ends are then ambiguous. Meeting near black or
  white doesn't count.
- A band that's no wider than the separation gets the value of its middle.
- The blur and ringing at the edge of a band, as in a JPEG, count as that band.
- Small or thin cells that look like ink get no value. There's no option to say that a plot has no
  ink, or that a bar is stepped.
- The bar's own pixels have cells and values, as its points may, so leave them out of any
  statistics.
- The whole picture is read with the one bar. To read one panel of several, crop it first.
- Repainting checks only the buffer's size, so pass it the picture that was read, or one that was
  repainted from that.
