# Notes

## Open questions
There are none.

## Rules that must always hold
1. A color that's at widely separated places on the bar is marked ambiguous, and I'm never given a
   single value for it, even where it falls between two of the bar's pixels. For a JPEG and its
   bands, that's within the limit that README.md gives.
2. Text, and every other pixel that's judged not to be data, stays byte for byte as it was. The
   page, and black or white text, get no value, within the limits that README.md gives.
3. A higher value is never painted darker than a lower one, in my own colors too.
4. The value that I'm given for a pixel is the one that the bar shows for its color.
5. The bar is repainted as the chart is, in my own colors too, so it still works as the chart's
   legend.
6. A call that's refused changes neither my picture nor my grid.
7. On a clean bar of even steps, I get every level, however many there are, however long the bar
   is and however steeply its colors change, within the limit that README.md gives.
8. The bar's frame and its black, white or gray tick marks never give a color a value, and stay byte
   for byte as they were, within the limit that README.md gives.
9. Saving a contour plot as a JPEG never turns a wide band into single values or checker, within the
   limit that README.md gives.
10. The page and the pointed ends that my rectangle takes in never give a color a value or a range,
    within the limit that README.md gives.
11. A table cell's value is one that a pixel of that cell has, and that most of its data agrees
    with. It's never an average.
12. A table cell whose data is mostly ambiguous never gets a single value.
13. Asking for a table changes no pixel's answer, and nothing in the repainted picture.
14. When I give no colors, the repainted picture is byte for byte what it was before I could give
    any, and my existing calls still work.
15. My colors change no pixel's value or range, and no table's cell.
16. Seams and tick marks on the bar don't turn a color that the scale has once into a range or a
    checker, within the limit that README.md gives. Rule 1 holds on such bars too.

## Other rules
- Places are widely separated if they're more than 5% of the bar's length apart, unless the caller
  says otherwise.
- Where a JPEG's noise leaves it in doubt, I get the range. A bar counts as a JPEG's if it has small
  ripples along it or across it, so a dithered one does too. Those that seams make don't count.
- A wide band of a stepped bar is ambiguous, so it gets a range and no value. It's still painted in
  one shade, on the bar as in the chart. So is a long stretch where a smooth bar keeps one color.
- The blended edge between two cells stays as it was, and so do the soft edges of text.
- A step that carries on the bar's run of colors is part of the bar, however thin, at an end or in
  the middle.
- Any other thin black, white or gray stripe on the bar is ink, whatever the size of the steps
  around it, and doesn't make that color ambiguous. One in a darker or paler form of the bar's color
  gives no values either, but it does make exactly that color ambiguous.
- An end of the rectangle whose color carries on into the page beside the bar is margin, unless the
  bar is fading to that color there, or a tick is more than 2 pixels into it.
- In a JPEG, the margin is what's past the end of the bar's sides, unless a tick is more than 2
  pixels into it.
- A square bar counts as upright.
- Ticks may come in any order, and may be up to 8 pixels past the rectangle as I drew it, so one
  may be in a point. Their values have to be finite, to keep rising or keep falling along the bar,
  and to be positive on a logarithmic scale.
- Values meet every tick, even uneven ones. Past the outer ticks, the nearest two set the rate.
- A rectangle whose colors are all within the tolerance of its first is refused.
- A color that's about as near to two distant stretches of the bar is ambiguous too. So a
  JPEG's few blurred pixels between the bands on both sides of a white middle keep the checker.
- A smooth bar is cyclic if its ends would meet when run on for 8 pixels each, or for a sixteenth of
  its length if that's less. The colors at its very ends are then ambiguous. Meeting near black or
  white doesn't count.
- A band that's no wider than the separation gets the value of its middle.
- The blur and ringing at the edge of a band, as in a JPEG, count as that band.
- Small or thin cells that look like ink get no value. There's no option to say that a plot has no
  ink, or that a bar is stepped.
- A pixel that isn't fully opaque is never data.
- The bar's own pixels have cells and values, as its points may, so leave them out of any
  statistics. A table does: what's in the bar's rectangle, as I drew it, counts as not data there.
- The whole picture is read with the one bar. To read one panel of several, crop it first.
- Repainting checks only the buffer's size, so pass it the picture that was read, or one that was
  repainted from that.
- I may repaint in 2 to 16 colors of my own, evenly spaced along the bar from its lowest value to
  its highest. Between two, each channel runs straight and is rounded, with halves going up.
- A list is refused if a color has less red, green or blue than the one before it, by rule 3, even
  if it gets lighter overall, as viridis does. Equal colors are allowed, and so are black and white,
  though the checker has them too.
- My first and last colors are at the ends of the bar itself, even if my rectangle takes in its
  frame or some of the page. The default colors run over the whole rectangle, once it's trimmed.
- A table has equal cells in a rectangle, or runs between edges that I give. A pixel is in the equal
  cell that holds its middle, or the later one on a boundary. An edge begins a cell.
- A cell's typical pixel is the middle one of its data, or the earlier of two, by low ends and then
  high ends. Another agrees if it's of the same kind, and neither end is widely separated from it.
- A cell is empty if under a tenth of it is data. It has its typical pixel's answer if three
  quarters of its data and a quarter of all of it agree. Otherwise it's unclear.
- A table is refused if it leaves the picture, or has no cells, or a cell with no pixels.
- A table's grid has NaN unless the cell has a value. Its CSV has the value, `low..high` if it's
  ambiguous, `?` if it's unclear, and nothing if it's empty.
