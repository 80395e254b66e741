# Reviews

## 2027-01-09, at d58e568

Four bugs were found. None is in repainting with your own colors.

I tried about 5,000 charts with known answers: 18 scales, smooth and stepped, with all sorts of
frames, pages, tick marks and loose rectangles, and also scaled or saved as JPEGs. Then came bars
that repeat their colors, bars of up to 256 levels, text over the plot, tables with wrong layouts,
lists of colors good and bad, a file cut short, a repainted chart read again, and 4K charts. A
million random small pictures and options gave no panic. The text was drawn shapes, not a real font.

### Bugs, worst first

Each was seen with the small caller. The pictures are 640 by 448 and white, with the plot at
50,40,480,360 and the bar at 560,40,20,L. Each has a black frame of one pixel just outside it. L is
360 unless it's given. Row r of the bar shows t = (L − 0.5 − r) / L, and the ticks are 100 at 39.5
and 0 at 39.5 + L. Scales run straight in RGB, rounded. The *rainbow* runs through (0,0,128) at 0,
(0,0,255) at 1/8, (0,255,255) at 3/8, (255,255,0) at 5/8, (255,0,0) at 7/8 and (128,0,0) at 1. JPEGs
were saved and read by Go's image/jpeg.

**1. A color that the bar passes through twice can get one value, from the wrong place.** It should
be ambiguous, by SPEC.md and rule 1 of NOTES.md.
- In a clean picture, L is 151, and the bar goes twice around the wheel of hues: red, yellow, green,
  cyan, blue, magenta and red, evenly spaced, at 2t mod 1. Fill a cell with yellow (255,255,0), which
  stands for 8.3 and for 58.3. It got the value 8.28 and a dark shade, in the grid and in the table.
  Pure red stands for 0, 50 and 100, and got 50. L = 101 and 121 do the same.
- In a JPEG, the bar is mirrored, so that t has the rainbow's color at |2t − 1|. Fill the plot with
  t = 0.186, and save it at quality 90. The right answer is about 18.6 to 81.4. The pixel at 260,197
  and its table cell got 81.28. At quality 75, t = 0.13 got 86.94. A tolerance of 24 or 40 gives
  that pixel the same values. Without the JPEG, this bar is read correctly.

**2. White or black text on the plot gets values and is repainted, if the scale has that color.**
Its strokes are half of `widest_stroke`, so it should be left alone, by SPEC.md and rule 2.
README.md's exceptions don't cover it. The scale runs from white to (8,48,107). The text is a white
"888" with hard edges, each 8 being a box's outline with a bar across its middle. Strokes are 2
pixels thick, and the digits are 2 apart.
- In a clean picture, column x of the plot, from 0, shows t = (x + 0.5) / 480. The digits are 8 by
  13, from 400,200, with the bar on their rows 5 and 6. Of the text's 228 pixels, 48 got the value
  0.28, where the data is about 75, and were painted navy. One is 400,200.
- In a JPEG of quality 90, the plot has 8 by 8 cells, and column i of row j shows
  t = ((7i + 11j) mod 20 + 0.5) / 20. The digits are 10 by 18, from 183,53. Of 324 pixels, 166 were
  taken for data, such as 183,53, which got 2.9 in a cell of 72.5. At a tolerance of 24 it's 50.
- Black text on a scale through black, red, yellow and white fares as badly. So does clean text with
  soft edges, 24 pixels tall in strokes of 3, of which up to a fifth was taken for data.

**3. A clean bar of even steps loses levels at its ends.** Rule 7 promises every level, and
README.md keeps a steady fade that's longer than five pixels. The scale is nipy_spectral, evenly
through 000000, 770088, 880099, 0000aa, 0000dd, 0077dd, 0099dd, 00aaaa, 00aa88, 009900, 00bb00,
00dd00, 00ff00, bbff00, eeee00, ffcc00, ff9900, ff0000, dd0000, cc0000 and cccccc. It has 64 steps,
where step k has the color at k / 63, and L is 256. Each of the plot's 8 by 8 cells has one step.
Steps 1, 2, 61 and 62, which are (38,0,43), (76,0,86), (204,74,74) and (204,139,139), should get
about 2.3, 3.9, 96.1 and 97.7. They were taken for no data, so their cells were empty, and they kept
their old colors in the plot and on the bar. With 50 steps and L = 200, the lowest two and the
highest two were lost. With 64 steps and L = 320, none was.

**4. A loose rectangle around a soft frame can lose the whole chart, with no refusal.** The rainbow
bar is 15 wide, and its frame is (128,128,128). The frame bleeds 10% into the pixel on each side of
it. The plot has the cells of bug 2. The rectangle is 554,34,27,372, so the bar still fills most of
its width, as README.md asks, though only just. Every cell should get its value. The middles of 52
of the 64 got none, and nor did any of the bar's middle column. On a page of (240,240,240), all 64
were lost. With one pixel less of margin, all were read.

### Known gaps that could hurt, for the owner to decide

README.md or NOTES.md allows each of these, and I saw each happen.
- A missing cell that's white gets the value 50 on a blue, white and red scale.
- With no frame, a cell of true zeros that's white is empty if it touches the white page, but has
  its value if it's inside the plot.
- A table of 120 gray rows, each 3 pixels tall, had 493 of its 960 cells come out empty.
- A table's rectangle that's 50 pixels off, with cells of 60, gives the neighbors' numbers, and no
  cell is unclear.
- Hard-edged red text on a rainbow plot gets the value 87.6 and is repainted. So is a page in one of
  the bar's tints, and a black frame beside black data, each with that color's value.
- On a bar of 20 steps, each band gets one value, with no sign that it may be 2.5 off.
- Viridis is refused as a list of colors, which is the open question in NOTES.md.

Two more things aren't mentioned there. White labels stay white, as SPEC.md asks, so they're hard to
read where a dark cell has become pale yellow. And 4K of random colors took 42 seconds with a level
bar of 3,680 pixels, where README.md says about 20. With an upright bar it took 17.

## 2027-01-09, at 3c6f77b

Three more bugs were found. The code hasn't changed since the review above, so its four still stand.

I looked where that one didn't, with about 5,000 charts in 24 scales. They had a real font (DejaVu
Sans, drawn by cairo), JPEGs from libjpeg, and pages that were dark, transparent or of two colors.
The bars were short, thin, dithered, enlarged, seamed, or flat for a stretch. The data had cells of
one to four pixels, dots, contour lines and dendrograms.

Nothing went wrong with huge or odd arguments, extreme ticks, eight threads that shared a reading,
or memory over 300 readings. A 4K chart took 1 to 7 seconds, with `widest_stroke` raised or not.

### Bugs, worst first

Each was seen with the small caller. The pictures are laid out as in the review above. *Blue to red*
runs evenly through 0000ff, ffffff and ff0000.

**1. In a JPEG, a color that a smooth bar keeps for a long stretch can get one value, from that
stretch's end.** It should get a range, by SPEC.md and rule 1 of NOTES.md. README.md's limit on
bands in a JPEG is for stepped bars whose bands are faint, narrow or below quality 75.
- The bar is (0,0,255) from 0 to 30, and runs blue to red from 30 to 100. It's at 564,44,20,360,
  with the ticks 0 at 403.5 and 100 at 43.5. Fill the plot with (0,0,255), as for data of 5, and
  save it with libjpeg's defaults at quality 90.
- The right answer is 0.14 to 30.14, which the clean picture gets. The pixel at 290,220 got 29.31,
  and so did the plot as a table of one cell. At quality 75 they got 28.61. A tolerance of 24 or 40
  gives that pixel the same values.
- It depends on where the bar lies among the JPEG's blocks. It happened in 9 of 384 charts whose
  bars were flat from 0 to 30 or from 40 to 60. Nearly every cell of that color then got a value.

**2. A picture with two backgrounds has one of them read as data, if the scale has its color.** The
page should get no value and stay as it was, by README.md's first table and rule 2. README.md's
exception is for a tinted page, and these are plain white and black. The plot has the 8 by 8 cells
of bug 2 above, inside its frame.
- The scale is blue to red. Put a panel of (238,238,238) behind the bar, at 545,25,70,390, as a
  legend's box. All 84,936 pixels of the white page were repainted. The one at 5,5 got the value 50
  and became (132,132,114). Without the panel, the page is left alone.
- The scale runs evenly through black, red, yellow and white. Make the picture's outer 16 pixels
  black, as in a screenshot from a dark viewer. All 33,792 of them were repainted, and 5,5 got 0.14
  and became navy. A surround of (245,245,245) got 50.14 on the RdBu scale of bug 3.

**3. Text that's smoothed for an LCD gets values and is repainted.** Screenshots often have such
text, whose edges have colored fringes. It should be left alone, by SPEC.md and rule 2. Its strokes
are about a pixel thick, it's black or white, and the data under it is flat.
- The scale is RdBu, evenly through 67001f, b2182b, d6604d, f4a582, fddbc7, f7f7f7, d1e5f0, 92c5de,
  4393c3, 2166ac and 053061. Fill the plot with t = 0.875. Draw a white "0123456789" from 200,200,
  in DejaVu Sans of 14 pixels, with `CAIRO_ANTIALIAS_SUBPIXEL`.
- Of the 276 pixels that are at least half ink, 57 were repainted. One is 241,193, which is
  (248,212,206) and got 40.14 where the data is 87.5. With black text on t = 0.425, 27 were, and
  266,198 got 99.72. With gray smoothing, none was.
- In a labeled matrix, it happened on 19 of the 24 scales.

Bug 2 of the review above happens with a real font too. White digits of 14 pixels, with gray
smoothing, had 421 of their 3,542 pixels taken for data on a smooth plot in blue to red.

### Known gaps that could hurt, for the owner to decide

README.md or NOTES.md allows each of these, and I saw each happen.
- The page inside a dendrogram's branches gets the value 50 on blue to red, and is filled with gray,
  where the branches touch the plot. It's taken for white data inside a frame.
- Round dots with soft edges get no value, and keep their old hues, though they're wider than
  `widest_stroke`. On the rainbow, that was all 100 dots of 6 pixels, 91 of 7, and one of 8.
- A matrix of 3-pixel cells can lose its highest values. On black, red, yellow and white, with 100
  on the diagonal and 50 elsewhere, 118 of the diagonal's 120 cells came out empty.
- A bar that's drawn as 256 soft-edged strips over 360 pixels, as from a vector file, has pale seams
  that repeat its colors. On white to navy, 50 of a plain table's 64 cells were then ambiguous.
- A legend of separate swatches, 6 pixels apart on a white page, turns a white band into checker.
- In a JPEG of quality 90, a pale band that ran from 40 to 50, beside another pale one, got the
  single value 41. The band was 36 pixels long, and the bar was 12 wide.
