# heatmap

Inverts a chart's color bar to recover the number behind each pixel, and repaints the chart in a
scale that doesn't depend on hue. It's a Stet library for a program in Rust to call.

You pass the pixels, the bar's rectangle and two or more of its labeled ticks. Each pixel becomes:

| Cell | In the value grid | Repainted as |
|-|-|-|
| `Value(v)` | `v` | A shade from navy (lowest) to pale yellow (highest), or in [your own colors](#your-own-colors) |
| `Ambiguous(range)`, a color from widely separated places on the bar | NaN | A black and white checker, or one shade if it's a wide band of a stepped bar |
| `NotData`: the page, text, lines and blended edges | NaN | Unchanged |

The bar is repainted too, so its labels still apply. If the chart is a table, you can also get
[one number for each cell](#tables).

## Try it

This builds the crate, and has the small caller in hosts/rust draw a rainbow chart and read it back.
The last three arguments are the bar's `x,y,width,height`, and two ticks as `position=value`.

```sh
stet build --lib rust heatmap.stet -o dist/rust
cd hosts/rust
cargo run --release -- sample /tmp/chart.ppm
cargo run --release -- linear /tmp/chart.ppm /tmp/repainted.ppm /tmp/values.csv 400,20,20,281 300=0 20=100
```

## Call it

Add `stet_heatmap = { path = "dist/rust" }` to your dependencies. To ship, build with `stet release`
in place of `stet build`.

```rust
use stet_heatmap::{Cell, Options, Reading, Rect, Tick};

/// `pixels` is RGBA, row by row from the top, with no padding.
fn show(pixels: &mut [u8], width: usize, height: usize) -> Result<(), Box<dyn std::error::Error>> {
    let bar = Rect { x: 400, y: 20, width: 20, height: 281 };
    // A position is a y in the picture for an upright bar, and an x for a level one.
    let ticks = [Tick { position: 300.0, value: 0.0 }, Tick { position: 20.0, value: 100.0 }];
    let reading = Reading::new(pixels, width, height, &bar, &ticks, &Options::with_defaults())?;

    match reading.cell(200, 150)? {
        Some(Cell::Value(value)) => println!("{value:.1}"),
        Some(Cell::Ambiguous(range)) => println!("ambiguous, {:.1} to {:.1}", range.low, range.high),
        Some(Cell::NotData) | None => println!("no data here"),
    }

    let mut grid = vec![0.0; width * height];
    reading.fill_values(&mut grid)?;
    reading.repaint(pixels)?;
    Ok(())
}
```

The rectangle may take in the bar's frame, its pointed ends and some of the page, but not its
labels. The bar should fill most of its width.

| Option | Default | Meaning |
|-|-|-|
| `spacing` | `Linear` | How values run between the ticks. Say `Logarithmic` for a log scale, which isn't detected. |
| `tolerance` | 12 | How far from the bar a color may be, as a distance in RGB. Raise it for a JPEG. |
| `separation` | 5 | The percentage of the bar's length beyond which two places are widely separated. |
| `widest_stroke` | 4 | The thickest that text and lines are, in pixels. Raise it for an enlarged picture. |

A chart that fills a 4K screen takes one to four seconds and about 300 MB. The time grows with the
number of different colors, to about 25 seconds for 4K of random ones.

## Your own colors

To repaint in other colors, end the command with `--colors` and a list. Each color is six hex
digits, in either case. Run this in hosts/rust, once the crate is built.

```sh
cargo run --release -- sample /tmp/chart.ppm
cargo run --release -- linear /tmp/chart.ppm /tmp/ember.ppm /tmp/values.csv 400,20,20,281 300=0 20=100 --colors 140a3c,C83C46,ffe6b4
```

If the list is malformed or refused, the command says why, fails, and writes no file. In Rust, make
a `Palette`:

```rust
use stet_heatmap::{Color, Options, Palette, Reading};
use viewer::sample::Sample;

fn main() -> Result<(), Box<dyn std::error::Error>> {
    // Your screenshot, its bar's rectangle and its ticks go here.
    let Sample { mut picture, bar, ticks, .. } = Sample::draw(480, 320);
    let (width, height) = (picture.width, picture.height);
    let reading = Reading::new(&picture.pixels, width, height, &bar, &ticks, &Options::with_defaults())?;

    // From the lowest value's color to the highest's.
    let ember = Palette::new(&[
        Color { red: 20, green: 10, blue: 60 },
        Color { red: 200, green: 60, blue: 70 },
        Color { red: 255, green: 230, blue: 180 },
    ])?;
    reading.repaint_with(&mut picture.pixels, &ember)?;
    assert_eq!(picture.color(410, 300), [20, 10, 60]);

    // The same reading can repaint it again.
    let brown = [Color { red: 40, green: 10, blue: 0 }, Color { red: 250, green: 220, blue: 200 }];
    reading.repaint_with(&mut picture.pixels, &Palette::new(&brown)?)?;
    assert_eq!(picture.color(410, 20), [250, 220, 200]);
    Ok(())
}
```

A list has 2 to 16 colors. The first is for the lowest value on the bar and the last for the
highest, with the others evenly spaced along the bar, on a logarithmic scale too. Between two, each
channel runs in a straight line and is rounded, with halves going up. Bands and the checker are as
they are in the default colors.

**A higher value is never painted darker, so no color may have less red, green or blue than the one
before it.** That refuses a list that runs from light to dark, or has a light middle. It also
refuses one like viridis, which gets lighter overall but loses some red and blue on the way.
`Palette::new` fails with a `PaletteProblem`: `TooFewColors`, `TooManyColors` or `DarkerColor(index)`.

Your colors run between the bar's own ends. The default ones run over the whole rectangle, so if
that takes in a frame or some of the page, they stop a little short of navy and pale yellow. Black
and white are allowed, but data in those looks like ink, or like one square of the checker.

## Tables

This draws a table of 8 by 8 cells and writes its numbers as CSV. After the two files come the
plot's `x,y,width,height`, its columns and rows, and then the bar and its ticks as before. Run it in
hosts/rust, once the crate is built.

```sh
cargo run --release -- sample-table /tmp/table.ppm
cargo run --release -- table linear /tmp/table.ppm /tmp/table.csv 50,40,480,360 8x8 560,40,20,360 399.5=0 39.5=100
```

Here's the same job in Rust:

```rust
use stet_heatmap::{Options, Reading, Rect, TableCell, Tick};
use viewer::{matrix, picture::Picture};

fn main() -> Result<(), Box<dyn std::error::Error>> {
    // Your screenshot goes here.
    let Picture { pixels, width, height } = matrix::draw(matrix::rainbow).picture;
    let bar = Rect { x: 560, y: 40, width: 20, height: 360 };
    let ticks = [Tick { position: 399.5, value: 0.0 }, Tick { position: 39.5, value: 100.0 }];
    let reading = Reading::new(&pixels, width, height, &bar, &ticks, &Options::with_defaults())?;

    // Equal cells, which needn't be a whole number of pixels. Columns come before rows.
    let table = reading.table(&Rect { x: 50, y: 40, width: 480, height: 360 }, 8, 8)?;
    match table.cell(1, 0)? {
        Some(TableCell::Value(value)) => println!("{value:.1}"),
        Some(TableCell::Ambiguous(range)) => println!("{:.1} to {:.1}", range.low, range.high),
        Some(TableCell::Unclear(_)) => println!("unclear, so check the layout"),
        Some(TableCell::Empty) => println!("missing"),
        None => println!("outside the table"),
    }

    let mut grid = vec![0.0; 8 * 8];
    table.fill_values(&mut grid)?;
    assert!((grid[1] - 37.5).abs() < 0.15 && grid[10].is_nan());

    // Uneven cells, from the columns' edges and the rows'.
    let uneven = reading.table_with_edges(&[50, 110, 120, 170, 230], &[40, 85, 130])?;
    assert_eq!(uneven.cell(3, 1)?, Some(TableCell::Empty));
    Ok(())
}
```

A pixel is in the equal cell that holds its middle, or the later cell if that's on a boundary. An
uneven cell runs from one edge up to, but not including, the next.

A cell rests on its pixels' answers, except that those in the bar's rectangle, as you drew it, count
as not data. With its data in order of low ends and then high ends, the *typical* pixel is the
middle one, or the earlier of two. Another *agrees* if both have values or both are ambiguous, and
neither of its ends is widely separated from the typical pixel's. That's measured along the bar, on
a logarithmic scale too. The cell is the first of these that fits:

| TableCell | When | In the grid | In the CSV |
|-|-|-|-|
| `Empty` | Under a tenth of its pixels are data | NaN | Nothing |
| `Value(v)` or `Ambiguous(range)`, exactly as the typical pixel is | At least three quarters of its data agree, and a quarter of all its pixels | `v`, or NaN | `v`, or `low..high` |
| `Unclear(range)`, from the lowest end in its data to the highest | Otherwise, as when the columns are miscounted | NaN | `?` |

There are two limits. **A missing cell may get a number if its color is close to one of the bar's,**
as a white one may on a scale that passes through white. **It may also get one if your layout is off
by much of a cell,** since a neighbor's color that fills a quarter of it is enough.

On a 4K chart that's been read, a table of any shape takes under a second. With a cell for every
pixel, it takes 200 MB, and writing its CSV takes up to two seconds more.

## Repeated colors

A color that a smooth bar passes through at widely separated places gets a range that takes in
both, to within a pixel of the bar. That holds where the color falls between two pixels, as at a
corner of the scale, or just past the middle of the last one.

**On a clean bar, that needs about three pixels from one corner of the scale to the next.** A change
that takes under five pixels, and is over four times as steep as the rest, counts as a jump, and the
colors inside it aren't on the bar.

**In a JPEG, doubt gives a range.** A color is ambiguous if the bar comes within 19 of it, goes 10
further off, and comes back at a widely separated place. So a few more colors get ranges than in the
clean picture, as at a hairpin turn or beside the ends of a cyclic bar. These are the limits:

- It's for quality 75 or more, and a bar of at least 20 by 240 pixels. In trials with bars down to
  14 by 120, under one repeated color in a thousand still got a single value.
- A color may get one if its other place is within about 8 pixels of a jump or of the frame, which
  blur it away, or if the bar strays less than 10 from it between the two.

A color that the bar keeps for longer than `separation` gets that stretch's range, and one shade. In
a JPEG, so does any color within 12 of it. That has limits too:

- It's for quality 75 or more, and a stretch of at least a tenth of the bar and 36 pixels. In trials
  with stretches down to 14 pixels, about one in 400 was missed, and its color got a single value.
- Each end of the range is usually within 3% of the bar, and may be off by 5%, or more where the
  scale changes slowly beside the stretch.
- A very faint scale looks flat in places. On one from white to pale blue, about one color in ten
  got a range.

## Seams and tick marks

A bar from a PDF is often drawn in thin strips, with seams of the page between them.

**A thin stripe that's paler or darker than the bar on both sides is a seam or a mark. The scale is
taken to run straight on under it, so it's never the scale leaving a color and coming back.** *Thin*
means no wider than `widest_stroke`, and no wider than half of `separation`. In a JPEG, its blur and
ringing go with it, for 8 pixels on each side. Where that leaves doubt, you get a range:

- **A color that a distant seam or mark has, or nearly has, still gets one,** since that may be the
  scale's own. On a scale that runs straight toward the page's color, such as white to navy, seams
  have many of the colors, or most. On a diverging scale they may have a few near its pale middle.
- **Each strip has to be about 1.3 pixels tall or more,** so 256 of them need a bar of 340 pixels.
  Otherwise their seams run together and hide the scale. Many colors may then get ranges, and a
  repeated one may get a value if the bar doesn't show it at its other place. Zoom in.
- **In a JPEG, it's for marks and not for strips.** A JPEG smears more than about 30 stripes into
  the scale, and then many colors get ranges. In trials with up to nine marks, at quality 75 or
  more, about one color in 75 got a range, against one in 375 with no marks. It was about one in 20
  on red, yellow and green, and on black, red, yellow and white. A mark's blur has their pale
  colors.

A color that the scale repeats keeps its range, within [the limits above](#repeated-colors). A bar
of strips shows one color for each, so it needs a few strips from one corner of the scale to the
next, and not just a few pixels. Coarse strips are steps, with jumps between them. In a JPEG, a mark
blurs what's within 8 pixels of it as any jump does, and a jump out and straight back may pass for
a mark.

## Thin steps, and marks on the bar

A stripe across the bar that's no wider than `widest_stroke` is one of its steps if it carries on
the bar's run of colors. A black, white or gray one that breaks the run is a frame, a margin or a
tick mark, and is left alone. So is a darker or paler form of the color beside it.

On a bar of even steps that are two pixels wide or more, a tinted stripe as wide as the others is a
step however steeply the color changes, unless the bar comes straight back to where it was. At the
very end of the bar it has to be three pixels wide, or else carry on the run.

Where the picture can't settle which it is, **a black, white or gray stripe is ink unless it looks
like the next step.** Its color has to be about where the two steps before it point, and at an end
of the bar it also has to be as wide as the other steps, to within a pixel. That sets these limits:

- A nearly black or white last step is read on a bar of even steps, but is lost if it's cut short
  or a mark hides most of it. A gray middle is lost if the scale curves too sharply to point to it,
  as was seen on bars of under 50 pixels, and where it's narrower than the other steps. A narrow
  tinted step can be lost too, just past a turn in the scale.
- A mark that does look like the next step is read as one. So is a mark whose color is between
  those on its two sides, or is within 12 of a step's beside it, such as white on a white step. The
  frame is known by its sides, so it's left alone even then, whatever its color.

A steep fade to black, white or gray is the bar's own if it keeps a steady pace for more than
`widest_stroke` pixels, and at least five. Its very last pixel follows the rule on gray stripes.

This is for clean pictures. On a blurred or noisy bar, a thin step may still be taken for ink.

## Pointed ends and margins

The bar is its straight part. A rectangle that takes in a point is trimmed to that, and so is one
that takes in some of a JPEG's page. What's cut off is read like the rest of the picture, so a point
in its end's color is repainted as that end is, and a color that only a point has is left alone.

A point is an end that narrows against the page through at least three widths, to half of the bar's
or less, losing a pixel from each side at least every two strokes. A round cap counts, and a
rounded corner doesn't.

A point's first pixel or two are as wide as the bar, so the picture can't settle where it begins.
**The point takes the stripe of its own color at its base if that breaks the bar's run of colors.
Otherwise it takes what a triangle of its slope would, but no step of an even bar.** That stripe is
at most one pixel longer than the point takes to lose a pixel from each side. These are the limits:

- The cut may be off by two pixels, or by a few more in a JPEG or under a long, thin point. A band
  that's within that of the separation may then get a range in place of its value, or the reverse.
- A last step that's cut as short as that stripe is lost, if the point has its color. A point's own
  color may get a value if it looks like the next step of a bar whose steps are a pixel or two wide.
- One side of the bar needs `widest_stroke` + 2 pixels of plain page beside it, counting the frame.
  Otherwise points and a JPEG's margins aren't found. Nor is a point that the picture's edge cuts
  off before it has narrowed by half.
- In a JPEG, an end that's within about 64 of the page's color needs a bold frame. Otherwise its
  point or a few pixels of its margin may be read as the bar, or a few of the bar's as margin.
- A JPEG's margin is only trimmed if there's noise across the bar too, which a JPEG of a bar that
  lines up with its blocks may lack. In trials of rainbow bars, about one margin in 600 was missed.

## The page

**A plain black, white or gray area that reaches all four sides of the picture is page.** So is the
background around the bar, or else along the picture's edge, wherever its color is joined to those.
*Plain* means within 6 of one color, or half the tolerance if that's more. Data of the same color
keeps its value if the plot's frame keeps it apart from the page. These are the limits:

- Any other background is read as data if the scale has its color. That may be a toolbar along one
  side, or a white figure that has both a dark viewer around it and a gray panel behind its bar.
- Data that's joined to the page in the page's own color is left alone. That happens if the plot has
  no frame, or if a black frame touches both a black surround and black data.
- In a JPEG, the ringing beside a frame or a letter isn't plain, so a few pixels there may get
  values.

## Text on the plot

Black or white text is left alone even if the scale has that color, with hard edges or soft gray
ones. Its strokes have to be no thicker than `widest_stroke`, and it has to stand out from the data.

- **In a clean picture,** the ink has to be 40 or more from the data under it, or 90 if that's
  grainy. No pixel that's at least half ink then gets a value. The exception is a label that runs
  across the edges of cells. Some of its soft pixels may get values, and so may whole letters if the
  cells are no larger than they are.
- **In a JPEG of quality 90 or more,** at least nine tenths of a label is left alone, if the ink is
  130 or more from the data and differs from it by 40 in brightness, out of 255. White on yellow
  doesn't, and nor does black on blue. More may be lost where the data is steep, where a label runs
  across small cells, or where small type nearly fills its cell.
- The data has to be mostly even for 12 strokes around the text. Thin black or white data that has
  sharp edges and such surroundings looks just like text, and is left alone too.

Text that's smoothed for an LCD has colored edges, and those may still get values.

## What's proved

**What a pixel's color stands for is proved only for colors that are exactly those of the bar.** A
color that's merely close, or falls between two of the bar's pixels, is only tested. That's nearly
every color in a JPEG, and many in a smooth plot. Its limits are [above](#repeated-colors).

- **Ambiguity.** A color never gets a single value if the bar shows it at two places that are more
  than `separation` percent of the rectangle apart. A margin doesn't count, and for black, white and
  grays, the bar has to be unbroken at both places.
- **Values.** Each value, and each end of a range, is the one that the ticks give to some place on
  the bar. It's on the line through the two nearest ticks, never passes a tick, and is exact at one.
- **The right place.** Say that a data pixel has a color that the bar shows at an unbroken place.
  Then its range takes in that place, or its value is from within half of `separation` of it. By
  default, that's 2.5% of the bar.
- **What's data.** A pixel outside the rectangle is data if it and all within `widest_stroke` of it
  have one vivid color that the bar shows at an unbroken place. The bar's own unbroken pixels are
  data too, on any line down its length that matches what the bar shows all the way. A pixel that
  isn't opaque is never data.
- **Repainting,** in the default colors or your own. A pixel that's reported as not data stays byte
  for byte unchanged, and no alpha changes. That text is reported as not data is only tested. A
  higher value is never darker than a lower one, in any channel. Data of one color gets one shade,
  in the chart and on the bar alike, and a band gets the shade of its middle. Any other ambiguous
  pixel becomes black or white, which no default shade is.
- **Your own colors.** A list is refused just when it has under 2 colors or over 16, or a channel
  falls. Each shade follows [the rule above](#your-own-colors), between the ends that were found for
  the bar, whatever the pixel was painted before.
- **The grid** holds each pixel's value if it has one, and NaN if it doesn't.
- **Tables.** Each pixel is in the cell that the layout gives it, and each cell is just what
  [the rules above](#tables) make of its pixels' answers. A cell's value is one that a pixel of that
  cell has, and that most of its data agrees with. A cell whose data is at least half ambiguous
  never gets a value. The table's grid holds each cell's value, or NaN.
- **Refusals.** Filling a grid and repainting are refused just when the buffer's size is wrong, and
  then change nothing. A table's layout is refused just when it leaves the picture, has no cells,
  has more columns or rows than pixels, or has edges that don't keep rising. `cell` returns none
  only outside the picture or the table.
- **Trimming** only shortens your rectangle, and never changes its width or the way that it lies.
  Where it cuts is only tested, and the other proofs cover only the part that's left.

Repainting and making a table only read the `Reading`, so they change no answer.

Those rules use these words:

- The *rectangle* is what's left of yours once it's trimmed.
- The bar *shows* a color where more than half of a line of pixels across it has exactly that color.
- The bar is *unbroken* along a stretch that's longer than `widest_stroke`, where the color that it
  shows changes by no more than 12 from each pixel to the next. That leaves out thin steps, steep
  stretches, and whatever may be a margin or a frame.
- A *margin* is the lines at an end whose color carries on into the page beside the bar.
- A *frame* is a line within two strokes of the end or the margin, whose color is also halfway along
  the rectangle or just beside it. Any line beyond that counts too.
- A color is *vivid* if two of its channels differ by more than 20, and by more than the tolerance
  plus 8. At a tolerance under 6, none is.

The exact definitions are in src/legend.stet for the bar, src/labels.stet for the ticks and
src/tally.stet for a table's cells. None of them uses the library's code.

These are only tested:

- That `Reading::new` accepts a good chart, and why it refuses a bad one.
- That text, lines, the page and blended edges aren't data, and that any other pixel is.
- That a color gets a value at all, and not a range, and that the value is any nearer than half of
  `separation`. On clean charts with a bar of 101 pixels, values are within half a pixel of it.
- That a bar's thin steps and steep stretches are read, and that its frame, its margin and its tick
  marks aren't.
- That trimming takes off points and a JPEG's margins, and nothing from a clean bar with square
  ends.
- That a repeated color is ambiguous where it falls between the bar's pixels, or in a JPEG.
- That seams and marks don't give a color a range, or take one from a color that the scale repeats.
- That a color which a JPEG's bar keeps for a long stretch is ambiguous.
- That a cyclic bar's ends are ambiguous when one of them is hidden.
- Finding a stepped bar's bands, how wide a range is, and which ambiguous colors get the checker.
- That a table has the chart's true numbers, under labels and in a JPEG, how long it takes, and the
  reason that's given when it's refused.
- That the ends that were found for the bar, where your first and last colors go, are its real ends,
  and the reason that's given when a list is refused.
- The checker's pattern, and the Rust caller.

The proofs cover calls that return. Indexes and arithmetic that aren't proved are checked at run
time, where a failure would come back as an error.

## JPEGs

A stepped bar keeps its bands through blur and ringing. The tests save a 480 by 360 contour plot in
ten rainbow bands at quality 75. No pixel of it gets a single value or the checker, and at least 90%
get their own band's range and shade, or 96% at a tolerance of 24. The rest are blurred edges, which
keep their old colors or go to the next band. A range may stop a few pixels short of the bar's end.

They also save plots of 5 to 16 rainbow bands at qualities from 75 to 100, and read them at
tolerances from 12 to 40. None gets a single value or the checker. At quality 100, at least 93% get
their own band's range, or 96% at a tolerance of 24.

Bands that are faint, narrow or more compressed can still blur into what looks like a gradient, and
then some of their pixels get single values. That was seen at quality 50, and at quality 75 with
bands of 13 pixels, or faint ones of 22.

Two rarer things were seen with libjpeg. With its quick upsampling, which isn't the default, about
one rainbow plot in 800 lost a band near quality 75. On a scale that passes through white, a few
dozen blurred pixels may be about as near to the bands on both sides of it, and get the checker.

## What it can't tell apart

A pixel whose color is further than `tolerance` from the bar never gets a value. It's left alone,
unless a short bar passes through it twice between its pixels. Text and lines in the bar's own
colors are judged by their shape, and some pictures look the same either way:

- These are read as data: text over pure noise or over cells of a few pixels, faint ink over grainy
  data, hard-edged text in one of the bar's hues over the plot, and a tinted page that's within 6 of
  one of them, or half the tolerance if that's more. So is some of the blur between cells in a
  scaled picture, and a frame where it touches data of its own color.
- These are left as ink: a speck or sliver in a smooth area that's only a grayer, paler or darker
  form of its surroundings, data in a gray page's color that no frame separates from the page, and a
  gray plot that's as narrow as a large letter, if it isn't a box or is mostly in the page's color.
- So are gray cells that are as thin as a stroke and eight times as long, since they look like grid
  lines. On a gray scale, that can be most of a table with many thin rows.
