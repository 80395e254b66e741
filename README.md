# heatmap

This library is for someone who is sent rainbow heat maps without the data behind them, and can't
tell their hues apart. It reads a chart's color bar to recover the number behind each pixel, and
repaints the chart in a scale that runs from dark to light. It's written in Stet, for a program in
Rust to call.

You pass the pixels, the bar's rectangle and two or more of its labeled ticks. Each pixel gets one
of three answers:

| Cell | In the value grid | Repainted as |
|-|-|-|
| `Value(v)` | `v` | A shade from navy (lowest) to pale yellow (highest), or in [your own colors](#your-own-colors) |
| `Ambiguous(range)`, a color from widely separated places on the bar | NaN | A black and white checker, or one shade if the bar keeps that color all through the range |
| `NotData`: the page, text, lines and blended edges | NaN | Unchanged |

The bar is repainted too, so its labels still apply. If the chart is a table, you can also get
[one number for each cell](#tables). Before you rely on the numbers, read
[what's proved](#whats-proved-and-whats-only-tested) and [the limits](#limits).

## Try it

You need `stet` and `cargo`. Run this from the project's top folder. It builds the library, and has
the small caller in hosts/rust draw a rainbow chart and read it back.

```sh
stet build --lib rust heatmap.stet -o dist/rust
cd hosts/rust
cargo run --release -- sample /tmp/chart.ppm
cargo run --release -- linear /tmp/chart.ppm /tmp/repainted.ppm /tmp/values.csv 400,20,20,281 300=0 20=100
awk -F, 'NR == 151 { printf "%.1f\n", $201 }' /tmp/values.csv
```

The last line prints `18.4`, which is the value of the pixel at x = 200 and y = 150. /tmp/values.csv
has 320 lines of 480 fields, one for each pixel, and a field is empty if its pixel has no single
value. /tmp/repainted.ppm is the chart in navy to pale yellow, with its labels and lines unchanged.

To read a chart of your own, save it as an 8-bit binary PPM. After the three files, give its bar's
`x,y,width,height`, and then each tick as `position=value`. A position is a y in the picture for an
upright bar, and an x for a level one. Write `log` in place of `linear` for a logarithmic scale. The
rectangle may take in the bar's frame, its pointed ends and some of the page, but not its labels.
The bar should fill most of its width.

## Call it from Rust

Add `stet_heatmap = { path = "dist/rust" }` to your dependencies. To ship, build with `stet release`
in place of `stet build`. This program does the same job as the commands above, and prints `18.4`.
Its `viewer` is the small caller's crate, which is only there to draw the chart.

```rust
use stet_heatmap::{Cell, Options, Reading, Rect, Tick};
use viewer::{picture::Picture, sample::Sample};

fn main() -> Result<(), Box<dyn std::error::Error>> {
    // Your screenshot goes here. Its pixels are RGBA, row by row from the top, with no padding.
    let Picture { mut pixels, width, height } = Sample::draw(480, 320).picture;
    let bar = Rect { x: 400, y: 20, width: 20, height: 281 };
    let ticks = [Tick { position: 300.0, value: 0.0 }, Tick { position: 20.0, value: 100.0 }];
    let reading = Reading::new(&pixels, width, height, &bar, &ticks, &Options::with_defaults())?;

    match reading.cell(200, 150)? {
        Some(Cell::Value(value)) => println!("{value:.1}"),
        Some(Cell::Ambiguous(range)) => println!("ambiguous, {:.1} to {:.1}", range.low, range.high),
        Some(Cell::NotData) | None => println!("no data here"),
    }

    let mut grid = vec![0.0; width * height];
    reading.fill_values(&mut grid)?;
    assert!((grid[150 * width + 200] - 18.4).abs() < 0.05);
    reading.repaint(&mut pixels)?;
    Ok(())
}
```

| Option | Default | Meaning |
|-|-|-|
| `spacing` | `Linear` | How values run between the ticks. Say `Logarithmic` for a log scale, which isn't detected. |
| `tolerance` | 12 | How far from the bar a color may be, as a distance in RGB. Raise it for a JPEG. |
| `separation` | 5 | The percentage of the bar's length beyond which two places are widely separated. |
| `widest_stroke` | 4 | The thickest that text and lines are, in pixels. Raise it for an enlarged picture. |

## Your own colors

To repaint in other colors, end the command with a list such as `--colors 140a3c,C83C46,ffe6b4`.
Each color is six hex digits, in either case. If the list is malformed or refused, the command says
why, fails, and writes no file. In Rust, make a `Palette`:

```rust
use stet_heatmap::{Color, Options, Palette, Reading};
use viewer::sample::Sample;

fn main() -> Result<(), Box<dyn std::error::Error>> {
    // Your screenshot, its bar's rectangle and its ticks go here.
    let Sample { mut picture, bar, ticks, .. } = Sample::draw(480, 320);
    let (width, height) = (picture.width, picture.height);
    let reading = Reading::new(&picture.pixels, width, height, &bar, &ticks, &Options::with_defaults())?;

    // From the lowest value's color to the highest's.
    let ember = Palette::new(&[
        Color { red: 20, green: 10, blue: 60 },
        Color { red: 200, green: 60, blue: 70 },
        Color { red: 255, green: 230, blue: 180 },
    ])?;
    reading.repaint_with(&mut picture.pixels, &ember)?;
    assert_eq!(picture.color(410, 300), [20, 10, 60]);

    // The same reading can repaint it again.
    let brown = [Color { red: 40, green: 10, blue: 0 }, Color { red: 250, green: 220, blue: 200 }];
    reading.repaint_with(&mut picture.pixels, &Palette::new(&brown)?)?;
    assert_eq!(picture.color(410, 20), [250, 220, 200]);
    Ok(())
}
```

A list has 2 to 16 colors. The first is for the lowest value on the bar and the last for the
highest, with the others evenly spaced along the bar, on a logarithmic scale too. Between two, each
channel runs in a straight line and is rounded, with halves going up. Bands and the checker are as
they are in the default colors.

**A higher value is never painted darker, so no color may have less red, green or blue than the one
before it.** That refuses a list that runs from light to dark, or has a light middle. It also
refuses one like viridis, which gets lighter overall but loses some red and blue on the way.
`Palette::new` fails with a `PaletteProblem`: `TooFewColors`, `TooManyColors` or `DarkerColor(index)`.

Your colors run between the bar's own ends. The default ones run over the whole rectangle, once it's
trimmed. So if that takes in a frame or some of the page, they stop a little short of
navy and pale yellow.

## Tables

This draws a table of 8 by 8 cells and writes its numbers as CSV. After the two files come the
plot's `x,y,width,height`, its columns and rows, and then the bar and its ticks as before. Run it in
hosts/rust, once the crate is built.

```sh
cargo run --release -- sample-table /tmp/table.ppm
cargo run --release -- table linear /tmp/table.ppm /tmp/table.csv 50,40,480,360 8x8 560,40,20,360 399.5=0 39.5=100
```

/tmp/table.csv then has 8 lines of 8 fields. Its second line begins `57.5,92.56944444444444,,`,
since the third cell there is missing. Here's the same job in Rust:

```rust
use stet_heatmap::{Options, Reading, Rect, TableCell, Tick};
use viewer::{matrix, picture::Picture};

fn main() -> Result<(), Box<dyn std::error::Error>> {
    // Your screenshot goes here.
    let Picture { pixels, width, height } = matrix::draw(matrix::rainbow).picture;
    let bar = Rect { x: 560, y: 40, width: 20, height: 360 };
    let ticks = [Tick { position: 399.5, value: 0.0 }, Tick { position: 39.5, value: 100.0 }];
    let reading = Reading::new(&pixels, width, height, &bar, &ticks, &Options::with_defaults())?;

    // Equal cells, which needn't be a whole number of pixels. Columns come before rows.
    let table = reading.table(&Rect { x: 50, y: 40, width: 480, height: 360 }, 8, 8)?;
    match table.cell(1, 0)? {
        Some(TableCell::Value(value)) => println!("{value:.1}"),
        Some(TableCell::Ambiguous(range)) => println!("{:.1} to {:.1}", range.low, range.high),
        Some(TableCell::Unclear(_)) => println!("unclear, so check the layout"),
        Some(TableCell::Empty) => println!("missing"),
        None => println!("outside the table"),
    }

    let mut grid = vec![0.0; 8 * 8];
    table.fill_values(&mut grid)?;
    assert!((grid[1] - 37.5).abs() < 0.15 && grid[10].is_nan());

    // Uneven cells, from the columns' edges and the rows'.
    let uneven = reading.table_with_edges(&[50, 110, 120, 170, 230], &[40, 85, 130])?;
    assert_eq!(uneven.cell(3, 1)?, Some(TableCell::Empty));
    Ok(())
}
```

A pixel is in the equal cell that holds its middle, or the later cell if that's on a boundary. An
uneven cell runs from one edge up to, but not including, the next.

A cell rests on its pixels' answers, except that those in the bar's rectangle, as you drew it, count
as not data. With its data in order of low ends and then high ends, the *typical* pixel is the
middle one, or the earlier of two. Another *agrees* if both have values or both are ambiguous, and
neither of its ends is widely separated from the typical pixel's. That's measured along the bar, on
a logarithmic scale too. The cell is the first of these that fits:

| TableCell | When | In the grid | In the CSV |
|-|-|-|-|
| `Empty` | Under a tenth of its pixels are data | NaN | Nothing |
| `Value(v)` or `Ambiguous(range)`, exactly as the typical pixel is | At least three quarters of its data agree, and a quarter of all its pixels | `v`, or NaN | `v`, or `low..high` |
| `Unclear(range)`, from the lowest end in its data to the highest | Otherwise, as when the columns are miscounted | NaN | `?` |

## What's proved, and what's only tested

Stet's compiler proves the rules in this first list for every input. **What a pixel's color stands
for is proved only for colors that are exactly those of the bar.** A color that's merely close, or
falls between two of the bar's pixels, is only tested. That's nearly every color in a JPEG, and many
in a smooth plot.

- **Ambiguity.** A color never gets a single value if the bar shows it at two places that are more
  than `separation` percent of the rectangle apart. A margin doesn't count, and for black, white and
  grays, the bar has to be unbroken at both places.
- **Values.** Each value, and each end of a range, is the one that the ticks give to some place on
  the bar. It's on the line through the two nearest ticks, never passes a tick, and is exact at one.
- **The right place.** Say that a data pixel has a color that the bar shows at an unbroken place.
  Then its range takes in that place, or its value is from within half of `separation` of it. By
  default, that's 2.5% of the bar.
- **What's data.** A pixel outside the rectangle is data if it and all within `widest_stroke` of it
  have one vivid color that the bar shows at an unbroken place. The bar's own unbroken pixels are
  data too, on any line down its length that matches what the bar shows all the way. A pixel that
  isn't opaque is never data.
- **Repainting,** in the default colors or your own. A pixel that's reported as not data stays byte
  for byte unchanged, and no alpha changes. That text is reported as not data is only tested. A
  higher value is never darker than a lower one, in any channel. Data of one color gets one shade,
  in the chart and on the bar alike, and a band gets the shade of its middle. Any other ambiguous
  pixel becomes black or white, which no default shade is.
- **Your own colors.** A list is refused just when it has under 2 colors or over 16, or a channel
  falls. Each shade follows [the rule above](#your-own-colors), between the ends that were found for
  the bar, whatever the pixel was painted before.
- **The grid** holds each pixel's value if it has one, and NaN if it doesn't.
- **Tables.** Each pixel is in the cell that the layout gives it, and each cell is just what
  [the rules above](#tables) make of its pixels' answers. A cell's value is one that a pixel of that
  cell has, and that most of its data agrees with. A cell whose data is at least half ambiguous
  never gets a value. The table's grid holds each cell's value, or NaN.
- **Refusals.** Filling a grid and repainting are refused just when the buffer's size is wrong, and
  then change nothing. A table's layout is refused just when it leaves the picture, has no cells,
  has more columns or rows than pixels, or has edges that don't keep rising. `cell` returns none
  only outside the picture or the table.
- **Trimming** only shortens your rectangle, and never changes its width or the way that it lies.
  Where it cuts is only tested, and the other proofs cover only the part that's left.

Repainting and making a table only read the `Reading`, so they change no answer.

Those rules use these words:

- The *rectangle* is what's left of yours once it's trimmed of points and of a JPEG's margins.
- The bar *shows* a color where more than half of a line of pixels across it has exactly that color.
- The bar is *unbroken* along a stretch that's longer than `widest_stroke`, where the color that it
  shows changes by no more than 12 from each pixel to the next. That leaves out thin steps, steep
  stretches, and whatever may be a margin or a frame.
- A *margin* is the lines at an end whose color carries on into the page beside the bar.
- A *frame* is a line within two strokes of the end or the margin, whose color is also halfway along
  the rectangle or just beside it. Any line beyond that counts too.
- A color is *vivid* if two of its channels differ by more than 20, and by more than the tolerance
  plus 8. At a tolerance under 6, none is.

The exact definitions are in src/legend.stet for the bar, src/labels.stet for the ticks and
src/tally.stet for a table's cells. None of them uses the library's code.

The rest is only tested. The tests draw charts whose numbers are known, and check these things:

- `Reading::new` accepts a good chart, and says why it refuses a bad one.
- Text, lines, the page and blended edges aren't data, and any other pixel is.
- A color gets a value at all, and not a range, and the value is nearer than half of `separation`.
  On clean charts with a bar of 101 pixels, values are within half a pixel of it.
- A bar's thin steps and steep stretches are read, and its frame, margin and tick marks aren't.
- Trimming takes off points and a JPEG's margins, and nothing from a clean bar with square ends.
- A repeated color is ambiguous where it falls between the bar's pixels, or in a JPEG. So is a color
  that a JPEG's bar keeps for a long stretch, and so are a cyclic bar's ends when one is hidden.
- Seams and marks don't give a color a range, or take one from a color that the scale repeats.
- A stepped bar's bands are found, each range is as wide as it should be, and the right ambiguous
  colors get the checker, in the right pattern.
- A contour plot keeps its bands in a JPEG. With 5 to 16 rainbow bands, at qualities from 75 to 100
  and tolerances from 12 to 40, no pixel gets a single value or the checker.
- A table has the chart's true numbers, under labels and in a JPEG, and is made quickly.
- The ends that were found for the bar, where your first and last colors go, are its real ends.
- A table or a list of colors that's refused gives the right reason, and the Rust caller works.

The proofs cover calls that return. Indexes and arithmetic that aren't proved are checked at run
time, where a failure would come back as an error. To check it all yourself, run
`stet prove --thorough` and then `stet test --thorough --scripts`.

## Limits

These are grouped by what you'd see. NOTES.md has the finer rules behind them. They use these words:

- A *clean* picture is one that hasn't been compressed or blurred, and a *stroke* is
  `widest_stroke` pixels.
- A *jump* is a change along the bar that takes under five pixels, and is over four times as steep
  as the rest. The colors inside it aren't on the bar.
- *Strips* are the thin pieces that a bar from a PDF is often drawn in, and *seams* are where the
  page shows between them. A *mark* is a tick mark on the bar, and a *point* is a pointed end.

### An ambiguous color gets a single value

- A clean bar needs about three pixels from one corner of its scale to the next. A bar of strips
  shows one color for each, so it needs a few strips there. Coarse strips are steps, with jumps
  between them.
- Each strip has to be about 1.3 pixels tall or more. Otherwise the bar may not show a repeated
  color at its other place. Zoom in.
- A JPEG needs a quality of 75 or more, and a bar of at least 20 by 240 pixels. In trials with bars
  down to 14 by 120, under one repeated color in a thousand still got a single value.
- In a JPEG, a color may get one if its other place is within about 8 pixels of a jump, a mark or
  the frame, which blur it away. It may also get one if the bar strays less than 10 from it between
  the two places. A jump out and straight back may pass for a mark.
- In a JPEG, a stretch of one color needs a quality of 75 or more, and has to be at least a tenth of
  the bar and 36 pixels. In trials with stretches down to 14 pixels, about one in 400 was missed.
- Bands that are faint, narrow or heavily compressed can blur into what looks like a gradient. That
  was seen at quality 50, and at quality 75 with bands of 13 pixels, or faint ones of 22. With
  libjpeg's quick upsampling, which isn't its default, about one rainbow plot in 800 lost a band
  near quality 75.

### A color gets a range or the checker, though the scale has it once

- In a JPEG, doubt gives a range. So a few more colors get one than in the clean picture, as at a
  hairpin turn or beside the ends of a cyclic bar. So does any color within 12 of a long stretch's.
- In JPEGs of ColorBrewer's Spectral and RdYlGn, a few colors in a hundred get the checker, even
  with no marks.
- A very faint scale looks flat in places in a JPEG. On one from white to pale blue, about one color
  in ten got a range.
- In a JPEG of bands that pass through white, a few dozen blurred pixels may be about as near to the
  bands on both sides of it, and get the checker. That was seen with libjpeg.
- A color that a distant seam or mark has, or nearly has, gets a range, since that may be the
  scale's own. On a scale that runs straight toward the page's color, such as white to navy, seams
  have many of the colors, or most. On a diverging scale they may have a few near its pale middle.
- Strips that are under about 1.3 pixels tall have seams that run together and hide the scale, and
  then many colors may get ranges. So 256 strips need a bar of 340 pixels.
- A JPEG smears more than about 30 seams or marks into the scale, and then many colors get ranges.
- In trials of JPEGs with up to nine marks, at quality 75 or more, about one color in 75 got a
  range, against one in 375 with no marks. It was about one in 20 on red, yellow and green, and on
  black, red, yellow and white, since a mark's blur has their pale colors.

### Data gets no answer, and keeps its old color

The whole chart, or every pixel of one color, may be left alone:

- A rectangle with 6 pixels of margin, around a 15-pixel bar with a soft gray frame, can lose most
  of the chart with no refusal. Draw it closer.
- A color that's further than `tolerance` from the bar never gets a value. It's left alone, unless a
  short bar passes through it twice between its pixels. That goes for a color that only a point has,
  and for one that a JPEG's marks hide at each of its places.
- On a very short bar, a repeated color at a jump may be left as not data. Red is, on 13, 15 or 17
  pixels that run twice through blue, white and red.
- A thin black, white or gray step is taken for ink unless it looks like the next step. So a nearly
  black or white last step is lost if it's cut short, or a mark hides most of it. A gray middle is
  lost if it's narrower than the other steps, or if the scale curves too sharply to point to it, as
  was seen on bars of under 50 pixels.
- A narrow tinted step can be lost just past a turn in the scale. Even steps that change color
  steeply have to be two pixels wide, and three at the very end of the bar. One is taken for a mark
  if the bar comes straight back to where it was.
- A steep fade to black, white or gray has to keep a steady pace for more than a stroke, and for at
  least five pixels. Its very last pixel counts as a thin gray step.
- On a blurred or noisy bar, any thin step may be taken for ink.
- A last step that's in a point's color is lost if it's cut very short. That means at most one pixel
  longer than the point takes to lose a pixel from each side.

Some pixels may be left alone because they look like ink or the page:

- Soft dots of 6 or 7 pixels may get no value.
- A speck or a sliver in a smooth area is left alone if it's only a grayer, paler or darker form of
  its surroundings. So is thin black or white data that has sharp edges and even surroundings.
- Gray cells that are as thin as a stroke and eight times as long look like grid lines. On a gray
  scale, that can be most of a table with many thin rows.
- A gray plot that's as narrow as a large letter is taken for one, if it isn't a box or is mostly in
  the page's color.
- Data that's joined to the page in the page's own color is left alone. That happens if the plot has
  no frame, or if a black frame touches both a black surround and black data.
- In a JPEG, the blurred edges between bands keep their old colors or go to a band nearby. With ten
  rainbow bands on a 480 by 360 plot at quality 75, that's up to 10% of the pixels, or 4% at a
  tolerance of 24. With 5 to 16 bands at quality 100, it's up to 7%, or 4% at a tolerance of 24.

### Text or lines get values, and are repainted

This can only happen where the scale has their color. Black or white text is left alone, with hard
edges or soft gray ones, if it's no thicker than a stroke and stands out from the data.

- The data has to be mostly even for 12 strokes around the text. Text over pure noise, or over cells
  of a few pixels, is read as data.
- In a clean picture, the ink has to be 40 or more from the data under it, or 90 if that's grainy.
  No pixel that's at least half ink then gets a value, except in a label that runs across the edges
  of cells. Some of its soft pixels may, and so may whole letters if the cells are no larger than
  they are.
- In a JPEG of quality 90 or more, up to a tenth of a label may get values. The ink has to be 130 or
  more from the data, and differ from it by 40 in brightness, out of 255. White on yellow doesn't,
  and nor does black on blue. More may be lost where the data is steep, where a label runs across
  small cells, or where small type nearly fills its cell.
- Text that's smoothed for an LCD has colored edges, and those may get values.
- Hard-edged text in one of the bar's hues is read as data if it's over the plot, and so is faint
  ink over grainy data.
- A frame is read as data where it touches data of its own color. So is some of the blur between
  cells in a scaled picture.
- A mark on the bar is read as a step if it looks like the next one. So is a mark whose color is
  between those on its two sides, or is within 12 of a step's beside it, such as white on a white
  step. The bar's frame is known by its sides, so it's left alone even then, whatever its color.

### The page gets values, and is repainted

This too can only happen where the scale has its color. The page is the background around the bar,
or else along the picture's edge, and any plain black, white or gray area that reaches all four
sides of the picture.

- Any other background is read as data. That may be a toolbar along one side, or a white figure that
  has both a dark viewer around it and a gray panel behind its bar.
- The page inside a dendrogram's branches may get a value.
- A tinted page is read as data if it's within 6 of one of the bar's hues, or within half the
  tolerance if that's more.
- In a JPEG, the ringing beside a frame or a letter isn't plain, so a few pixels there may get
  values.

### The bar's ends are misplaced, or a range is a little off

- Points and a JPEG's margins are trimmed off only if one side of the bar has a stroke and 2 more
  pixels of plain page beside it, counting the frame. A point isn't found if the picture's edge cuts
  it off before it has narrowed by half.
- The cut at a point may be off by two pixels, or by a few more in a JPEG or under a long, thin
  point. A band that's within that of the separation may then get a range in place of its value, or
  the reverse.
- A point's own color may get a value, if it looks like the next step of a bar whose steps are a
  pixel or two wide.
- In a JPEG, an end that's within about 64 of the page's color needs a bold frame. Otherwise its
  point or a few pixels of its margin may be read as the bar, or a few of the bar's as margin.
- A JPEG's margin is only trimmed if there's noise across the bar too, which a bar that lines up
  with the JPEG's blocks may lack. In trials of rainbow bars, about one margin in 600 was missed.
- A repeated color's range takes in both of its places only to within a pixel of the bar.
- In a JPEG, a band's range may stop a few pixels short of the bar's end. Each end of a long
  stretch's range is usually within 3% of the bar, and may be off by 5%, or more where the scale
  changes slowly beside the stretch.

### A table's missing cell gets a number

- It may get one if its color is close to one of the bar's, as a white one may on a scale that
  passes through white.
- It may also get one if your layout is off by much of a cell, since a neighbor's color that fills a
  quarter of it is enough.

### The repainted chart is hard to read

- White labels stay white, so they're hard to read on the palest shades.
- Black and white are allowed among your own colors, but data in those looks like ink, or like one
  square of the checker.

### It takes a long time

- A chart that fills a 4K screen takes one to four seconds and about 300 MB. The time grows with the
  number of different colors, to about 25 seconds for 4K of random ones. With a long level bar, 4K
  of random colors has taken 35 seconds or more.
- On a 4K chart that's been read, a table of any shape takes under a second. With a cell for every
  pixel, it takes 200 MB, and writing its CSV takes up to two seconds more.
