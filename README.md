# heatmap

Inverts a chart's color bar to recover the number behind each pixel, and repaints the chart in a
scale that doesn't depend on hue. It's a Stet library for a program in Rust to call.

You pass the pixels, the bar's rectangle and two or more of its labeled ticks. Each pixel becomes:

| Cell | In the value grid | Repainted as |
|-|-|-|
| `Value(v)` | `v` | A shade from navy (lowest) to pale yellow (highest) |
| `Ambiguous(range)`, a color from widely separated places on the bar | NaN | A black and white checker, or one shade if it's a wide band of a stepped bar |
| `NotData`: the page, text, lines and blended edges | NaN | Unchanged |

The bar is repainted too, so its labels still apply.

## Try it

This builds the crate, and has the small caller in hosts/rust draw a rainbow chart and read it back.
The last three arguments are the bar's `x,y,width,height`, and two ticks as `position=value`.

```sh
stet build --lib rust heatmap.stet -o dist/rust
cd hosts/rust
cargo run --release -- sample /tmp/chart.ppm
cargo run --release -- linear /tmp/chart.ppm /tmp/repainted.ppm /tmp/values.csv 400,20,20,281 300=0 20=100
```

## Call it

Add `stet_heatmap = { path = "dist/rust" }` to your dependencies. To ship, build with `stet release`
in place of `stet build`.

```rust
use stet_heatmap::{Cell, Options, Reading, Rect, Tick};

/// `pixels` is RGBA, row by row from the top, with no padding.
fn show(pixels: &mut [u8], width: usize, height: usize) -> Result<(), Box<dyn std::error::Error>> {
    let bar = Rect { x: 400, y: 20, width: 20, height: 281 };
    // A position is a y in the picture for an upright bar, and an x for a level one.
    let ticks = [Tick { position: 300.0, value: 0.0 }, Tick { position: 20.0, value: 100.0 }];
    let reading = Reading::new(pixels, width, height, &bar, &ticks, &Options::with_defaults())?;

    match reading.cell(200, 150)? {
        Some(Cell::Value(value)) => println!("{value:.1}"),
        Some(Cell::Ambiguous(range)) => println!("ambiguous, {:.1} to {:.1}", range.low, range.high),
        Some(Cell::NotData) | None => println!("no data here"),
    }

    let mut grid = vec![0.0; width * height];
    reading.fill_values(&mut grid)?;
    reading.repaint(pixels)?;
    Ok(())
}
```

The rectangle may take in the bar's frame and a few pixels of margin, but not its labels.

| Option | Default | Meaning |
|-|-|-|
| `spacing` | `Linear` | How values run between the ticks. Say `Logarithmic` for a log scale, which isn't detected. |
| `tolerance` | 12 | How far from the bar a color may be, as a distance in RGB. Raise it for a JPEG. |
| `separation` | 5 | The percentage of the bar's length beyond which two places are widely separated. |
| `widest_stroke` | 4 | The thickest that text and lines are, in pixels. Raise it for an enlarged picture. |

A chart that fills a 4K screen takes one to three seconds and about 300 MB. The time grows with the
number of different colors, to about 20 seconds for 4K of random ones.

## What's proved

- A color that the traced bar has at widely separated places never gets a single value. Tracing the
  bar, and turning `separation` into a distance along it, are only tested.
- A pixel that's reported as not data stays byte for byte unchanged, and no alpha ever changes.
  Judging which pixels those are is only tested.
- A pixel with a higher value is never painted darker than one with a lower value, in any channel.
- The grid holds each pixel's value if it has one, and NaN if it doesn't.
- Filling and repainting are refused just when the buffer's size is wrong, and then change nothing.

The values' accuracy is only tested: on clean charts with a bar of 101 pixels, they're within half a
pixel of it. So are the reading of a pixel's color from its bytes, which the proofs rely on, the
bands' shades, the checker and the Rust caller. Indexes and arithmetic that aren't proved are checked
at run time, where a failure would come back as an error.

## What it can't tell apart

A pixel whose color isn't on the bar is always left alone. Text and lines in the bar's own colors
are judged by their shape, and some pictures look the same either way:

- These are read as data: text over pure noise or over cells of a few pixels, faint ink over grainy
  data, and hard-edged text in one of the bar's hues over the plot.
- These are left as ink: a speck or sliver in a smooth area that's only a grayer, paler or darker
  form of its surroundings, and data in a gray page's color that no frame separates from the page.
