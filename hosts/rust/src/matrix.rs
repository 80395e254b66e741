//! Draws a rainbow table of 8 by 8 known values, with grid lines and a mark over each cell's middle.
use crate::{
    picture::Picture,
    sample::{Sample, BLACK, WHITE},
};
use stet_heatmap::{Rect, Tick};

/// The scale runs straight from each of these colors to the next.
const KNOTS: [(f64, [f64; 3]); 6] = [
    (0.0, [0.0, 0.0, 128.0]),
    (12.5, [0.0, 0.0, 255.0]),
    (37.5, [0.0, 255.0, 255.0]),
    (62.5, [255.0, 255.0, 0.0]),
    (87.5, [255.0, 0.0, 0.0]),
    (100.0, [128.0, 0.0, 0.0]),
];

/// `color` gives the color for a value from 0 to 100.
pub fn draw(color: fn(f64) -> [u8; 3]) -> Sample {
    let mut picture = Picture { width: 640, height: 448, pixels: vec![255; 4 * 640 * 448] };
    let plot = Rect { x: 50, y: 40, width: 480, height: 360 };
    let bar = Rect { x: 560, y: 40, width: 20, height: 360 };
    for area in [&plot, &bar] {
        picture.fill(area.x - 1, area.y - 1, area.width + 2, area.height + 2, BLACK);
    }

    for row in 0..bar.height {
        picture.fill(bar.x, bar.y + row, bar.width, 1, color((359.5 - row as f64) / 3.6));
    }

    for row in 0..8 {
        for column in 0..8 {
            let (x, y) = (plot.x + 60 * column, plot.y + 45 * row);
            picture.fill(x, y, 60, 45, value(column, row).map_or(WHITE, color));
            picture.fill(x + 15, y + 21, 30, 2, BLACK);
            picture.fill(x + 29, y + 12, 2, 20, BLACK);
            picture.fill(x, y, 60, 1, WHITE);
            picture.fill(x, y, 1, 45, WHITE);
        }
    }

    let ticks = vec![Tick { position: 39.5, value: 100.0 }, Tick { position: 399.5, value: 0.0 }];
    Sample { picture, plot, bar, ticks }
}

/// The number behind a cell, or `None` for the one that's missing.
pub fn value(column: usize, row: usize) -> Option<f64> {
    ((column, row) != (2, 1)).then(|| 5.0 * ((7 * column + 11 * row) % 20) as f64 + 2.5)
}

pub fn rainbow(value: f64) -> [u8; 3] {
    let next = KNOTS.iter().position(|knot| knot.0 > value).unwrap_or(KNOTS.len() - 1);
    let ((start, from), (end, to)) = (KNOTS[next - 1], KNOTS[next]);
    [0, 1, 2].map(|i| (from[i] + (to[i] - from[i]) * (value - start) / (end - start)).round() as u8)
}
