//! Draws a rainbow heat map of known values, with a frame, grid lines and labels.
use crate::picture::Picture;
use stet_heatmap::{Rect, Tick};

pub const BLACK: [u8; 3] = [0, 0, 0];
pub const WHITE: [u8; 3] = [255, 255, 255];

/// Each digit is 3 dots wide and 5 high, with an octal digit for each row.
const DIGITS: [u16; 10] =
    [0o75557, 0o26227, 0o71747, 0o71717, 0o55711, 0o74717, 0o74757, 0o71111, 0o75757, 0o75717];

pub struct Sample {
    pub picture: Picture,
    pub plot: Rect,
    pub bar: Rect,
    pub ticks: Vec<Tick>,
}

impl Sample {
    pub fn draw(width: usize, height: usize) -> Sample {
        let mut picture = Picture { width, height, pixels: vec![255; 4 * width * height] };
        let plot = Rect { x: 20, y: 20, width: width - 120, height: height - 39 };
        let bar = Rect { x: width - 80, y: 20, width: 20, height: height - 39 };
        for area in [&plot, &bar] {
            picture.fill(area.x - 1, area.y - 1, area.width + 2, area.height + 2, BLACK);
        }

        for y in plot.y..plot.y + plot.height {
            for x in plot.x..plot.x + plot.width {
                let is_grid = x % 80 == 0 || y % 80 == 0;
                picture.fill(x, y, 1, 1, if is_grid { WHITE } else { jet(value(&plot, x, y)) });
            }
        }
        draw_number(&mut picture, 100, 100, 2027);

        let bottom = bar.y + bar.height - 1;
        for row in 0..bar.height {
            let color = jet(100.0 * row as f64 / (bar.height - 1) as f64);
            picture.fill(bar.x, bottom - row, bar.width, 1, color);
        }

        let mut ticks = Vec::new();
        for label in [0, 50, 100] {
            let y = bottom - label * (bar.height - 1) / 100;
            picture.fill(bar.x + bar.width, y, 5, 1, BLACK);
            draw_number(&mut picture, bar.x + bar.width + 9, y - 5, label);
            ticks.push(Tick { position: y as f64, value: label as f64 });
        }
        Sample { picture, plot, bar, ticks }
    }
}

/// The number behind a pixel of the plot, from 0 to 100.
pub fn value(plot: &Rect, x: usize, y: usize) -> f64 {
    let across = (x - plot.x) as f64 / plot.width as f64;
    let down = (y - plot.y) as f64 / plot.height as f64;
    50.0 + 50.0 * (7.0 * across + 2.0 * down).sin() * (4.0 * down - 1.0).cos()
}

fn jet(value: f64) -> [u8; 3] {
    [75.0, 50.0, 25.0].map(|peak: f64| {
        (255.0 * (1.5 - (value - peak).abs() / 25.0).clamp(0.0, 1.0)).round() as u8
    })
}

fn draw_number(picture: &mut Picture, x: usize, y: usize, number: usize) {
    for (index, digit) in number.to_string().bytes().enumerate() {
        for dot in 0..15 {
            if DIGITS[usize::from(digit - b'0')] >> (14 - dot) & 1 == 1 {
                picture.fill(x + 8 * index + 2 * (dot % 3), y + 2 * (dot / 3), 2, 2, BLACK);
            }
        }
    }
}
