//! Calls the built library as a viewer would.
use std::time::{Duration, Instant};
use stet_heatmap::{stet, Cell, Options, Problem, Reading, Rect};
use viewer::sample::{self, Sample};

fn read(sample: &Sample, options: &Options) -> Result<Reading, stet::Error<Problem>> {
    let Sample { picture, bar, ticks, .. } = sample;
    Reading::new(&picture.pixels, picture.width, picture.height, bar, ticks, options)
}

/// Checks every pixel of a sample against the numbers that it was drawn from.
fn check_sample(width: usize, height: usize) {
    let sample = Sample::draw(width, height);
    let reading = read(&sample, &Options::with_defaults()).unwrap();
    let mut values = vec![0.0; width * height];
    reading.fill_values(&mut values).unwrap();
    let mut after = sample.picture.clone();
    reading.repaint(&mut after.pixels).unwrap();

    let mut painted = Vec::new();
    for (index, &value) in values.iter().enumerate() {
        let (x, y) = (index % width, index / width);
        let before = sample.picture.color(x, y);
        if before == [0; 3] || before == [255; 3] {
            assert!(value.is_nan() && after.color(x, y) == before, "ink at {x}, {y}");
            continue;
        }
        if x < sample.bar.x {
            let error = (value - sample::value(&sample.plot, x, y)).abs();
            assert!(error < 0.4, "{value} at {x}, {y}");
        }
        painted.push((value, after.color(x, y)));
    }

    painted.sort_by(|a, b| a.0.total_cmp(&b.0));
    for pair in painted.windows(2) {
        assert!((0..3).all(|channel| pair[0].1[channel] <= pair[1].1[channel]), "{pair:?}");
    }
}

#[test]
fn the_sample_is_recovered_and_repainted() {
    check_sample(480, 320);
}

#[test]
fn so_is_one_that_fills_a_4k_screen() {
    check_sample(3840, 2160);
}

#[test]
fn a_color_at_both_ends_of_the_bar_is_ambiguous() {
    let mut sample = Sample::draw(480, 320);
    let (top, low_color) = (sample.bar.y, [0, 0, 128]);
    sample.picture.fill(sample.bar.x, top, sample.bar.width, 10, low_color);
    sample.picture.fill(30, 30, 20, 20, low_color);
    let reading = read(&sample, &Options::with_defaults()).unwrap();
    let Some(Cell::Ambiguous(range)) = reading.cell(40, 40).unwrap() else {
        panic!("it's not marked")
    };
    assert_eq!((range.low, range.high), (0.0, 100.0));
}

#[test]
fn a_refusal_says_why() {
    let mut sample = Sample::draw(480, 320);
    sample.ticks[1].position = 400.0;
    let error = read(&sample, &Options::with_defaults()).unwrap_err();
    assert!(matches!(error, stet::Error::Failed(Problem::TickOffBar(1))));
    assert_eq!(error.to_string(), "tick 2 isn't beside the color bar");
}

#[test]
fn an_option_outside_its_range_is_rejected() {
    let options = Options { separation: 101, ..Options::with_defaults() };
    assert!(matches!(read(&Sample::draw(480, 320), &options), Err(stet::Error::Call(_))));
}

#[test]
fn a_table_of_any_shape_takes_under_five_seconds_on_a_4k_chart() {
    let mut sample = Sample::draw(3840, 2160);
    let Sample { plot, bar, picture, .. } = &mut sample;

    // A plot of noise is the slowest to put in order.
    let mut state = 1u64;
    for y in plot.y..plot.y + plot.height {
        for x in plot.x..plot.x + plot.width {
            state = state.wrapping_mul(6364136223846793005).wrapping_add(1442695040888963407);
            let color = picture.color(bar.x, bar.y + (state >> 33) as usize % bar.height);
            picture.fill(x, y, 1, 1, color);
        }
    }

    let reading = read(&sample, &Options::with_defaults()).unwrap();
    let screen = Rect { x: 0, y: 0, width: 3840, height: 2160 };
    for (columns, rows) in [(1, 1), (8, 8), (3840, 1), (1, 2160), (1000, 700), (3840, 2160)] {
        let start = Instant::now();
        let table = reading.table(&screen, columns, rows).unwrap();
        table.fill_values(&mut vec![0.0; columns * rows]).unwrap();
        let time = start.elapsed();
        println!("{columns} by {rows} took {time:?}");
        assert!(time < Duration::from_secs(5));
    }
}
