//! A small caller of the library, which works on files where a real viewer has a screenshot.
use std::{env, error::Error, fs, process::ExitCode};
use stet_heatmap::{Options, Reading, Rect, Spacing, Tick};
use viewer::{picture::Picture, sample::Sample};

const USAGE: &str = "usage: viewer sample OUT.ppm
       viewer linear|log IN.ppm OUT.ppm OUT.csv X,Y,WIDTH,HEIGHT POSITION=VALUE POSITION=VALUE...";

fn main() -> ExitCode {
    let arguments: Vec<String> = env::args().skip(1).collect();
    match run(&arguments.iter().map(String::as_str).collect::<Vec<_>>()) {
        Ok(()) => ExitCode::SUCCESS,
        Err(error) => {
            eprintln!("{error}");
            ExitCode::FAILURE
        }
    }
}

fn run(arguments: &[&str]) -> Result<(), Box<dyn Error>> {
    match *arguments {
        ["sample", output] => write(output, Sample::draw(480, 320).picture.to_ppm()),
        [scale @ ("linear" | "log"), input, output, csv, bar, ref ticks @ ..] => {
            let bar = parse_rect(bar).ok_or(USAGE)?;
            let ticks: Vec<Tick> =
                ticks.iter().map(|tick| parse_tick(tick).ok_or(USAGE)).collect::<Result<_, _>>()?;
            let spacing = if scale == "log" { Spacing::Logarithmic } else { Spacing::Linear };
            let options = Options { spacing, ..Options::with_defaults() };
            let file = fs::read(input).map_err(|error| format!("can't read {input}: {error}"))?;
            let mut picture =
                Picture::from_ppm(&file).ok_or(format!("{input} isn't an 8-bit binary PPM"))?;

            let values = recover(&mut picture, &bar, &ticks, &options)?;
            write(output, picture.to_ppm())?;
            write(csv, to_csv(&values, picture.width))
        }
        _ => Err(USAGE.into()),
    }
}

/// Repaints the picture, and returns the value of each pixel.
fn recover(
    picture: &mut Picture,
    bar: &Rect,
    ticks: &[Tick],
    options: &Options,
) -> Result<Vec<f64>, Box<dyn Error>> {
    let reading =
        Reading::new(&picture.pixels, picture.width, picture.height, bar, ticks, options)?;
    let mut values = vec![0.0; picture.width * picture.height];
    reading.fill_values(&mut values)?;
    reading.repaint(&mut picture.pixels)?;
    Ok(values)
}

fn parse_rect(text: &str) -> Option<Rect> {
    let numbers: Vec<usize> =
        text.split(',').map(|part| part.parse().ok()).collect::<Option<_>>()?;
    let [x, y, width, height] = numbers[..] else { return None };
    Some(Rect { x, y, width, height })
}

fn parse_tick(text: &str) -> Option<Tick> {
    let (position, value) = text.split_once('=')?;
    Some(Tick { position: position.parse().ok()?, value: value.parse().ok()? })
}

/// A pixel with no single value gets an empty field.
fn to_csv(values: &[f64], width: usize) -> String {
    let field = |value: &f64| if value.is_nan() { String::new() } else { value.to_string() };
    values
        .chunks(width)
        .map(|row| row.iter().map(field).collect::<Vec<_>>().join(",") + "\n")
        .collect()
}

fn write(path: &str, contents: impl AsRef<[u8]>) -> Result<(), Box<dyn Error>> {
    Ok(fs::write(path, contents).map_err(|error| format!("can't write {path}: {error}"))?)
}
