//! A small caller of the library, which works on files where a real viewer has a screenshot.
use std::{env, error::Error, fs, process::ExitCode};
use stet_heatmap::{Color, Options, Palette, Reading, Rect, Spacing, Table, TableCell, Tick};
use viewer::{matrix, picture::Picture, sample::Sample};

const USAGE: &str = "usage: viewer sample|sample-table OUT.ppm
       viewer linear|log IN.ppm OUT.ppm OUT.csv X,Y,WIDTH,HEIGHT POSITION=VALUE POSITION=VALUE...
              [--colors RRGGBB,RRGGBB...]
       viewer table linear|log IN.ppm OUT.csv PLOT COLUMNSxROWS BAR POSITION=VALUE POSITION=VALUE...
PLOT and BAR are each X,Y,WIDTH,HEIGHT.";

fn main() -> ExitCode {
    let arguments: Vec<String> = env::args().skip(1).collect();
    match run(&arguments.iter().map(String::as_str).collect::<Vec<_>>()) {
        Ok(()) => ExitCode::SUCCESS,
        Err(error) => {
            eprintln!("{error}");
            ExitCode::FAILURE
        }
    }
}

fn run(arguments: &[&str]) -> Result<(), Box<dyn Error>> {
    match *arguments {
        ["sample", output] => write(output, Sample::draw(480, 320).picture.to_ppm()),
        ["sample-table", output] => write(output, matrix::draw(matrix::rainbow).picture.to_ppm()),
        [scale @ ("linear" | "log"), input, output, csv, bar, ref rest @ ..] => {
            let (ticks, palette) = match *rest {
                [ref ticks @ .., "--colors", list] => (ticks, Some(parse_palette(list)?)),
                _ => (rest, None),
            };
            let (mut picture, reading) = read_chart(scale, input, bar, ticks)?;
            let mut values = vec![0.0; picture.width * picture.height];
            reading.fill_values(&mut values)?;
            match palette {
                Some(palette) => reading.repaint_with(&mut picture.pixels, &palette)?,
                None => reading.repaint(&mut picture.pixels)?,
            }
            write(output, picture.to_ppm())?;
            write(csv, to_csv(&values, picture.width))
        }
        ["table", scale @ ("linear" | "log"), input, csv, plot, shape, bar, ref ticks @ ..] => {
            let plot = parse_rect(plot).ok_or(USAGE)?;
            let (columns, rows) = parse_shape(shape).ok_or(USAGE)?;
            let (_, reading) = read_chart(scale, input, bar, ticks)?;
            write(csv, table_to_csv(&reading.table(&plot, columns, rows)?, columns, rows)?)
        }
        _ => Err(USAGE.into()),
    }
}

fn read_chart(
    scale: &str,
    input: &str,
    bar: &str,
    ticks: &[&str],
) -> Result<(Picture, Reading), Box<dyn Error>> {
    let bar = parse_rect(bar).ok_or(USAGE)?;
    let ticks: Vec<Tick> =
        ticks.iter().map(|tick| parse_tick(tick).ok_or(USAGE)).collect::<Result<_, _>>()?;
    let spacing = if scale == "log" { Spacing::Logarithmic } else { Spacing::Linear };
    let options = Options { spacing, ..Options::with_defaults() };
    let file = fs::read(input).map_err(|error| format!("can't read {input}: {error}"))?;
    let picture = Picture::from_ppm(&file).ok_or(format!("{input} isn't an 8-bit binary PPM"))?;
    let reading =
        Reading::new(&picture.pixels, picture.width, picture.height, &bar, &ticks, &options)?;
    Ok((picture, reading))
}

fn parse_rect(text: &str) -> Option<Rect> {
    let numbers: Vec<usize> =
        text.split(',').map(|part| part.parse().ok()).collect::<Option<_>>()?;
    let [x, y, width, height] = numbers[..] else { return None };
    Some(Rect { x, y, width, height })
}

fn parse_shape(text: &str) -> Option<(usize, usize)> {
    let (columns, rows) = text.split_once('x')?;
    Some((columns.parse().ok()?, rows.parse().ok()?))
}

fn parse_tick(text: &str) -> Option<Tick> {
    let (position, value) = text.split_once('=')?;
    Some(Tick { position: position.parse().ok()?, value: value.parse().ok()? })
}

fn parse_palette(list: &str) -> Result<Palette, Box<dyn Error>> {
    let colors: Vec<Color> = list
        .split(',')
        .map(|text| parse_color(text).ok_or(format!("the color {text:?} isn't six hex digits")))
        .collect::<Result<_, _>>()?;
    Ok(Palette::new(&colors)?)
}

fn parse_color(text: &str) -> Option<Color> {
    // `from_str_radix` would take a plus sign.
    if text.len() != 6 || !text.bytes().all(|byte| byte.is_ascii_hexdigit()) {
        return None;
    }
    let [_, red, green, blue] = u32::from_str_radix(text, 16).ok()?.to_be_bytes();
    Some(Color { red, green, blue })
}

/// A pixel with no single value gets an empty field.
fn to_csv(values: &[f64], width: usize) -> String {
    let field = |value: &f64| if value.is_nan() { String::new() } else { value.to_string() };
    values
        .chunks(width)
        .map(|row| row.iter().map(field).collect::<Vec<_>>().join(",") + "\n")
        .collect()
}

fn table_to_csv(table: &Table, columns: usize, rows: usize) -> Result<String, Box<dyn Error>> {
    let mut csv = String::new();

    // Printing numbers is the slowest part of a huge table, whose neighbors are often the same.
    let (mut last, mut field) = (TableCell::Empty, String::new());
    for row in 0..rows {
        for column in 0..columns {
            let cell = table.cell(column as i64, row as i64)?.expect("it's inside the table");
            if cell != last {
                field = to_field(&cell);
                last = cell;
            }
            csv.push_str(&field);
            csv.push(if column + 1 < columns { ',' } else { '\n' });
        }
    }
    Ok(csv)
}

fn to_field(cell: &TableCell) -> String {
    match cell {
        TableCell::Value(value) => value.to_string(),
        TableCell::Ambiguous(range) => format!("{}..{}", range.low, range.high),
        TableCell::Unclear(_) => "?".into(),
        TableCell::Empty => String::new(),
    }
}

fn write(path: &str, contents: impl AsRef<[u8]>) -> Result<(), Box<dyn Error>> {
    Ok(fs::write(path, contents).map_err(|error| format!("can't write {path}: {error}"))?)
}
