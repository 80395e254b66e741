//! Runs the command that writes a table as CSV.
use std::{fs, path::Path, process::Command};
use viewer::{matrix, sample::Sample};

/// Returns the fields of each line, or what the command said if it failed. Each test gives its own
/// `name` for the files.
fn run(name: &str, sample: &Sample, scale: &str, shape: &str) -> Result<Vec<Vec<String>>, String> {
    let input = Path::new(env!("CARGO_TARGET_TMPDIR")).join(name).with_extension("ppm");
    let csv = input.with_extension("csv");
    fs::write(&input, sample.picture.to_ppm()).unwrap();
    fs::write(&csv, "before").unwrap();
    let output = Command::new(env!("CARGO_BIN_EXE_viewer"))
        .args(["table", scale])
        .args([&input, &csv])
        .args(["50,40,480,360", shape, "560,40,20,360"])
        .args(sample.ticks.iter().map(|tick| format!("{}={}", tick.position, tick.value)))
        .output()
        .unwrap();

    let text = fs::read_to_string(&csv).unwrap();
    if !output.status.success() {
        assert_eq!(text, "before");
        return Err(String::from_utf8(output.stderr).unwrap());
    }
    Ok(text.lines().map(|line| line.split(',').map(String::from).collect()).collect())
}

fn is_near(field: &str, expected: f64) -> bool {
    (field.parse::<f64>().unwrap() - expected).abs() <= 0.15
}

/// Expects 8 lines of 8 fields, and the missing cell's to be empty.
fn check_fields(lines: &[Vec<String>], is_right: fn(&str, f64) -> bool) {
    assert_eq!(lines.iter().map(Vec::len).collect::<Vec<_>>(), [8; 8]);
    for (row, fields) in lines.iter().enumerate() {
        for (column, field) in fields.iter().enumerate() {
            match matrix::value(column, row) {
                Some(value) => assert!(is_right(field, value), "{field} at {column}, {row}"),
                None => assert_eq!(field, ""),
            }
        }
    }
}

#[test]
fn a_field_is_the_value_or_nothing() {
    check_fields(&run("values", &matrix::draw(matrix::rainbow), "linear", "8x8").unwrap(), is_near);
}

#[test]
fn so_it_is_on_a_logarithmic_scale() {
    let mut sample = matrix::draw(matrix::rainbow);
    (sample.ticks[0].value, sample.ticks[1].value) = (10_000.0, 1.0);
    check_fields(&run("log", &sample, "log", "8x8").unwrap(), |field, value| {
        (25.0 * field.parse::<f64>().unwrap().log10() - value).abs() <= 0.15
    });
}

#[test]
fn an_ambiguous_cell_is_a_range() {
    let stepped = matrix::draw(|value| matrix::rainbow(10.0 * (value / 10.0).floor() + 5.0));
    check_fields(&run("stepped", &stepped, "linear", "8x8").unwrap(), |field, value| {
        let (low, high) = field.split_once("..").unwrap();
        let start = 10.0 * (value / 10.0).floor();
        is_near(low, start + 0.14) && is_near(high, start + 9.86)
    });
}

#[test]
fn an_unclear_cell_is_a_question_mark() {
    let lines = run("miscounted", &matrix::draw(matrix::rainbow), "linear", "4x8").unwrap();
    assert_eq!(lines.iter().map(Vec::len).collect::<Vec<_>>(), [4; 8]);
    assert_eq!(lines.concat().iter().filter(|field| *field == "?").count(), 31);
    assert!(is_near(&lines[1][1], 62.5));
}

#[test]
fn a_refusal_says_why_and_writes_nothing() {
    let error = run("refused", &matrix::draw(matrix::rainbow), "linear", "8x361").unwrap_err();
    assert_eq!(error, "the table has more rows than its rectangle has pixels that way\n");
}
