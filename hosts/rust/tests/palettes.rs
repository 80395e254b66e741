//! Repaints a chart in the caller's own colors, by the library and by the command.
use std::{fs, path::Path, process::Command};
use stet_heatmap::{stet, Color, Options, Palette, Problem, Reading};
use viewer::{matrix, picture::Picture, sample::Sample};

const EMBER: [Color; 3] = [
    Color { red: 20, green: 10, blue: 60 },
    Color { red: 200, green: 60, blue: 70 },
    Color { red: 255, green: 230, blue: 180 },
];

fn read_matrix() -> (Picture, Reading) {
    let Sample { picture, bar, ticks, .. } = matrix::draw(matrix::rainbow);
    let reading = Reading::new(&picture.pixels, 640, 448, &bar, &ticks, &Options::with_defaults());
    (picture, reading.unwrap())
}

/// Returns the repainted picture and the CSV, or what the command said if it failed. Each test
/// gives its own `name` for the files.
fn run(name: &str, extra: &[&str]) -> Result<(Picture, String), String> {
    let folder = Path::new(env!("CARGO_TARGET_TMPDIR")).join(format!("colors-{name}"));
    let _ = fs::remove_dir_all(&folder);
    fs::create_dir(&folder).unwrap();
    fs::write(folder.join("in.ppm"), matrix::draw(matrix::rainbow).picture.to_ppm()).unwrap();
    let output = Command::new(env!("CARGO_BIN_EXE_viewer"))
        .current_dir(&folder)
        .args(["linear", "in.ppm", "out.ppm", "out.csv", "560,40,20,360", "39.5=100", "399.5=0"])
        .args(extra)
        .output()
        .unwrap();

    if !output.status.success() {
        assert_eq!(output.status.code(), Some(1));
        assert_eq!(fs::read_dir(&folder).unwrap().count(), 1, "it wrote a file");
        return Err(String::from_utf8(output.stderr).unwrap());
    }
    let picture = Picture::from_ppm(&fs::read(folder.join("out.ppm")).unwrap()).unwrap();
    Ok((picture, fs::read_to_string(folder.join("out.csv")).unwrap()))
}

#[test]
fn the_command_gives_the_library_s_picture_and_the_same_values() {
    let (mut picture, reading) = read_matrix();
    let (plain, plain_csv) = run("plain", &[]).unwrap();
    reading.repaint(&mut picture.pixels).unwrap();
    assert!(plain == picture);

    let (ember, ember_csv) = run("ember", &["--colors", "140a3c,C83C46,ffe6b4"]).unwrap();
    reading.repaint_with(&mut picture.pixels, &Palette::new(&EMBER).unwrap()).unwrap();
    assert!(ember == picture);
    assert_eq!([ember.color(570, 399), ember.color(570, 40)], [[20, 10, 60], [255, 230, 180]]);
    assert!(ember_csv == plain_csv);
}

#[test]
fn a_malformed_list_says_so_and_writes_no_file() {
    for color in ["fadcc", "fadcgg", "fadcc80", "+adcc8", "#fadcc8", " fadcc8", "fééc", ""] {
        let error = run("malformed", &["--colors", &format!("280a00,{color}")]).unwrap_err();
        assert_eq!(error, format!("the color \"{color}\" isn't six hex digits\n"));
    }
    let error = run("malformed", &["--colors", ""]).unwrap_err();
    assert_eq!(error, "the color \"\" isn't six hex digits\n");
    assert!(run("malformed", &["--colors"]).unwrap_err().starts_with("usage:"));
}

#[test]
fn so_does_one_that_is_refused() {
    let refusal = |list: &str| run("refused", &["--colors", list]).unwrap_err();
    assert_eq!(refusal("280a00"), "at least 2 colors are needed\n");
    assert_eq!(refusal(&["280a00"; 17].join(",")), "at most 16 colors are allowed\n");
    assert_eq!(
        refusal("fadcc8,280a00"),
        "color 2 has less red, green or blue than the one before it, \
         but a higher value may never be painted darker\n"
    );
}

#[test]
fn a_picture_of_the_wrong_size_is_refused_and_left_alone() {
    let (picture, reading) = read_matrix();
    let mut short = picture.pixels[4..].to_vec();
    let error = reading.repaint_with(&mut short, &Palette::new(&EMBER).unwrap()).unwrap_err();
    assert!(matches!(error, stet::Error::Failed(Problem::WrongPixelCount)));
    assert!(short == picture.pixels[4..]);
}
