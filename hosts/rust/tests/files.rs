//! Gives the command files that it can't use.
use std::{fs, path::Path, process::Command};

/// Runs the command beside a words.ppm that isn't a picture. Expects it to exit with 1 and to write
/// no file, and returns what it said. Each test gives its own `name` for the folder.
fn refusal(name: &str, arguments: &str) -> String {
    let folder = Path::new(env!("CARGO_TARGET_TMPDIR")).join(format!("files-{name}"));
    let _ = fs::remove_dir_all(&folder);
    fs::create_dir(&folder).unwrap();
    fs::write(folder.join("words.ppm"), "hello\n").unwrap();
    let output = Command::new(env!("CARGO_BIN_EXE_viewer"))
        .current_dir(&folder)
        .args(arguments.split(' '))
        .args(["560,40,20,360", "39.5=100", "399.5=0"])
        .output()
        .unwrap();

    assert_eq!(output.status.code(), Some(1));
    assert_eq!(fs::read_dir(&folder).unwrap().count(), 1, "it wrote a file");
    String::from_utf8(output.stderr).unwrap()
}

#[test]
fn a_file_that_is_absent_is_named() {
    let error = refusal("absent", "linear absent.ppm out.ppm out.csv");
    assert!(error.starts_with("can't read absent.ppm"), "{error}");
}

#[test]
fn so_is_one_that_is_not_a_picture() {
    for arguments in
        ["linear words.ppm out.ppm out.csv", "table linear words.ppm out.csv 50,40,480,360 8x8"]
    {
        assert_eq!(refusal("words", arguments), "words.ppm isn't an 8-bit binary PPM\n");
    }
}
