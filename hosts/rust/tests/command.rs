//! Runs the built caller on the files in sample/.

use std::{fs, path::Path, process::Command};

/// Returns the exit code, the output and the error output.
fn run(args: &str) -> (Option<i32>, String, String) {
    run_in(Path::new("sample"), args)
}

fn run_in(folder: &Path, args: &str) -> (Option<i32>, String, String) {
    let output = Command::new(env!("CARGO_BIN_EXE_score-sample"))
        .current_dir(folder)
        .args(args.split(' '))
        .output()
        .unwrap();
    let text = |bytes| String::from_utf8(bytes).unwrap();
    (
        output.status.code(),
        text(output.stdout),
        text(output.stderr),
    )
}

#[test]
fn prints_the_report_of_the_sample() {
    let report = include_str!("../sample/snack.report");
    assert_eq!(
        run("eng.txt spa.txt meanings.tsv snack.cha"),
        (Some(0), report.into(), "".into())
    );
}

/// Checks that the sample's report stays the same when one of its files is rewritten.
fn assert_same_report(case: &str, changed: &str, from: &str, to: &str) {
    let files = "eng.txt spa.txt meanings.tsv snack.cha";
    let folder = Path::new(env!("CARGO_TARGET_TMPDIR")).join(case);
    fs::create_dir_all(&folder).unwrap();
    for file in files.split(' ') {
        let mut text = fs::read_to_string(Path::new("sample").join(file)).unwrap();
        if file == changed {
            text = text.replace(from, to);
        }
        fs::write(folder.join(file), text).unwrap();
    }
    assert_eq!(run_in(&folder, files), run(files), "{changed} with {to:?}");
}

#[test]
fn reads_a_word_list_whose_lines_end_in_cr() {
    assert_same_report("cr", "spa.txt", "\n", "\r");
}

#[test]
fn no_line_ending_or_comma_runs_words_together() {
    for file in ["eng.txt", "spa.txt", "meanings.tsv", "snack.cha"] {
        for ending in ["\r\n", "\r"] {
            assert_same_report("separators", file, "\n", ending);
        }
    }
    for comma in ["，", "、", "،"] {
        assert_same_report("separators", "meanings.tsv", ",", comma);
    }
}

#[test]
fn says_what_is_wrong_with_a_file() {
    let message = "eng.txt:1: expected two columns\n";
    assert_eq!(
        run("eng.txt spa.txt eng.txt snack.cha"),
        (Some(1), "".into(), message.into())
    );
}

#[test]
fn needs_four_files() {
    assert_eq!(run("snack.cha").0, Some(2));
}
