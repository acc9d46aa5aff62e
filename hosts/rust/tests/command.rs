//! Runs the built caller on the files in sample/.

use std::process::Command;

/// Returns the exit code, the output and the error output.
fn run(args: &str) -> (Option<i32>, String, String) {
    let output = Command::new(env!("CARGO_BIN_EXE_score-sample"))
        .current_dir("sample")
        .args(args.split(' '))
        .output()
        .unwrap();
    let text = |bytes| String::from_utf8(bytes).unwrap();
    (
        output.status.code(),
        text(output.stdout),
        text(output.stderr),
    )
}

#[test]
fn prints_the_report_of_the_sample() {
    let report = include_str!("../sample/snack.report");
    assert_eq!(
        run("eng.txt spa.txt meanings.tsv snack.cha"),
        (Some(0), report.into(), "".into())
    );
}

#[test]
fn says_what_is_wrong_with_a_file() {
    let message = "eng.txt:1: expected two columns\n";
    assert_eq!(
        run("eng.txt spa.txt eng.txt snack.cha"),
        (Some(1), "".into(), message.into())
    );
}

#[test]
fn needs_four_files() {
    assert_eq!(run("snack.cha").0, Some(2));
}
