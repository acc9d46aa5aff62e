//! Runs the built caller on the files in sample/.

use std::{fs, path::Path, process::Command};

/// Returns the exit code, the output and the error output.
fn run(args: &str) -> (Option<i32>, String, String) {
    run_in(Path::new("sample"), args)
}

fn run_in(folder: &Path, args: &str) -> (Option<i32>, String, String) {
    let output = Command::new(env!("CARGO_BIN_EXE_score-sample"))
        .current_dir(folder)
        .args(args.split(' '))
        .output()
        .unwrap();
    let text = |bytes| String::from_utf8(bytes).unwrap();
    (
        output.status.code(),
        text(output.stdout),
        text(output.stderr),
    )
}

#[test]
fn prints_the_report_of_the_sample() {
    let report = include_str!("../sample/snack.report");
    assert_eq!(
        run("eng.txt spa.txt meanings.tsv snack.cha"),
        (Some(0), report.into(), "".into())
    );
}

/// Checks that the sample's report stays the same when one of its files is rewritten.
fn assert_same_report(case: &str, changed: &str, from: &str, to: &str) {
    let files = "eng.txt spa.txt meanings.tsv snack.cha";
    let folder = Path::new(env!("CARGO_TARGET_TMPDIR")).join(case);
    fs::create_dir_all(&folder).unwrap();
    for file in files.split(' ') {
        let mut text = fs::read_to_string(Path::new("sample").join(file)).unwrap();
        if file == changed {
            text = text.replace(from, to);
        }
        fs::write(folder.join(file), text).unwrap();
    }
    assert_eq!(run_in(&folder, files), run(files), "{changed} with {to:?}");
}

#[test]
fn reads_a_word_list_whose_lines_end_in_cr() {
    assert_same_report("cr", "spa.txt", "\n", "\r");
}

#[test]
fn no_line_ending_or_comma_runs_words_together() {
    for file in ["eng.txt", "spa.txt", "meanings.tsv", "snack.cha"] {
        for ending in ["\r\n", "\r"] {
            assert_same_report("separators", file, "\n", ending);
        }
    }
    for comma in ["，", "、", "،"] {
        assert_same_report("separators", "meanings.tsv", ",", comma);
    }
}

#[test]
fn says_what_is_wrong_with_a_file() {
    let message = "eng.txt:1: expected two columns\n";
    assert_eq!(
        run("eng.txt spa.txt eng.txt snack.cha"),
        (Some(1), "".into(), message.into())
    );
}

#[test]
fn needs_four_files() {
    assert_eq!(run("snack.cha").0, Some(2));
}

/// Returns the report of a transcript in sample/, which may have options after it.
fn report_of(args: &str) -> String {
    let (code, report, errors) = run(&format!("eng.txt spa.txt meanings.tsv {args}"));
    assert_eq!((code, errors.as_str()), (Some(0), ""));
    report
}

#[test]
fn prints_the_reasons_of_a_chosen_sample() {
    let report = report_of("story.cha --section story --leave-out bch --size 2");
    let start = "\
Utterances: 8
  line 6    excluded: outside the sections more milk .
  line 8    length 2                       el perro .
  line 9    excluded: left out by a code   no . [+ bch]
  line 10   excluded: unclear              xxx .
  line 11   length 3                       el gato grande .
  line 12   excluded: past the size        the dog is big .
  line 15   excluded: outside the sections quiero más .
  line 16   excluded: outside the sections uno dos tres . [+ rote]

Sample: full (2 counted)

Mean length of utterance, in words
  overall: 2.50 (5 in 2)
";
    assert!(report.starts_with(start), "{report}");
}

#[test]
fn takes_several_sections_and_codes() {
    let report =
        report_of("--section story --leave-out bch --section play --leave-out rote story.cha");
    assert!(report.contains("overall: 2.75 (11 in 4)"), "{report}");
    assert!(report.contains("between utterances: 1\n"), "{report}");
}

#[test]
fn stops_counting_at_the_size() {
    let report = report_of("snack.cha --size 2");
    let lines_with = |verdict| -> Vec<_> {
        let rows = report.lines().filter(|row| row.contains(verdict));
        rows.filter_map(|row| row.split_whitespace().nth(1))
            .collect()
    };
    assert_eq!(lines_with("  length"), ["7", "10"]);
    assert_eq!(lines_with("imitation"), ["9"]);
    assert_eq!(
        lines_with("past the size"),
        ["12", "13", "14", "15", "16", "17"]
    );
    assert!(report.contains("overall: 3.00 (6 in 2)"), "{report}");
}

#[test]
fn prints_a_shortfall() {
    let report = include_str!("../sample/snack.report");
    assert_eq!(
        report_of("snack.cha --size 10"),
        report.replace("\nMean", "\nSample: 4 short (6 counted)\n\nMean")
    );
}

#[test]
fn credits_the_unlisted_word_of_the_sample() {
    let report = include_str!("../sample/snack.report")
        .replace("words: 1\n  elmo (line 17)\n", "words: 0\n")
        .replace("milk (line 17)\n", "milk (line 17)\n  elmo (line 17)\n")
        .replace("Concepts, combined: 12", "Concepts, combined: 13")
        .replace("Concepts, eng: 6", "Concepts, eng: 7");
    for args in [
        "snack.cha --credit-unlisted",
        "--credit-unlisted snack.cha --credit-unlisted",
    ] {
        assert_eq!(report_of(args), report);
    }
}

#[test]
fn refuses_a_size_of_zero() {
    let (code, report, errors) = run("--size 0 eng.txt spa.txt meanings.tsv snack.cha");
    assert_eq!((code, report.as_str()), (Some(1), ""));
    assert!(errors.ends_with("has to be one or more\n"), "{errors}");
}

#[test]
fn a_bad_option_gets_the_usage() {
    for option in [
        "--size two",
        "--size -1",
        "--size 1 --size 2",
        "--size",
        "--section",
        "--leave-out",
        "--sections story",
        "--credit-unlisted no",
    ] {
        let (code, report, errors) =
            run(&format!("eng.txt spa.txt meanings.tsv snack.cha {option}"));
        assert_eq!((code, report.as_str()), (Some(2), ""), "{option}");
        assert!(errors.starts_with("usage: "), "{option}");
    }
}
