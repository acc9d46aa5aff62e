//! A small analysis job. It reads a lab's files, has the library score a transcript, and prints
//! the report.

mod print;

use std::{env, error::Error, fs, io, path::Path, path::PathBuf, process::ExitCode};
use stet_bilingual::{score, Conventions, Lexicon, SameMeaning, WordList};

type Result<T> = std::result::Result<T, Box<dyn Error>>;

const COMMAS: [char; 4] = [',', '，', '、', '،'];

fn main() -> ExitCode {
    let paths: Vec<PathBuf> = env::args_os().skip(1).map(PathBuf::from).collect();
    let [first, second, table, transcript] = paths.as_slice() else {
        eprintln!("usage: score-sample CODE.txt CODE.txt MEANINGS.tsv TRANSCRIPT.cha");
        return ExitCode::from(2);
    };
    match run(first, second, table, transcript) {
        Ok(()) => ExitCode::SUCCESS,
        Err(error) => {
            eprintln!("{error}");
            ExitCode::FAILURE
        }
    }
}

fn run(first: &Path, second: &Path, table: &Path, transcript: &Path) -> Result<()> {
    let (first, second) = (read_word_list(first)?, read_word_list(second)?);
    let lexicon = Lexicon::new(&first, &second, &read_table(table)?)?;
    let report = score(&read(transcript)?, &lexicon, &Conventions::with_defaults())?;

    let out = &mut io::stdout().lock();
    let codes = [first.code.as_str(), second.code.as_str()];
    print::utterances(out, &report.utterances)?;
    print::lengths(out, &report.lengths, codes)?;
    print::switches(out, &report)?;
    print::vocabulary(out, &report, codes)?;
    Ok(())
}

/// Reads a word from each line. The file is named for its language's code, as spa.txt is.
fn read_word_list(path: &Path) -> Result<WordList> {
    let words = read(path)?.lines().map(String::from).collect();
    let code = path
        .file_stem()
        .unwrap_or_default()
        .to_string_lossy()
        .into_owned();
    Ok(WordList { code, words })
}

/// Reads a row from each line, with a tab between the languages and commas between words.
fn read_table(path: &Path) -> Result<Vec<SameMeaning>> {
    let words = |cell: &str| cell.split(COMMAS).map(String::from).collect();
    let mut rows = Vec::new();
    for (index, line) in read(path)?.lines().enumerate() {
        let (first, second) = match line.split('\t').collect::<Vec<_>>()[..] {
            [first, second] => (first, second),
            [""] => ("", ""), // An empty row keeps the others in step with their line numbers.
            _ => {
                return Err(
                    format!("{}:{}: expected two columns", path.display(), index + 1).into(),
                )
            }
        };
        rows.push(SameMeaning {
            first: words(first),
            second: words(second),
        });
    }
    Ok(rows)
}

/// Ends each line with LF, since `lines` doesn't split at the lone CR of some spreadsheets.
fn read(path: &Path) -> Result<String> {
    let text = fs::read_to_string(path).map_err(|error| format!("{}: {error}", path.display()))?;
    Ok(text.replace("\r\n", "\n").replace('\r', "\n"))
}
