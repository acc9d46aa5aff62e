//! A small analysis job. It reads a lab's files, has the library score a transcript, and prints
//! the report.

mod print;

use std::{env, error::Error, fs, io, path::Path, path::PathBuf, process::ExitCode};
use stet_bilingual::{score, Conventions, Lexicon, SameMeaning, WordList};

type Result<T> = std::result::Result<T, Box<dyn Error>>;

const COMMAS: [char; 4] = [',', '，', '、', '،'];

const USAGE: &str = "usage: score-sample [--section NAME]... [--leave-out CODE]... [--size N] \
                     [--credit-unlisted] CODE.txt CODE.txt MEANINGS.tsv TRANSCRIPT.cha";

fn main() -> ExitCode {
    let Some((paths, conventions)) = arguments() else {
        eprintln!("{USAGE}");
        return ExitCode::from(2);
    };
    match run(&paths, &conventions) {
        Ok(()) => ExitCode::SUCCESS,
        Err(error) => {
            eprintln!("{error}");
            ExitCode::FAILURE
        }
    }
}

/// Returns the four files and the lab's choices, or `None` if the arguments don't fit the usage.
fn arguments() -> Option<([PathBuf; 4], Conventions)> {
    let mut paths = Vec::new();
    let mut conventions = Conventions::with_defaults();
    let mut args = env::args_os().skip(1);
    while let Some(arg) = args.next() {
        let mut value = || args.next()?.into_string().ok();
        match arg.to_str() {
            Some("--section") => conventions.sections.push(value()?),
            Some("--leave-out") => conventions.leave_out_codes.push(value()?),
            Some("--size") if conventions.size.is_some() => return None,
            Some("--size") => conventions.size = Some(value()?.parse().ok()?),
            Some("--credit-unlisted") => conventions.credit_unlisted = true,
            _ => paths.push(PathBuf::from(arg)),
        }
    }
    Some((paths.try_into().ok()?, conventions))
}

fn run([first, second, table, transcript]: &[PathBuf; 4], conventions: &Conventions) -> Result<()> {
    let (first, second) = (read_word_list(first)?, read_word_list(second)?);
    let lexicon = Lexicon::new(&first, &second, &read_table(table)?)?;
    let report = score(&read(transcript)?, &lexicon, conventions)?;

    let out = &mut io::stdout().lock();
    let codes = [first.code.as_str(), second.code.as_str()];
    print::utterances(out, &report.utterances)?;
    print::fullness(out, &report)?;
    print::lengths(out, &report.lengths, codes)?;
    print::switches(out, &report)?;
    print::vocabulary(out, &report, codes)?;
    Ok(())
}

/// Reads a word from each line. The file is named for its language's code, as spa.txt is.
fn read_word_list(path: &Path) -> Result<WordList> {
    let words = read(path)?.lines().map(String::from).collect();
    let code = path
        .file_stem()
        .unwrap_or_default()
        .to_string_lossy()
        .into_owned();
    Ok(WordList { code, words })
}

/// Reads a row from each line, with a tab between the languages and commas between words.
fn read_table(path: &Path) -> Result<Vec<SameMeaning>> {
    let words = |cell: &str| cell.split(COMMAS).map(String::from).collect();
    let mut rows = Vec::new();
    for (index, line) in read(path)?.lines().enumerate() {
        let (first, second) = match line.split('\t').collect::<Vec<_>>()[..] {
            [first, second] => (first, second),
            [""] => ("", ""), // An empty row keeps the others in step with their line numbers.
            _ => {
                return Err(
                    format!("{}:{}: expected two columns", path.display(), index + 1).into(),
                )
            }
        };
        rows.push(SameMeaning {
            first: words(first),
            second: words(second),
        });
    }
    Ok(rows)
}

/// Ends each line with LF, since `lines` doesn't split at the lone CR of some spreadsheets.
fn read(path: &Path) -> Result<String> {
    let text = fs::read_to_string(path).map_err(|error| format!("{}: {error}", path.display()))?;
    Ok(text.replace("\r\n", "\n").replace('\r', "\n"))
}
