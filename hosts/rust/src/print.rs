//! Prints each part of a report, with the words behind its counts.

use std::io::{Result, Write};
use stet_bilingual::{
    Exclusion, Fullness, Lengths, Report, Switch, Switches, Utterance, Verdict, Word,
};

pub fn utterances(out: &mut impl Write, utterances: &[Utterance]) -> Result<()> {
    writeln!(out, "Utterances: {}", utterances.len())?;
    let verdicts: Vec<_> = utterances.iter().map(verdict).collect();
    let width = verdicts.iter().map(String::len).fold(22, usize::max);
    for (utterance, verdict) in utterances.iter().zip(verdicts) {
        writeln!(
            out,
            "  line {:<4} {verdict:<width$} {}",
            utterance.line, utterance.passage
        )?;
    }
    Ok(())
}

fn verdict(utterance: &Utterance) -> String {
    let reason = match &utterance.verdict {
        Verdict::Counted(speech) => return format!("length {}", speech.words.len()),
        Verdict::Excluded(Exclusion::OutsideSections) => "outside the sections",
        Verdict::Excluded(Exclusion::PastSize) => "past the size",
        Verdict::Excluded(Exclusion::LeftOut) => "left out by a code",
        Verdict::Excluded(Exclusion::Imitation) => "imitation",
        Verdict::Excluded(Exclusion::Unclear) => "unclear",
        Verdict::Excluded(Exclusion::FalseStart) => "false start",
        Verdict::Excluded(Exclusion::NoWords) => "no words",
    };
    format!("excluded: {reason}")
}

pub fn fullness(out: &mut impl Write, report: &Report) -> Result<()> {
    let counted = report.lengths.overall.utterances.len();
    match report.fullness {
        Fullness::NoSize => Ok(()),
        Fullness::Full => writeln!(out, "\nSample: full ({counted} counted)"),
        Fullness::ShortBy(missing) => {
            writeln!(out, "\nSample: {missing} short ({counted} counted)")
        }
    }
}

pub fn lengths(out: &mut impl Write, lengths: &Lengths, [first, second]: [&str; 2]) -> Result<()> {
    writeln!(out, "\nMean length of utterance, in words")?;
    for (name, length) in [
        ("overall", &lengths.overall),
        (first, &lengths.first),
        (second, &lengths.second),
        ("mixed", &lengths.mixed),
        ("undetermined", &lengths.undetermined),
    ] {
        let (words, utterances) = (length.words, length.utterances.len());
        match length.mean {
            Some(mean) => writeln!(out, "  {name}: {mean:.2} ({words} in {utterances})")?,
            None => writeln!(out, "  {name}: no utterances")?,
        }
    }
    Ok(())
}

pub fn switches(out: &mut impl Write, report: &Report) -> Result<()> {
    let Switches { within, between } = &report.switches;
    for (place, switches) in [("within", within), ("between", between)] {
        writeln!(out, "\nSwitches {place} utterances: {}", switches.len())?;
        for Switch { before, after } in switches {
            writeln!(out, "  {} -> {}", cite(before, report), cite(after, report))?;
        }
    }
    Ok(())
}

pub fn vocabulary(out: &mut impl Write, report: &Report, [first, second]: [&str; 2]) -> Result<()> {
    let found = &report.vocabulary;
    for (name, concepts) in [
        ("combined", &found.combined),
        (first, &found.first),
        (second, &found.second),
    ] {
        writeln!(out, "\nConcepts, {name}: {}", concepts.len())?;
        for concept in concepts {
            let words: Vec<_> = concept
                .words
                .iter()
                .map(|word| cite(word, report))
                .collect();
            writeln!(out, "  {}", words.join(", "))?;
        }
    }
    for (name, words) in [
        ("Unsettled", &found.unsettled),
        ("Unlisted", &found.unlisted),
    ] {
        writeln!(out, "\n{name} words: {}", words.len())?;
        for word in words {
            writeln!(out, "  {}", cite(word, report))?;
        }
    }
    Ok(())
}

/// Shows a word with the line of its passage.
fn cite(word: &Word, report: &Report) -> String {
    format!(
        "{} (line {})",
        word.spelling, report.utterances[word.utterance].line
    )
}
