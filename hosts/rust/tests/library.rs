//! Calls the library as a lab's own job would.

use stet_bilingual::*;

fn strings(words: &str) -> Vec<String> {
    words.split_whitespace().map(String::from).collect()
}

fn list(code: &str, words: &str) -> WordList {
    WordList {
        code: code.into(),
        words: strings(words),
    }
}

fn row(first: &str, second: &str) -> SameMeaning {
    SameMeaning {
        first: strings(first),
        second: strings(second),
    }
}

fn lexicon() -> Lexicon {
    Lexicon::new(
        &list("eng", "big no"),
        &list("spa", "el no"),
        &[row("dog", "perro")],
    )
    .unwrap()
}

fn scored(transcript: &str) -> Result<Report, stet::Error<BadTranscript>> {
    score(transcript, &lexicon(), &Conventions::with_defaults())
}

#[test]
fn each_child_utterance_is_counted_or_excluded() {
    let report = scored("*MOT: dog .\n*CHI: dog . [+ imit]\n*CHI: el perro .").unwrap();
    let [imitation, own] = report.utterances.as_slice() else {
        panic!("{report:?}")
    };
    assert_eq!(imitation.verdict, Verdict::Excluded(Exclusion::Imitation));
    assert_eq!((own.line, own.passage.as_str()), (3, "el perro ."));
    assert!(matches!(&own.verdict, Verdict::Counted(speech) if speech.words.len() == 2));
}

#[test]
fn a_bad_transcript_is_refused_with_its_line() {
    let error = scored("*CHI: dog .\n*CHI: <big dog .").unwrap_err();
    assert!(matches!(
        error,
        stet::Error::Failed(BadTranscript::BadMarkup { line: 2, .. })
    ));
    assert_eq!(error.to_string(), "line 2: a < has no partner");
}

#[test]
fn a_bad_table_is_refused_with_its_rows() {
    let rows = [row("finger", "dedo"), row("toe", "dedo")];
    let error = Lexicon::new(&list("eng", ""), &list("spa", ""), &rows).unwrap_err();
    assert_eq!(
        error.to_string(),
        "\"dedo\" is in rows 1 and 2 of the table, so choose one for it"
    );
}

#[test]
fn participant_details_stay_with_the_caller() {
    let transcript =
        "@ID:\tsecret\n*MOT:\tsecret .\n*CHI:\tdog . \u{15}secret\u{15}\n%com:\ta\n\tsecret";
    let report = scored(transcript).unwrap();
    let error = scored(&format!("{transcript}\nsecret")).unwrap_err();
    assert!(!format!("{report:?} {error:?} {error}").contains("secret"));
}

#[test]
fn an_unlisted_speaker_is_refused_without_being_named() {
    let error = scored("@Participants: CHI secret\n*CHI: dog .\n*secret: perro .").unwrap_err();
    assert!(matches!(
        error,
        stet::Error::Failed(BadTranscript::UnlistedSpeaker { line: 3 })
    ));
    assert!(!format!("{error:?} {error}").contains("secret"));
}

#[test]
fn a_section_is_never_named() {
    let conventions = Conventions {
        sections: strings("secret"),
        ..Conventions::with_defaults()
    };
    let after = |header| score(&format!("{header}\n*CHI: dog ."), &lexicon(), &conventions);
    assert!(!format!("{:?}", after("@G: secret").unwrap()).contains("secret"));
    for header in [
        "@Bg: secret",
        "@Bg: secret\n@Bg: secret",
        "@Eg: secret",
        "@G secret",
        "@G: secrets",
    ] {
        let error = after(header).unwrap_err();
        assert!(!format!("{error:?} {error}").contains("secret"));
    }
}

#[test]
fn a_size_of_zero_is_refused() {
    let conventions = Conventions {
        size: Some(0),
        ..Conventions::with_defaults()
    };
    let error = score("*CHI: dog .", &lexicon(), &conventions).unwrap_err();
    let message = "conventions.size: a sample's size has to be one or more";
    assert!(error.to_string().ends_with(message), "{error}");
}

/// Returns the verdict on one utterance, or the error's message.
fn verdict(said: &str, leave_out: &[&str], imitation: &[&str]) -> Result<Verdict, String> {
    let conventions = Conventions {
        leave_out_codes: leave_out.iter().map(|&code| code.into()).collect(),
        imitation_codes: imitation.iter().map(|&code| code.into()).collect(),
        ..Conventions::with_defaults()
    };
    match score(&format!("*CHI:\t{said}"), &lexicon(), &conventions) {
        Ok(mut report) => Ok(report.utterances.remove(0).verdict),
        Err(error) => Err(error.to_string()),
    }
}

#[test]
fn a_code_has_to_be_given_alone() {
    let said = "dog . [+ bch]";
    for refused in [
        verdict(said, &["[+ bch]"], &[]),
        verdict(said, &["+bch"], &[]),
        verdict("<dog .", &["[+ bch]"], &[]), // The code comes before a fault in the transcript.
        verdict(said, &[], &["[+ imit]"]),
    ] {
        assert!(refused.unwrap_err().contains("give the code alone"));
    }
    let left_out = Verdict::Excluded(Exclusion::LeftOut);
    assert_eq!(verdict(said, &["bch"], &[]), Ok(left_out));
}

#[test]
fn a_code_excludes_its_utterance_or_is_refused_whatever_markup_is_around_it() {
    let starts = ["", " ", "+", "+ ", " +", "\u{a0}+", "\u{feff}+", "[", "[+ "];
    for code in ["bch", "self rep", "a+b", "c+"] {
        let said = format!("dog . [+ {code}]");
        for start in starts {
            for end in ["", " ", "]", "] [+ rote"] {
                let given = format!("{start}{code}{end}");
                let codes = ["other", &given];
                for (found, reason) in [
                    (verdict(&said, &codes, &[]), Exclusion::LeftOut),
                    (verdict(&said, &[], &codes), Exclusion::Imitation),
                ] {
                    if given.trim() == code {
                        assert_eq!(found, Ok(Verdict::Excluded(reason)), "{given:?}");
                    } else {
                        assert!(found.expect_err(&given).contains("give the code alone"));
                    }
                }
            }
        }
    }
}

#[test]
fn threads_share_one_lexicon() {
    let lexicon = &lexicon();
    std::thread::scope(|scope| {
        for copies in 1..=8 {
            scope.spawn(move || {
                let transcript = "*CHI: el big dog .\n".repeat(copies);
                let alone = scored(&transcript).unwrap();
                for _ in 0..100 {
                    assert_eq!(
                        score(&transcript, lexicon, &Conventions::with_defaults()).unwrap(),
                        alone
                    );
                }
            });
        }
    });
}

#[test]
fn scores_a_corpus_in_which_every_concept_is_named_in_both_languages() {
    const SIZE: usize = 100_000;
    let rows: Vec<_> = (0..SIZE)
        .map(|n| row(&format!("e{n}"), &format!("ñ{n}")))
        .collect();
    let lexicon = Lexicon::new(&list("eng", "no"), &list("spa", "no"), &rows).unwrap();
    let transcript: String = (0..SIZE)
        .map(|n| format!("*CHI: e{n} no ñ{n} .\n"))
        .collect();
    let report = score(&transcript, &lexicon, &Conventions::with_defaults()).unwrap();

    assert_eq!(report.lengths.mixed.mean, Some(3.0));
    assert_eq!(report.switches.within.len(), SIZE);
    assert_eq!(report.switches.between.len(), SIZE - 1);
    assert_eq!(report.vocabulary.first.len(), SIZE);
    assert_eq!(report.vocabulary.second.len(), SIZE);
    assert_eq!(report.vocabulary.combined.len(), SIZE + 1); // "No" is in neither language's.
}

#[test]
fn scores_a_corpus_in_which_a_section_opens_many_times() {
    const SIZE: usize = 100_000;
    let conventions = Conventions {
        sections: strings("page"),
        size: Some(SIZE + 1),
        ..Conventions::with_defaults()
    };
    let transcript = "@Bg: page\n*CHI: el dog .\n@Eg: page\n".repeat(SIZE);
    let report = score(&transcript, &lexicon(), &conventions).unwrap();

    assert_eq!(report.fullness, Fullness::ShortBy(1));
    assert_eq!(report.switches.within.len(), SIZE);
    assert!(report.switches.between.is_empty());
}

#[test]
fn credits_a_corpus_of_words_that_the_lists_lack() {
    const SIZE: usize = 100_000;
    let conventions = Conventions {
        credit_unlisted: true,
        ..Conventions::with_defaults()
    };
    let transcript: String = (0..SIZE).map(|n| format!("*CHI: el ñ{n} .\n")).collect();
    let report = score(&transcript, &lexicon(), &conventions).unwrap();

    assert!(report.vocabulary.first.is_empty() && report.vocabulary.unlisted.is_empty());
    assert_eq!(report.vocabulary.second.len(), SIZE + 1);
    assert_eq!(report.vocabulary.combined.len(), SIZE + 1);
}
