# Bilingual Speech Sample Scorer

A library for Rust programs that measures a child's utterance length, vocabulary and language switching from a tagged transcript, and lists the words behind every count. It reads no files, and a report holds no headers, links to recordings or other speakers' lines. The child's own lines are quoted, with any names or comments in them.

## Try it
Build the crate, and run the small caller in hosts/rust on its sample:

```sh
stet release bilingual.stet --lib rust -o dist/rust
cd hosts/rust/sample
cargo run -- eng.txt spa.txt meanings.tsv snack.cha
```

That prints [snack.report](hosts/rust/sample/snack.report).

## Call it
Add `stet_bilingual = { path = "dist/rust" }` to your dependencies, with the path from your own crate.

```rust
use stet_bilingual::{score, Conventions, Lexicon, SameMeaning, WordList};

fn main() -> Result<(), Box<dyn std::error::Error>> {
    let lexicon = Lexicon::new(
        &WordList { code: "eng".into(), words: vec!["big".into()] },
        &WordList { code: "spa".into(), words: vec!["el".into()] },
        &[SameMeaning { first: vec!["dog".into(), "dogs".into()], second: vec!["perro".into()] }],
    )?;
    let transcript = "*CHI: big [/] big dog .\n*CHI: el perro .\n*CHI: el xxx .";
    let report = score(transcript, &lexicon, &Conventions::with_defaults())?;

    assert_eq!(report.lengths.overall.mean, Some(2.0));
    assert_eq!(report.vocabulary.first.len(), 2);
    assert_eq!(report.vocabulary.second.len(), 2);
    assert_eq!(report.vocabulary.combined.len(), 3); // "Dog" and "perro" are one concept.

    let word = &report.switches.between[0].after;
    assert_eq!(report.utterances[word.utterance].passage, "el perro .");
    Ok(())
}
```

A row of the table is one concept. Nothing is stemmed, so put a word's forms in its row. One lexicon can score any number of transcripts, from any thread.

| In a report | What it lists |
|-|-|
| `utterances` | Each child utterance's line and passage, with its counted words or the reason that it's excluded |
| `lengths` | Mean words per utterance: overall, in each language, and for mixed and undetermined utterances |
| `switches` | The two words of each switch, within utterances and between them |
| `vocabulary` | The concepts in each language and in both combined, with every mention. Look at `unlisted` for words that your lists lack, since they count in no vocabulary |

## Transcripts
They're in CHAT, the format of CHILDES, with one utterance on each `*CHI:` line. `Conventions` sets another speaker code, or other codes for an imitation.

| Markup | What it does |
|-|-|
| `[+ imit]`, `[+ imi]`, `[+ i]` | Excludes the utterance as an imitation |
| `xxx`, `yyy`, `www` | Excludes it as unclear, unless that part is retraced or struck out |
| `+//.`, `+//?` | Excludes it as a false start |
| `[/]`, `[//]`, `[///]`, `[/-]`, `[/?]`, `[e]` | Sets aside the word or the `<group of words>` before it |
| `&+fr`, `&-um`, `&=laughs`, `ba@b`, `0is` | Is set aside |
| `gonna [: going to]` | Counts as the replacement |
| `ice+cream`, `ice_cream`, `ice-cream` | Is one word, which matches "ice cream" in a list |
| `pie@s:spa`, `pie@s`, `pie@s:eng&spa` | Puts the word in that language, in the one that the line isn't in, or in either |
| `[- spa]` | Gives the line's language, in place of the first in `@Languages` |

Pauses, overlaps, comments and error codes are passed over. An unknown code or an unmatched bracket in a child's line is an error that names the line. [NOTES.md](NOTES.md) has the finer rules, and the open questions.

## What's proved
- Each child line that the reader finds is in the report once, in order, and is counted or excluded with a reason.
- Given how its markup was read, an utterance is counted exactly when it has a word that counts and isn't an imitation, unclear or broken off. Its words are just those that weren't set aside.
- The overall totals for length are those of the counted utterances, and the four groups add up to them.
- No vocabulary has a concept twice. The concept of each counted word of one language is in that language's vocabulary and in the combined one, which is never the smaller.
- Each switch joins a word of just one language to a word of just the other. Adding a word of either language, or of neither, to the words that are searched leaves the switches as they were.

Reading the transcript and its markup, and looking up a word's language and meaning, are only tested. So are the choice of an exclusion's reason, the means, the groups for lengths and switches, the words listed behind each count, the vocabulary of shared words, that no vocabulary has a concept too many, what a report leaves out, and the Rust caller. The tests include a comparison with a plain model on generated samples, and a corpus of 100,000 utterances.
