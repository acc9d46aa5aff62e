# Bilingual Speech Sample Scorer

Counting only one language understates what a bilingual child can say. This library scores a transcript of the child's speech in both languages, for a lab's analysis job in Rust. It sets aside false starts, imitations and unclear speech. Then it measures how long the utterances are, where the child switches language, and how many concepts the child names. "Dog" and "perro" are one concept, which counts once in each language and once in the combined vocabulary.

A report lists the words behind every count, and gives a reason for each utterance that doesn't count. The library reads no files. It quotes only the child's own lines, without their links to recordings, but with any names, comments or interjections in them, and with any other line that [a slip](#slips-in-labels-and-headers-that-arent-noticed) has joined to them.

## Score a transcript
You need a transcript in CHAT, the format of CHILDES, a word list for each language, and a table of the words that mean the same. A row of the table is one concept. Nothing is stemmed, so put all of a word's forms in its row.

First build the crate, from the top of this project. You can then run the small caller in hosts/rust on its sample, which prints [snack.report](hosts/rust/sample/snack.report).

```sh
stet release bilingual.stet --lib rust -o dist/rust
cd hosts/rust/sample
cargo run -- eng.txt spa.txt meanings.tsv snack.cha
```

To call the library yourself, add `stet_bilingual = { path = "dist/rust" }` to your dependencies, with the path from your own crate. Make a lexicon from your lists and table, and pass it to `score`. One lexicon can score any number of transcripts, from any thread.

```rust
use stet_bilingual::{score, Conventions, Lexicon, SameMeaning, WordList};

fn main() -> Result<(), Box<dyn std::error::Error>> {
    let lexicon = Lexicon::new(
        &WordList { code: "eng".into(), words: vec!["big".into()] },
        &WordList { code: "spa".into(), words: vec!["el".into()] },
        &[SameMeaning { first: vec!["dog".into(), "dogs".into()], second: vec!["perro".into()] }],
    )?;

    // The first "big" is a false start, and the last utterance is unclear.
    let transcript = "*CHI: big [/] big dog .\n*CHI: el perro .\n*CHI: el xxx .";
    let report = score(transcript, &lexicon, &Conventions::with_defaults())?;

    assert_eq!(report.lengths.overall.mean, Some(2.0));
    assert_eq!(report.vocabulary.first.len(), 2);
    assert_eq!(report.vocabulary.second.len(), 2);
    assert_eq!(report.vocabulary.combined.len(), 3); // "Dog" and "perro" are one concept.

    let word = &report.switches.between[0].after;
    assert_eq!(report.utterances[word.utterance].passage, "el perro .");
    Ok(())
}
```

| In a report | What it lists |
|-|-|
| `utterances` | Each child utterance's line and passage, with its counted words or the reason that it's excluded |
| `lengths` | Mean words per utterance: overall, in each language, and for mixed and undetermined utterances |
| `switches` | The two words of each switch, within utterances and between them |
| `vocabulary` | The concepts in each language and in both combined, with every mention |
| `fullness` | Whether the sample is `Full`, is `ShortBy` some utterances, or has `NoSize` |

Look at `vocabulary.unlisted` first. It has the words that your lists lack, which add to length but to no switch or vocabulary. A word that both languages have, such as "no", is *shared*. It adds to the vocabulary of its utterance's language, and if that can't be told, it's listed as `unsettled`.

You can also [choose which utterances are scored](#choose-the-sample), and [credit the unlisted words](#credit-unlisted-words) to a language. If a slip leaves a line in doubt, `score` [refuses the transcript](#whats-refused) and names that line. To work on the library itself, start with [AGENTS.md](AGENTS.md), which has a map of the code.

## What's proved
Stet, the language that the library is written in, proves these rules for every report that `score` returns. They take the transcript as the library has read it, and most of that reading is [only tested](#whats-only-tested).

- **No line of the child's is lost.** Each line that begins with the child's label, such as `*CHI:`, is in the report once, in order, and no other line is. Its passage comes from that line and its continuations alone. Each speaker's code is in the nearest `@Participants` header above it, if there is one.
- **Each utterance counts, or has a reason.** It counts unless it's outside the chosen sections, past the chosen size, left out by a code, an imitation, unclear or a false start, or has no word that counts. An excluded one has the first of those reasons that applies. Each piece of a counted one is listed, as a word or as set aside.
- **The sample is the one that you chose.** With a size, the first that many utterances that could count do, and a report with fewer says exactly how many it's short by. A choice that you didn't make excludes no utterance.
- **The lengths add up.** Each lists just its counted utterances, with their total and their mean. Those of the two languages, the mixed ones and the undetermined ones add up to the whole.
- **A shared word never makes a switch, or hides one.** The switches are just the changes from a word of one language to a word of the other, passing over words that are shared or in neither. Each is rightly listed as within an utterance or between two. With sections chosen, both utterances have to be in one opening of a chosen section.
- **No concept counts twice in a vocabulary.** Each vocabulary has the concepts that its counted words name, once each, and no others. The combined one has all of either language's concepts, so it's never the smaller.
- **Every count leads back to the transcript.** Each concept lists just the words that name it, in order, and the unlisted words are all reported. Each word behind a concept or a switch is a counted word, at the place that it gives.

The rules for [a word's language](#how-a-language-is-decided) and for [credit](#credit-unlisted-words) are proved too, as those sections say.

## What's only tested
- **Reading the transcript is only tested.** That covers splitting a line into words, reading its marks, tags and codes, telling which words a code applies to and which written forms are the same word, taking out links, evening spaces, reading headers, and finding where sections open and close. It isn't proved that reading a line's markup ends. The [limits](#limits) give the inputs that are known to be misread.
- **Most refusals are only tested,** such as that of a damaged label. So is accepting a good transcript or table, since the proofs would let it be refused.
- **What an error holds is only tested.** It may quote a code, a mark or a suffix from the child's line, or a language code from `@Languages`. On generated transcripts, no report or error changes with a link, another speaker's line or a comment tier, or with a header, apart from what the library reads there.
- **The order of the concepts is only tested.**
- **The Rust caller is only tested.** Its tests have threads that share a lexicon, and corpora of 100,000 utterances, section openings and credited words.

The tests also compare whole reports with plain models, on generated lexicons, transcripts and choices. Three things are checked at run time, and only a bug could fail them: that a speaker's line has its colon, that a total of words fits, and that a spelling which was grouped has its group. Rust would get the panic as an error.

## How a transcript is read
Each `*CHI:` line is one utterance. `Conventions` sets another speaker code, or other codes for an imitation.

| Markup | What it does |
|-|-|
| `[+ imit]`, `[+ imi]`, `[+ i]` | Is a *postcode* that excludes the utterance as an imitation |
| `xxx`, `yyy`, `www` | Excludes it as unclear, even if an apostrophe, a hyphen, `+` or `_` joins it to a word, as in `l'xxx`, unless that part is retraced or struck out |
| `+//.`, `+//?` | Excludes it as a false start |
| `[/]`, `[//]`, `[///]`, `[/-]`, `[/?]`, `[e]` | Sets aside the word or the `<group of words>` before it |
| `&+fr`, `&-um`, `&=laughs`, `ba@b`, `0is` | Is set aside |
| `gonna [: going to]` | Counts as the replacement |
| `ice+cream`, `ice_cream`, `ice-cream` | Is one word, which matches "ice cream" in a list |
| `dog$n`, `dog@c$n` | Is "dog", without its part of speech. A `$` that begins a word starts none |
| `pie@s:spa`, `pie@s`, `pie@s:eng&spa` | Puts the word in that language, in the one that the line isn't in, or in either |
| `y@l`, `ys@ls`, `abc@k` | Is a letter or letters. With no language tag or replacement, it adds to length and is `unlisted`, whatever the lists have |
| `[- spa]` | Is a *precode*, which gives the line's language in place of the first in `@Languages` |

Besides the language tags, the known suffixes after an `@` are a, b, c, d, e, f, fp, fs, g, i, k, l, ls, n, nv, o, p, q, sas, si, sl, t, u, wp, x, and `z:` with a lab's own code. Pauses, overlaps, comments and error codes are passed over.

A code that sets aside or replaces passes over events (`&=laughs`), the edges of long events (`&}l=laughs`) and other speakers' interjections (`&*MOT:mhm`). So `perro &=laughs [//] dog .` is the one word "dog". A filler, a fragment or an omitted word takes the code itself. [NOTES.md](NOTES.md) has the finer rules.

## How a language is decided
A *line's* language is that of its precode. With no precode, it's the first in `@Languages`, unless even one untagged word belongs only to another. With no header either, it's that of its words. These rules are proved:

- A lexicon puts a word in just the languages whose list or column has it, and gives it the meaning of its row.
- An untagged word is in the languages that the lexicon gives it. But it's in neither if it's a letter, or if its line's precode names a third language.
- A tagged word is in the language of its tag, and is shared if that names both. A bare `@s` means a language other than the precode's, or with no precode, other than the first in `@Languages`.
- With no precode, if an utterance's untagged words show just one language, a bare `@s` puts a word in that language only where the lexicon has it in that one alone.
- An *utterance's* language is that of its words that belong to just one, or with no such word, that of its precode. But one with a shared word is undetermined if that language isn't its line's.
- A shared word adds to its utterance's language. In a mixed or undetermined utterance, it's listed as unsettled, and can add only to the combined vocabulary.
- An unsettled word with two meanings, such as a lone "pie", adds a combined concept unless it could mean the same as one that's counted. Which of two such words is counted is only tested.

## Choose the sample
To compare children on the same task and the same number of utterances, set any of these in `Conventions`. Every utterance of the child's is still listed, and a sample with too few is still scored.

| Field | Caller's option | What it does | Reason for an utterance that it excludes |
|-|-|-|-|
| `sections` | `--section NAME`, any number of times | Only utterances inside at least one of these sections can count | `OutsideSections` |
| `size` | `--size N` | Utterances count in order until this many have. An excluded one takes no place. Zero is refused as an invalid argument | `PastSize` |
| `leave_out_codes` | `--leave-out CODE`, any number of times | These postcodes exclude an utterance, and match as imitation codes do | `LeftOut` |

Give a code to leave out, or an imitation code, alone, as "bch". One that has a square bracket or begins with a plus is refused as an invalid argument.

[story.cha](hosts/rust/sample/story.cha) has warm-up talk, a story and free play. To score the story's first two utterances, without backchannels:

```sh
cargo run -- --section story --leave-out bch --size 2 eng.txt spa.txt meanings.tsv story.cha
```

Lines 8 and 11 count, and it prints `Sample: full (2 counted)`. With `--size 5`, line 12 counts too, and it prints `Sample: 2 short (3 counted)`. In Rust, the example's choices are:

```rust
let conventions = Conventions {
    sections: vec!["story".into()],
    leave_out_codes: vec!["bch".into()],
    size: Some(2),
    ..Conventions::with_defaults()
};
```

- `@Bg: story` opens a section, and `@Eg: story` closes it. These may nest or overlap.
- `@G: story` opens one that lasts until the next `@G`, named or not, the next `@End`, or the end of the text.
- A name may open many times. Names match whole, whatever their case, with outer spaces ignored and a run of spaces as one. A link to a recording is no part of a name. A header with no name is never chosen.
- No report or error quotes a section's name, unless its header has run into the child's line unseen.

## Credit unlisted words
No word list is complete. Set `credit_unlisted: true` in `Conventions`, and an untagged word that's in neither list adds to the vocabulary of its utterance's language, and to the combined one. It's then no longer `unlisted`.

```sh
cargo run -- --credit-unlisted eng.txt spa.txt meanings.tsv snack.cha
```

The "Elmo" of `more milk , Elmo .` is now English, so there are 7 concepts in English and 13 combined, where there were 6 and 12.

| Utterance, under `@Languages: eng, spa, ita` | Its unlisted word |
|-|-|
| `el sapo .`, `[- spa] rana .` | Is credited to Spanish |
| `el sapo big .`, `no Elmo .` | Stays unlisted, since the utterance is mixed or undetermined |
| `[- spa] rana big@s .`, `frog perro@s .` | Stays unlisted, since the line isn't in the language of its other words |
| `the cane@s:ita .`, `the b@l .` | Stays unlisted, since it's tagged as a third language or is a letter |

A word's `is_creditable` says whether the choice credits it, even in a report with the choice off. Its `membership` stays `Neither`.

It's proved that a word in no list is credited exactly when the choice is on, it's untagged and isn't a letter, and its utterance and its line are in the same one of the two languages. It's also proved that turning the choice on changes no utterance, length or switch, and takes no concept out of any vocabulary. For an unsettled word with two meanings, that last part is only tested.

The choice has limits, which can overstate a vocabulary:
- Names and misspellings are credited too, and so are slips such as `xxxx` or a listed word in single quotes.
- An untagged borrowed word goes to the wrong language. The "frog" of `el frog .` is a Spanish concept, and so is each word of `frog jumped over perro .`. Tag such a word, or add it to your lists.
- Each form of a word is a concept of its own, so "jump" and "jumped" are two. So are "frog" and "rana". Put them in one row of the table to count them once.

## What's refused
Where a guess could change the score, `score` returns an error that names the line. These are the usual causes, and [NOTES.md](NOTES.md) has the exact rules.

- The child's speech has an unknown code or suffix, an unmatched bracket, an `@s` that's on no word, or two different precodes.
- A space has parted a mark from its word, as in `&- um`, or a tag from its code, as in `dog@s: eng`.
- Two codes share one pair of brackets, as in `[+ imit bch]`.
- A bare `@s` gives the very language that the rest of its line is in. Under `@Languages: eng, spa`, write `el perro big@s .` as `[- spa] el perro big@s .` or `el perro big@s:eng .`.
- A speaker isn't in `@Participants`, a label is damaged, or two lines have run together.
- A chosen section's `@Bg` and `@Eg` don't pair up. A name that never opens is refused too, by its place in your list.

## Limits
### Those that most labs will meet
- Only CHAT is read, and length is in words, not morphemes.
- A word that one list lacks is taken for the other language's. With the sample lists, `I want me .` has a switch.
- A name is looked up like any word, so "Rosa" is Spanish if only that list has "rosa". Write `Rosa@s:eng&spa` to keep it from making a switch. If the table has "rosa", that name is still two concepts once it's said in both an English utterance and a Spanish one.
- A word in two rows of one column is refused, so choose either "finger" or "toe" for "dedo".
- A shared word whose row has it in only one column has two meanings. If "taxi" has just one, put it in both columns.
- Only a tag makes an imitation. An untagged repeat of an adult's words counts.
- The clear words of a partly unclear utterance add nothing, even to the vocabulary.
- Words such as `dog@x`, `dog@e`, `a@fs` and `me@o` count, and are looked up like any other.
- One text is one sample, however many sessions it holds. They share a vocabulary, and unless you choose sections, a switch is found from the end of one to the start of the next.
- One listed word overrules a precode, so `[- spa] rana saltó big .` is an English utterance.
- A precode doesn't settle the shared words of a mixed line. `[- spa] pie big@s` is undetermined, and its "pie" is in neither language's vocabulary unless you tag it.
- A replacement in the other language changes the score. `el dog [: perro] .` has no switch, and `[- spa] el dog@s [: perro] .` has an English "perro".
- A third language is known only by a tag or a precode, even if it's the first in `@Languages`.

### Mistakes in your lists and choices that aren't noticed
- The lists may be for other languages than the transcript's, or in the other order from the table's columns.
- The small caller splits a table's cell only at commas, so `dog; dogs` is one word.
- A code such as "bch,rote" is one code, and one with two spaces in a row matches no postcode.

### Slips in speech that aren't noticed
- A group that has lost its code counts, as in `<el perro> the dog .`. So does `the dog + //.`, and `the dog . el perro .` is one utterance.
- `[+ imit.]` and `[+ imit;bch]` do nothing. Nor does `[+ self imit bch]`, if your codes have "self imit" but not "imit".
- Only plain ASCII brackets are markup. `the dog . 【+ imit】` counts, with three words, and `perro ［//］ dog .` has a switch.
- A link that's pasted with visible bullets, as `•1200_3400•`, is a word.
- An interjection ends at a space, a comma or a pause, so the "quiero" of `&*MOT:no,quiero` counts as the child's. A tag ends there too, so `no@s:eng,spa` is an English "no" and the word "spa".
- Unclear speech counts as a word if a dash or a slash joins it to one, as in `xxx—dog`.
- A lab's own code or a part of speech may hold anything, so `ice@z:toy+cream` and `ice$n+cream` are read as "ice".

### Slips in labels and headers that aren't noticed
- A text that's cut short is scored, even with no `@End`.
- An indented label with no mark joins the line above if it has no tab after its colon and isn't the child's, or if it has several words, as `Birth of CHI:` does. Below the child's line, it's counted and quoted.
- A mistyped `*CIH:` passes for another speaker if there's no `@Participants` header, or if that has lost its colon or run into the header above with no tab. So can a `*NIÑ:` whose Ñ is stored as an N and a tilde.
- A `@Languages` header that has lost its colon is passed over.
- A section header that has run into a header or dependent tier above it, with no tab after its colon, isn't seen. A `@G`, an `@End` or a lower-case `@g: play` with no tab can be missed in a speaker's line too. In the child's line, its name may be counted and quoted.
- `@End-of-tape` and `@End (side A)` are read as `@End`, though `@End of tape` isn't.
- A stray period is part of a section's name, so `@G: story .` doesn't open "story". "Maße" and "Masse" are one name.
