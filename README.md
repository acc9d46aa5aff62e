# Bilingual Speech Sample Scorer

A library for Rust programs that measures a child's utterance length, vocabulary and language switching from a tagged transcript, and lists the words behind every count. It reads no files, and a report quotes only the child's own lines, without their links to recordings. Those are quoted with any names, comments or interjections in them, and with any other line that [a slip](#limits) has joined to them.

## Try it
Build the crate, and run the small caller in hosts/rust on its sample:

```sh
stet release bilingual.stet --lib rust -o dist/rust
cd hosts/rust/sample
cargo run -- eng.txt spa.txt meanings.tsv snack.cha
```

That prints [snack.report](hosts/rust/sample/snack.report).

## Call it
Add `stet_bilingual = { path = "dist/rust" }` to your dependencies, with the path from your own crate.

```rust
use stet_bilingual::{score, Conventions, Lexicon, SameMeaning, WordList};

fn main() -> Result<(), Box<dyn std::error::Error>> {
    let lexicon = Lexicon::new(
        &WordList { code: "eng".into(), words: vec!["big".into()] },
        &WordList { code: "spa".into(), words: vec!["el".into()] },
        &[SameMeaning { first: vec!["dog".into(), "dogs".into()], second: vec!["perro".into()] }],
    )?;
    let transcript = "*CHI: big [/] big dog .\n*CHI: el perro .\n*CHI: el xxx .";
    let report = score(transcript, &lexicon, &Conventions::with_defaults())?;

    assert_eq!(report.lengths.overall.mean, Some(2.0));
    assert_eq!(report.vocabulary.first.len(), 2);
    assert_eq!(report.vocabulary.second.len(), 2);
    assert_eq!(report.vocabulary.combined.len(), 3); // "Dog" and "perro" are one concept.

    let word = &report.switches.between[0].after;
    assert_eq!(report.utterances[word.utterance].passage, "el perro .");
    Ok(())
}
```

A row of the table is one concept. Nothing is stemmed, so put a word's forms in its row. One lexicon can score any number of transcripts, from any thread.

| In a report | What it lists |
|-|-|
| `utterances` | Each child utterance's line and passage, with its counted words or the reason that it's excluded |
| `fullness` | Whether the sample is `Full`, is `ShortBy` some utterances, or has `NoSize` |
| `lengths` | Mean words per utterance: overall, in each language, and for mixed and undetermined utterances |
| `switches` | The two words of each switch, within utterances and between them |
| `vocabulary` | The concepts in each language and in both combined, with every mention. Look at `unlisted` for words that your lists lack and that aren't [credited](#credit-unlisted-words), since they count in no vocabulary |

## Transcripts
They're in CHAT, the format of CHILDES, with one utterance on each `*CHI:` line. `Conventions` sets another speaker code, or other codes for an imitation.

| Markup | What it does |
|-|-|
| `[+ imit]`, `[+ imi]`, `[+ i]` | Excludes the utterance as an imitation |
| `xxx`, `yyy`, `www` | Excludes it as unclear, even if an apostrophe, a hyphen, `+` or `_` joins it to a word, as in `l'xxx`, unless that part is retraced or struck out |
| `+//.`, `+//?` | Excludes it as a false start |
| `[/]`, `[//]`, `[///]`, `[/-]`, `[/?]`, `[e]` | Sets aside the word or the `<group of words>` before it |
| `&+fr`, `&-um`, `&=laughs`, `ba@b`, `0is` | Is set aside |
| `gonna [: going to]` | Counts as the replacement |
| `ice+cream`, `ice_cream`, `ice-cream` | Is one word, which matches "ice cream" in a list |
| `dog$n`, `dog@c$n` | Is "dog", without its part of speech. A `$` that begins a word starts none |
| `pie@s:spa`, `pie@s`, `pie@s:eng&spa` | Puts the word in that language, in the one that the line isn't in, or in either |
| `y@l`, `ys@ls`, `abc@k` | Is a letter or letters. With no language tag or replacement, it adds to length and is `unlisted`, whatever the lists have |
| `[- spa]` | Gives the line's language, in place of the first in `@Languages` |

Besides the language tags, the known suffixes after an `@` are a, b, c, d, e, f, fp, fs, g, i, k, l, ls, n, nv, o, p, q, sas, si, sl, t, u, wp, x, and `z:` with a lab's own code.

A code that sets aside or replaces passes over events (`&=laughs`), the edges of long events (`&}l=laughs`) and other speakers' interjections (`&*MOT:mhm`). So `perro &=laughs [//] dog .` is the one word "dog". A filler, a fragment or an omitted word takes the code itself.

Pauses, overlaps, comments and error codes are passed over. An unknown code or suffix, an unmatched bracket, an `@s` that's on no word, two different precodes or a postcode such as `[+ imit bch]` in a child's line is an error that names the line. So is a speaker who isn't in the nearest `@Participants` header above, and a header or dependent tier that holds the child's label. But a postcode that you list whole and with single spaces, as an imitation code or a code to leave out, is never refused for its parts. [NOTES.md](NOTES.md) has the finer rules.

These are refused by their line too, since a guess could change the score:
- A bare `@s` in a counted utterance with no precode, if the untagged words show the language that it gives, and none shows the other. Under `@Languages: eng, spa`, write `el perro big@s .` as `[- spa] el perro big@s .` or `el perro big@s:eng .`. It's accepted if your lists or table have each such tagged word in just that language, as in `el perro@s .`.
- An indented line that begins with any speaker's code or tier's name, with no mark before it, and then a colon and a tab, such as `TÍA:` or `com:`. The error quotes none of it.
- The child's code and a colon after an indent, in any case, or after a leading `%` or `@`, in capitals. A header that the library reads, such as `@G:`, is still that header.
- `&+`, `&-`, `&=`, `&~`, `&*` or the like of `&*MOT:` with nothing joined to it, as in `&- um`. Like an unknown suffix, it's refused even in an excluded utterance, but not in a comment.
- A language tag with a code missing, as in `dog@s: eng` or `dog@s:eng& spa`, in those same places.

## Choose the sample
To compare children on the same task and the same number of utterances, set any of these in `Conventions`. Every utterance of the child's is still listed, with its line and passage.

| Field | Caller's option | What it does | Reason for an utterance that it excludes |
|-|-|-|-|
| `sections` | `--section NAME`, any number of times | Only utterances inside at least one of these sections can count | `OutsideSections` |
| `size` | `--size N` | Utterances count in order until this many have. An excluded one takes no place. Zero is refused as an invalid argument | `PastSize` |
| `leave_out_codes` | `--leave-out CODE`, any number of times | These postcodes exclude an utterance, and match as imitation codes do | `LeftOut` |

Give a code to leave out, or an imitation code, alone, as "bch". One that has a square bracket or begins with a plus is refused as an invalid argument.

The table's reasons come before the others, in that order. A sample with too few utterances is still scored, and the report's `fullness` says how many it's short by.

[story.cha](hosts/rust/sample/story.cha) has warm-up talk, a story and free play. To score the story's first two utterances, without backchannels:

```sh
cargo run -- --section story --leave-out bch --size 2 eng.txt spa.txt meanings.tsv story.cha
```

```text
Utterances: 8
  line 6    excluded: outside the sections more milk .
  line 8    length 2                       el perro .
  line 9    excluded: left out by a code   no . [+ bch]
  line 10   excluded: unclear              xxx .
  line 11   length 3                       el gato grande .
  line 12   excluded: past the size        the dog is big .
  line 15   excluded: outside the sections quiero más .
  line 16   excluded: outside the sections uno dos tres . [+ rote]

Sample: full (2 counted)

Mean length of utterance, in words
  overall: 2.50 (5 in 2)
```

With `--size 5`, line 12 counts too, and it prints `Sample: 2 short (3 counted)`. In Rust, the example's choices are:

```rust
let conventions = Conventions {
    sections: vec!["story".into()],
    leave_out_codes: vec!["bch".into()],
    size: Some(2),
    ..Conventions::with_defaults()
};
```

- `@Bg: story` opens a section, and `@Eg: story` closes it. These may nest or overlap.
- `@G: story` opens one that lasts until the next `@G`, named or not, the next `@End`, or the end of the text.
- A name may open many times. Names match whole, whatever their case, with outer spaces ignored and a run of spaces as one. A link to a recording is no part of a name. A header with no name is never chosen.
- A switch between utterances is found only if both are in the same opening of some chosen section.

A chosen name's `@Bg` and `@Eg` have to pair up before the next `@End`, and it can't have a second `@Bg` while one is open. While any section is chosen, every `@Bg`, `@Eg` or `@G` with a name needs its colon. These errors give the header's line. If no line is at fault, a chosen name that never opens is refused by its place in your list, counting from 1. No report or error quotes a section's name, unless its header has run into the child's line unseen.

## Credit unlisted words
No word list is complete. Set `credit_unlisted: true` in `Conventions`, and an untagged word that's in neither list adds to the vocabulary of its utterance's language, and to the combined one. It's then no longer `unlisted`. No length, switch or utterance changes.

```sh
cargo run -- --credit-unlisted eng.txt spa.txt meanings.tsv snack.cha
```

The "Elmo" of `more milk , Elmo .` is now English, so there are 7 concepts in English and 13 combined, where there were 6 and 12.

| Utterance, under `@Languages: eng, spa, ita` | Its unlisted word |
|-|-|
| `el sapo .`, `[- spa] rana .` | Is credited to Spanish |
| `el sapo big .`, `no Elmo .` | Stays unlisted, since the utterance is mixed or undetermined |
| `[- spa] rana big@s .`, `frog perro@s .` | Stays unlisted, since the line isn't in the language of its other words |
| `the cane@s:ita .`, `the b@l .` | Stays unlisted, since it's tagged as a third language or is a letter |

A word's `is_creditable` says whether the choice credits it, even in a report with the choice off. Its `membership` stays `Neither`.

The choice has limits, which can overstate a vocabulary:
- Names and misspellings are credited too, and so are slips such as `xxxx` or a listed word in single quotes.
- An untagged borrowed word goes to the wrong language, so the "frog" of `el frog .` is a Spanish concept. Tag it, or add it to your lists.
- Each form of a word is a concept of its own, so "jump" and "jumped" are two. So are "frog" and "rana". Put them in one row of the table to count them once.

## Limits
### Those that most labs will meet
- Only CHAT is read, and length is in words, not morphemes.
- A word that one list lacks is taken for the other language's. With the sample lists, `I want me .` has a switch.
- A name is looked up like any word, so "Rosa" is Spanish if only that list has "rosa". Write `Rosa@s:eng&spa` to keep it from making a switch. If the table has "rosa", that name is still two concepts once it's said in both an English utterance and a Spanish one.
- A word in two rows of one column is refused, so choose either "finger" or "toe" for "dedo".
- A shared word whose row has it in only one column has two meanings. If "taxi" has just one, put it in both columns.
- Only a tag makes an imitation. An untagged repeat of an adult's words counts.
- The clear words of a partly unclear utterance add nothing, even to the vocabulary.
- Words such as `dog@x`, `dog@e`, `a@fs` and `me@o` count, and are looked up like any other.
- One text is one sample, however many sessions it holds. They share a vocabulary, and unless you choose sections, a switch is found from the end of one to the start of the next.
- One listed word overrules a precode, so `[- spa] rana saltó big .` is an English utterance.
- A precode doesn't settle the shared words of a mixed line. `[- spa] pie big@s` is undetermined, and its "pie" is in neither language's vocabulary unless you tag it.
- A replacement in the other language changes the score. `el dog [: perro] .` has no switch, and `[- spa] el dog@s [: perro] .` has an English "perro".
- A third language is known only by a tag or a precode, even if it's the first in `@Languages`.

### Mistakes in your lists and choices that aren't noticed
- The lists may be for other languages than the transcript's, or in the other order from the table's columns.
- The small caller splits a table's cell only at commas, so `dog; dogs` is one word.
- A code such as "bch,rote" is one code, and one with two spaces in a row matches no postcode.

### Slips in speech that aren't noticed
- A group that has lost its code counts, as in `<el perro> the dog .`. So does `the dog + //.`, and `the dog . el perro .` is one utterance.
- `[+ imit.]` and `[+ imit;bch]` do nothing. Nor does `[+ self imit bch]`, if your codes have "self imit" but not "imit".
- Only plain ASCII brackets are markup. `the dog . 【+ imit】` counts, with three words, and `perro ［//］ dog .` has a switch.
- A link that's pasted with visible bullets, as `•1200_3400•`, is a word.
- An interjection ends at a space, a comma or a pause, so the "quiero" of `&*MOT:no,quiero` counts as the child's. A tag ends there too, so `no@s:eng,spa` is an English "no" and the word "spa".
- Unclear speech counts as a word if a dash or a slash joins it to one, as in `xxx—dog`.
- A lab's own code or a part of speech may hold anything, so `ice@z:toy+cream` and `ice$n+cream` are read as "ice".

### Slips in labels and headers that aren't noticed
- A text that's cut short is scored, even with no `@End`.
- An indented label with no mark joins the line above if it has no tab after its colon and isn't the child's, or if it has several words, as `Birth of CHI:` does. Below the child's line, it's counted and quoted.
- A mistyped `*CIH:` passes for another speaker if there's no `@Participants` header, or if that has lost its colon or run into the header above with no tab. So can a `*NIÑ:` whose Ñ is stored as an N and a tilde.
- A `@Languages` header that has lost its colon is passed over.
- A section header that has run into a header or dependent tier above it, with no tab after its colon, isn't seen. A `@G`, an `@End` or a lower-case `@g: play` with no tab can be missed in a speaker's line too. In the child's line, its name may be counted and quoted.
- `@End-of-tape` and `@End (side A)` are read as `@End`, though `@End of tape` isn't.
- A stray period is part of a section's name, so `@G: story .` doesn't open "story". "Maße" and "Masse" are one name.

## What's proved
These hold for every report that `score` returns, and every lexicon that `Lexicon::new` returns.

They share one gap: they take the transcript as the library has read it, and most of that reading is only tested. That covers splitting a line into words, reading its marks, tags and codes, telling which words a code applies to and which written forms are the same word, reading headers, and finding where sections open and close. The [limits](#limits) give the inputs that are known to be misread.

**The child's lines**
- Each line that begins with the child's label, such as `*CHI:`, is in the report once, in order, and no other line is. Refusing a line whose label is missing or damaged is only tested, and some, such as `%chi:`, are passed over.
- Each speaker's code is in the nearest `@Participants` header above it. With no such header, a mistyped `*CIH:` passes for another speaker.
- A passage comes from the child's line and its continuations alone. Taking out its links to a recording, and evening its spaces, are only tested.

**Which utterances count**
- An utterance counts unless it's outside the sections, past the size, left out by a code, an imitation, unclear or a false start, or has no word that counts. An excluded one has the first of those reasons that applies.
- Each piece of a counted utterance is listed, as a word or as set aside.
- With a size, the first that many utterances that could count do, and no more. A report with fewer says exactly how many it's short by.
- A choice that the lab didn't make excludes no utterance.

**Languages**
- A lexicon puts a word in just the languages whose list or column has it, and gives it the meaning of its row.
- A tagged word is in the language of its tag. A bare `@s` means a language other than the precode's, or with no precode, other than the first in `@Languages`.
- With no precode, if an utterance's untagged words show just one language, a bare `@s` puts a word in that language only where the lexicon has it in that one alone.
- An untagged word is in the languages that the lexicon gives it. But it's in neither if it's a letter, or if its line's precode names a third language. A word that the lexicon or its tag puts in both is *shared*.
- An utterance's language is that of its words that belong to just one, or with no such word, that of its precode. But one with a shared word is undetermined if that language isn't its line's.

Here and below, a line's language is that of its precode. With no precode, it's the first in `@Languages`, unless even one untagged word belongs only to another. With no header either, it's that of its words.

**Length**
- Each length, overall and by language, lists just its counted utterances, with their total and their mean.
- The utterances and words of the two languages, the mixed ones and the undetermined ones add up to the whole.

**Switches**
- The switches are just the changes from a word of one language to a word of the other, passing over words that are shared or in neither. So such a word never makes a switch, or hides one.
- With sections chosen, a change between utterances is a switch only if both are in one opening of a chosen section.
- Each switch is rightly listed as within an utterance or between two.

**Vocabulary**
- Each vocabulary has the concepts that its counted words name, once each, and no others. So a concept named in both languages counts once in the combined vocabulary, and once in each language. The order of the concepts is only tested.
- The combined vocabulary has all of either language's concepts, so it's never the smaller.
- A shared word adds to its utterance's language. In a mixed or undetermined utterance, it's listed as unsettled.
- An unsettled word with two meanings, such as a lone "pie", adds a combined concept unless it could mean the same as one that's counted. Which of two such words is counted is only tested.
- Each concept lists just the words that name it, in order, and the unlisted words are all reported.
- Each word behind a concept or a switch is a counted word, at the place that it gives. So none was excluded or set aside.

**Credit for unlisted words**
- Without `credit_unlisted`, no unlisted word is behind any concept.
- With it, a word in no list is credited exactly when it's untagged and isn't a letter, and its utterance and its line are in the same one of the two languages. That may not be the word's real language: all of `frog jumped over perro .` goes to Spanish.
- Turning it on changes no utterance, length or switch.
- Turning it on takes no concept out of any vocabulary. For an unsettled word with two meanings, that's only tested.

## What's only tested
- **Which inputs are accepted.** The proofs above would let a good transcript or table be refused. Refusing a size of zero, a code that isn't given alone, a mark with nothing joined to it, a tag with a code missing, a faulty section header, a name that never opens or a postcode with a code among its parts is only tested too. Tests also check that section headers cause no refusal unless a section is chosen, and that `credit_unlisted` causes none.
- **That reading a line's markup ends.** The proofs are about the calls that return.
- **What an error holds.** It may quote a code, a mark or a suffix from the child's line, or a language code from `@Languages`. On generated transcripts, no report or error changes with a link, another speaker's line, a comment tier or another header, apart from which codes `@Participants` lists and the headers that bear on chosen sections. Examples check that no section's name is quoted.
- **The Rust caller,** with threads that share a lexicon, a corpus of 100,000 utterances, one with as many openings, and one with as many credited words.

tests/model.tests compares each part of a report with a plain model, on generated lexicons, headers, precodes, tags, letters and replacements, with and without credit for unlisted words. tests/credit.tests has examples of that credit. tests/choices_model.tests has a model for generated sections, codes to leave out and sizes, and tests/choices.tests has examples of them. tests/layout.tests varies the tiers, their wrapping and their line endings, and damages their labels. tests/damaged.tests adds invisible characters, suffixes, parts of speech, events and precodes to lines, and moves their spaces. tests/slips.tests has examples of a transcriber's slips, and generates speakers and postcodes. tests/misreadings.tests has examples of markup and labels that are easy to misread. src/markup.tests has an example of each mark.

Three things are checked at run time, and only a bug could fail them: that a speaker's line has its colon, that a total of words fits, and that a spelling which was grouped has its group. Rust would get the panic as an error.
