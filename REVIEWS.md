# Reviews

## 2027-01-07, at 8ed154a

### What I tried
Everything went through the Rust caller.
- About 120 transcripts written by hand: codes that meet, three languages, damaged labels and headers, text that resembles markup, the edges of a size, and the gaps that README.md and NOTES.md name. The bugs below came from these.
- 4,000 transcripts and lexicons built from known answers, with and without credit, sections and a size. They had named tags, and no bare `@s`. The overall length and the counts of switches, concepts, unsettled and unlisted words all matched.
- 5,000 damaged copies of snack.cha, that file cut short at every character, and that file twice over. Nothing panicked, and the doubled file kept its vocabulary.
- 200,000 utterances, openings, continuations or table rows, a list of 500,000 words, and one line of 600,000. The slowest took about 2 s.

Each input below uses the sample lists, under `@Languages: eng, spa`, unless it says otherwise. An utterance stands for a `*CHI:` line.

### Bugs, worst first
None of these gives an error.

1. **A bare `@s` puts a word in its line's own language, if the line has no precode.**
   - Input: `el perro big@s .`, and then `big dog .`.
   - Right: one switch, from "perro" to "big", with two concepts in Spanish and three combined, or else a refusal. NOTES.md says that an untagged word shows the language of a line with no precode, and that a bare `@s` is a language that the line isn't in. With `[- spa]` on the first line, the program gives that answer.
   - Got: the first utterance is all Spanish, and the one switch is from "big" to "big". There are three concepts in Spanish and four combined, where "big" counts twice.
   - If the notes meant that such a line is English, `--credit-unlisted` is wrong instead. In `el sapo big@s .` it credits "sapo" to Spanish as the line's language, while "big" is Spanish as the language that the line isn't in.
2. **A laugh or an interjection between a word and its code cancels the code.**
   - Input: `perro &=laughs [//] dog .`. It's the same with `&*MOT:mhm` for the laugh, and for `&{l=laughs perro &}l=laughs [//] dog .`.
   - Right: one English word and no switch, or else a refusal. README.md says that the code sets aside the word before it, and a laugh is no word. By rule 2, a false start adds nothing. With `[=! laughs]` or `(.)` there, the program gives that answer.
   - Got: a mixed utterance of two words, with a switch and a Spanish concept.
   - Likewise, `the perro &=laughs [e] .` counts "perro", and `doggo &=laughs [: dog] .` loses its replacement and names no concept.
3. **A child's line with the wrong mark before its code vanishes.**
   - Input: `@Participants: CHI Target_Child, MOT Mother`, `*CHI: dog .`, `*MOT: no .` and `%CHI: el perro .`. It's the same with `@CHI:`.
   - Right: a refusal at that line, as there is for `CHI:` or `*CIH:`. SPEC.md has every child utterance counted or excluded, and README.md said that a damaged label is refused.
   - Got: one utterance, and no Spanish at all.
4. **Unclear speech counts if a dash joins it to a word.**
   - Input: `the xxx—dog .`, as a word processor writes two hyphens. It's the same with `–` or `/`.
   - Right: it's excluded as unclear, as `the xxx-dog .` is. README.md says that `xxx` excludes it "even inside a word".
   - Got: it counts, with two words. With `--credit-unlisted`, "xxxdog" is an English concept.
5. **A header with punctuation between `@End` and its next word ends a section.**
   - Input, with `--section story`: `@G: story`, `*CHI: dog .`, `@End-of-tape` and `*CHI: el perro .`. It's the same with `@End_time: 10:30` or `@End (side A)`.
   - Right: both utterances count. NOTES.md says that a header with another word after `@End` ends nothing.
   - Got: the second is outside the sections.
6. **A code with two spaces in it doesn't match the very same postcode.**
   - Input, with two spaces after each "self": `--leave-out "self  rep"` and `no . [+ self  rep]`.
   - Right: it's left out, since the lab listed that postcode whole.
   - Got: it counts.

### For the owner to decide
Each of these changes a score with no error. README.md or NOTES.md allows it, or no rule covers it.

**Credit**
- One listed word decides for all the unlisted ones. `frog jumped over perro .` gives the child four Spanish concepts. With no `@Languages` header, `frog jumped perro@s:spa .` gives three. README.md's limits of the choice don't mention credit to the wrong language.
- A third language is known only by a tag or a precode. Under `@Languages: ita, eng, spa`, where CHAT needs neither, `il gatto è grande .` is a Spanish utterance that can make a switch. With credit, its four words are Spanish concepts, though the ticket keeps a third language unlisted.
- A listed word can be credited again in another form. `the 'dog' dog ‘dog’ .` has four concepts. `xxxx` is credited too.
- The letter in `the b@l .` isn't credited, which is the open question in NOTES.md.

**Languages**
- A word that one list lacks is taken for the other language's, so `I want me .` has a switch.
- One listed word overrules a precode, so `[- spa] rana saltó big .` adds three words to the English length.
- A later `@Languages spa, eng` that has lost its colon is passed over, so each bare `@s` below it means the wrong language.

**Lines that are lost or joined**
- An indented line with no star, and a space after its colon, joins the line above. So `CHI: el perro .` is lost below the mother's line. Below the child's, `MOT: quiero más Ana .` counts as the child's speech, and is quoted.
- `*CIH: el perro .` is lost if there's no `@Participants` header, or that has lost its colon.
- After `%com: done @G: play`, the play is still scored as the story.
- A text that's cut short is scored, even with `@Begin` and no `@End`. Cut before its `[+ imit]`, `un gato .` counts.

**What counts**
- `--leave-out "[+ bch]"` and `--leave-out bch,rote` are accepted, and don't leave out `[+ bch]`.
- `[+ imit.]` and `[+ imit;bch]` are neither imitations nor refused. With the code "self rep", `[+ self rep bch]` does nothing.
- A link to a recording that's pasted with visible bullets is a word, so `the dog . •1200_3400•` has three.
- `dog@x` counts and names a concept, though a lab may use `@x` to mark an excluded word.
- `ice@z:toy+cream` is read as "ice".
- The small caller can't tell that its lists are in the other order from the table's columns. With `spa.txt eng.txt`, `the big dog .` has a switch.

## 2027-01-07, a second review, at 9ab9806
The code hasn't changed, so the six bugs above are still open. These are numbered after them, and their inputs are written in the same way.

### What I tried
- About 130 more inputs by hand: spaces inside tags and marks, rarer CHAT markup, other scripts, other speaker codes, section headers that ran into speech, and lists as a spreadsheet saves them. The bugs below came from these.
- 1,500 transcripts built from known answers, with bare `@s`, nested retracings, replacements, stutters and overlaps. Lengths by language, both kinds of switch and all three vocabularies matched. They still did with the lexicon's languages swapped, with decomposed accents and CRLF, and with line breaks or links at random spaces.
- The library, straight from Rust: 96,000 good calls and as many refused ones on 16 threads, and 9,000 short-lived threads with 64 KB stacks. The answers agreed, and memory stayed at 4 MB.
- 50,000 chosen sections that were all open at once, and 20,000 sessions in one text. Each took under a second. A single replacement of 20,000 words by as many took 8 s, but no real transcript has one.

### Bugs, worst first
None of these gives an error.

7. **A space after a tag's colon can put the word in the opposite language.**
   - Input: `the dog .`, and then `the dog@s: eng .`.
   - Right: a refusal, since `@s:` names no language, and README.md says that an unknown suffix is an error. Or else two English utterances of two words, with no switch and two concepts.
   - Got: the second "dog" is Spanish, and "eng" is a third word. That utterance is mixed and has a switch, and "dog" counts twice in the combined vocabulary.
   - Likewise, `the dog@s: .` has a switch. Under `@Languages: eng, spa, ita`, the "cane" of `the cane@s: ita .` is Spanish.
8. **An indented half label is accepted, even with its tab, unless its code is like `CHI`.**
   - Input, with a tab after each colon: `@Participants: CHI Target_Child, MOT Mother, TÍA Aunt`, `*CHI: the dog .` and an indented `TÍA: el perro .`.
   - Right: a refusal at that line, as there is for an indented `MOT:`. NOTES.md says that half a label is refused, and rule 7 keeps other speakers' lines out of a report.
   - Got: the child has a mixed utterance of five words, with a switch, and the aunt's line is quoted. It's the same with the codes `Ana`, `SI_1` and `M`, and with a comment tier, `com: Ana lives on Elm Street`.
   - Below the mother's line, an indented `chi: el perro .` vanishes, though codes are read in any case. So does such a line of a child whose code is `NIÑ` or `CHI_1`.
9. **A space after a mark makes the word that it sets aside count as the child's.**
   - Input: `the &*MOT: quiero dog .`.
   - Right: two English words and no switch, or else a refusal, as there is for an `@s` that's on no word. The line says that "quiero" is the mother's.
   - Got: a mixed utterance of three words, with two switches and a Spanish concept.
   - Likewise, the false start in `the &+ el dog .` makes two switches, and `&- um` and `&= laughs` each add a word.
10. **Some section headers are lost if they run into a speaker's line.**
    - Input, with `--section story`: `@G: story`, `*CHI: dog .`, `*MOT: ok . @G` and `*CHI: el perro .`. It's the same with `@End` or `@g: play` for that last `@G`.
    - Right: a refusal at the mother's line, as there is for `@G: play`. NOTES.md says that two lines that have run together are refused if the first is a speaker's.
    - Got: the story goes on, so both utterances count, with a switch between them.
    - On the child's line, `the dog.@g: play` counts the section's name as a word, and quotes it, against rule 13.
11. **A part of speech on a word with no `@` becomes part of its spelling.**
    - Input: `the dog$n .`.
    - Right: the concepts "the" and "dog", as for `dog@c$n`, or else a refusal as an unknown suffix.
    - Got: no concept for "dog", and the unlisted word "dogn". With `--credit-unlisted` and a second line, `the dog .`, there are three concepts.

### For the owner to decide
README.md or NOTES.md allows each of these, or no rule covers it, unless it says otherwise.

**Markup that changes a score with no error**
- A Chinese keyboard's commas are read, but its brackets and marks are dropped. So `the dog . 【+ imit】` counts, with three words, and `perro ［//］ dog .` has a switch. `＜el perro＞ [//]` sets aside only "perro".
- A tag of two languages ends at a comma or a space, so `el no@s:eng,spa perro .` has four words and two switches.
- An interjection ends at a comma or a pause, so the "quiero" of `the &*MOT:no,quiero dog .` is the child's. It doesn't end at `...` or `?`, so `the &*MOT:mhm...dog .` loses "dog". That looks deliberate, but NOTES.md says that those end a word.
- CHAT's echolalia (`dog@e`) and filler syllable (`a@fs`) count and name concepts. A sound is looked up too, so `the me@o dog .` has two switches.
- A group that has lost its code, as in `<el perro> the dog .`, counts. So does `the dog + //.`, and `the dog . el perro .` is one utterance.
- Of two tags that disagree, as in `dog@s:eng@s:spa`, the first wins, though two such precodes are refused.

**Languages and concepts**
- A word that's tagged as either language can count twice if the table has it. With the row pink/rosa, README.md's own `Rosa@s:eng&spa` is two combined concepts, once it's said in an English utterance and a Spanish one.
- A replacement in the other language keeps the tag, so `[- spa] el dog@s [: perro] .` gives the English concept "perro", apart from the row dog/perro. With no tag, `el dog [: perro] .` loses its switch.
- `[- ita] il gatto è big@s:eng .` is an English utterance of four words.
- The wrong lists aren't noticed. Under `@Languages: eng, fra`, `me .` is scored as Spanish.
- The Hebrew geresh is dropped, though an apostrophe counts, so `ג׳יפ` doesn't match a list's `ג'יפ`. An Arabic word with a vowel mark or a tatweel doesn't match its plain form.

**The sample and the files**
- A later opening with a stray period or a link to a recording, such as `@G: story .`, is outside the section "story". Yet "Maße" and "Masse" are one section.
- With no `@Participants` header and the child's code `NIÑ`, a line whose Ñ is stored as N and a tilde is lost.
- The small caller reads the cell `dog; dogs` as one word, so "dog" and "perro" are two concepts. It also takes `--credit-unlisted` for the code in `--leave-out --credit-unlisted`.
- Two good inputs are refused, with messages that don't fit. One is two files that each begin with a byte order mark, joined into one text. The other is a translation tier that repeats the child's interjection, as `%eng: the &*CHI:no dog .` does.
