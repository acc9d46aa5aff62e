# Reviews

## 2027-01-07, at 8ed154a

### What I tried
Everything went through the Rust caller.
- About 120 transcripts written by hand: codes that meet, three languages, damaged labels and headers, text that resembles markup, the edges of a size, and the gaps that README.md and NOTES.md name. The bugs below came from these.
- 4,000 transcripts and lexicons built from known answers, with and without credit, sections and a size. They had named tags, and no bare `@s`. The overall length and the counts of switches, concepts, unsettled and unlisted words all matched.
- 5,000 damaged copies of snack.cha, that file cut short at every character, and that file twice over. Nothing panicked, and the doubled file kept its vocabulary.
- 200,000 utterances, openings, continuations or table rows, a list of 500,000 words, and one line of 600,000. The slowest took about 2 s.

Each input below uses the sample lists, under `@Languages: eng, spa`, unless it says otherwise. An utterance stands for a `*CHI:` line.

### Bugs, worst first
None of these gives an error.

1. **A bare `@s` puts a word in its line's own language, if the line has no precode.**
   - Input: `el perro big@s .`, and then `big dog .`.
   - Right: one switch, from "perro" to "big", with two concepts in Spanish and three combined, or else a refusal. NOTES.md says that an untagged word shows the language of a line with no precode, and that a bare `@s` is a language that the line isn't in. With `[- spa]` on the first line, the program gives that answer.
   - Got: the first utterance is all Spanish, and the one switch is from "big" to "big". There are three concepts in Spanish and four combined, where "big" counts twice.
   - If the notes meant that such a line is English, `--credit-unlisted` is wrong instead. In `el sapo big@s .` it credits "sapo" to Spanish as the line's language, while "big" is Spanish as the language that the line isn't in.
2. **A laugh or an interjection between a word and its code cancels the code.**
   - Input: `perro &=laughs [//] dog .`. It's the same with `&*MOT:mhm` for the laugh, and for `&{l=laughs perro &}l=laughs [//] dog .`.
   - Right: one English word and no switch, or else a refusal. README.md says that the code sets aside the word before it, and a laugh is no word. By rule 2, a false start adds nothing. With `[=! laughs]` or `(.)` there, the program gives that answer.
   - Got: a mixed utterance of two words, with a switch and a Spanish concept.
   - Likewise, `the perro &=laughs [e] .` counts "perro", and `doggo &=laughs [: dog] .` loses its replacement and names no concept.
3. **A child's line with the wrong mark before its code vanishes.**
   - Input: `@Participants: CHI Target_Child, MOT Mother`, `*CHI: dog .`, `*MOT: no .` and `%CHI: el perro .`. It's the same with `@CHI:`.
   - Right: a refusal at that line, as there is for `CHI:` or `*CIH:`. SPEC.md has every child utterance counted or excluded, and README.md said that a damaged label is refused.
   - Got: one utterance, and no Spanish at all.
4. **Unclear speech counts if a dash joins it to a word.**
   - Input: `the xxx—dog .`, as a word processor writes two hyphens. It's the same with `–` or `/`.
   - Right: it's excluded as unclear, as `the xxx-dog .` is. README.md says that `xxx` excludes it "even inside a word".
   - Got: it counts, with two words. With `--credit-unlisted`, "xxxdog" is an English concept.
5. **A header with punctuation between `@End` and its next word ends a section.**
   - Input, with `--section story`: `@G: story`, `*CHI: dog .`, `@End-of-tape` and `*CHI: el perro .`. It's the same with `@End_time: 10:30` or `@End (side A)`.
   - Right: both utterances count. NOTES.md says that a header with another word after `@End` ends nothing.
   - Got: the second is outside the sections.
6. **A code with two spaces in it doesn't match the very same postcode.**
   - Input, with two spaces after each "self": `--leave-out "self  rep"` and `no . [+ self  rep]`.
   - Right: it's left out, since the lab listed that postcode whole.
   - Got: it counts.

### For the owner to decide
Each of these changes a score with no error. README.md or NOTES.md allows it, or no rule covers it.

**Credit**
- One listed word decides for all the unlisted ones. `frog jumped over perro .` gives the child four Spanish concepts. With no `@Languages` header, `frog jumped perro@s:spa .` gives three. README.md's limits of the choice don't mention credit to the wrong language.
- A third language is known only by a tag or a precode. Under `@Languages: ita, eng, spa`, where CHAT needs neither, `il gatto è grande .` is a Spanish utterance that can make a switch. With credit, its four words are Spanish concepts, though the ticket keeps a third language unlisted.
- A listed word can be credited again in another form. `the 'dog' dog ‘dog’ .` has four concepts. `xxxx` is credited too.
- The letter in `the b@l .` isn't credited, which is the open question in NOTES.md.

**Languages**
- A word that one list lacks is taken for the other language's, so `I want me .` has a switch.
- One listed word overrules a precode, so `[- spa] rana saltó big .` adds three words to the English length.
- A later `@Languages spa, eng` that has lost its colon is passed over, so each bare `@s` below it means the wrong language.

**Lines that are lost or joined**
- An indented line with no star, and a space after its colon, joins the line above. So `CHI: el perro .` is lost below the mother's line. Below the child's, `MOT: quiero más Ana .` counts as the child's speech, and is quoted.
- `*CIH: el perro .` is lost if there's no `@Participants` header, or that has lost its colon.
- After `%com: done @G: play`, the play is still scored as the story.
- A text that's cut short is scored, even with `@Begin` and no `@End`. Cut before its `[+ imit]`, `un gato .` counts.

**What counts**
- `--leave-out "[+ bch]"` and `--leave-out bch,rote` are accepted, and don't leave out `[+ bch]`.
- `[+ imit.]` and `[+ imit;bch]` are neither imitations nor refused. With the code "self rep", `[+ self rep bch]` does nothing.
- A link to a recording that's pasted with visible bullets is a word, so `the dog . •1200_3400•` has three.
- `dog@x` counts and names a concept, though a lab may use `@x` to mark an excluded word.
- `ice@z:toy+cream` is read as "ice".
- The small caller can't tell that its lists are in the other order from the table's columns. With `spa.txt eng.txt`, `the big dog .` has a switch.
