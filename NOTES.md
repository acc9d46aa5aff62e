# Notes

## Rules that must always hold
These are about a transcript as the library reads it. README.md's limits give the slips that it misreads.

1. Every child utterance is either counted or excluded with a reason.
2. An excluded utterance adds nothing to any measure, and nor does a false start or unclear speech.
3. A concept named in both languages counts once in the combined vocabulary and once in each language. The combined vocabulary is never smaller than either.
4. A word that could belong to either language never creates a switch by itself.
5. A letter with no language tag or replacement never makes a switch or adds a concept, even with credit.
6. Every count lists the words behind it, and each leads back to its passage.
7. Participant details in headers, section names, links to recordings and other speakers' lines never appear in a report or an error, unless they're read as part of the child's line, as an interjection is.
8. A line is never silently lost or counted if its speaker is missing from a list of participants, if it's indented with a tab after its label but no mark, or if it's the child's with an indent for its star, or in capitals with a `%` or `@`. The error quotes none of it.
9. With a size, just the first that many utterances that could count do, and a sample with fewer always says so.
10. An unlisted word adds to a vocabulary only if the lab chooses to credit it. That choice takes out no concept, and changes no length, switch, utterance's language or reason for exclusion.
11. An event or an interjection between a word and its code changes no length, switch or vocabulary.

## Other rules
These are the ones that neither SPEC.md nor README.md gives.

### What counts
- An utterance with no words but false starts is excluded as a false start. One that trails off (`+...`) or that someone else interrupts (`+/.`) is counted.
- A best guess (`[?]`) counts, and a word with `[x 3]` counts once.
- A replacement takes the language tag of what it replaces, unless it has its own. If a group's tags differ, only a word that keeps its spelling keeps its tag. A replacement doesn't replace what's set aside, so `<xxx dog> [: big dog]` is unclear.
- An event or an interjection that a code passes over is still listed as unspoken. With no word before it in its line or group, the first one takes the code.

### Words
- A pause, an ellipsis, `, ; ? !` and a mark such as `&=` end a word even with no space. A single period doesn't. But an ellipsis, `?` or `!` doesn't end an interjection's plain word, and `&*MOT:&-um` is one interjection.
- Words match whatever their case, but accents, vowel marks, the Arabic tatweel and apostrophes count. The Hebrew geresh doesn't. A list's "ice cream" doesn't match two separate words. A word in single quotes keeps them as apostrophes, and a capital I is never the Turkish ı, so such words show up as unlisted.
- A `$` with only punctuation before it, as in `¿$5?`, begins its word. Any other in speech starts a part of speech, so `US$5` is "us".

### Languages and concepts
- A `@Languages` header holds for the lines below it, until the next.
- A bare `@s` is the first language in `@Languages` that the line isn't in, or the lexicon's other one if the header has none. For this, a line with no precode is in the header's first language.
- A tag that puts a shared word in one language can make a switch, and a precode never does. Of two tags on one word, the first holds.
- Only a language tag makes a word tagged, so `woof@o` can be credited. A letter never shows which language its line is in.
- Speech that's tagged as a third language adds only to length.
- A switch is found across excluded utterances and other speakers' turns.
- A word that isn't in the table is one concept for its spelling, even if it's shared or credited. A shared word has two meanings if the table gives it different rows. Unsettled words with two meanings are taken in alphabetical order.

### Sections
- `@Bg`, `@Eg`, `@G` and `@End` are read in any case, and invisible characters in them or in a section's name are ignored. A link to a recording reads as a space in those headers, and in a chosen name. One that isn't closed runs to the end of the header, and isn't refused.
- A `@G` and a `@Bg` of one name are separate openings, and `@Eg` closes only the `@Bg`.
- A blank name never opens, and a name may be chosen twice.
- Headers outside the sample still hold.

### Refusals in speech
- Faulty markup and postcodes are refused even in a replacement, in what's set aside, in an excluded utterance or outside the sample, but not in a `[% comment]`.
- A postcode that's listed whole and with single spaces, as an imitation code or a code to leave out, is never refused for its parts. Any other is refused if it has a code of either kind among its parts, split at spaces and commas. Otherwise it does nothing.
- In counted speech alone, a third language's code is refused unless `@Languages` names it beside the other two. So is a bare `@s` with no precode or header.
- With no precode, a bare `@s` on a word that counts is refused if the untagged words show the language that it gives, and none shows the other. It's accepted if the lexicon has each such tagged word in just that language, as in `el perro@s .`.
- The empty suffix of `pie@` is unknown. A tag is refused if any of its codes is missing, as in `dog@s:eng& spa`. A terminator that's joined to it, as in `dog@s:eng+...` or `dog@s:eng+.`, is no missing code.
- `&+`, `&-`, `&=`, `&~`, `&*` or the like of `&*MOT:` is refused with nothing joined to it, or only punctuation or symbols, as in `&+... el`. The error quotes just the `&*` of `&*MOT:`.

### Refusals in labels and headers
- A transcript with no line of the child's is refused, since the speaker code is probably wrong.
- The codes in `@Participants` are the first word of each entry between commas of any script, in any case. The child's has to be there too. A speaker's code matches only if its accents are stored in the same way.
- A speaker code with an invisible character, or with punctuation other than `_ - + ' .`, is refused, since it may be the child's mistyped.
- An indented line is refused if it begins with a mark and no name, such as `@s` or a lone `%`. So is one that begins with any speaker's code or tier's name, with no mark, and then a colon and a tab, such as `TÍA:` or `com:`. Invisible characters, and spaces before the colon, don't hide that name.
- The child's code and a colon are refused after an indent, in any case, or after a leading `%` or `@`, in capitals. So `%chi:` is passed over, and `@ID:` is refused for a child whose code is ID. But `@Languages`, `@Participants`, `@Bg`, `@Eg`, `@G` and `@End` are always those headers.
- Two lines that have run together are refused if the second's label has a colon and CHAT's tab after it. After a speaker's line the colon is enough, unless the label could be a word's suffix, as `@g:` could. Speech may mention a label only in square brackets.
- A header or a dependent tier may quote another speaker's label. It's refused by its first line if it holds the child's, even as the interjection `&*CHI:no`.
- A byte order mark may only begin the text, so two files that each have one are refused if they're joined.
- A chosen name's `@Bg` and `@Eg` have to pair up before the next `@End`, and it can't have a second `@Bg` while one is open. While any section is chosen, every `@Bg`, `@Eg` or `@G` with a name needs a colon before it, which `@Bg story: one` lacks.

### Which error is given
- A lab's code that isn't given alone comes before any fault in the transcript. Spaces or invisible characters don't hide its leading plus.
- A fault in the section headers comes before any in the child's markup. Of several `@Bg` that are left open, the first is given.
- A chosen name that never opens is given only if no line is at fault. Of several, the first is given, by its place from 1. A transcript with no line of the child's is refused for that instead.

### The small caller
- It takes its options before, between or after the files. Whatever follows `--section` or `--leave-out` is its value, even another option. A second `--size` gets the usage message, and a second `--credit-unlisted` does nothing.
