# Notes

## Rules that must always hold
These are about a transcript as the library reads it. README.md's limits give the slips that it misreads.

1. Every child utterance is either counted or excluded with a reason.
2. False starts, imitations and unclear speech add nothing to any measure.
3. A concept named in both languages counts once in the combined vocabulary and once in each language.
4. The combined vocabulary is never smaller than that of either language.
5. A word that could belong to either language never creates a switch by itself.
6. Every count lists the words behind it, and each leads back to its passage.
7. Participant details in headers, links to recordings and other speakers' lines never appear in a report or an error, unless they're read as part of the child's line, as an interjection is.
8. In a transcript that lists its participants, a line from an unlisted speaker is never silently passed over.
9. A letter with no language tag or replacement never makes a switch or adds a concept, and is never credited.
10. An utterance that's outside the sections, past the size or left out adds nothing to any measure, and is listed with its reason.
11. With a size, just the first that many utterances that could count do, and a sample with fewer always says so.
12. With no section, code to leave out or size chosen, the rules for those choices change no score and refuse no transcript.
13. No report or error quotes the name in a header that's read as a section's.
14. Crediting unlisted words takes no concept out of any vocabulary.
15. Crediting them changes no length or switch, and no utterance's language or reason for exclusion.
16. Unless the lab chooses to credit them, no unlisted word adds to any vocabulary.
17. An event or an interjection between a word and its code changes no length, switch or vocabulary.
18. A line whose label is damaged in one of these ways is never silently lost or counted, and the error quotes none of it: it's indented, with a tab but no mark, or it's the child's, with an indent for its star, or in capitals with a `%` or `@`.

## Other rules
- If several reasons exclude an utterance, the first of these is given: outside the sections, past the size, left out by a code, imitation, unclear, false start, no words.
- An utterance with no words but false starts is excluded as a false start. One that trails off (`+...`) or that someone else interrupts (`+/.`) is counted.
- A best guess (`[?]`) counts, and a word with `[x 3]` counts once.
- A postcode that's listed whole, as an imitation code or a code to leave out, is never refused for its parts. To match, the listed code needs single spaces. Any other is refused if it has a code of either kind among its parts, split at spaces and commas, even in an utterance that would be excluded. Otherwise it does nothing.
- A lab's code is refused for a leading plus even if spaces or invisible characters come before it. That's given before any fault in the transcript.
- An unknown suffix is refused even in a replacement, in what's set aside or in an excluded utterance, but not in a `[% comment]`. The empty suffix of `pie@` is unknown.
- A mark with only punctuation or symbols after it, as in `&+... el`, has nothing joined to it. The error quotes just the `&*` of `&*MOT:`.
- A terminator that's joined to a tag, as in `dog@s:eng+...` or `dog@s:eng+.`, is no missing code.
- A replacement takes the language tag of what it replaces, unless it has its own. If a group's tags differ, only a word that keeps its spelling keeps its tag. A replacement doesn't replace what's set aside, so `<xxx dog> [: big dog]` is unclear.
- An event or an interjection that a code passes over is still listed as unspoken. With no word before it in its line or group, the first one takes the code.
- A pause, an ellipsis, `, ; ? !` and a mark such as `&=` end a word even with no space. A single period doesn't. But an ellipsis, `?` or `!` doesn't end an interjection's plain word, and `&*MOT:&-um` is one interjection.
- Words match whatever their case, but accents, vowel marks and apostrophes count. The Hebrew geresh doesn't. A list's "ice cream" doesn't match two separate words. A word in single quotes keeps them as apostrophes, and a capital I is never the Turkish ı, so such words show up as unlisted.
- A `$` with only punctuation before it, as in `¿$5?`, begins its word. Any other in speech starts a part of speech, so `US$5` is "us".
- A word in the table belongs to its column's language, even if the word list lacks it.
- An untagged word in neither list adds to length, but to no switch, and to no vocabulary unless it's credited.
- If the lab chooses, such a word is credited to its utterance's language, where that's just one of the two and the line isn't in another. Each spelling is one concept. Only a language tag counts as a tag, so `woof@o` is credited too.
- Speech that's tagged as a third language adds only to length, and `@Languages` has to name that language beside the other two. Any other language code in counted speech is refused, as is a bare `@s` with no precode or header.
- A `@Languages` header holds for the lines below it, until the next. One with no colon is passed over.
- A bare `@s` is the first language in `@Languages` that the line isn't in, or the lexicon's other one if the header has none. For this, a line with no precode is in the header's first language.
- Only a word that counts can have its bare `@s` refused for giving the untagged words' language. A word with a named language, or a letter, shows no language for that rule.
- A word's own tag overrides the lists, so a tagged shared word can make a switch. Of two tags on one word, the first holds. A precode never makes a switch.
- An utterance's language is that of its words that belong to just one. Its precode decides only if it has no such word.
- An utterance with a shared word is undetermined if its other words are from a language that the line isn't in, as in `[- spa] pie big@s`. With no precode, a line is in the first language of `@Languages`, unless an untagged word that isn't a letter shows otherwise. With no header either, it's in the language of its words.
- A switch is found across shared words, excluded utterances and other speakers' turns. With sections chosen, both of its utterances have to be in the same opening of one.
- A shared word adds to the vocabulary of its utterance's language. In a mixed or undetermined utterance it's listed as unsettled, and can add only to the combined vocabulary.
- A shared word that isn't in the table is one concept. If the table gives it different rows, or a row in only one language, it has two meanings, as "pie" does. Unsettled, it then adds a concept only if neither meaning may have been counted already. Such words are taken in alphabetical order.
- A transcript with no line of the child's is refused, since the speaker code is probably wrong.
- A speaker's line, even the child's, is refused if the nearest `@Participants` header above it lacks its code. The codes are the first word of each entry between commas of any script, in any case. The error quotes no code.
- A speaker code with an invisible character, or with punctuation other than `_ - + ' .`, is refused, since it may be the child's mistyped.
- An indented line is refused if it begins with half a label, such as `@s`, a lone `%`, or anything that could be a speaker's code and then a colon and a tab. Invisible characters, and spaces before the colon, don't hide that code.
- The headers that the library reads are `@Languages`, `@Participants`, `@Bg`, `@Eg`, `@G` and `@End`. Any other that's the child's code in capitals is refused, as `@ID:` is for a child whose code is ID.
- Two lines that have run together are refused if the second's label has a colon and CHAT's tab after it. After a speaker's line the colon is enough, unless the label could be a word's suffix, as `@g:` could. Speech may mention a label only in square brackets. A header or a dependent tier may quote another speaker's label, but is refused, by its first line, if it holds the child's.
- A slip that's refused in an excluded utterance is refused outside the sample too, and one that's refused only in counted speech isn't. Headers outside the sample still hold.
- `@Bg`, `@Eg`, `@G` and `@End` are read in any case, and invisible characters in them or in a section's name are ignored. A header with spaces and another word after `@End`, such as `@End of tape`, ends nothing. With punctuation before that word, as in `@End-of-tape`, it's read as `@End`.
- A link to a recording reads as a space in those four headers, and in a chosen name. One that isn't closed runs to the end of the header, and isn't refused.
- A section header's colon has to come before its name, so `@Bg story: one` is refused as having none while any section is chosen.
- A `@G` and a `@Bg` of one name are separate openings, and `@Eg` closes only the `@Bg`.
- A fault in the section headers is given before any in the child's markup. Of several `@Bg` that are left open, the first is given.
- Of several chosen names that never open, the first is given, by its place from 1. A blank name never opens, and a name may be chosen twice. A transcript with no line of the child's is refused for that instead.
- The small caller takes its options before, between or after the files. A second `--size` gets the usage message, and a second `--credit-unlisted` does nothing.
