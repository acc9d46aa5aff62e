# Notes

## Open questions
- **Which tags does the lab use?** The spec names no format. The library reads CHAT, the format of CHILDES.
- **Should an imitation be found without a tag?** Today only the transcriber's tag makes one, since "juice" after "milk or juice?" is an answer, and the text alone can't tell the two apart.
- **Is length in words or in morphemes?** It's in words. Word lists don't give morphemes, and their counts don't compare across languages.
- **Should the clear words of a partly unclear utterance add to the vocabulary?** Today they don't, so that all measures rest on the same utterances.
- **What if a word has two meanings in one language,** as "dedo" has finger and toe? A table that puts it in two rows is refused, and the lab chooses one. Joining the rows would make "finger" and "toe" one idea.

## Rules that must always hold
1. Every child utterance is either counted or excluded with a reason.
2. False starts, imitations and unclear speech add nothing to any measure.
3. A concept named in both languages counts once in the combined vocabulary and once in each language.
4. The combined vocabulary is never smaller than that of either language.
5. A word that could belong to either language never creates a switch by itself.
6. Every count lists the words behind it, and each leads back to its passage.
7. Participant details, links to recordings and other people's speech never appear in a report or an error.
