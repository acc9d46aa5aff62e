// Scores a bilingual child's speech sample: utterance length, switches of language and vocabulary.

must only panic explicitly
