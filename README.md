# Bilingual Speech Sample Scorer

A library for Rust programs that measures a child's utterance length, vocabulary and language switching from a tagged transcript.
