// A transcriber's slips, none of which may change a child's score with no sign.

import ../bilingual { Conventions }
import ../src/utterance { Spoken }
import ./examples { concept_counts, report_of, report_of_speech, speech_of, unlisted }

// Returns the language, words and switches of a child's one line, and then its concepts in English,
// in Spanish and combined.
fn measures(said: Str) -> (Spoken, Int, Int, [Int; 3]) {
  (report, speech) = (report_of_speech([said]), speech_of(said))
  (speech.language, speech.words.size, report.switches.within.size, concept_counts(report))
}

test "a letter adds to length, and is unlisted" {
  said = "I want the y@l and the dog ."
  expect measures(said) == (:only(:first), 7, 0, [5, 0, 5])
  expect unlisted(report_of_speech([said])) == "y"
  expect measures("quiero i@l .") == (:only(:second), 2, 0, [0, 1, 1])
}

test "a letter's language tag or replacement applies" {
  expect measures(each("y@l@s:spa dog .", "y@l [: y] dog .")) == (:mixed, 2, 1, [1, 1, 2])
}

test "a letter doesn't show which language its line is in" {
  expect measures("y@l pie tarta@s .") == (:undetermined, 3, 0, [0, 1, 1])
}

test "two different precodes are refused, and one that's repeated holds" {
  expect report_of(["*CHI: [- spa] [- eng] no ."]) fails :bad_markup(2, _)
  expect measures("[- spa] [- SPA] no .") == (:only(:second), 1, 0, [0, 1, 1])
}
