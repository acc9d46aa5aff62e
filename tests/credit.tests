// Examples of a lab's choice to credit the words that its lists lack.

import ../bilingual { Conventions, Report, score }
import ../src/samples { english_spanish }
import ./examples { concept_counts, report_of_speech, speech_of, switches, unlisted }

const on = Conventions { credit_unlisted: true }
const off = Conventions {}

fn in_english(report: Report) -> Text {
  report.vocabulary.first.map(concept => concept.words[0].spelling).join(" ")
}

test "an unlisted word adds to its utterance's vocabulary only if the lab chooses" {
  said = ["the frog jumped .", "[- spa] la rana saltó .", "el sapo ."]
  credited = report_of_speech(said, on)
  plain = report_of_speech(said, off)
  expect concept_counts(credited) == [3, 5, 8] and unlisted(credited) == ""
  expect concept_counts(plain) == [1, 2, 3] and unlisted(plain) == "frog jumped rana saltó sapo"
  for report in [credited, plain] {
    expect report.lengths.overall.words == 8 and report.lengths.overall.utterances.size == 3
    expect switches(report) == ("", "the>la")
  }
}

test "a spelling is one concept, whether it's credited to both languages or tagged" {
  report = report_of_speech(["the Kiwi .", "[- spa] kiwi .", "kiwi .", "big kiwi@s:eng ."], on)
  expect concept_counts(report) == [3, 1, 3]
  kiwi = report.vocabulary.combined[1]
  expect kiwi.meaning == :word("kiwi")
  expect kiwi.words.map(word => report.utterances[word.utterance].line) == [2, 3, 5]
  expect report.lengths.undetermined.utterances == [2]
  expect report.vocabulary.unlisted.map(word => report.utterances[word.utterance].line) == [4]
  expect switches(report) == ("", "")
}

test "nothing is credited in a mixed or undetermined utterance, or against its line's language" {
  said = ["el sapo big .", "[- spa] rana big@s .", "frog perro@s .", "no Elmo ."]
  expect report_of_speech(said, on) == report_of_speech(said, off)
  expect unlisted(report_of_speech(said, on)) == "sapo rana frog elmo"
}

test "speech in a third language isn't credited" {
  report =
    report_of_speech(["the cane@s:ita ran .", "[- ita] gatto big@s:eng ."], on, "eng, spa, ita")
  expect in_english(report) == "the ran big" and concept_counts(report) == [3, 0, 3]
  expect unlisted(report) == "cane gatto"
}

test "only a word that counts is credited" {
  said = ["the toad [//] frog .", "the owl . [+ imit]", "the goed [: went] .", "the bee ."]
  report = report_of_speech(said, Conventions { ..on, size: 2 })
  expect in_english(report) == "the frog went" and concept_counts(report) == [3, 0, 3]
  expect unlisted(report) == ""
}

test "a letter isn't credited" {
  report = report_of_speech(["the b@{each("l", "ls", "k")} fell ."], on)
  expect in_english(report) == "the fell" and unlisted(report) == "b"
}

test "a word of uncertain meaning stays a concept, even beside an unlisted word of its spelling" {
  said = each("the pastel@l .", "the pastel@s:ita .", "[- ita] pastel the@s:eng .")
  text = "@Languages: eng, spa, ita\n*CHI: pastel .\n*CHI: {said}\n*CHI: the frog ."
  expect score(text, english_spanish(), on).vocabulary.combined.map(concept => concept.meaning)
    == [:word("the"), :word("frog"), :uncertain("pastel")]
}

test "a name, a misspelling and each form of a word are concepts of their own" {
  expect in_english(report_of_speech(["big Elmo jumps jumped jumpd ."], on))
    == "big elmo jumps jumped jumpd"
}

test "an untagged word from the other language is credited to its utterance's" {
  expect concept_counts(report_of_speech(["el frog ."], on)) == [0, 2, 2]
}

fn creditable(line: Str, languages: Str) -> Text {
  words = speech_of(line, languages).words
  words.filter(word => word.is_creditable).map(word => word.spelling).join(" ")
}

test creditable {
  "the no frog", "eng, spa"              => "frog"
  "el sapo", "eng, spa"                  => "sapo"
  "[- spa] rana", "eng, spa"             => "rana"
  "frog big@s:eng", "eng, spa"           => "frog"
  "rana el@s:spa", ""                    => "rana"
  "the woof@o", "eng, spa"               => "woof"
  "the b@l [: bee]", "eng, spa"          => "bee"
  "the b@l bs@ls abc@k", "eng, spa"      => ""
  "frog", "eng, spa"                     => ""
  "el sapo big", "eng, spa"              => ""
  "[- spa] the frog", "eng, spa"         => ""
  "frog el@s:spa", "eng, spa"            => ""
  "el [/] frog perro@s", "eng, spa"      => ""
  "the cane@s:ita", "eng, spa, ita"      => ""
  "[- ita] gatto big@s", "eng, spa, ita" => ""
  "gatto big@s", "ita, eng, spa"         => ""
}
