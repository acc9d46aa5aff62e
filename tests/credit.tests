// Examples of a lab's choice to credit the words that its lists lack.

import ../bilingual { Conventions, Report, score }
import ../src/samples { english_spanish }

const on = Conventions { credit_unlisted: true }
const off = Conventions {}

// The child's first utterance is on line 2 of the transcript.
fn report_of(said: [Str], conventions: Conventions, languages: Str = "eng, spa") -> Report {
  lines = said.map(line => "*CHI: {line}\n").join("")
  score("@Languages: {languages}\n{lines}", english_spanish(), conventions)
}

// Returns how many concepts there are in English, in Spanish and combined.
fn sizes(report: Report) -> [Int; 3] {
  found = report.vocabulary
  [found.first.size, found.second.size, found.combined.size]
}

fn in_english(report: Report) -> Text {
  report.vocabulary.first.map(concept => concept.words[0].spelling).join(" ")
}

fn unlisted(report: Report) -> Text {
  report.vocabulary.unlisted.map(word => word.spelling).join(" ")
}

test "an unlisted word adds to its utterance's vocabulary only if the lab chooses" {
  said = ["the frog jumped .", "[- spa] la rana saltó .", "el sapo ."]
  credited = report_of(said, on)
  plain = report_of(said, off)
  expect sizes(credited) == [3, 5, 8] and unlisted(credited) == ""
  expect sizes(plain) == [1, 2, 3] and unlisted(plain) == "frog jumped rana saltó sapo"
  for report in [credited, plain] {
    expect report.lengths.overall.words == 8 and report.lengths.overall.utterances.size == 3
    switches = report.switches.within + report.switches.between
    expect switches.map(switch => "{switch.before.spelling}>{switch.after.spelling}") == ["the>la"]
  }
}

test "a spelling is one concept, whether it's credited to both languages or tagged" {
  report = report_of(["the Kiwi .", "[- spa] kiwi .", "kiwi .", "big kiwi@s:eng ."], on)
  expect sizes(report) == [3, 1, 3]
  kiwi = report.vocabulary.combined[1]
  expect kiwi.meaning == :word("kiwi")
  expect kiwi.words.map(word => report.utterances[word.utterance].line) == [2, 3, 5]
  expect report.lengths.undetermined.utterances == [2]
  expect report.vocabulary.unlisted.map(word => report.utterances[word.utterance].line) == [4]
  expect report.switches.within.is_empty() and report.switches.between.is_empty()
}

test "nothing is credited in a mixed or undetermined utterance, or against its line's language" {
  said = ["el sapo big .", "[- spa] rana big@s .", "frog perro@s .", "no Elmo ."]
  expect report_of(said, on) == report_of(said, off)
  expect unlisted(report_of(said, on)) == "sapo rana frog elmo"
}

test "speech in a third language isn't credited" {
  report = report_of(["the cane@s:ita ran .", "[- ita] gatto big@s:eng ."], on, "eng, spa, ita")
  expect in_english(report) == "the ran big" and sizes(report) == [3, 0, 3]
  expect unlisted(report) == "cane gatto"
}

test "only a word that counts is credited" {
  said = ["the toad [//] frog .", "the owl . [+ imit]", "the goed [: went] .", "the bee ."]
  report = report_of(said, Conventions { ..on, size: 2 })
  expect in_english(report) == "the frog went" and sizes(report) == [3, 0, 3]
  expect unlisted(report) == ""
}

test "a letter isn't credited" {
  report = report_of(["the b@{each("l", "ls", "k")} fell ."], on)
  expect in_english(report) == "the fell" and unlisted(report) == "b"
}

test "a word of uncertain meaning stays a concept, even beside an unlisted word of its spelling" {
  said = each("the pastel@l .", "the pastel@s:ita .", "[- ita] pastel the@s:eng .")
  text = "@Languages: eng, spa, ita\n*CHI: pastel .\n*CHI: {said}\n*CHI: the frog ."
  expect score(text, english_spanish(), on).vocabulary.combined.map(concept => concept.meaning)
    == [:word("the"), :word("frog"), :uncertain("pastel")]
}

test "a name, a misspelling and each form of a word are concepts of their own" {
  expect in_english(report_of(["big Elmo jumps jumped jumpd ."], on))
    == "big elmo jumps jumped jumpd"
}
