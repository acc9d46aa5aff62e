// Examples of which utterances count, and of each measure. The finer points are in tests/.

import ./src/length { Length }
import ./src/samples { english_spanish }
import ./src/utterance { SetAside, Speech, Verdict, Word }
import ./src/vocabulary { Concept }
import ./tests/examples { report_of_speech, speech_of, switches }

fn verdict_of(line: Str) -> Verdict { report_of_speech([line]).utterances[0].verdict }

test verdict_of {
  "big dog . [+ imit]"   => :excluded(:imitation)
  "dog . [+ bch] [+imi]" => :excluded(:imitation)
  "xxx dog . [+ I]"      => :excluded(:imitation)
  "I want xxx ."         => :excluded(:unclear)
  "yyy +//."             => :excluded(:unclear)
  "I want +//?"          => :excluded(:false_start)
  "[- spa] yo +//."      => :excluded(:false_start)
  "[- spa] +//."         => :excluded(:false_start)
  "um@fp ."              => :excluded(:no_words)
  "<xxx dog> [: a dog]"  => :excluded(:unclear)
  "<I want> [/-] &-um ." => :excluded(:false_start)
  "&+pe ."               => :excluded(:false_start)
  "0 [=! cries] ."       => :excluded(:no_words)
  "&-um ."               => :excluded(:no_words)
  ""                     => :excluded(:no_words)
}

test "an editor's invisible direction mark doesn't hide the markup beside it" {
  expect verdict_of("\u{200f}&+perro .") == :excluded(:false_start)
  expect verdict_of("dog . [+ imit\u{200f}]") == :excluded(:imitation)
  expect speech_of("pie@s\u{200f}").words[0].membership == :only(:second)
}

test "a word that's partly unclear, or unclear in single quotes, excludes its utterance" {
  expect verdict_of("the {each("xxx's", "l'xxx", "xxx+dog", "‘xxx’")} .") == :excluded(:unclear)
}

test "a false start is listed, and the rest of its utterance counts" {
  expect speech_of("<yo xxx> [//] big Dog .") == Speech {
    language: :only(:first),
    words: [
      Word { utterance: 0, position: 0, spelling: "big", membership: :only(:first) },
      Word { utterance: 0, position: 1, spelling: "dog", membership: :only(:first) },
    ],
    set_aside: [
      SetAside { written: "yo", reason: :false_start },
      SetAside { written: "xxx", reason: :false_start },
    ],
  }
}

test "an utterance that trails off or is interrupted counts" {
  expect speech_of("big dog {each("+...", "+..?", "+/.", "+/?", `+"/.`, "+.")}").words.size == 2
}

test "a later session's header doesn't change what an earlier @s means" {
  text = "@Languages: eng, spa\n*CHI: perro@s\n@Languages: spa, eng\n*CHI: dog@s"
  found = score(text, english_spanish(), Conventions {}).vocabulary
  expect (show_concepts(found.first), show_concepts(found.second)) == ("dog", "perro")
}

test "broken markup is refused with its line, but only if it's the child's" {
  expect report_of_speech(["dog .", "<big dog ."]) fails :bad_markup(3, :unmatched('<'))
  expect score("*MOT: <big\n*CHI: dog", english_spanish(), Conventions {}).utterances.size == 1
}

test "length is measured over all counted utterances, and by their language" {
  lengths = report_of_speech([
    "I want the [/] the dog .",
    "yo quiero xxx .",
    "milk .",
    "el perro .",
    "quiero big milk +...",
    "no [x 3] .",
  ]).lengths
  expect lengths.overall == Length { utterances: [0, 2, 3, 4, 5], words: 11, mean: 2.2 }
  expect lengths.first == Length { utterances: [0, 2], words: 5, mean: 2.5 }
  expect lengths.second == Length { utterances: [3], words: 2, mean: 2.0 }
  expect lengths.mixed == Length { utterances: [4], words: 3, mean: 3.0 }
  expect lengths.undetermined == Length { utterances: [5], words: 1, mean: 1.0 }
}

test "there's no mean of no utterances" {
  expect report_of_speech(["xxx ."]).lengths.overall
    == Length { utterances: [], words: 0, mean: none }
}

fn switches_of(said: [Str]) -> (Text, Text) { switches(report_of_speech(said)) }

test "switches within utterances are told from those between them" {
  expect switches_of(["I want leche big", "el perro", "yo"]) == ("want>leche leche>big", "big>el")
}

test "a word of either language, or of neither, makes no switch and hides none" {
  word = each("no", "pie", "Elmo", "perro@s:eng&spa")
  expect switches_of(["I {word} want", "[- spa] {word}", "{word} dog"]) == ("", "")
  expect switches_of(["I {word} quiero", word, "dog"]) == ("i>quiero", "quiero>dog")
}

test "a transcriber's tag on a shared word does make a switch" {
  expect switches_of(["big pie@s:spa"]) == ("big>pie", "")
}

test "replacing a group of both languages keeps its switches, and makes none" {
  expect switches_of(["<I wan leche@s> [: I want leche]"]) == ("want>leche", "")
  expect switches_of(["I <wan no leche@s> [: want no leche]"]) == ("want>leche", "")
}

test "what's set aside makes no switch" {
  expect switches_of(["I quiero [//] want", "perro [+ imit]", "el xxx", "yo +//.", "dog"])
    == ("", "")
}

// Returns the combined, English and Spanish vocabularies.
fn vocabulary_of(lines: [Str]) -> (Text, Text, Text) {
  found = report_of_speech(lines).vocabulary
  (show_concepts(found.combined), show_concepts(found.first), show_concepts(found.second))
}

fn show_concepts(concepts: [Concept]) -> Text {
  concepts.map(concept => concept.words.map(word => word.spelling).join("=")).join(" ")
}

test "a concept named in both languages counts once in all, and once in each" {
  expect vocabulary_of(["big dog", "perro leche", "Dogs"])
    == ("big dog=perro=dogs leche", "big dog=dogs", "perro leche")
}

test "what's set aside names nothing" {
  expect vocabulary_of(["milk [//] dog", "leche [+ imit]", "el xxx", "yo +//."])
    == ("dog", "dog", "")
}

test "a shared word counts in the language of its utterance, if that has just one" {
  expect vocabulary_of(["the taxi", "el taxi"]) == ("the taxi=taxi el", "the taxi", "el taxi")
  expect vocabulary_of(["no", "yo no want"]) == ("no=no yo want", "want", "yo")
  expect vocabulary_of(["[- spa] no"]) == ("no", "", "no")
}

test "a word from the other language doesn't take its line's shared words with it" {
  expect vocabulary_of(["foot", "[- spa] pie big@s"]) == ("foot big", "foot big", "")
  expect vocabulary_of(["no leche@s"]) == ("no leche", "", "leche")
  expect speech_of(each("[- spa] pie big@s", "no leche@s")).language == :undetermined
}

test "one spelling with a meaning in each language is two concepts" {
  expect vocabulary_of(["the pie", "el pie", "foot"]).0 == "the pie el pie=foot"
}

test "a word of uncertain meaning counts only if it has to be a new concept" {
  expect vocabulary_of(["pie", "pie"]) == ("pie=pie", "", "")
  expect report_of_speech(["pie"]).vocabulary.combined[0].meaning == :uncertain("pie")
  expect vocabulary_of(["pie", "foot"]).0 == "foot"
  expect vocabulary_of(["pie", "the pie"]).0 == "the pie"

  // Both could mean the pastry.
  expect vocabulary_of(each(["pie", "pastel"], ["pastel", "pie"])).0 == "pastel"
}

test "words that count in neither language are listed" {
  found = report_of_speech(["Elmo no", "foot", "pie", "no dog"]).vocabulary
  expect found.unlisted.map(word => (word.utterance, word.position)) == [(0, 0)]
  expect found.unsettled.map(word => (word.utterance, word.position)) == [(0, 1), (2, 0)]
  expect show_concepts(found.combined) == "no=no foot dog"
}
