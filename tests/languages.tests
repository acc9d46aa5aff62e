// Which language a word and an utterance are in, by the lists, tags, precodes and @Languages.

import ../bilingual { Conventions, score }
import ../src/lexicon { Membership }
import ../src/markup
import ../src/samples { english_spanish, row }
import ../src/utterance { Spoken }
import ./drawn { Code, Line }
import ./examples {
  concept_counts, reading, report_of, report_of_speech, speech_of, switches, unlisted,
}

fn membership(line: Str, languages: Str = "eng, spa") -> Membership {
  speech_of(line, languages).words[0].membership
}

// Returns the language, words and switches of a child's one line, and then its concepts in English,
// in Spanish and combined.
fn measures(said: Str) -> (Spoken, Int, Int, [Int; 3]) {
  (report, speech) = (report_of_speech([said]), speech_of(said))
  (speech.language, speech.words.size, report.switches.within.size, concept_counts(report))
}

test "an utterance's language is that of its unambiguous words, or else its precode" {
  expect speech_of(each("no dog Elmo", "[- spa] dog", "[- eng] no")).language == :only(:first)
  expect speech_of(each("no quiero", "[- spa] no")).language == :only(:second)
  expect speech_of("quiero milk").language == :mixed
  expect speech_of("no Elmo").language == :undetermined
}

test "a word's own tag overrides the lists, and a precode doesn't" {
  expect membership(each("no@s:spa", "dog@s:spa", "sapo@s:spa")) == :only(:second)
  expect membership("dog@s:eng&spa") == :either
  expect membership("[- spa] no") == :either
}

test "two different precodes are refused, and one that's repeated holds" {
  expect report_of(["*CHI: [- spa] [- eng] no ."]) fails :bad_markup(2, _)
  expect measures("[- spa] [- SPA] no .") == (:only(:second), 1, 0, [0, 1, 1])
}

test "no precode is overruled by another, wherever they stand" (line: Line, later: List<Code>) {
  chat = line.chat() + later.map(code => " [-{code.name.upper_ascii()} ] no").join("")
  var codes = Set.of(later)
  if line.precode() is some(code) { codes.add(code) }
  if codes.size > 1 {
    expect markup.parse(chat) fails :different_precodes
  } else {
    expect markup.parse(chat).precode == codes.keys().first().map(code => "{code}")
  }
}

test "a bare @s is the language that the line isn't in" {
  expect membership("no@s", each("eng, spa", "eng")) == :only(:second)
  expect membership("no@s", each("spa, eng", "spa")) == :only(:first)
  expect membership("[- spa] no@s", each("eng, spa", "")) == :only(:first)
  expect membership("no@s", "") fails :bad_markup(2, :no_main_language)
}

test "among three languages, a bare @s is the header's first that the line isn't in" {
  expect membership("no@s", "eng, ita, spa") == :neither
  expect membership("no@s", "ita, spa, eng") == :only(:second)
  expect membership("[- ita] no@s", "spa, eng, ita") == :only(:second)
  expect membership("no@s", "eng, ita") fails :bad_markup(2, :unknown_language("ita"))
}

test "a @Languages header with no colon is passed over" {
  expect concept_counts(report_of(["@Languages spa, eng", "*CHI:\tno@s ."])) == [0, 1, 1]
}

test "a bare @s is refused if it gives the language that the rest of its line is in" {
  line = "*CHI:\t{each("el perro big@s .", "el sapo frog@s .", "el no@s .", "el perro@s big@s .")}"
  conventions = Conventions { credit_unlisted: each(false, true) }
  expect report_of([line], conventions) fails :bad_markup(2, _)

  expect report_of(["*CHI:\tthe dog grande@s ."], conventions, "spa, eng") fails :bad_markup(2, _)
}

test "a bare @s is accepted where nothing says that it's wrong, or where it doesn't count" {
  expect reading(each("[- spa] el perro big@s .", "el perro big@s:eng ."))
    == "mixed: el perro big (perro>big)"
  expect reading(each("el perro@s .", "el big@s [//] perro .")) == "Spanish: el perro"
  expect reading("el [//] rana@s .") == "Spanish: rana"
  expect reading("I want me rana@s .") == "mixed: i want me rana (want>me)"
  expect reading("el perro big@s . [+ imit]") == "imitation"
}

test "a third language has to be declared beside the other two" {
  expect membership("no@s:ita", "eng, spa, ita") == :neither
  expect membership("no@s:esp") fails :bad_markup(2, :unknown_language("esp"))
  expect membership(
    "no@s:ita",
    each("eng, spa, fra", "eng, ita, fra", "fra, ita, spa"),
  ) fails :bad_markup(2, :unknown_language("ita"))
  expect membership("no@s:es", "en, es") fails :bad_markup(2, :unknown_language("es"))
}

test "a line in a third language isn't looked up in the lists of the other two" {
  expect membership("[- ita] grande", "eng, spa, ita") == :neither
  expect membership("[- ita] grande@s:spa", "eng, spa, ita") == :only(:second)
}

test "a letter adds to length, and is unlisted" {
  said = "I want the y@l and the dog ."
  expect measures(said) == (:only(:first), 7, 0, [5, 0, 5])
  expect unlisted(report_of_speech([said])) == "y"
  expect measures("quiero i@l .") == (:only(:second), 2, 0, [0, 1, 1])
}

test "a letter's language tag or replacement applies" {
  expect measures(each("y@l@s:spa dog .", "y@l [: y] dog .")) == (:mixed, 2, 1, [1, 1, 2])
}

test "a letter doesn't show which language its line is in" {
  expect measures("y@l pie tarta@s .") == (:undetermined, 3, 0, [0, 1, 1])
}

test "a name is looked up like any word, and may be two concepts if it's tagged as either" {
  lexicon = english_spanish([row("pink", "rosa")])
  untagged = score("@Languages:\teng, spa\n*CHI:\tthe Rosa .", lexicon, Conventions {})
  expect untagged.lengths.mixed.utterances == [0] and switches(untagged) == ("the>rosa", "")

  text = "@Languages:\teng, spa\n*CHI:\tthe Rosa@s:eng&spa .\n*CHI:\tel Rosa@s:eng&spa ."
  tagged = score(text, lexicon, Conventions {})
  expect switches(tagged) == ("", "the>el") and concept_counts(tagged) == [2, 2, 4]
}

test "a name that no list has makes no switch, and is one concept if it's tagged as either" {
  expect reading("the Rosa .") == "English: the rosa"
  tagged = report_of_speech(["the Rosa@s:eng&spa .", "el Rosa@s:eng&spa ."])
  expect switches(tagged) == ("", "the>el") and concept_counts(tagged) == [2, 2, 3]
}
