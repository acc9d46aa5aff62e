// How a word's suffixes, language tags and parts of speech may be written. tests/languages.tests
// has what a tag means.

import ../bilingual { Conventions }
import ../src/markup
import ./drawn { Code, Line, Said }
import ./examples { reading, readings, report_of, report_of_speech, speech_of, unlisted }

test "an unknown suffix in the child's speech is refused" {
  said = each("I want pie@spa .", "quiero ice@s+cream .", "dog@spa [/] dog .")
  expect report_of(["*CHI: {said}"]) fails :bad_markup(2, :unknown_code(_))
}

test "a known suffix is accepted, and so is any of another speaker's" {
  report = report_of(["*MOT: pie@spa ?", "*CHI: woof@o dog@z:toy ."])
  expect report.lengths.first.utterances == [0] and report.lengths.first.words == 2
  expect report.vocabulary.combined.size == 1
}

const known_suffixes = "a b c d e f fp fs g i k l ls n nv o p q sas si sl t u wp x"

// Puts the word in each kind of place where the child's speech may have it.
fn placed(word: Str) -> Text {
  each("{word} .", "<a {word}> [/] a", "&+{word}", "{word} [: a]", "a [: {word}]", "xxx {word}+//.")
}

test "of all suffixes of one or two letters, just the known ones are accepted" {
  letters = "abcdefghijklmnopqrstuvwxyz".char_list().map(c => "{c}")
  line = placed(each("pie@#", "pie@s:spa@#", "pie@#@c"))
  for first in letters {
    for suffix in [first] + letters.map(second => first + second) {
      if suffix == "s" or known_suffixes.words().has(suffix) {
        expect markup.parse(line.replace("#", suffix)) succeeds
      } else {
        expect markup.parse(line.replace("#", suffix)) fails :unknown_code(_)
      }
    }
  }
}

test "a known suffix is accepted in any case, and with punctuation or a part of speech after it" {
  after = each("", "?", "”", ":", "$n")
  line = placed("pie@#{after}")
  for suffix in "{known_suffixes} s s:spa s:eng&spa z:toy".words().map(word => copy word) {
    if suffix + after == "s:" { continue }  // That's a tag with its code missing.
    expect markup.parse(line.replace("#", suffix)) succeeds
    expect markup.parse(line.replace("#", suffix.upper_ascii())) succeeds
  }
}

test "a suffix that's cut short or runs on is refused, whatever else is in its line" (line: Line) {
  word = "pie@{each("", "z", "z:", "spa", "s+cream", "l's", "c:toy")}"
  expect markup.parse("{line.chat()} {placed(word)}") fails :unknown_code(_)
  expect markup.parse("{line.chat()} [% {word}]") == markup.parse(line.chat())
}

test "a suffix that's come apart from its word is refused, or still applies" (line: Line) {
  apart = line.chat().replace("@", each(" @", ",@", "?@", " .@", "”@", " [!]@"))
  found = markup.parse(apart) catch _ { return }
  expect readings(found.tokens) == readings(markup.parse(line.chat()).tokens)
}

test "a language tag with a code missing is refused" {
  said = each("the dog@s: eng .", "the dog@s: .", "the dog@s:eng& spa .")
  expect report_of(["*CHI:\t{said}{each("", " [+ imit]")}"]) fails :bad_markup(2, _)
}

test "a language tag is refused just if one of its codes is missing" (
  first: Code?,
  rest: List<Code?>,
) {
  codes = ([first] + rest).map(code => if code is some(named) { "{named}" } else { "" })
  tag = each("@s:", "@c@S:") + codes.join(each("&", "+"))
  line = placed("pie#")
  for after in ["", " spa", ":", "?", "”", "$n", "@l", "+...", "+..?", "+!?", "+/?", "+.", `+"/.`] {
    chat = line.replace("#", tag + after)
    if chat.trim_prefix("&+").contains("&+") {
      // The tag's last & and a terminator's plus make a mark, which is a fault too.
      expect markup.parse(chat) fails :missing_language | :lone_mark("&+")
    } else if codes.has("") {
      expect markup.parse(chat) fails :missing_language
    } else {
      expect markup.parse(chat).tokens.any(token => token.tag == :named(codes))
    }
  }
}

test "a tag ends at a comma" {
  expect reading("no@s:eng,spa .") == "English: no spa"
  expect unlisted(report_of_speech(["no@s:eng,spa ."])) == "spa"
}

test "of two tags on one word, the first holds" {
  expect reading("dog@s:eng@s:spa .") == "English: dog"
}

test "a terminator's stop is quoted with a word only if that has a named language" {
  expect speech_of("the &+do@s:eng+...").set_aside[0].written == "&+do@s:eng+…"
  expect speech_of("the &+do@s+...").set_aside[0].written == "&+do@s+"
}

test "a word that's joined to a tag's terminator is taken for a code" {
  expect reading("dog@s:eng+/.the") fails :bad_markup(2, :unknown_language("/.the"))
}

test "a replacement gives no word a tag that it wasn't said with" (first: Said, rest: List<Said>) {
  said = [first] + rest
  meant = each(said, said.reversed())
  group = said.map(word => word.chat()).join(" ")
  found = markup.parse("<{group}> [: {meant.map(word => word.term.name).join(" ")}]").tokens
  expect found.size == meant.size
  for at, word in meant {
    is_certain = said.all(other => other.term != word.term or other.tag == word.tag)
    expect found[at].tag == if is_certain { markup.parse(word.chat()).tokens[0].tag } else { none }
  }
}

test "a part of speech isn't part of a word's spelling" {
  conventions = Conventions { credit_unlisted: each(false, true) }
  found = report_of(["*CHI:\tthe dog$n .", "*CHI:\tthe dog ."], conventions).vocabulary
  expect found.first.size == 2 and found.combined.size == 2 and found.unlisted.is_empty()

  spanish = report_of(["*CHI:\tthe perro$n@s ."], conventions).vocabulary.second
  expect spanish.map(concept => concept.meaning) == [:row(0)]
  expect reading("the xxx$n .") == "unclear"
}

test "a $ that begins a word starts no part of speech" {
  expect reading("the {each("$5", "¿$5?", "“$5”", "ˈ$5", "$$5", "↫f↫$5")} .") == "English: the 5"
}

test "a part of speech may hold anything" {
  expect reading("ice$n+cream .") == "undetermined: ice"
  expect reading("US$5 .") == "undetermined: us"
}

test "a part of speech changes no word, before its suffixes or after them" (said: Said) {
  word = each("", "¿", "$", "&+", "0", "↫p-p↫", "ice+", "xxx_") + said.chat()
  part = each("$n", "$v:PAST", "$n$pl", "$")
  stem = word.cut('@').0
  for written in [word + part, stem + part + word.trim_prefix(stem)] {
    for line in ["# .", "# [/] a", "<# a@s> [: {stem} a]", "a [: #]"] {
      found = markup.parse(line.replace("#", written)).tokens
      expect readings(found) == readings(markup.parse(line.replace("#", word)).tokens)
    }
  }
}
