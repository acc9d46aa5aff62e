// Scores jumbles of CHAT's marks, most of which no transcriber would write.

import ../bilingual { Conventions, score }
import ../src/markup
import ../src/samples { english_spanish }
import ./drawn { Code, Line }

const marks: List<Text> = [
  " ",
  " dog",
  " perro",
  " pie",
  " xxx",
  "<",
  ">",
  "[",
  "]",
  " <no é>",
  "[/]",
  "[e]",
  "[: a b]",
  "[- spa]",
  "[+ i]",
  "@s",
  "@s:spa",
  "&",
  "+",
  "↫",
  "\u{15}",
  "\n\t",
  "\n*CHI:",
  "\r*CHI: ",
]

type Mark = Int where 0 <= it < marks.size

test "any text is refused, or each counted word leads back to its passage" (
  picked: List<Mark>,
  tail: Text,
) {
  text = "@Languages: eng, spa\n*CHI:" + picked.map(mark => marks[mark]).join("") + tail
  report = score(text, english_spanish(), Conventions {}) catch _ { return }
  for index, said in report.utterances {
    expect said.words().is_empty() == (said.verdict is :excluded(_))
    for position, word in said.words() {
      expect word.utterance == index and word.position == position and not word.spelling.is_empty()
    }
  }
}

test "no precode is overruled by another, wherever they stand" (line: Line, later: List<Code>) {
  chat = line.chat() + later.map(code => " [-{code.name.upper_ascii()} ] no").join("")
  var codes = Set.of(later)
  if line.precode() is some(code) { codes.add(code) }
  if codes.size > 1 {
    expect markup.parse(chat) fails :different_precodes
  } else {
    expect markup.parse(chat).precode == codes.keys().first().map(code => "{code}")
  }
}
