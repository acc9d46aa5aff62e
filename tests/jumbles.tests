// Scores jumbles of CHAT's marks, most of which no transcriber would write.

import ../bilingual { Conventions, score }
import ../src/samples { english_spanish }

const marks: List<Text> = [
  " ",
  " dog",
  " perro",
  " pie",
  " xxx",
  "<",
  ">",
  "[",
  "]",
  " <no é>",
  "[/]",
  "[e]",
  "[: a b]",
  "[- spa]",
  "[+ i]",
  "@s",
  "@s:spa",
  "&",
  "+",
  "↫",
  "\u{15}",
  "\n\t",
  "\n*CHI:",
  "\r*CHI: ",
]

type Mark = Int where 0 <= it < marks.size

test "any text is refused, or each counted word leads back to its passage" (
  picked: List<Mark>,
  tail: Text,
) {
  text = "@Languages: eng, spa\n*CHI:" + picked.map(mark => marks[mark]).join("") + tail
  report = score(text, english_spanish(), Conventions {}) catch _ { return }
  for index, said in report.utterances {
    expect said.words().is_empty() == (said.verdict is :excluded(_))
    for position, word in said.words() {
      expect word.utterance == index and word.position == position and not word.spelling.is_empty()
    }
  }
}
