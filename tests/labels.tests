// Labels that are damaged or out of place, none of which may hide one tier in another.

import unicode
import ../bilingual { Conventions, score }
import ../src/samples { english_spanish }
import ../src/transcript { BadTranscript }
import ./drawn_tiers { Label, Tier, outcome }

test "a lost line break is refused after speech, and wherever a tab follows the label" (
  above: Tier,
  below: Tier,
) {
  has_tab = below.content.first() is some((:tab, _))
  if not (has_tab or above.label.chat.starts_with("*")) { return }
  text = "*CHI:\tmilk\n{above.line()}{each("", " ", "\u{2028}")}{below.line()}"
  expect outcome(text) is :refused(:joined_lines(_))
}

test "a line that the child would be scored on never vanishes into the tier above" (above: Tier) {
  child = each("CHI", "NIÑO")
  label = each("*{child}", "*{unicode.lower(child)}", "* {child}\u{a0}", "*\u{200f}{child}")
  start = each(above.line(), "@Begin", "%com: 2*3 *MOT: [was")
  text = "*{child}: milk\n{start}{each("", " ")}{label}: perro ."
  expect score(text, english_spanish(), Conventions { child }) fails BadTranscript.joined_lines(2)
}

test "a header or a dependent tier may quote any speaker's label but the child's" (above: Tier) {
  if above.label.chat.starts_with("*") { return }
  text = "*CHI: milk\n{above.line()} {each("*MOT:", "*CHI2:", "*CH:", "CHI:", "*CHI")} perro ."
  expect outcome(text) == outcome("*CHI: milk")
}

test "an invisible character in a label is refused, or changes nothing" (
  above: Tier,
  below: Label,
) {
  unseen = each("\u{200f}", "\u{feff}", "\u{0}", "\u{7f}")
  start = "*CHI:\tmilk\n{above.chat("Ana")}{each("", "\t")}"
  rest = ":{each(" ", "\t")}perro"
  expected = outcome(start + below.chat + rest)
  for at in 0..=below.chat.size {
    found = outcome(start + below.chat[..at] + unseen + below.chat[at..] + rest)
    expect found is :refused(:unknown_line(_) | :joined_lines(_)) or found == expected
  }
}

test "a speaker's line that has lost its star never joins the tier above" (above: Tier) {
  line = "{each("", " ", "\t")}{each("CHI", "MOT", "CHI2")}:\tAna"
  expect outcome("*CHI:\tmilk\n{above.chat("Ana")}{line}") is :refused(:unknown_line(_))
}

// Any string of these is a speaker's code or a tier's name.
const code_parts: List<Text> = [
  "M",
  "com",
  "Í",
  "n\u{303}",
  "बच्चा",
  "狗",
  "1",
  "_",
  "-",
  "+",
  "'",
  ".",
]

type CodePart = Int where 0 <= it < code_parts.size

data Code { first: CodePart, rest: List<CodePart> }

fn Code.chat(self) -> Text { ([@first] + @rest).map(part => code_parts[part]).join("") }

test "whatever is a label with its mark is refused without it, if it has its tab" (
  above: Tier,
  code: Code,
) {
  start = "*CHI:\tmilk\n{above.chat("Ana")}"
  expect outcome("*CHI:\tmilk\n*{code.chat()}:\tAna") is :scored(_)

  label = each("#:", "# :", "\u{200f}#\u{200f}:\u{200f}").replace("#", code.chat())
  line = "{each(" ", "\t")}{label}\t{each("Ana", "\n\tAna")}"
  expect outcome(start + line) == :refused(:unknown_line(start.count("\n") + 1))
}

test "whatever the child's code, its line is never lost or joined for want of a star" (
  above: Tier,
  code: Code,
) {
  child = code.chat()
  capitals = unicode.upper(child)
  label = each(" {child}", "\t{unicode.lower(child)}", "%{capitals}", "@{capitals}", "@ {capitals}")
  start = "*{child}:\tmilk\n{above.chat("Ana")}"
  text = "{start}{label}{each(":", " : ", "\u{200f}:\t")}perro ."
  line = start.count("\n") + 1
  found = outcome(text, Conventions { child })
  expect found == :refused(:child_without_star(line)) or found == :refused(:unknown_line(line))
}

test "a header that the library reads is that header, even if it's the child's code" {
  headers = """
    @LANGUAGES: spa, eng
    @PARTICIPANTS: #
    @BG: a
    *#: no@s
    @EG: a
    *#: dog
    @G: a
    *#: milk
    @END:
    *#: foot
    """
  child = each("Languages", "PARTICIPANTS", "BG", "EG", "g", "END")
  conventions = Conventions { child, sections: ["a"] }
  expect outcome(headers.replace("#", child), conventions)
    == :scored(score(headers.replace("#", "CHI"), english_spanish(), Conventions {
      sections: ["a"],
    }))

  expect outcome("%{unicode.upper(child)}: a", conventions) == :refused(:child_without_star(1))
}
