// Labels that are damaged or out of place, none of which may hide one tier in another.

import unicode
import ../bilingual { Conventions, score }
import ../src/samples { english_spanish }
import ../src/transcript { BadTranscript, Turn }
import ./drawn_tiers { Label, Tier, outcome }
import ./examples { counts, refusal, report_of, turns_of }

// These labels are damaged.

test "a line that might be the child's is never skipped" {
  line = each("CHI: dog .", "dog .", "*CHI dog .", "\t*CHI do:g .", "*: dog .")
  expect turns_of("*CHI: a .\n{line}") fails :unknown_line(2)
  expect turns_of("\tdog .") fails :unknown_line(1)
}

test "an indented line that's neither a tier nor plainly a continuation is refused" {
  expect turns_of("*CHI:\ta .\n*MOT:\tb .\n CHI:\tdog .") fails :unknown_line(3)
  expect turns_of("*CHI:\tthe pie\n\t@s:spa . [+ imit]") fails :unknown_line(2)
}

test "a damaged speaker code isn't taken for another speaker's" {
  line = each("**CHI: a", "*CHI;do:g", "*CHI：do:g", "*CHI\u{200f}: a", "\t\u{200f}*CHI: a")
  expect turns_of("*CHI: a .\n*MOT: b .\n{line}") fails :unknown_line(3)
}

test "a speaker code may be in any script, and have CHAT's joiners" {
  code = each("NIÑO", "बच्चा", "PAR0", "A_B-C+D", "S.1", "O'B")
  expect transcript.parse("*{code}: a\n*CHI: b", code).turns
    == [Turn { line: 1, text: "a", languages: [] }]
}

test "an invisible character doesn't hide a label" {
  line = each("\t\u{200f}%com: Ana", "*CHI\u{7f}: b")
  expect turns_of("*CHI: a .\n{line}") fails :unknown_line(2)
  expect transcript.parse("@Languages\u{200f}: ara\u{200f}, eng\n*CHI: a", "CHI").turns[0].languages
    == ["ara", "eng"]
}

test "an invisible character in a label is refused, or changes nothing" (
  above: Tier,
  below: Label,
) {
  unseen = each("\u{200f}", "\u{feff}", "\u{0}", "\u{7f}")
  start = "*CHI:\tmilk\n{above.chat("Ana")}{each("", "\t")}"
  rest = ":{each(" ", "\t")}perro"
  expected = outcome(start + below.chat + rest)
  for at in 0..=below.chat.size {
    found = outcome(start + below.chat[..at] + unseen + below.chat[at..] + rest)
    expect found is :refused(:unknown_line(_) | :joined_lines(_)) or found == expected
  }
}

// These have lost their mark, or have the wrong one.

const with_aunt = "@Participants:\tCHI Target_Child, MOT Mother, TÍA Aunt"

test "an indented label with no mark is refused, and the error has only its line" {
  line = each("TÍA:\tel perro .", "SI_1:\tel perro .", "com:\tAna lives here")
  expect report_of([with_aunt, "*CHI:\tthe dog .", "\t{line}"]) fails :unknown_line(4)
}

test "wrapped speech may begin with a word and a colon, if no tab follows them" {
  report =
    report_of([with_aunt, each("*CHI:\tI want\n\tno: milk .", "*CHI:\tI\n\twant no:\tmilk .")])
  expect report.utterances.map(said => said.words().size) == [4]
}

test "an indented header of several words joins the line above if it has lost its @" {
  report = report_of(["*CHI:\tI want", "\tBirth of CHI:\t01-JAN-2020"])
  expect report.utterances.map(said => said.passage) == ["I want Birth of CHI: 01-JAN-2020"]
}

test "a speaker's line that has lost its star never joins the tier above" (above: Tier) {
  line = "{each("", " ", "\t")}{each("CHI", "MOT", "CHI2")}:\tAna"
  expect outcome("*CHI:\tmilk\n{above.chat("Ana")}{line}") is :refused(:unknown_line(_))
}

// Any string of these is a speaker's code or a tier's name.
const code_parts: List<Text> = [
  "M",
  "com",
  "Í",
  "n\u{303}",
  "बच्चा",
  "狗",
  "1",
  "_",
  "-",
  "+",
  "'",
  ".",
]

type CodePart = Int where 0 <= it < code_parts.size

data Code { first: CodePart, rest: List<CodePart> }

fn Code.chat(self) -> Text { ([@first] + @rest).map(part => code_parts[part]).join("") }

test "whatever is a label with its mark is refused without it, if it has its tab" (
  above: Tier,
  code: Code,
) {
  start = "*CHI:\tmilk\n{above.chat("Ana")}"
  expect outcome("*CHI:\tmilk\n*{code.chat()}:\tAna") is :scored(_)

  label = each("#:", "# :", "\u{200f}#\u{200f}:\u{200f}").replace("#", code.chat())
  line = "{each(" ", "\t")}{label}\t{each("Ana", "\n\tAna")}"
  expect outcome(start + line) == :refused(:unknown_line(start.count("\n") + 1))
}

test "the child's label is refused with another mark or an indent for its star" {
  line = "{each("%CHI:\t", "@CHI:\t", "\tchi: ", "\tCHI:")}el perro ."
  expect refusal(["*CHI:\tdog .", "*MOT:\tno .", line])
    == "line 4 has the scored speaker's code, so it should begin with *"
  expect report_of(["*CHI:\tdog .", "*MOT:\tno .", "\tchi:\tel perro ."]) fails :unknown_line(4)
}

test "whatever the child's code, its line is never lost or joined for want of a star" (
  above: Tier,
  code: Code,
) {
  child = code.chat()
  capitals = unicode.upper(child)
  label = each(" {child}", "\t{unicode.lower(child)}", "%{capitals}", "@{capitals}", "@ {capitals}")
  start = "*{child}:\tmilk\n{above.chat("Ana")}"
  text = "{start}{label}{each(":", " : ", "\u{200f}:\t")}perro ."
  line = start.count("\n") + 1
  found = outcome(text, Conventions { child })
  expect found == :refused(:child_without_star(line)) or found == :refused(:unknown_line(line))
}

test "a header or a dependent tier may resemble the child's label" {
  expect report_of(["*CHI:\tdog .", "@Birth of CHI:\t01-JAN-2020"]).utterances.size == 1
  expect report_of(["*TIM:\tdog .", "%tim:\t10:30"], Conventions { child: "TIM" }).utterances.size
    == 1

  story = Conventions { child: "G", sections: ["story"] }
  expect report_of(["*G:\tmilk .", "@G:\tstory", "*G:\tdog ."], story).lengths.overall.utterances
    == [1]
}

test "a header that the library reads is that header, even if it's the child's code" {
  headers = """
    @LANGUAGES: spa, eng
    @PARTICIPANTS: #
    @BG: a
    *#: no@s
    @EG: a
    *#: dog
    @G: a
    *#: milk
    @END:
    *#: foot
    """
  child = each("Languages", "PARTICIPANTS", "BG", "EG", "g", "END")
  conventions = Conventions { child, sections: ["a"] }
  expect outcome(headers.replace("#", child), conventions)
    == :scored(score(headers.replace("#", "CHI"), english_spanish(), Conventions {
      sections: ["a"],
    }))

  expect outcome("%{unicode.upper(child)}: a", conventions) == :refused(:child_without_star(1))
}

// These are partway through a line.

test "lines that have run together are refused" {
  gap = each("", " ", "\u{b}", "\u{2028}")
  expect turns_of(
    "*CHI:\ta .\n{each("*MOT:", "%com:", "")}\tb .{gap}*CHI:\tc ."
  ) fails :joined_lines(2)
  expect turns_of("*CHI:\ta .{gap}{each("*MOT", "%com", "@ID")}:\tAna") fails :joined_lines(1)
}

test "a header of several words that has run into a line is refused" {
  expect turns_of("*CHI:\tdog . @Birth of CHI:\t01-JAN-2020") fails :joined_lines(1)
}

test "a speaker's line that has run into the next is refused, even with no tab" {
  expect turns_of("*CHI: dog . *MOT: el perro de Ana .") fails :joined_lines(1)
  expect turns_of("*CHI: a .\n*MOT: look . *CHI: dog .") fails :joined_lines(2)
}

test "a lost line break is refused after speech, and wherever a tab follows the label" (
  above: Tier,
  below: Tier,
) {
  has_tab = below.content.first() is some((:tab, _))
  if not (has_tab or above.label.chat.starts_with("*")) { return }
  text = "*CHI:\tmilk\n{above.line()}{each("", " ", "\u{2028}")}{below.line()}"
  expect outcome(text) is :refused(:joined_lines(_))
}

test "a comment or a header that holds the child's label is refused" {
  line = "{each("%com: points", "@Comment: snack")} *CHI: el perro ."
  expect report_of(["*CHI: dog .", line]) fails :joined_lines(3)
}

test "a line that the child would be scored on never vanishes into the tier above" (above: Tier) {
  child = each("CHI", "NIÑO")
  label = each("*{child}", "*{unicode.lower(child)}", "* {child}\u{a0}", "*\u{200f}{child}")
  start = each(above.line(), "@Begin", "%com: 2*3 *MOT: [was")
  text = "*{child}: milk\n{start}{each("", " ")}{label}: perro ."
  expect score(text, english_spanish(), Conventions { child }) fails BadTranscript.joined_lines(2)
}

test "a comment may quote another speaker's label, or name the child" {
  expect counts(["*CHI: dog .", each("%com: answers *MOT: no", "%com: CHI: points")]) == (1, 1)
}

test "a header or a dependent tier may quote any speaker's label but the child's" (above: Tier) {
  if above.label.chat.starts_with("*") { return }
  text = "*CHI: milk\n{above.line()} {each("*MOT:", "*CHI2:", "*CH:", "CHI:", "*CHI")} perro ."
  expect outcome(text) == outcome("*CHI: milk")
}

test "speech that only looks like a label is accepted" {
  said = each(
    "a@s no: .",
    "a@S:SPA",
    "um@FP no:",
    "b@l: .",
    "a@s no:\tb",
    "9% no: .",
    "&*MOT:yes",
    "a [% was *CHI: no]",
    "a [%com: loud] [* s:r]",
  )
  expect turns_of("*MOT: {said}\n*CHI: {said}") == [(2, said.replace("\t", " "))]
}

test "a line may mention a label, or have a tab after a colon" {
  expect turns_of("*CHI:\tno:\t&*MOT:yes .\n%com:\twas *MOT: no") == [(1, "no: &*MOT:yes .")]
}

test "a faulty line is given before a faulty tier, and faulty tiers are given in order" {
  (unclosed, joined) = ("*CHI: dog \u{15}1_2", "*MOT: no . *CHI: dog .")
  expect report_of([unclosed, joined, "milk ."]) fails :unknown_line(4)
  expect report_of([unclosed, joined]) fails :unclosed_media_link(2)
  expect report_of([joined, unclosed]) fails :joined_lines(2)
}
