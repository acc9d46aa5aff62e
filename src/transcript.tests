fn turns_of(text: Str) -> List<(Int, Text)> {
  parse(text, "CHI").turns.map(turn => (Int(turn.line), turn.text))
}

test "only the child's lines are kept" {
  text = """
    @Begin
    @Participants: CHI Ana Target_Child, MOT Mother, CHI2 Sibling
    *MOT: more milk ?
    *CHI: no .
    %com: shakes her head
    *CHI2: me !

    *chi: agua .
    *CHI:
    @End
    """
  expect turns_of(text) == [(4, "no ."), (8, "agua ."), (9, "")]
}

test "a continuation belongs to the tier above it" {
  expect turns_of("*CHI:\tI want\n\tmilk .\n%com:\tpoints\n\tat it") == [(1, "I want milk .")]
}

test "an indented tier isn't a continuation" {
  expect turns_of("*MOT: look .\n  *CHI: dog .\n\t@ID: Ana") == [(2, "dog .")]
}

test "any line ending will do, with or without a byte order mark" {
  start = each("", "\u{feff}")
  ending = each("\n", "\r\n", "\r")
  expect turns_of("{start}*CHI: a{ending}*CHI: b{ending}") == [(1, "a"), (2, "b")]
}

test "links to the recording are left out" {
  expect turns_of("*CHI: big\u{15}%snd:\"ana\"_10_20\u{15}dog . \u{15}20_90\u{15}")
    == [(1, "big dog .")]
  expect turns_of("*CHI: big \u{15}{each("", "%snd:")}10_20 dog .") fails :unclosed_media_link(1)
}

test "a line that might be the child's is never skipped" {
  line = each("CHI: dog .", "dog .", "*CHI dog .", "\t*CHI do:g .", "*: dog .")
  expect turns_of("*CHI: a .\n{line}") fails :unknown_line(2)
  expect turns_of("\tdog .") fails :unknown_line(1)
}

test "an indented line that's neither a tier nor plainly a continuation is refused" {
  expect turns_of("*CHI:\ta .\n*MOT:\tb .\n CHI:\tdog .") fails :unknown_line(3)
  expect turns_of("*CHI:\tthe pie\n\t@s:spa . [+ imit]") fails :unknown_line(2)
}

test "a damaged speaker code isn't taken for another speaker's" {
  line = each("**CHI: a", "*CHI;do:g", "*CHI：do:g", "*CHI\u{200f}: a", "\t\u{200f}*CHI: a")
  expect turns_of("*CHI: a .\n*MOT: b .\n{line}") fails :unknown_line(3)
}

test "a speaker code may be in any script, and have CHAT's joiners" {
  code = each("NIÑO", "बच्चा", "PAR0", "A_B-C+D", "S.1", "O'B")
  expect parse("*{code}: a\n*CHI: b", code).turns == [Turn { line: 1, text: "a", languages: [] }]
}

test "lines that have run together are refused" {
  gap = each("", " ", "\u{b}", "\u{2028}")
  expect turns_of(
    "*CHI:\ta .\n{each("*MOT:", "%com:", "")}\tb .{gap}*CHI:\tc ."
  ) fails :joined_lines(2)
  expect turns_of("*CHI:\ta .{gap}{each("*MOT", "%com", "@ID")}:\tAna") fails :joined_lines(1)
}

test "a header of several words that has run into a line is refused" {
  expect turns_of("*CHI:\tdog . @Birth of CHI:\t01-JAN-2020") fails :joined_lines(1)
}

test "a speaker's line that has run into the next is refused, even with no tab" {
  expect turns_of("*CHI: dog . *MOT: el perro de Ana .") fails :joined_lines(1)
  expect turns_of("*CHI: a .\n*MOT: look . *CHI: dog .") fails :joined_lines(2)
}

test "an invisible character doesn't hide a label" {
  line = each("\t\u{200f}%com: Ana", "*CHI\u{7f}: b")
  expect turns_of("*CHI: a .\n{line}") fails :unknown_line(2)
  expect parse("@Languages\u{200f}: ara\u{200f}, eng\n*CHI: a", "CHI").turns[0].languages
    == ["ara", "eng"]
}

test "speech that only looks like a label is accepted" {
  said = each(
    "a@s no: .",
    "a@S:SPA",
    "um@FP no:",
    "b@l: .",
    "a@s no:\tb",
    "9% no: .",
    "&*MOT:yes",
    "a [% was *CHI: no]",
    "a [%com: loud] [* s:r]",
  )
  expect turns_of("*MOT: {said}\n*CHI: {said}") == [(2, said.replace("\t", " "))]
}

test "a line may mention a label, or have a tab after a colon" {
  expect turns_of("*CHI:\tno:\t&*MOT:yes .\n%com:\twas *MOT: no") == [(1, "no: &*MOT:yes .")]
}

test "a transcript without the child is refused" {
  expect turns_of(each("", "*ANA: dog .")) fails :no_child_speech
}

test "the header names the languages" {
  expect parse("@Languages:\tSPA,eng , fra\n*CHI: a", "CHI").turns[0].languages
    == ["spa", "eng", "fra"]
  expect parse("@languages : spa,\n\teng\n*CHI: a", "CHI").turns[0].languages == ["spa", "eng"]
}

test "no other line names the languages" {
  label = each("@Language of CHI", "@Languages of MOT", "@L1 of CHI", "%Languages", "*Languages")
  expect parse("@Languages: eng\n{label}: spa\n*CHI: a", "CHI").turns[0].languages == ["eng"]
}

test "a @Languages header holds from its line until the next" {
  turns = parse("*CHI: a\n@Languages: eng\n*CHI: b\n*CHI: c\n@Languages: spa\n*CHI: d", "CHI").turns
  expect turns.map(turn => turn.languages.join(" ")) == ["", "eng", "eng", "spa"]
}

test "each refusal has a message with its line" {
  expect "{BadTranscript.unknown_line(3)}"
    == "line 3 should begin with @, % or *SPEAKER:, or be indented below one that does"
  expect "{BadTranscript.unclosed_media_link(3)}"
    == "line 3 has a link to a recording that isn't closed"
  expect "{BadTranscript.bad_markup(3, :unmatched('<'))}" == "line 3: a < has no partner"
  expect "{BadTranscript.joined_lines(3)}" == "line 3 runs into the next, so it needs a line break"
  expect "{BadTranscript.no_child_speech}" == "no line has the child's speaker code"
}
