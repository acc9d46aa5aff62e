import ../tests/examples { turns_of }

test "only the child's lines are kept" {
  text = """
    @Begin
    @Participants: CHI Ana Target_Child, MOT Mother, CHI2 Sibling
    *MOT: more milk ?
    *CHI: no .
    %com: shakes her head
    *CHI2: me !

    *chi: agua .
    *CHI:
    @End
    """
  expect turns_of(text) == [(4, "no ."), (8, "agua ."), (9, "")]
}

test "a continuation belongs to the tier above it" {
  expect turns_of("*CHI:\tI want\n\tmilk .\n%com:\tpoints\n\tat it") == [(1, "I want milk .")]
}

test "an indented tier isn't a continuation" {
  expect turns_of("*MOT: look .\n  *CHI: dog .\n\t@ID: Ana") == [(2, "dog .")]
}

test "any line ending will do, with or without a byte order mark" {
  start = each("", "\u{feff}")
  ending = each("\n", "\r\n", "\r")
  expect turns_of("{start}*CHI: a{ending}*CHI: b{ending}") == [(1, "a"), (2, "b")]
}

test "links to the recording are left out" {
  expect turns_of("*CHI: big\u{15}%snd:\"ana\"_10_20\u{15}dog . \u{15}20_90\u{15}")
    == [(1, "big dog .")]
  expect turns_of("*CHI: big \u{15}{each("", "%snd:")}10_20 dog .") fails :unclosed_media_link(1)
}

test "a transcript without the child is refused" {
  expect turns_of(each("", "*ANA: dog .")) fails :no_child_speech
}

test "each refusal has a message with its line" {
  expect "{BadTranscript.unknown_line(3)}"
    == "line 3 should begin with @, % or *SPEAKER:, or be indented below one that does"
  expect "{BadTranscript.unclosed_media_link(3)}"
    == "line 3 has a link to a recording that isn't closed"
  expect "{BadTranscript.bad_markup(3, :unmatched('<'))}" == "line 3: a < has no partner"
  expect "{BadTranscript.joined_lines(3)}" == "line 3 runs into the next, so it needs a line break"
  expect "{BadTranscript.no_child_speech}" == "no line has the child's speaker code"
}
