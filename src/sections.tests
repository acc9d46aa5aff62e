// Returns the lines of each opening's headers, with 99 for the end of the text.
fn openings_of(lines: [Str], chosen: [Text]) -> List<(Int, Int)> {
  parsed = transcript.parse(lines.join("\n") + "\n*CHI: dog .", "CHI")
  found = openings(parsed.section_headers, chosen)
  found.map(opening => (Int(opening.after), min(opening.before, 99))).sorted()
}

test "sections may nest, overlap and open again" {
  lines = ["@Bg: a", "@Bg: b", "@Eg: b", "@Bg: b", "@Eg: a", "@Eg: b"]
  expect openings_of(lines, ["a", " B ", "b"]) == [(1, 5), (2, 3), (4, 6)]
}

test "a @G lasts until the next, or @End, or the end of the text" {
  expect openings_of(["@G: a", each("@G: b", "@G:", "@G", "@End")], ["a"]) == [(1, 2)]
  expect openings_of(["@G: a", "@G: a"], ["a"]) == [(1, 2), (2, 99)]
  expect openings_of(["@G: a", "@Bg: a", "@Eg: a"], ["a"]) == [(1, 99), (2, 3)]
}

test "a name may be wrapped" {
  expect openings_of(["@G: frog\n\tstory"], ["frog story"]) == [(1, 99)]
}

test "a link is no part of a name, even if it's the chosen name or the link isn't closed" {
  name = each("a b\n\t\u{15}1_\n\t2\u{15}", "a\u{15}1_2\u{15}b \u{15}2_3")
  expect openings_of(["@G: a b", "@G: {name}"], [each(name, "a b")]) == [(1, 2), (2, 99)]
}

test "a header with no name is never chosen" {
  expect openings_of(["@G:", "@Eg", "@Bg:"], [each("", " ")]).is_empty()
}

test "a chosen name's headers have to pair up, and no other's do" {
  expect openings_of(["@Bg: a", "@End", "@Eg: a"], ["a"]) fails :unclosed_section(1)
  expect openings_of(
    ["@Bg: a", "@Bg: b", "@Bg: c", "@Eg: a"],
    ["a", "b", "c"],
  ) fails :unclosed_section(2)
  expect openings_of(["@Bg: a", "@Bg: a", "@Eg: a"], ["a"]) fails :section_already_open(2)
  expect openings_of(["@G: a", "@Eg: a"], ["a"]) fails :section_not_open(2)
  expect openings_of(["@Eg: b", "@Bg: b", "@Bg: b", "@End"], ["a"]).is_empty()
}

test "any name with no colon is refused, but only while a section is chosen" {
  lines = ["@G: a", each("@Bg b", "@Eg b", "@G b")]
  expect openings_of(lines, ["a"]) fails :section_without_colon(2)
  expect openings_of(lines, []) == [(0, 99)]
}
