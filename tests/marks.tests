// The marks that begin with &, what ends a word, and how far a code in square brackets reaches.

import ../src/markup { BadMarkup, Token }
import ./drawn { Line, Piece, Said }
import ./examples { reading, readings, report_of, report_of_speech, unlisted }

test "a character that can't be seen never changes how a line is read" (line: Line) {
  unseen = each("\u{200e}", "\u{200f}", "\u{61c}", "\u{2069}", "\u{ad}", "\u{feff}", "\u{7f}")
  chat = line.chat()
  everywhere = unseen + chat.char_list().map(c => "{c}{unseen}").join("")
  expect markup.parse(everywhere) == markup.parse(chat)
}

test "a pause or a separator reads as a space, with or without spaces around it" (
  first: Piece,
  second: Piece,
) {
  pause =
    each("(.)", "(...)", "(1.5)", "(1:02.)", "...", "…", "?", "!", "¿", "¡", "‡", "„", "。", "؟")
  gap = each("", " ") + pause + each("", " ")
  found = markup.parse(first.chat() + gap + second.chat()).tokens
  expected = markup.parse("{first.chat()} {second.chat()}").tokens
  expect readings(found) == readings(expected)
}

test "a mark that begins with & needs no space before it" (first: Piece) {
  mark = each("&+pe", "&-um", "&~ga", "&=laughs", "&*MOT:yes", `&{l=laughs`, `&}l=laughs`)
  expect markup.parse(first.chat() + mark) == markup.parse("{first.chat()} {mark}")
}

test "a mark with nothing joined to it is refused" {
  said = each(
    "the &*MOT: quiero dog .",
    "the &+ el dog .",
    "the &- um dog .",
    "the &= laughs dog . [+ imit]",
  )
  expect report_of(["*CHI:\t{said}"]) fails :bad_markup(2, _)
}

test "a lone & is no mark, and a comment may hold anything" {
  expect reading(each("the & dog .", "the dog [% &- dog@s: eng] .")) == "English: the dog"
}

test "a mark sets aside what's joined to it, and is refused if anything parts them" (said: Said) {
  mark = each("&+", "&-", "&=", "&~", "&*", "&*MOT:", "&*TÍA_1:", "&*MOT:&-")
  line = each("a #", "<a #> [/] a", "a [: b #]", "xxx # +//.")
  joined = markup.parse(line.replace("#", mark + said.chat())).tokens
  expect joined.any(token => token.written == mark + said.chat() and token.aside is not none)

  quoted: Text = mark[..2]
  for gap in [" ", "\u{a0}", "\u{200f} ", ",", "(.)", "... ", "¿ "] {
    apart = mark + gap + said.chat()
    expect markup.parse(line.replace("#", apart)) fails BadMarkup.lone_mark(quoted)
    expect markup.parse("a [% {apart}]") == markup.parse("a")
  }

  expect markup.parse(line.replace("#", mark)) fails BadMarkup.lone_mark(quoted)
}

test "a code passes over events and interjections, to the word or the group before them" {
  said = each(
    "perro &=laughs [//] dog .",
    "perro &*MOT:mhm [//] dog .",
    `&{l=laughs perro &}l=laughs [//] dog .`,
    "<el perro> &=laughs &=coughs [//] dog .",
    "doggo &=laughs [: dog] .",
    "&=laughs [//] dog .",
  )
  expect reading(said) == "English: dog"
  expect report_of(["*CHI:\t{said}"]).vocabulary.second.is_empty()
  expect reading("the perro &=laughs [e] .") == "English: the"
}

test "a filler, a fragment, an omitted word or a group takes a code itself" {
  expect reading("the {each("&-um", "&+pe", "0is", "<&=laughs>")} {each("[/]", "[//]")} dog .")
    == "English: the dog"
}

// What may happen while the child speaks, and is none of the child's speech.
table PassedOver  | chat: Str {
  laugh           | "&=laughs"
  long_start      | `&{l=laughs`
  long_end        | `&}n=bang`
  interjection    | "&*MOT:¿perro?"
  others_laugh    | "&*MOT:&=laughs"
  others_filler   | "&*TÍA:¿&-eh?"
  others_fragment | "&*MOT:&+pe"
}

// The codes that apply to what's before them.
table Scoped | chat: Str {
  repeated   | "[/]"
  retraced   | "[//]"
  reworded   | "[///]"
  broken_off | "[/-]"
  unsure     | "[/?]"
  struck_out | "[e]"
  replaced   | "[: big dog]"
  stressed   | "[!]"
}

test "events and interjections before a code are listed as unspoken, and change nothing else" (
  coded: List<(Piece, List<(List<PassedOver>, Scoped)>)>,
) {
  var plain = "", eventful = "", event_count = 0
  for (piece, codes) in coded {
    // With no word before it, an event would take the code.
    plain.add(" no {piece.chat()}")
    eventful.add(" no {piece.chat()}")
    for (events, code) in codes {
      plain.add(" {code.chat}")
      eventful.add(" {events.map(event => event.chat).join(" ")} {code.chat}")
      event_count += events.size
    }
  }

  (found, expected) = (markup.parse(eventful).tokens, markup.parse(plain).tokens)
  expect spoken(found) == spoken(expected)
  expect found.size == expected.size + event_count
}

fn spoken(tokens: [Token]) -> List<Token> { tokens.filter(token => token.aside != :unspoken) }

test "an interjection ends at a comma" {
  expect reading("the &*MOT:no,quiero dog .") == "mixed: the quiero dog (the>quiero quiero>dog)"
}

test "only ASCII brackets are markup" {
  expect reading("the dog . 【+ imit】") == "English: the dog imit"
  expect reading("perro ［//］ dog .") == "mixed: perro dog (perro>dog)"
}

test "unclear speech is a word if a dash joins it to one" {
  expect reading("the xxx—dog .") == "English: the xxxdog"
  expect unlisted(report_of_speech(["the xxx—dog ."])) == "xxxdog"
}
