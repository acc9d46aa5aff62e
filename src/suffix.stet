// Reads a word's suffixes, such as the "s:spa" of "pie@s:spa".

import unicode { is_punctuation_or_symbol }
import ./spacing { Piece }

// A bare @s means the other language. A tag such as @s:eng&spa names more than one.
pub type LanguageTag = other | named(List<Text>)

pub type Suffix =
  | tag(LanguageTag)
  // The word names one or more letters.
  | letter
  // The word is babbling, or a sound such as "um".
  | filler
  // It's known, and the word counts as it would without it.
  | remark
  | unknown(Text)
  // It's a tag that lacks a code, as "s:" and "s:eng&" do.
  | incomplete_tag

// Takes what follows an @, without any part of speech. Case and the punctuation around it don't
// matter.
pub fn read(written: Str) -> Suffix {
  // A tag is found before the end is trimmed, since the colon of "s:" would pass for punctuation.
  lower = unicode.split_prefix_where(written, is_punctuation_or_symbol).1.lower_ascii()
  if lower.strip_prefix("s:") is some(codes) { return named_tag(codes) }

  name = without_last_punctuation(lower)
  match name {
    "s" => :tag(:other)
    "l" | "ls" | "k" => :letter
    "b" | "fp" => :filler
    "a" | "c" | "d" | "e" | "f" | "fs" | "g" | "i" | "n" | "nv" | "o" | "p" | "q" => :remark
    "sas" | "si" | "sl" | "t" | "u" | "wp" | "x" => :remark
    _ if name.starts_with("z:") => :remark  // A lab's own code follows.
    else => :unknown(name)
  }
}

// The plus of a terminator, as in "eng+/.", leaves no code missing.
fn named_tag(codes: Str) -> Suffix {
  is_incomplete = split_codes(spacing.before_terminator(codes))
    .any(code => { without_last_punctuation(code).is_empty() })

  if is_incomplete { return :incomplete_tag }
  :tag(:named(split_codes(without_last_punctuation(codes)).map(code => copy code)))
}

fn split_codes(codes: Str) -> List<Str> { unicode.split_where(codes, c => c is '&' | '+') }

fn without_last_punctuation(text: Str) -> Str {
  unicode.split_suffix_where(text, is_punctuation_or_symbol).0
}

// Returns the piece's text, with its stop if a tag needs that. Cut at its plus, "dog@s:eng+..."
// would look as if it had lost a second code.
pub fn with_needed_stop(piece: Piece) -> Text {
  stop = piece.stop else return piece.text
  is_needed = piece.text.ends_with("+") and piece.text.lower_ascii().contains("@s:")
  if is_needed { "{piece.text}{stop}" } else { piece.text }
}
