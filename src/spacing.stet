// Decides where one written word ends and the next begins.

import unicode
import ./marks

// A word or some punctuation, with the stop that ended it, such as the ? of "dog?".
pub data Piece { text: Text, stop: Char? = none }

// Splits speech at its spaces, separators and pauses.
pub fn pieces(speech: Str) -> List<Piece> {
  spaced = without_pauses(without_overlaps(speech)).replace("..", "…")
  var found = List<Piece>(), text = "", has_word = false, is_interjection = false
  for (at, c) in unicode.char_indices(spaced) {
    if c == '&' and marks.at_start(spaced[at..]) is some(mark) {
      if not marks.awaits_interjection(text) { found.push(Piece { text: replace(edit text, "") }) }
      has_word = false
      is_interjection = mark == :interjection
    }

    // A stop mustn't part "&-¿eh?" from its mark, or split another speaker's interjection.
    is_stopped = is_stop(c) and has_word and not is_interjection
    if is_stopped or is_gap(c) {
      found.push(Piece { text: replace(edit text, ""), stop: if is_stopped { c } else { none } })
      has_word = false
      is_interjection = false
    } else {
      text.push_char(c)
      has_word = has_word or not (c == '0' or unicode.is_punctuation_or_symbol(c))
    }
  }

  found.push(Piece { text })
  found
}

// How each of CHAT's terminators with a plus begins, once `pieces` has made ".." an ellipsis.
const terminators: List<Text> = ["+.", "+…", "+!", "+/", `+".`, `+"/`]

// Turns "eng+/." into "eng".
pub fn before_terminator(text: Str) -> Str {
  if not text.has('+') { return text }
  var before = text
  for terminator in terminators { before = before.cut_text(terminator).0 }
  before
}

fn is_gap(c: Char) -> Bool { c.is_space() or is_comma(c) or c is ';' | '；' | '؛' }

pub fn is_comma(c: Char) -> Bool { c is ',' | '，' | '、' | '،' }

// A single period is no stop, since it may be inside a word, as in "1.5".
fn is_stop(c: Char) -> Bool {
  c is '?' | '!' | '¿' | '¡' | '…' | '‡' | '„' | '？' | '！' | '。' | '؟'
}

// Puts a space for each pause, such as (.) or (1:02.5), and keeps the "(be)" of "(be)cause".
fn without_pauses(speech: Str) -> Text {
  var kept = ""
  for at, part in speech.split_text("(") {
    (inside, after) = part.cut(')')
    if at == 0 {
      kept.add(part)
    } else if is_pause(inside) {
      kept.add(" {after else ""}")
    } else {
      kept.add("({part}")
    }
  }

  kept
}

fn is_pause(inside: Str) -> Bool {
  not inside.trim_chars(":").is_empty()
    and inside.bytes.all(c => c is '0'..='9' | '.' | ',' | ':' | ' ')
}

// An overlap may begin or end inside a word, and its bracket may have a number, as ⌈2 does.
fn without_overlaps(speech: Str) -> Text {
  var kept = "", follows_bracket = false
  for c in speech.chars {
    is_bracket = c is '⌈' | '⌉' | '⌊' | '⌋'
    if not (is_bracket or (follows_bracket and c is '1'..='9')) { kept.push_char(c) }
    follows_bracket = is_bracket
  }

  kept
}
