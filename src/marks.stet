// The marks that begin with & and set aside what's joined to them.

import unicode
import ./spelling

// Why a piece of a line isn't counted as a word.
pub type Aside =
  // It was retraced or left unfinished.
  | false_start
  // It's xxx, yyy or www.
  | unclear
  // It's a sound such as "um", or babbling.
  | filler
  // It's an action, an omitted word or another speaker's interjection.
  | unspoken
  // The transcriber tagged it with [e].
  | struck_out

// A code such as [//] passes over some of these, to the word before them. One that needs a word is
// refused if it stands alone.
pub table Mark     | written: Str | aside: Aside | is_passed_over: Bool | needs_word: Bool {
  fragment         | "&+"         | :false_start | false                | true
  filler           | "&-"         | :filler      | false                | true
  nonword          | "&~"         | :filler      | false                | true
  event            | "&="         | :unspoken    | true                 | true
  long_event_start | `&{`         | :unspoken    | true                 | false
  long_event_end   | `&}`         | :unspoken    | true                 | false
  interjection     | "&*"         | :unspoken    | true                 | true
}

// Returns the mark that the text begins with. An & alone is none, since it may be inside a word, as
// in "r&b".
pub fn at_start(text: Str) -> Mark? {
  if not text.starts_with("&") { return none }
  Mark.all.first_where(mark => text.starts_with(mark.written))
}

// Returns the mark that a word's stem begins with, if that needs a word and has none. Punctuation
// alone is no word, as in "&+... el".
pub fn left_alone(stem: Str) -> Mark? {
  mark = try at_start(stem)
  if not mark.needs_word { return none }
  if spelling.key(interjected(stem) else stem).is_empty() { mark } else { none }
}

// What's joined to "&*MOT:" is the mother's, even if it has a mark of its own, as "&-um" does.
pub fn awaits_interjection(piece: Str) -> Bool {
  interjected(piece) is some(said) and without_opening_punctuation(said).is_empty()
}

// Returns the "mhm" of "&*MOT:mhm".
fn interjected(piece: Str) -> Str? {
  (try piece.strip_prefix(Mark.interjection.written)).cut(':').1
}

// Returns why the start of a word's stem sets it aside, if it does.
pub fn aside_of(stem: Str) -> Aside? {
  marked = without_opening_punctuation(stem)
  if at_start(marked) is some(mark) { return mark.aside }
  match marked.bytes {
    ['&', ..] => :filler    // Older transcripts write "&ah".
    ['0', ..] => :unspoken  // The child omitted it, as in "0is".
    else => none
  }
}

// An opening quote or a ¿ may come before a mark.
fn without_opening_punctuation(text: Str) -> Str {
  unicode.split_prefix_where(text, c => c != '&' and unicode.is_punctuation_or_symbol(c)).1
}
