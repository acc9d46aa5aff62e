// Takes out a line's links to a recording, which may hold a participant's name.

import unicode

// CHAT puts the place in a recording, and sometimes its file name, between two of these.
const bullet = "\u{15}"

pub fn are_closed(text: Str) -> Bool { text.count(bullet) % 2 == 0 }

// Returns the other words, with a space between each two. A link that isn't closed runs to the end.
pub fn words_outside(text: Str) -> Text {
  var words = List<Str>(), is_outside = false
  for part in text.split_text(bullet) {
    is_outside = not is_outside
    if is_outside { words.append(unicode.words(part)) }
  }

  words.join(" ")
}

// Returns what comes before the first link, with its tabs and spaces as they're written.
pub fn text_before(text: Str) -> Str { text.cut_text(bullet).0 }
