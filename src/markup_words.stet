// Reads one written word, such as "&+pe" or "pie$n@s:spa", apart from the codes around it.

part of markup

// Returns none for punctuation.
fn read_token(piece: Piece) -> Token? {
  written = suffix.with_needed_stop(piece)
  (stem, after_stem) = written.cut('@')
  if marks.left_alone(stem) is some(mark) { fail BadMarkup.lone_mark(mark.written) }
  key = key_of(stem)
  suffixes = suffixes_in(after_stem)
  if key.is_empty() {
    if suffixes.all(found => found is :unknown("")) { return none }
    fail BadMarkup.misplaced_code(written)
  }

  for found in suffixes {
    if found is :unknown(name) { fail BadMarkup.unknown_code("@{name}") }
  }

  if suffixes.has(:incomplete_tag) { fail BadMarkup.missing_language }
  aside = aside_of(stem, key, suffixes)
  Token { written, key, tag: first_tag(suffixes), is_letter: suffixes.has(:letter), aside }
}

// The $ of "$5" or "¿$5?" begins its word, so it starts no part of speech.
fn key_of(stem: Str) -> Text {
  said = without_stutter(stem)
  (opening, word) = spelling.split_opening_marks(said)
  spelling.key(opening + without_part_of_speech(word))
}

fn suffixes_in(after_stem: Str?) -> List<Suffix> {
  all = after_stem else return []
  all.split('@').map(written => suffix.read(without_part_of_speech(written)))
}

// Turns "dog$n" into "dog", and "s:spa$n" into "s:spa".
fn without_part_of_speech(written: Str) -> Str { written.cut('$').0 }

// Turns "↫b-b↫boy" into "boy".
fn without_stutter(stem: Str) -> Text {
  var kept = "", is_outside = false
  for part in stem.split_text("↫") {
    is_outside = not is_outside
    if is_outside { kept.add(part) }
  }

  if not is_outside { fail BadMarkup.unmatched('↫') }
  kept
}

fn first_tag(suffixes: [Suffix]) -> LanguageTag? {
  for found in suffixes {
    if found is :tag(tag) { return tag }
  }

  none
}

fn aside_of(stem: Str, key: Str, suffixes: [Suffix]) -> Aside? {
  if marks.aside_of(stem) is some(aside) { return aside }
  if is_unclear(key) { return :unclear }
  if suffixes.has(:filler) { :filler } else { none }
}

// The short forms have to stand alone, since they can be part of a real word, as in "siglo_XX".
fn is_unclear(key: Str) -> Bool {
  key.trim_chars("'") is "xx" | "yy"
    or key.split_in(between_parts).any(part => part is "xxx" | "yyy" | "www")
}

const between_parts = ascii_set("_'")
