// Reads the headers that mark sections, and finds where a lab's chosen ones open and close.

import unicode
import ./links
import ./spelling { visible }
import ./transcript { BadTranscript }

// What a header does. A name is empty if the header has none.
pub type Mark =
  // @Bg
  | begin(name: Text)
  // @Eg
  | end(name: Text)
  // @G, which also ends the last @G.
  | next(name: Text)
  // @End
  | session_end
  // A @Bg, @Eg or @G with no colon before its name.
  | no_colon

pub data Header { line: Size, mark: Mark }

// Returns none for a tier that has no bearing on sections.
pub fn mark_of(tier: Str) -> Mark? {
  if not tier.starts_with("@") { return none }
  seen = visible(links.words_outside(tier))
  (label, after) = unicode.split_prefix_where(seen.trim_prefix("@"), is_in_label)
  rest = unicode.trim(after)
  name = rest.trim_prefix(":")
  mark: Mark = match label.lower_ascii() {
    "bg" => :begin(key(name))
    "eg" => :end(key(name))
    "g" => :next(key(name))
    // A second word makes it another header, such as "@End of tape".
    "end" if unicode.split_prefix_where(rest, is_in_label).0.is_empty() => return :session_end
    else => return none
  }

  if rest.is_empty() or rest.starts_with(":") { mark } else { :no_colon }
}

fn is_in_label(c: Char) -> Bool { unicode.is_letter(c) or c.is_digit() }

// Returns the form by which a section's name is matched.
fn key(name: Str) -> Text {
  unicode.name_key(unicode.words(visible(links.words_outside(name))).join(" "))
}

// The lines between the header that opens a section and the one that closes it.
pub data Opening { name: Text, after: Size, before: Int }

// No line has this number, so an opening that's before it lasts to the end of the text.
const end_of_text = Int.max_value()

// Returns each opening of a chosen section. With none chosen, the whole text is one opening.
pub fn openings(headers: [Header], chosen: [Text]) -> List<Opening> {
  if chosen.is_empty() { return [Opening { name: "", after: 0, before: end_of_text }] }
  names = Set.of(chosen.map(name => key(name)).filter(name => not name.is_empty()))
  paired_openings(headers, names) + running_openings(headers, names)
}

// Returns the index of the first chosen name that has no opening.
pub fn first_unopened(chosen: [Text], found: [Opening]) -> Int? {
  opened = Set.of(found.map(opening => opening.name))
  chosen.find_where(name => not opened.has(key(name)))
}

// Returns those from a @Bg to its @Eg.
fn paired_openings(headers: [Header], names: Set<Text>) -> List<Opening> {
  var found = List<Opening>(), open_since = Map<Text, Size>()
  for header in headers {
    match header.mark {
      :begin(name) if names.has(name) => {
        if open_since.has(name) { fail BadTranscript.section_already_open(header.line) }
        open_since[name] = header.line
      }
      :end(name) if names.has(name) => {
        after = open_since.swap_remove(name) else fail BadTranscript.section_not_open(header.line)
        found.push(Opening { name, after, before: header.line })
      }
      :no_colon => fail BadTranscript.section_without_colon(header.line)
      :session_end => check_closed(open_since)
      :begin(_) | :end(_) | :next(_) => {}
    }
  }

  check_closed(open_since)
  found
}

fn check_closed(open_since: Map<Text, Size>) {
  if open_since.values().min() is some(line) { fail BadTranscript.unclosed_section(line) }
}

// Returns those from a @G to whatever ends it.
fn running_openings(headers: [Header], names: Set<Text>) -> List<Opening> {
  var found = List<Opening>(), before = end_of_text
  for header in reverse headers {
    if header.mark is :next(name) and names.has(name) {
      found.push(Opening { name, after: header.line, before })
    }

    if header.mark is :next(_) | :session_end { before = header.line }
  }

  found
}
