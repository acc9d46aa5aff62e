// Finds where a lab's chosen sections open and close.

import ./headers { SectionHeader, section_key }
import ./transcript { BadTranscript }

// The lines between the header that opens a section and the one that closes it.
pub data Opening { name: Text, after: Size, before: Int }

// No line has this number, so an opening that's before it lasts to the end of the text.
const end_of_text = Int.max_value()

// Returns each opening of a chosen section. With none chosen, the whole text is one opening.
pub fn openings(all: [SectionHeader], chosen: [Text]) -> List<Opening> {
  if chosen.is_empty() { return [Opening { name: "", after: 0, before: end_of_text }] }
  names = Set.of(chosen.map(name => section_key(name)).filter(name => not name.is_empty()))
  paired_openings(all, names) + running_openings(all, names)
}

// Returns the index of the first chosen name that has no opening.
pub fn first_unopened(chosen: [Text], found: [Opening]) -> Int? {
  opened = Set.of(found.map(opening => opening.name))
  chosen.find_where(name => not opened.has(section_key(name)))
}

// Returns those from a @Bg to its @Eg.
fn paired_openings(all: [SectionHeader], names: Set<Text>) -> List<Opening> {
  var found = List<Opening>(), open_since = Map<Text, Size>()
  for header in all {
    match header.boundary {
      :begin(name) if names.has(name) => {
        if open_since.has(name) { fail BadTranscript.section_already_open(header.line) }
        open_since[name] = header.line
      }
      :end(name) if names.has(name) => {
        after = open_since.swap_remove(name) else fail BadTranscript.section_not_open(header.line)
        found.push(Opening { name, after, before: header.line })
      }
      :no_colon => fail BadTranscript.section_without_colon(header.line)
      :session_end => check_closed(open_since)
      :begin(_) | :end(_) | :next(_) => {}
    }
  }

  check_closed(open_since)
  found
}

fn check_closed(open_since: Map<Text, Size>) {
  if open_since.values().min() is some(line) { fail BadTranscript.unclosed_section(line) }
}

// Returns those from a @G to whatever ends it.
fn running_openings(all: [SectionHeader], names: Set<Text>) -> List<Opening> {
  var found = List<Opening>(), before = end_of_text
  for header in reverse all {
    if header.boundary is :next(name) and names.has(name) {
      found.push(Opening { name, after: header.line, before })
    }

    if header.boundary is :next(_) | :session_end { before = header.line }
  }

  found
}
