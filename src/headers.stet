// Reads the headers that bear on a score. Each function takes a whole tier, and returns none if it
// isn't that kind of header.

import unicode
import ./links
import ./spacing { is_comma }
import ./spelling { visible }

// What follows the @ of each header that's read, in lower case. Any other header is passed over.
type Name = languages | participants | bg | eg | g | end

// The label, such as "@G", is that of a header that's read.
pub fn is_read(label: Str) -> Bool {
  label.strip_prefix("@") is some(name) and Name.from_name(name.lower_ascii()) is not none
}

// Returns the "eng" and "spa" of "@Languages: eng, SPA".
pub fn languages_in(tier: Str) -> List<Text>? {
  codes = try content_of(:languages, tier)
  codes.replace(",", " ").words().map(code => code.lower_ascii())
}

// Returns the "chi" and "mot" of "@Participants: CHI Ana Target_Child, MOT Mother".
pub fn participants_in(tier: Str) -> Set<Text>? {
  entries = try content_of(:participants, tier)
  Set.of(unicode.split_where(entries, is_comma).filter_map(entry => {
    unicode.words(entry).first().map(code => unicode.fold_simple(code))
  }))
}

// Returns what follows the colon.
fn content_of(header: Name, tier: Str) -> Text? {
  (name, content) = (try tier.strip_prefix("@")).cut(':')
  if not visible(name).trim_end().equals_no_case_ascii(header.name) { return none }
  visible(try content)
}

// What a header does to the sections. A name is empty if the header has none.
pub type Boundary =
  // @Bg
  | begin(name: Text)
  // @Eg
  | end(name: Text)
  // @G, which also ends the last @G.
  | next(name: Text)
  // @End
  | session_end
  // A @Bg, @Eg or @G with no colon before its name.
  | no_colon

pub data SectionHeader { line: Size, boundary: Boundary }

// Unlike the others, these headers may have no colon, so a label ends at its last letter or digit.
pub fn boundary_in(tier: Str) -> Boundary? {
  if not tier.starts_with("@") { return none }
  seen = visible(links.words_outside(tier))
  (label, after) = unicode.split_prefix_where(seen.trim_prefix("@"), is_in_label)
  rest = unicode.trim(after)
  name = rest.trim_prefix(":")
  boundary: Boundary = match try Name.from_name(label.lower_ascii()) {
    :bg => :begin(section_key(name))
    :eg => :end(section_key(name))
    :g => :next(section_key(name))
    // A second word makes it another header, such as "@End of tape".
    :end if unicode.split_prefix_where(rest, is_in_label).0.is_empty() => return :session_end
    :end | :languages | :participants => return none
  }

  if rest.is_empty() or rest.starts_with(":") { boundary } else { :no_colon }
}

fn is_in_label(c: Char) -> Bool { unicode.is_letter(c) or c.is_digit() }

// Returns the form by which a section's name is matched.
pub fn section_key(name: Str) -> Text {
  unicode.name_key(unicode.words(visible(links.words_outside(name))).join(" "))
}
