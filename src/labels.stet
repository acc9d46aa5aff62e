// Recognizes the labels that begin tiers, such as "*CHI:", "%com:" and "@Languages:", even if
// they're damaged or out of place. A label is a mark, a name and a colon, and CHAT puts a tab after
// it. src/transcript_tiers.stet decides what's refused.

import unicode
import ./headers
import ./links
import ./spelling { is_invisible, visible }

const marks = ascii_set("*%@")

// Returns the CHI of "*CHI: more milk".
pub fn speaker(tier: Str) -> Str? { code_before_colon(try tier.strip_prefix("*")) }

fn code_before_colon(text: Str) -> Str? {
  (name, rest) = text.cut(':')
  code = unicode.trim(name)
  if rest is not none and is_code(code) { code } else { none }
}

// Taking "**CHI:" for another speaker would lose an utterance.
fn is_code(name: Str) -> Bool {
  not name.is_empty() and unicode.split_prefix_where(name, is_in_code).1.is_empty()
}

fn is_in_code(c: Char) -> Bool {
  c is '_' | '-' | '+' | '\'' | '.'
    or not (c.is_space() or unicode.is_punctuation_or_symbol(c) or is_invisible(c))
}

// Tells the @s of "pie@s:spa" from a header, which begins with a capital.
fn is_word_suffix(label: Str) -> Bool {
  label.starts_with("@")
    and (label.get(1) is not some('A'..='Z') or label.cut(' ').0 is "@S" | "@B" | "@FP")
}

// The start of a line, where its label is if it has one.
pub type LineStart {
  pub readonly is_indented: Bool,
  // All that's between the indent and the first colon, or the end of the line.
  label: Str,
  after_colon: Str?,
}

pub fn LineStart.new(line: Str) -> LineStart {
  content = unicode.trim(line)
  LineStart {
    is_indented: not line.starts_with(content),
    label: content.cut(':').0,
    after_colon: line.cut(':').1,
  }
}

// Returns the label as a transcriber sees it. A colon inside or after a link ends no label.
fn LineStart.seen_label(self) -> Text? {
  if @after_colon is none or links.text_before(@label) != @label { return none }
  unicode.trim(visible(@label))
}

// An editor for a right-to-left script may put an invisible character before the mark.
pub fn LineStart.has_mark(self) -> Bool {
  visible(links.text_before(@label)).trim().find_in(marks) == 0
}

// It has a mark but no tier's name, as in "@s:spa" or "% of it", so it may be wrapped speech.
pub fn LineStart.is_mark_without_name(self) -> Bool {
  match @label.bytes {
    ['@', ..] => is_word_suffix(@label)
    ['%', ..] => @after_colon is none or @label.trim().has(' ')
    ['*', ' ', 'a'..='z', ..] => true
    else => false
  }
}

// With a mark, this would be a label. Only CHAT's tab tells it from wrapped speech, as "no: milk".
pub fn LineStart.is_name_without_mark(self) -> Bool {
  after = links.text_before(@after_colon else return false)
  has_tab = unicode.split_prefix_where(after, is_invisible).1.starts_with("\t")
  has_tab and @seen_label() is some(label) and is_code(label)
}

// It's the child's label, with an indent, a % or an @ in place of its star. After a mark, only
// capitals tell it from a dependent tier, such as the %tim of a child whose code is TIM.
pub fn LineStart.is_childs_without_star(self, child: Str) -> Bool {
  if @label.starts_with("*") { return false }
  label = @seen_label() else return false
  if (label.strip_prefix("%") else label.strip_prefix("@")) is some(code) {
    unicode.equals_no_case(unicode.trim(code), child)
      and code == unicode.upper(code)
      and not headers.is_read(label)
  } else {
    @is_indented and unicode.equals_no_case(label, child)
  }
}

// The rest of this file finds labels partway through a line, where a line break was lost.

// A comment may mention "*MOT: more", so in any line this looks only for a label with its tab.
pub fn line_holds_tabbed_label(content: Str) -> Bool {
  rest = content.trim_chars(marks)
  if rest.find_in(marks) is none { return false }  // Most lines needn't be split.
  not labels_before(":\t", rest).is_empty()
}

// In speech, a label needs no tab to be told, as long as it's outside any link or [code].
pub fn speech_holds_label(speech: Str) -> Bool {
  if speech.find_in(marks) is none or not speech.has(':') { return false }
  unlinked = if links.are_closed(speech) {
    links.words_outside(speech)
  } else {
    links.text_before(speech)
  }

  said = unlinked.replace("&*", "&")  // The interjection &*MOT:yes is no label.
  for at, part in said.split_text("[") {
    outside = if at == 0 { part } else { part.cut(']').1 else part }
    if labels_before(":", outside).any(label => not is_word_suffix(label)) { return true }
  }

  false
}

// Looks anywhere in the tier for what would be the child's label at the start of a line.
pub fn tier_holds_childs_label(tier: Str, child: Str) -> Bool {
  after_star = visible(tier.cut('*').1 else return false)
  after_star.split('*').any(part => {
    code_before_colon(part) is some(code) and unicode.equals_no_case(code, child)
  })
}

// Returns each label, such as "*MOT", "%com" or "@Birth of CHI", that has this ending after it.
fn labels_before(ending: Str, text: Str) -> List<Text> {
  seen = visible(text)
  pieces = seen.split_text(ending)
  pieces[..pieces.size - 1].filter_map(last_label)
}

fn last_label(piece: Str) -> Text? {
  (before, name) = unicode.split_suffix_where(piece, c => c == ' ' or is_in_code(c))
  mark = try before.bytes.last()
  label = "{Char(mark)}{name}"
  is_label = match mark {
    '*' => not name.trim().has(' ')
    '%' => not name.has(' ')
    '@' => not (name.has(' ') and is_word_suffix(label))
    else => false
  }

  if is_label and not name.is_blank() { label } else { none }
}
