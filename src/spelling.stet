// Decides when two written forms are the same word.

import unicode

// Returns the form by which a word is looked up, which is empty if there's only punctuation.
// Accents and apostrophes count, since "si" isn't "sí" and "were" isn't "we're". Case doesn't, nor
// do a transcriber's marks, as in "(be)cau:se", nor how the parts of a compound are joined.
pub fn key(written: Str) -> Text {
  parts = unicode.split_where(written, is_joiner).map(part => without_marks(part))
  joined = parts.filter(part => not part.trim_chars("'").is_empty()).join("_")

  // `unicode.name_key` folds further, and would make "Maße" and "Masse" one word.
  folded = unicode.fold_simple(unicode.nfd(joined))
  unicode.nfc(folded.replace("i\u{307}", "i"))  // The Turkish İ folds to an i with a second dot.
}

// Splits "¿$5?" into "¿$" and "5?".
pub fn split_opening_marks(written: Str) -> (Str, Str) {
  unicode.split_prefix_where(written, c => is_mark(c) or is_apostrophe(c))
}

fn is_joiner(c: Char) -> Bool { c.is_space() or c is '_' | '+' or is_hyphen(c) }

// Besides ASCII's, there are Unicode's hyphen, its non-breaking one and Hebrew's.
fn is_hyphen(c: Char) -> Bool { c is '-' | '\u{2010}' | '\u{2011}' | '\u{5be}' }

fn without_marks(part: Str) -> Text {
  var kept = ""
  for c in unicode.trim_where(part, end => is_mark(end) and not is_apostrophe(end)).chars {
    if is_apostrophe(c) or is_inner_apostrophe(c) {
      kept.push('\'')
    } else if not is_mark(c) {
      kept.push_char(c)
    }
  }

  kept
}

fn is_apostrophe(c: Char) -> Bool { c is '\'' | '’' | 'ʼ' }

// Inside a word these are typed for an apostrophe. At its ends they're quotes.
fn is_inner_apostrophe(c: Char) -> Bool { c is '‘' | '´' | '`' }

// Unicode classes the two stress marks as letters.
fn is_mark(c: Char) -> Bool {
  unicode.is_punctuation_or_symbol(c) or is_invisible(c) or c is 'ˈ' | 'ˌ'
}

// A transcriber can't see these, such as the direction marks of an editor for Arabic or Hebrew.
pub fn is_invisible(c: Char) -> Bool {
  if c is ' '..='~' or c.is_space() { return false }
  unicode.is_default_ignorable(c) or unicode.category(c) == :control
}

pub fn visible(written: Str) -> Text {
  if written.bytes.all(c => c is ' '..='~') { return written }  // Most text needn't be split.
  unicode.split_where(written, is_invisible).join("")
}
