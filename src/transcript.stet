// Finds the child's lines in a CHAT transcript. The rest of the file goes no further than here.

import unicode
import ./markup { BadMarkup }

// Why a transcript couldn't be scored. Lines count from 1.
pub type BadTranscript =
  // The line isn't a header, a speaker's line, a dependent tier or the continuation of one.
  | unknown_line(line: Size)
  | unclosed_media_link(line: Size)
  | bad_markup(line: Size, problem: BadMarkup)
  // No line has the child's speaker code.
  | no_child_speech
  // A second tier begins partway through the line.
  | joined_lines(line: Size)

pub BadTranscript is Shown {
  fn text(self) -> Text {
    match self {
      :unknown_line(line) =>
        "line {line} should begin with @, % or *SPEAKER:, or be indented below one that does"
      :unclosed_media_link(line) => "line {line} has a link to a recording that isn't closed"
      :bad_markup(line, problem) => "line {line}: {problem}"
      :no_child_speech => "no line has the child's speaker code"
      :joined_lines(line) => "line {line} runs into the next, so it needs a line break"
    }
  }
}

// One of the child's lines, joined with its continuations.
pub data Turn { line: Size, text: Text }

pub data Transcript {
  // The codes in the @Languages header, in lower case.
  languages: List<Text>,
  turns: List<Turn>,
}

pub fn parse(text: Str, child: Str) -> Transcript {
  var languages = List<Text>(), turns = List<Turn>()
  for tier in tiers(text) {
    (label, content) = tier.text.cut(':')
    rest = content else continue
    if label.trim().equals_no_case_ascii("@Languages") {
      languages = rest.replace(",", " ").words().map(code => code.lower_ascii())
    } else if speaker(tier.text) is some(code) and unicode.equals_no_case(code, child) {
      speech = without_media_links(rest) else fail BadTranscript.unclosed_media_link(tier.line)
      turns.push(Turn { line: tier.line, text: speech })
    }
  }

  // An empty report would hide a mistyped speaker code.
  if turns.is_empty() { fail BadTranscript.no_child_speech }
  Transcript { languages, turns }
}

// A header, a speaker's line or a dependent tier, joined with its continuations.
type Tier { line: Size, text: Text }

fn tiers(text: Str) -> List<Tier> {
  var found = List<Tier>()
  plain = text.trim_prefix("\u{feff}").replace("\r\n", "\n").replace("\r", "\n")
  for index, written in plain.lines() {
    content = unicode.trim(written)
    if content.is_empty() { continue }
    if runs_into_tier(content) { fail BadTranscript.joined_lines(index + 1) }

    // A stray indent mustn't hide a tier inside the one above it.
    if content.starts_with("@") or content.starts_with("%") or speaker(content) is not none {
      found.push(Tier { line: index + 1, text: content })
    } else if written.starts_with(content) or is_starred(content) or found.is_empty() {
      // This may be the child's speech, so skipping it could lose an utterance.
      fail BadTranscript.unknown_line(index + 1)
    } else {
      found[found.size - 1].text.add(" {content}")
    }
  }

  found
}

// Returns the CHI of "*CHI: more milk".
fn speaker(tier: Str) -> Str? {
  (label, rest) = (try tier.strip_prefix("*")).cut(':')
  code = unicode.trim(label)
  if rest is none or code.is_empty() { return none }

  // Taking "**CHI:" for another speaker would lose an utterance.
  if unicode.split_prefix_where(code, is_in_code).1.is_empty() { code } else { none }
}

fn is_in_code(c: Char) -> Bool {
  c is '_' | '-' | '+' | '\'' | '.'
    or not (c.is_space() or unicode.is_punctuation_or_symbol(c) or unicode.is_default_ignorable(c))
}

// An editor for a right-to-left script may put an invisible mark before the star.
fn is_starred(content: Str) -> Bool {
  unicode.split_prefix_where(content, unicode.is_default_ignorable).1.starts_with("*")
}

// A lost line break would hide an utterance, or put another tier's text in the child's passage.
// Only a label with CHAT's tab after it is looked for, since a comment may mention "*CHI: more".
fn runs_into_tier(content: Str) -> Bool {
  pieces = unicode.split_prefix_where(content, c => c is '*' | '%' | '@').1.split_text(":\t")
  pieces[..pieces.size - 1].any(piece => {
    unicode.split_suffix_where(piece, is_in_code).0.bytes.last() is some('*' | '%' | '@')
  })
}

// CHAT puts the place in a recording, and sometimes its file name, between two of these.
const media_bullet = "\u{15}"

// Returns none if a link isn't closed.
fn without_media_links(speech: Str) -> Text? {
  var words = List<Str>(), is_speech = false
  for part in speech.split_text(media_bullet) {
    is_speech = not is_speech
    if is_speech { words.append(unicode.words(part)) }
  }

  if is_speech { words.join(" ") } else { none }
}
