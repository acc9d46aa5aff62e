// Reads the CHAT markup within one of the child's lines.

part markup_words

import unicode
import ./marks { Aside }
import ./spacing { Piece }
import ./spelling
import ./suffix { LanguageTag, Suffix }

// What's wrong with a line's markup. To guess could count words that were meant to be set aside.
pub type BadMarkup =
  | unmatched(Char)
  // It's a code such as [imit], or a suffix such as @spa.
  | unknown_code(Text)
  // A code such as [/], or a suffix such as @s, has no word before it.
  | misplaced_code(Text)
  // A tag names a language that's neither in the lexicon nor declared as a third.
  | unknown_language(Text)
  // A bare @s means the other language, but nothing says which the line is in.
  | no_main_language
  // This imitation code is only a part of a postcode, as in [+ imit bch].
  | partial_imitation(Text)
  | different_precodes
  // This code to leave out is only a part of a postcode, as in [+ bch rote].
  | partial_leave_out(Text)
  // By the header, a bare @s gives the very language that the line's untagged words are in.
  | doubtful_tag
  // A mark such as &- has nothing joined to it. Of &*MOT:, this has only the &*, since a speaker's
  // code may be a name.
  | lone_mark(Text)
  // A language tag lacks a code, as @s: and @s:eng& do.
  | missing_language

pub BadMarkup is Shown {
  fn text(self) -> Text {
    match self {
      :unmatched(bracket) => "a {bracket} has no partner"
      :unknown_code(code) => "[{code}] isn't a known code"
      :misplaced_code(code) => "[{code}] has no word before it"
      :unknown_language(code) =>
        "\"{code}\" isn't one of the lexicon's languages, or listed beside both in @Languages"
      :no_main_language => "a bare @s needs a precode or a @Languages header"
      :partial_imitation(code) => "the imitation code [+ {code}] needs brackets of its own"
      :different_precodes => "two precodes name different languages"
      :partial_leave_out(code) => "the code to leave out [+ {code}] needs brackets of its own"
      :doubtful_tag =>
        "a bare @s gives the untagged words' language, so it needs a precode or a named language"
      :lone_mark(mark) => "the mark {mark} needs a word joined to it"
      :missing_language => "a language tag has a code missing"
    }
  }
}

pub data Token {
  written: Text,
  key: Text,
  tag: LanguageTag?,
  // It's marked @l, @ls or @k, so it names one or more letters, whatever word they spell.
  is_letter: Bool,
  aside: Aside?,
}

pub data Markup {
  tokens: List<Token> = [],
  // The "spa" of [- spa].
  precode: Text? = none,
  // The "imit" of [+ imit].
  postcodes: List<Text> = [],
  // The child broke off, which is written +//.
  is_abandoned: Bool = false,
}

pub fn parse(line: Str) -> Markup {
  seen = spelling.visible(line)
  var reader = Reader {}, rest = seen[..]
  loop {
    (speech, after) = unicode.split_prefix_where(rest, c => not is_bracket(c))
    pieces = spacing.pieces(speech)
    for piece in pieces { reader.add_word(piece) }
    if after.strip_prefix("[") is some(inside) {
      (code, after_code) = inside.cut(']')
      if code.has('[') { fail BadMarkup.unmatched('[') }
      rest = after_code else fail BadMarkup.unmatched('[')
      reader.apply(code.trim())
    } else if after.strip_prefix("<") is some(inside) {
      // +< marks an overlap with the last speaker, and opens no group.
      if pieces.last()?.text != "+" { reader.open_group() }
      rest = inside
    } else if after.strip_prefix(">") is some(outside) {
      reader.close_group()
      rest = outside
    } else if after.starts_with("]") {
      fail BadMarkup.unmatched(']')
    } else {
      break
    }
  }

  if not reader.open_groups.is_empty() { fail BadMarkup.unmatched('<') }
  reader.end_scope()
  reader.markup
}

fn is_bracket(c: Char) -> Bool { c is '<' | '>' | '[' | ']' }

type Reader {
  markup: Markup = Markup {},
  // The index of the first token of each <group> that's still open.
  open_groups: List<Size> = [],
  // A code applies to the tokens from this index on, which are the last word or the last group.
  scope: Size? = none,
  // The events and interjections since that word or group, which wait here out of a code's reach.
  passed_over: List<Token> = [],
}
  // A code never reaches outside the group that it's in, or past the last token.
  claim every start in @open_groups { start <= (@scope else @markup.tokens.size) }
  claim if @scope is some(start) { start <= @markup.tokens.size }
  claim every later in 0..@open_groups.size {
    every earlier in 0..later { @open_groups[earlier] <= @open_groups[later] }
  }

fn Reader.open_group(edit self) {
  @end_scope()
  @open_groups.push(@markup.tokens.size)
}

fn Reader.close_group(edit self) {
  @end_scope()
  @scope = some(@open_groups.pop() else fail BadMarkup.unmatched('>'))
}

fn Reader.add_word(edit self, piece: Piece) {
  if piece.text.contains("+//") { @markup.is_abandoned = true }
  token = read_token(piece) else return
  if marks.at_start(piece.text) is some(mark) and mark.is_passed_over and @scope is not none {
    @passed_over.push(token)
  } else {
    @end_scope()
    @scope = @markup.tokens.size
    @markup.tokens.push(token)
  }
}

fn Reader.end_scope(edit self) {
  @markup.tokens.append(replace(edit @passed_over, []))
  @scope = none
}

// Applies what stood between square brackets.
fn Reader.apply(edit self, code: Str) {
  if code is "/" | "//" | "///" | "/-" | "/?" {
    @set_aside(code, :false_start)
  } else if code == "e" {
    @set_aside(code, :struck_out)
  } else if code.starts_with(":") {
    @substitute(code)
  } else if code.strip_prefix("+") is some(postcode) {
    @markup.postcodes.push(postcode.trim())
  } else if code.strip_prefix("-") is some(precode) {
    @set_precode(precode.trim().lower_ascii())
  } else if not is_remark(code) {
    fail BadMarkup.unknown_code(code)
  }
}

// Explanations, comments, errors, stress, best guesses, overlaps, events, durations and the [x 3]
// of a repeated word leave the count as it is.
fn is_remark(code: Str) -> Bool {
  if code.strip_prefix("x") is some(times) { return times.trim().to_u64() is not none }
  code.get(0) is some('=' | '%' | '*' | '!' | '?' | '<' | '>' | '^' | '#')
}

fn Reader.set_precode(edit self, code: Str) {
  if @markup.precode is some(earlier) and earlier != code { fail BadMarkup.different_precodes }
  @markup.precode = code
}

fn Reader.set_aside(edit self, code: Str, aside: Aside) {
  for token in take @take_scope(code) { @markup.tokens.push(Token { ..token, aside }) }
}

// Reads "gonna [: going to]" as "going to". A language tag on what was said carries over.
fn Reader.substitute(edit self, code: Str) {
  var meant = spacing.pieces(code.trim_start_chars(":")).filter_map(piece => read_token(piece))
  if meant.is_empty() { fail BadMarkup.unknown_code(code) }
  said = @take_scope(code)

  // What was set aside stays so, or "<xxx dog> [: big dog]" would count as clear speech.
  @markup.tokens.append(said.filter(token => token.aside is not none))
  replaced = said.filter(token => token.aside is none)
  if replaced.is_empty() { return }
  for edit token in meant {
    if token.tag is none { token.tag = carried_tag(token.key, replaced) }
  }

  @markup.tokens.append(meant)
}

// A word stands for those that were said with its spelling, or else for the whole group. If their
// tags differ, it takes none, and the word lists decide.
fn carried_tag(key: Str, replaced: [Token]) -> LanguageTag? {
  was_said = replaced.any(token => token.key == key)
  tags = replaced.filter(token => not was_said or token.key == key).map(token => token.tag)
  first = try tags.first()
  if tags.all(tag => tag == first) { first } else { none }
}

// Removes and returns the tokens that a code applies to.
fn Reader.take_scope(edit self, code: Str) -> List<Token> {
  start = @scope else fail BadMarkup.misplaced_code(code)
  @markup.tokens.split_off(start)
}
