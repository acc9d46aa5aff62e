// Decides whether each of the child's utterances counts, and which of its words do.

part utterance_language, utterance_rules

import unicode
import ./lexicon { Language, Lexicon, Membership, membership_of }
import ./marks { Aside }
import ./markup { BadMarkup, Markup, Token }
import ./spacing { is_comma }
import ./tagging { Tagger }
import ./transcript { Turn }

// One of the child's lines.
pub data Utterance {
  // Where it begins in the transcript, counting from 1.
  line: Size,
  // The line as it was transcribed, without its speaker code or its links to a recording.
  passage: Text,
  verdict: Verdict,
}

pub type Verdict = counted(Speech) | excluded(Exclusion)

// Why an utterance isn't counted. If several reasons apply, the first of these is given.
pub type Exclusion =
  // The lab chose sections, and it's in none of them.
  | outside_sections
  // As many utterances as the lab asked for have counted before it.
  | past_size
  // It has a postcode that the lab chose to leave out.
  | left_out
  | imitation
  // Outside any false start, it has xxx, yyy or www, so its length isn't known.
  | unclear
  // The child broke it off, or it has no words but false starts.
  | false_start
  // It has only sounds, actions or words that the transcriber struck out.
  | no_words

// What an utterance that counts was found to hold.
pub data Speech { language: Spoken, words: List<Word>, set_aside: List<SetAside> }

// The language of an utterance.
pub type Spoken =
  | only(Language)
  | mixed
  // None of its words belongs to just one language, and it has no precode that names one. Or it
  // has a shared word, and its other words are from a language that the line isn't in.
  | undetermined

// One word that counts.
pub data Word {
  // The index of its utterance in the report.
  utterance: Size,
  // Its index among that utterance's counted words.
  position: Size,
  // The word as it's looked up: in lower case, without marks, and with _ inside a compound.
  spelling: Text,
  membership: Membership,
  // It's in no list, and has no tag or letter's suffix, but its utterance shows its language. So it
  // adds to that vocabulary if the lab chooses to credit unlisted words.
  is_creditable: Bool = false,
}

// A piece of a counted utterance that isn't one of its words.
pub data SetAside { written: Text, reason: Aside }

// Where an utterance stands in the lab's chosen sample, whatever it holds.
pub type Place = inside | outside_sections | past_size

// The postcodes that exclude an utterance.
pub data Codes { imitation: [Text], leave_out: [Text] }

// Returns the words that count, which is none of an excluded utterance's.
pub fn Utterance.words(self) -> [Word] {
  claim if @verdict is :counted(found) { result == found.words } else { result.size == 0 }

  match @verdict {
    :counted(speech) => speech.words
    :excluded(_) => []
  }
}

// `index` is the utterance's position among the child's.
pub fn judge(turn: Turn, index: Size, place: Place, tagger: Tagger, codes: Codes) -> Utterance {
  claim if succeeds { result.line == turn.line and result.passage == turn.text }
  claim if succeeds { is_traceable(result, index) }
  claim if succeeds { markup.parse(turn.text) succeeds }
  claim if succeeds {
    is_fair(result.verdict, markup.parse(turn.text), place, codes)
  }

  claim if succeeds {
    keeps_language_rules(result.verdict, markup.parse(turn.text), tagger)
  }

  verdict = verdict_of(markup.parse(turn.text), index, place, tagger, codes)
  Utterance { line: turn.line, passage: turn.text, verdict }
}

fn verdict_of(marked: Markup, index: Size, place: Place, tagger: Tagger, codes: Codes) -> Verdict {
  claim if succeeds { is_fair(result, marked, place, codes) }
  claim if succeeds { keeps_language_rules(result, marked, tagger) }

  for postcode in marked.postcodes { check_parts(postcode, codes) }

  if exclusion(marked, place, codes) is some(reason) { return :excluded(reason) }
  :counted(speech(marked, index, tagger))
}

// Refuses a postcode with a code among its parts, unless the lab has listed the whole of it.
// "[+ imit bch]" may be two codes or one of the lab's own, and a wrong guess changes the score.
fn check_parts(postcode: Str, codes: Codes) {
  parts = unicode.split_where(postcode, c => c.is_space() or is_comma(c))
  if parts.size == 1 { return }
  if is_among(postcode, codes.imitation) or is_among(postcode, codes.leave_out) { return }
  if part_among(parts, codes.imitation) is some(part) { fail BadMarkup.partial_imitation(part) }
  if part_among(parts, codes.leave_out) is some(part) { fail BadMarkup.partial_leave_out(part) }
}

fn part_among(parts: [Str], codes: [Text]) -> Text? {
  for part in parts {
    if not part.is_empty() and is_among(part, codes) { return part }
  }

  none
}

fn exclusion(marked: Markup, place: Place, codes: Codes) -> Exclusion? {
  if place == :outside_sections { return :outside_sections }
  if place == :past_size { return :past_size }
  if marked.postcodes.any(code => is_among(code, codes.leave_out)) { return :left_out }
  if marked.postcodes.any(code => is_among(code, codes.imitation)) { return :imitation }
  if marked.tokens.any(token => token.aside == :unclear) { return :unclear }
  if marked.is_abandoned { return :false_start }
  if marked.tokens.any(token => token.aside is none) { return none }
  if marked.tokens.any(token => token.aside == :false_start) { :false_start } else { :no_words }
}

fn is_among(code: Str, codes: [Text]) -> Bool {
  codes.any(known => unicode.name_key(known) == unicode.name_key(code))
}

fn speech(marked: Markup, utterance: Size, tagger: Tagger) -> Speech {
  claim if succeeds {
    lists_each_token(result.words, result.set_aside, marked.tokens)
  }

  claim if succeeds { keeps_language_rules(:counted(result), marked, tagger) }
  claim if succeeds {
    every position, word in result.words {
      word.utterance == utterance and word.position == position
    }
  }

  memberships = memberships_of(marked, tagger)
  line = LineLanguage(marked, memberships, tagger)
  language = spoken(memberships, line)

  // An unlisted word takes its language from the utterance only where a shared word would.
  is_in_lines_language = language is :only(its) and line.may_be(its)

  var words = List<Word>(), set_aside = List<SetAside>()
  for at, token in marked.tokens {
    invariant lists_each_token(words, set_aside, marked.tokens[..at])
    invariant are_tagged(words, marked.tokens[..at], marked.precode, tagger)
    invariant every membership: Membership {
      membership == :neither
        or memberships[..at].has(membership) == any word in words { word.membership == membership }
    }

    invariant every position, kept in marked.tokens[..at].filter(each => each.aside is none) {
      word = words[position]
      not line.doubts_tag(kept, word.membership, tagger.lexicon)
        and word.is_creditable
          == (is_in_lines_language and word.membership == :neither and is_untagged_word(kept))
    }

    if token.aside is some(reason) {
      set_aside.push(SetAside { written: token.written, reason })
      continue
    }

    membership = memberships[at]
    if line.doubts_tag(token, membership, tagger.lexicon) { fail BadMarkup.doubtful_tag }
    words.push(Word {
      utterance,
      position: words.size,
      spelling: token.key,
      membership,
      is_creditable: is_in_lines_language and membership == :neither and is_untagged_word(token),
    })
  }

  Speech { language, words, set_aside }
}
