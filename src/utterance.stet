// Decides whether each of the child's utterances counts, and which of its words do.

part utterance_rules

import unicode
import ./lexicon { Language, Lexicon, Membership, membership_of }
import ./marks { Aside }
import ./markup { BadMarkup, Markup, Token }
import ./spacing { is_comma }
import ./tagging { Tagger }
import ./transcript { Turn }

// One of the child's lines.
pub data Utterance {
  // Where it begins in the transcript, counting from 1.
  line: Size,
  // The line as it was transcribed, without its speaker code or its links to a recording.
  passage: Text,
  verdict: Verdict,
}

pub type Verdict = counted(Speech) | excluded(Exclusion)

// Why an utterance isn't counted. If several reasons apply, the first of these is given.
pub type Exclusion =
  // The lab chose sections, and it's in none of them.
  | outside_sections
  // As many utterances as the lab asked for have counted before it.
  | past_size
  // It has a postcode that the lab chose to leave out.
  | left_out
  | imitation
  // Outside any false start, it has xxx, yyy or www, so its length isn't known.
  | unclear
  // The child broke it off, or it has no words but false starts.
  | false_start
  // It has only sounds, actions or words that the transcriber struck out.
  | no_words

// What an utterance that counts was found to hold.
pub data Speech { language: Spoken, words: List<Word>, set_aside: List<SetAside> }

// The language of an utterance.
pub type Spoken =
  | only(Language)
  | mixed
  // None of its words belongs to just one language, and it has no precode that names one. Or it
  // has a shared word, and its other words are from a language that the line isn't in.
  | undetermined

// One word that counts.
pub data Word {
  // The index of its utterance in the report.
  utterance: Size,
  // Its index among that utterance's counted words.
  position: Size,
  // The word as it's looked up: in lower case, without marks, and with _ inside a compound.
  spelling: Text,
  membership: Membership,
  // It's in no list, and has no tag or letter's suffix, but its utterance shows its language. So it
  // adds to that vocabulary if the lab chooses to credit unlisted words.
  is_creditable: Bool = false,
}

// A piece of a counted utterance that isn't one of its words.
pub data SetAside { written: Text, reason: Aside }

// Where an utterance stands in the lab's chosen sample, whatever it holds.
pub type Place = inside | outside_sections | past_size

// The postcodes that exclude an utterance.
pub data Codes { imitation: [Text], leave_out: [Text] }

// Returns the words that count, which is none of an excluded utterance's.
pub fn Utterance.words(self) -> [Word] {
  claim if @verdict is :counted(found) { result == found.words } else { result.size == 0 }

  match @verdict {
    :counted(speech) => speech.words
    :excluded(_) => []
  }
}

// `index` is the utterance's position among the child's.
pub fn judge(turn: Turn, index: Size, place: Place, tagger: Tagger, codes: Codes) -> Utterance {
  claim if succeeds { result.line == turn.line and result.passage == turn.text }
  claim if succeeds { is_traceable(result, index) }
  claim if succeeds { markup.parse(turn.text) succeeds }
  claim if succeeds {
    is_fair(result.verdict, markup.parse(turn.text), place, codes)
  }

  claim if succeeds {
    has_languages(result.verdict, markup.parse(turn.text), tagger)
  }

  claim if succeeds {
    heeds_transcriber(result.verdict, markup.parse(turn.text), tagger)
  }

  claim if succeeds {
    guesses_no_tag(result.verdict, markup.parse(turn.text), tagger.lexicon)
  }

  claim if succeeds {
    marks_creditable(result.verdict, markup.parse(turn.text), tagger)
  }

  verdict = verdict_of(markup.parse(turn.text), index, place, tagger, codes)
  Utterance { line: turn.line, passage: turn.text, verdict }
}

fn verdict_of(marked: Markup, index: Size, place: Place, tagger: Tagger, codes: Codes) -> Verdict {
  claim if succeeds { is_fair(result, marked, place, codes) }
  claim if succeeds { has_languages(result, marked, tagger) }
  claim if succeeds { heeds_transcriber(result, marked, tagger) }
  claim if succeeds { guesses_no_tag(result, marked, tagger.lexicon) }
  claim if succeeds { marks_creditable(result, marked, tagger) }

  for postcode in marked.postcodes { check_parts(postcode, codes) }

  if exclusion(marked, place, codes) is some(reason) { return :excluded(reason) }
  found = speech(marked, index, tagger)
  if marked.precode is none { check_bare_tags(marked, tagger) }
  :counted(found)
}

// Refuses a postcode with a code among its parts, unless the lab has listed the whole of it.
// "[+ imit bch]" may be two codes or one of the lab's own, and a wrong guess changes the score.
fn check_parts(postcode: Str, codes: Codes) {
  parts = unicode.split_where(postcode, c => c.is_space() or is_comma(c))
  if parts.size == 1 { return }
  if is_among(postcode, codes.imitation) or is_among(postcode, codes.leave_out) { return }
  if part_among(parts, codes.imitation) is some(part) { fail BadMarkup.partial_imitation(part) }
  if part_among(parts, codes.leave_out) is some(part) { fail BadMarkup.partial_leave_out(part) }
}

fn part_among(parts: [Str], codes: [Text]) -> Text? {
  for part in parts {
    if not part.is_empty() and is_among(part, codes) { return part }
  }

  none
}

fn exclusion(marked: Markup, place: Place, codes: Codes) -> Exclusion? {
  if place == :outside_sections { return :outside_sections }
  if place == :past_size { return :past_size }
  if marked.postcodes.any(code => is_among(code, codes.leave_out)) { return :left_out }
  if marked.postcodes.any(code => is_among(code, codes.imitation)) { return :imitation }
  if marked.tokens.any(token => token.aside == :unclear) { return :unclear }
  if marked.is_abandoned { return :false_start }
  if marked.tokens.any(token => token.aside is none) { return none }
  if marked.tokens.any(token => token.aside == :false_start) { :false_start } else { :no_words }
}

fn is_among(code: Str, codes: [Text]) -> Bool {
  codes.any(known => unicode.name_key(known) == unicode.name_key(code))
}

fn speech(marked: Markup, utterance: Size, tagger: Tagger) -> Speech {
  claim if succeeds {
    lists_each_token(result.words, result.set_aside, marked.tokens)
  }

  claim if succeeds { has_languages(:counted(result), marked, tagger) }
  claim if succeeds { heeds_transcriber(:counted(result), marked, tagger) }
  claim if succeeds { marks_creditable(:counted(result), marked, tagger) }
  claim if succeeds {
    every position, word in result.words {
      word.utterance == utterance and word.position == position
    }
  }

  var words = List<Word>(), set_aside = List<SetAside>()
  for at, token in marked.tokens {
    invariant lists_each_token(words, set_aside, marked.tokens[..at])
    invariant are_tagged(words, marked.tokens[..at], marked.precode, tagger)
    invariant every position, kept in marked.tokens[..at].filter(each => each.aside is none) {
      words[position].is_creditable
        == (words[position].membership == :neither and kept.tag is none and not kept.is_letter)
    }

    if token.aside is some(reason) {
      set_aside.push(SetAside { written: token.written, reason })
    } else {
      membership = tagger.membership(token, marked.precode)
      words.push(Word {
        utterance,
        position: words.size,
        spelling: token.key,
        membership,
        is_creditable: membership == :neither and token.tag is none and not token.is_letter,
      })
    }
  }

  precoded = if marked.precode is some(code) { tagger.language(code) } else { none }
  var language = spoken(words, precoded)

  // The "big" of "[- spa] pie big@s" mustn't make "pie" English. Nor does "pie" make it mixed.
  has_shared = words.any(word => word.membership == :either)
  if has_shared and language is :only(its) and is_borrowed(its, marked, tagger) {
    language = :undetermined
  }

  // An unlisted word takes its language from the utterance only where a shared word would.
  has_unlisted = words.any(word => word.is_creditable)
  if has_unlisted and not is_lines_own(language, marked, tagger) {
    for edit word in words { word.is_creditable = false }
  }

  Speech { language, words, set_aside }
}

// In "el perro big@s", the header may say that "big" is Spanish, and the line says that it isn't.
// Either guess could hide a switch or make one, unless the lexicon agrees with the header.
fn check_bare_tags(marked: Markup, tagger: Tagger) {
  tagged = marked.tokens.first_where(counts_with_bare_tag) else return
  given = tagger.membership(tagged, none)
  shown = membership_of(shows(:first, marked, tagger), shows(:second, marked, tagger))
  are_listed = marked.tokens.all(token => {
    not counts_with_bare_tag(token) or tagger.lexicon.membership(token.key) == given
  })

  if given is :only(_) and given == shown and not are_listed { fail BadMarkup.doubtful_tag }
}

fn counts_with_bare_tag(token: Token) -> Bool { token.aside is none and token.tag is some(:other) }

fn is_lines_own(language: Spoken, marked: Markup, tagger: Tagger) -> Bool {
  language is :only(its) and not is_borrowed(its, marked, tagger)
}

// The line's words of this language were put into a line of another, by its precode or their tags.
fn is_borrowed(language: Language, marked: Markup, tagger: Tagger) -> Bool {
  code = tagger.lexicon.code(language)
  if marked.precode is some(precode) { return precode != code }
  main = tagger.declared.first() else return false
  main != code and not shows(language, marked, tagger)
}

// An untagged word that counts belongs to this language alone.
fn shows(language: Language, marked: Markup, tagger: Tagger) -> Bool {
  marked.tokens.any(token => {
    token.aside is none
      and token.tag is none
      and not token.is_letter
      and tagger.lexicon.membership(token.key) == :only(language)
  })
}

fn spoken(words: [Word], precoded: Language?) -> Spoken {
  has_first = words.any(word => word.membership == :only(:first))
  has_second = words.any(word => word.membership == :only(:second))
  match (has_first, has_second) {
    (true, true) => :mixed
    (true, false) => :only(:first)
    (false, true) => :only(:second)
    (false, false) => if precoded is some(language) { :only(language) } else { :undetermined }
  }
}
