// Decides whether each of the child's utterances counts, and which of its words do.

import unicode
import ./lexicon { Language, Lexicon, Membership, membership_of }
import ./marks { Aside }
import ./markup { BadMarkup, Markup, Token }
import ./spacing { is_comma }
import ./tagging { Tagger }
import ./transcript { Turn }

// One of the child's lines.
pub data Utterance {
  // Where it begins in the transcript, counting from 1.
  line: Size,
  // The line as it was transcribed, without its speaker code or its links to a recording.
  passage: Text,
  verdict: Verdict,
}

pub type Verdict = counted(Speech) | excluded(Exclusion)

// Why an utterance isn't counted. If several reasons apply, the first of these is given.
pub type Exclusion =
  // The lab chose sections, and it's in none of them.
  | outside_sections
  // As many utterances as the lab asked for have counted before it.
  | past_size
  // It has a postcode that the lab chose to leave out.
  | left_out
  | imitation
  // Outside any false start, it has xxx, yyy or www, so its length isn't known.
  | unclear
  // The child broke it off, or it has no words but false starts.
  | false_start
  // It has only sounds, actions or words that the transcriber struck out.
  | no_words

// What an utterance that counts was found to hold.
pub data Speech { language: Spoken, words: List<Word>, set_aside: List<SetAside> }

// The language of an utterance.
pub type Spoken =
  | only(Language)
  | mixed
  // None of its words belongs to just one language, and it has no precode that names one. Or it
  // has a shared word, and its other words are from a language that the line isn't in.
  | undetermined

// One word that counts.
pub data Word {
  // The index of its utterance in the report.
  utterance: Size,
  // Its index among that utterance's counted words.
  position: Size,
  // The word as it's looked up: in lower case, without marks, and with _ inside a compound.
  spelling: Text,
  membership: Membership,
  // It's in no list, and has no tag or letter's suffix, but its utterance shows its language. So it
  // adds to that vocabulary if the lab chooses to credit unlisted words.
  is_creditable: Bool = false,
}

// A piece of a counted utterance that isn't one of its words.
pub data SetAside { written: Text, reason: Aside }

// Where an utterance stands in the lab's chosen sample, whatever it holds.
pub type Place = inside | outside_sections | past_size

// The postcodes that exclude an utterance.
pub data Codes { imitation: [Text], leave_out: [Text] }

// Returns the words that count, which is none of an excluded utterance's.
pub fn Utterance.words(self) -> [Word] {
  claim if @verdict is :counted(found) { result == found.words } else { result.size == 0 }

  match @verdict {
    :counted(speech) => speech.words
    :excluded(_) => []
  }
}

// `index` is the utterance's position among the child's.
pub fn judge(turn: Turn, index: Size, place: Place, tagger: Tagger, codes: Codes) -> Utterance {
  claim if succeeds { result.line == turn.line and result.passage == turn.text }
  claim if succeeds { is_traceable(result, index) }
  claim if succeeds { markup.parse(turn.text) succeeds }
  claim if succeeds {
    is_fair(result.verdict, markup.parse(turn.text), place, codes)
  }

  claim if succeeds {
    has_languages(result.verdict, markup.parse(turn.text), tagger)
  }

  claim if succeeds {
    heeds_transcriber(result.verdict, markup.parse(turn.text), tagger)
  }

  claim if succeeds {
    guesses_no_tag(result.verdict, markup.parse(turn.text), tagger.lexicon)
  }

  claim if succeeds {
    marks_creditable(result.verdict, markup.parse(turn.text), tagger)
  }

  verdict = verdict_of(markup.parse(turn.text), index, place, tagger, codes)
  Utterance { line: turn.line, passage: turn.text, verdict }
}

// A counted utterance has words, and each of them says where it is.
pub spec fn is_traceable(said: Utterance, index: Int) -> Bool {
  :counted(found) = said.verdict else return true
  found.words.size > 0 and every position, word in found.words {
    word.utterance == index and word.position == position
  }
}

// The word is a counted one, and is at the place that it gives.
pub spec fn leads_back(word: Word, utterances: [Utterance]) -> Bool {
  utterances.get(word.utterance) is some(said)
    and said.verdict is :counted(found)
    and found.words.get(word.position) is some(there)
    and there == word
}

// An exclusion gives the first reason that applies. Any other utterance counts, and each of its
// tokens is a word or is listed as set aside.
pub spec fn is_fair(verdict: Verdict, marked: Markup, place: Place, codes: Codes) -> Bool {
  is_left_out = has_postcode(marked, codes.leave_out)
  is_imitated = has_postcode(marked, codes.imitation)
  is_clear = every token in marked.tokens { token.aside != :unclear }
  has_false_start = any token in marked.tokens { token.aside == :false_start }
  kept = marked.tokens.filter(token => token.aside is none)
  match verdict {
    :excluded(:outside_sections) => place == :outside_sections
    :excluded(:past_size) => place == :past_size
    _ if place != :inside => false
    :excluded(:left_out) => is_left_out
    _ if is_left_out => false
    :excluded(:imitation) => is_imitated
    _ if is_imitated => false
    :excluded(:unclear) => not is_clear
    _ if not is_clear => false
    :excluded(:false_start) => marked.is_abandoned or (kept.size == 0 and has_false_start)
    _ if marked.is_abandoned => false
    :excluded(:no_words) => kept.size == 0 and not has_false_start
    :counted(found) =>
      kept.size > 0 and lists_each_token(found.words, found.set_aside, marked.tokens)
  }
}

pub spec fn has_postcode(marked: Markup, codes: [Text]) -> Bool {
  any code in marked.postcodes {
    any known in codes { unicode.name_key(known) == unicode.name_key(code) }
  }
}

spec fn lists_each_token(words: [Word], set_aside: [SetAside], tokens: [Token]) -> Bool {
  kept = tokens.filter(token => token.aside is none)
  others = tokens.filter(token => token.aside is not none)
  words.map(word => word.spelling) == kept.map(token => token.key)
    and words.size + set_aside.size == tokens.size
    and set_aside.map(piece => piece.written) == others.map(token => token.written)
    and set_aside.map(piece => some(piece.reason)) == others.map(token => token.aside)
}

// Each word is in the language that the tagger gives it. The utterance is in that of its words
// that belong to just one, or else in that of its precode.
pub spec fn has_languages(verdict: Verdict, marked: Markup, tagger: Tagger) -> Bool {
  :counted(found) = verdict else return true
  are_tagged(found.words, marked.tokens, marked.precode, tagger) and match found.language {
    :mixed => has_word_in(found, :first) and has_word_in(found, :second)
    :only(:first) => not has_word_in(found, :second)
      and (has_word_in(found, :first) or marked.precode == tagger.lexicon.code(:first))
    :only(:second) => not has_word_in(found, :first)
      and (has_word_in(found, :second) or marked.precode == tagger.lexicon.code(:second))
    :undetermined => match (has_word_in(found, :first), has_word_in(found, :second)) {
      (true, true) => false
      (true, false) => not may_be_in(found, :first, marked, tagger)
      (false, true) => not may_be_in(found, :second, marked, tagger)
      (false, false) => not tagger.knows(marked.precode)
    }
  }
}

// A shared word is credited to its utterance's language, so that's never one that the transcriber
// said the line isn't in.
pub spec fn heeds_transcriber(verdict: Verdict, marked: Markup, tagger: Tagger) -> Bool {
  :counted(found) = verdict else return true
  :only(language) = found.language else return true
  may_be_in(found, language, marked, tagger)
}

// With no precode, a word with a bare @s is in the one language that the untagged words show only
// if the lexicon has it in just that language.
pub spec fn guesses_no_tag(verdict: Verdict, marked: Markup, lexicon: Lexicon) -> Bool {
  :counted(found) = verdict else return true
  kept = marked.tokens.filter(token => token.aside is none)
  shown = membership_of(
    has_untagged_word(:first, marked, lexicon),
    has_untagged_word(:second, marked, lexicon),
  )

  found.words.size == kept.size and every at, token in kept {
    if marked.precode is none and token.tag is some(:other) and shown is :only(_) {
      found.words[at].membership != shown or lexicon.membership(token.key) == shown
    }
  }
}

// A word can be credited just if it's untagged, isn't a letter and is in no list, and its utterance
// and its line are in the same one of the two languages.
pub spec fn marks_creditable(verdict: Verdict, marked: Markup, tagger: Tagger) -> Bool {
  :counted(found) = verdict else return true
  kept = marked.tokens.filter(token => token.aside is none)
  is_shown = found.language is :only(language) and line_is_in(language, marked, tagger)
  found.words.size == kept.size and every at, token in kept {
    found.words[at].is_creditable
      == (is_shown
        and token.tag is none
        and not token.is_letter
        and tagger.lexicon.membership(token.key) == :neither)
  }
}

spec fn may_be_in(found: Speech, language: Language, marked: Markup, tagger: Tagger) -> Bool {
  line_is_in(language, marked, tagger) or every word in found.words { word.membership != :either }
}

// With no precode, only an untagged word can overrule the header.
spec fn line_is_in(language: Language, marked: Markup, tagger: Tagger) -> Bool {
  stated = (marked.precode else tagger.declared.first()) else return true
  stated == tagger.lexicon.code(language)
    or (marked.precode is none and has_untagged_word(language, marked, tagger.lexicon))
}

spec fn has_untagged_word(language: Language, marked: Markup, lexicon: Lexicon) -> Bool {
  any token in marked.tokens {
    token.aside is none
      and token.tag is none
      and not token.is_letter
      and lexicon.membership(token.key) == :only(language)
  }
}

spec fn are_tagged(words: [Word], tokens: [Token], precode: Text?, tagger: Tagger) -> Bool {
  kept = tokens.filter(token => token.aside is none)
  words.size == kept.size
    and every at, token in kept { tagger.gives(token, precode, words[at].membership) }
}

spec fn has_word_in(found: Speech, language: Language) -> Bool {
  any word in found.words { word.membership == :only(language) }
}

fn verdict_of(marked: Markup, index: Size, place: Place, tagger: Tagger, codes: Codes) -> Verdict {
  claim if succeeds { is_fair(result, marked, place, codes) }
  claim if succeeds { has_languages(result, marked, tagger) }
  claim if succeeds { heeds_transcriber(result, marked, tagger) }
  claim if succeeds { guesses_no_tag(result, marked, tagger.lexicon) }
  claim if succeeds { marks_creditable(result, marked, tagger) }

  for postcode in marked.postcodes { check_parts(postcode, codes) }

  if exclusion(marked, place, codes) is some(reason) { return :excluded(reason) }
  found = speech(marked, index, tagger)
  if marked.precode is none { check_bare_tags(marked, tagger) }
  :counted(found)
}

// Refuses a postcode with a code among its parts, unless the lab has listed the whole of it.
// "[+ imit bch]" may be two codes or one of the lab's own, and a wrong guess changes the score.
fn check_parts(postcode: Str, codes: Codes) {
  parts = unicode.split_where(postcode, c => c.is_space() or is_comma(c))
  if parts.size == 1 { return }
  if is_among(postcode, codes.imitation) or is_among(postcode, codes.leave_out) { return }
  if part_among(parts, codes.imitation) is some(part) { fail BadMarkup.partial_imitation(part) }
  if part_among(parts, codes.leave_out) is some(part) { fail BadMarkup.partial_leave_out(part) }
}

fn part_among(parts: [Str], codes: [Text]) -> Text? {
  for part in parts {
    if not part.is_empty() and is_among(part, codes) { return part }
  }

  none
}

fn exclusion(marked: Markup, place: Place, codes: Codes) -> Exclusion? {
  if place == :outside_sections { return :outside_sections }
  if place == :past_size { return :past_size }
  if marked.postcodes.any(code => is_among(code, codes.leave_out)) { return :left_out }
  if marked.postcodes.any(code => is_among(code, codes.imitation)) { return :imitation }
  if marked.tokens.any(token => token.aside == :unclear) { return :unclear }
  if marked.is_abandoned { return :false_start }
  if marked.tokens.any(token => token.aside is none) { return none }
  if marked.tokens.any(token => token.aside == :false_start) { :false_start } else { :no_words }
}

fn is_among(code: Str, codes: [Text]) -> Bool {
  codes.any(known => unicode.name_key(known) == unicode.name_key(code))
}

fn speech(marked: Markup, utterance: Size, tagger: Tagger) -> Speech {
  claim if succeeds {
    lists_each_token(result.words, result.set_aside, marked.tokens)
  }

  claim if succeeds { has_languages(:counted(result), marked, tagger) }
  claim if succeeds { heeds_transcriber(:counted(result), marked, tagger) }
  claim if succeeds { marks_creditable(:counted(result), marked, tagger) }
  claim if succeeds {
    every position, word in result.words {
      word.utterance == utterance and word.position == position
    }
  }

  var words = List<Word>(), set_aside = List<SetAside>()
  for at, token in marked.tokens {
    invariant lists_each_token(words, set_aside, marked.tokens[..at])
    invariant are_tagged(words, marked.tokens[..at], marked.precode, tagger)
    invariant every position, kept in marked.tokens[..at].filter(each => each.aside is none) {
      words[position].is_creditable
        == (words[position].membership == :neither and kept.tag is none and not kept.is_letter)
    }

    if token.aside is some(reason) {
      set_aside.push(SetAside { written: token.written, reason })
    } else {
      membership = tagger.membership(token, marked.precode)
      words.push(Word {
        utterance,
        position: words.size,
        spelling: token.key,
        membership,
        is_creditable: membership == :neither and token.tag is none and not token.is_letter,
      })
    }
  }

  precoded = if marked.precode is some(code) { tagger.language(code) } else { none }
  var language = spoken(words, precoded)

  // The "big" of "[- spa] pie big@s" mustn't make "pie" English. Nor does "pie" make it mixed.
  has_shared = words.any(word => word.membership == :either)
  if has_shared and language is :only(its) and is_borrowed(its, marked, tagger) {
    language = :undetermined
  }

  // An unlisted word takes its language from the utterance only where a shared word would.
  has_unlisted = words.any(word => word.is_creditable)
  if has_unlisted and not is_lines_own(language, marked, tagger) {
    for edit word in words { word.is_creditable = false }
  }

  Speech { language, words, set_aside }
}

// In "el perro big@s", the header may say that "big" is Spanish, and the line says that it isn't.
// Either guess could hide a switch or make one, unless the lexicon agrees with the header.
fn check_bare_tags(marked: Markup, tagger: Tagger) {
  tagged = marked.tokens.first_where(counts_with_bare_tag) else return
  given = tagger.membership(tagged, none)
  shown = membership_of(shows(:first, marked, tagger), shows(:second, marked, tagger))
  are_listed = marked.tokens.all(token => {
    not counts_with_bare_tag(token) or tagger.lexicon.membership(token.key) == given
  })

  if given is :only(_) and given == shown and not are_listed { fail BadMarkup.doubtful_tag }
}

fn counts_with_bare_tag(token: Token) -> Bool { token.aside is none and token.tag is some(:other) }

fn is_lines_own(language: Spoken, marked: Markup, tagger: Tagger) -> Bool {
  language is :only(its) and not is_borrowed(its, marked, tagger)
}

// The line's words of this language were put into a line of another, by its precode or their tags.
fn is_borrowed(language: Language, marked: Markup, tagger: Tagger) -> Bool {
  code = tagger.lexicon.code(language)
  if marked.precode is some(precode) { return precode != code }
  main = tagger.declared.first() else return false
  main != code and not shows(language, marked, tagger)
}

// An untagged word that counts belongs to this language alone.
fn shows(language: Language, marked: Markup, tagger: Tagger) -> Bool {
  marked.tokens.any(token => {
    token.aside is none
      and token.tag is none
      and not token.is_letter
      and tagger.lexicon.membership(token.key) == :only(language)
  })
}

fn spoken(words: [Word], precoded: Language?) -> Spoken {
  has_first = words.any(word => word.membership == :only(:first))
  has_second = words.any(word => word.membership == :only(:second))
  match (has_first, has_second) {
    (true, true) => :mixed
    (true, false) => :only(:first)
    (false, true) => :only(:second)
    (false, false) => if precoded is some(language) { :only(language) } else { :undetermined }
  }
}
