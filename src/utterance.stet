// Decides whether each of the child's utterances counts, and which of its words do.

import ./lexicon { Language, Membership }
import ./markup { Aside, Markup }
import ./tagging { Tagger }
import ./transcript { Turn }

// One of the child's lines.
pub data Utterance {
  // Where it begins in the transcript, counting from 1.
  line: Size,
  // The line as it was transcribed, without its speaker code or its links to a recording.
  passage: Text,
  verdict: Verdict,
}

pub type Verdict = counted(Speech) | excluded(Exclusion)

// Why an utterance isn't counted. If several reasons apply, the first of these is given.
pub type Exclusion =
  | imitation
  // Outside any false start, it has xxx, yyy or www, so its length isn't known.
  | unclear
  // The child broke it off, or it has no words but false starts.
  | false_start
  // It has only sounds, actions or words that the transcriber struck out.
  | no_words

// What an utterance that counts was found to hold.
pub data Speech { language: Spoken, words: List<Word>, set_aside: List<SetAside> }

// The language of an utterance.
pub type Spoken =
  | only(Language)
  | mixed
  // None of its words belongs to just one language, and it has no precode that names one.
  | undetermined

// One word that counts.
pub data Word {
  // The index of its utterance in the report.
  utterance: Size,
  // Its index among that utterance's counted words.
  position: Size,
  // The word as it's looked up: in lower case, without marks, and with _ inside a compound.
  spelling: Text,
  membership: Membership,
}

// A piece of a counted utterance that isn't one of its words.
pub data SetAside { written: Text, reason: Aside }

// Returns the words that count, which is none of an excluded utterance's.
pub fn Utterance.words(self) -> [Word] {
  match @verdict {
    :counted(speech) => speech.words
    :excluded(_) => []
  }
}

// `index` is the utterance's place among the child's.
pub fn judge(turn: Turn, index: Size, tagger: Tagger, imitation_codes: [Text]) -> Utterance {
  claim if succeeds { result.line == turn.line and result.passage == turn.text }
  claim if succeeds { is_traceable(result, index) }

  verdict = verdict_of(markup.parse(turn.text), index, tagger, imitation_codes)
  Utterance { line: turn.line, passage: turn.text, verdict }
}

// A counted utterance has words, and each of them says where it is.
pub spec fn is_traceable(said: Utterance, index: Int) -> Bool {
  :counted(found) = said.verdict else return true
  found.words.size > 0 and every position, word in found.words {
    word.utterance == index and word.position == position
  }
}

fn verdict_of(marked: Markup, index: Size, tagger: Tagger, imitation_codes: [Text]) -> Verdict {
  spec is_imitated = any code in marked.postcodes {
    any known in imitation_codes { known.equals_no_case_ascii(code) }
  }

  spec is_clear = every token in marked.tokens { token.aside != :unclear }
  spec kept = marked.tokens.filter(token => token.aside is none)

  claim if succeeds {
    (result is :counted(_))
      == (not is_imitated and is_clear and not marked.is_abandoned and kept.size > 0)
  }

  claim if succeeds and result is :counted(found) {
    found.words.map(word => word.spelling) == kept.map(token => token.key)
      and found.words.size + found.set_aside.size == marked.tokens.size
  }

  match exclusion(marked, imitation_codes) {
    some(reason) => :excluded(reason)
    none => :counted(speech(marked, index, tagger))
  }
}

fn exclusion(marked: Markup, imitation_codes: [Text]) -> Exclusion? {
  if marked.postcodes.any(code => imitation_codes.any(known => known.equals_no_case_ascii(code))) {
    return :imitation
  }

  if marked.tokens.any(token => token.aside == :unclear) { return :unclear }
  if marked.is_abandoned { return :false_start }
  if marked.tokens.any(token => token.aside is none) { return none }
  if marked.tokens.any(token => token.aside == :false_start) { :false_start } else { :no_words }
}

fn speech(marked: Markup, utterance: Size, tagger: Tagger) -> Speech {
  var words = List<Word>(), set_aside = List<SetAside>()
  for token in marked.tokens {
    if token.aside is some(reason) {
      set_aside.push(SetAside { written: token.written, reason })
    } else {
      membership = tagger.membership(token, marked.precode)
      words.push(Word { utterance, position: words.size, spelling: token.key, membership })
    }
  }

  precoded = if marked.precode is some(code) { tagger.language(code) } else { none }
  Speech { language: spoken(words, precoded), words, set_aside }
}

fn spoken(words: [Word], precoded: Language?) -> Spoken {
  has_first = words.any(word => word.membership == :only(:first))
  has_second = words.any(word => word.membership == :only(:second))
  match (has_first, has_second) {
    (true, true) => :mixed
    (true, false) => :only(:first)
    (false, true) => :only(:second)
    (false, false) => if precoded is some(language) { :only(language) } else { :undetermined }
  }
}
