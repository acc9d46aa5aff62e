// What the claims on an utterance mean.

part of utterance

// A counted utterance has words, and each of them says where it is.
pub spec fn is_traceable(said: Utterance, index: Int) -> Bool {
  :counted(found) = said.verdict else return true
  found.words.size > 0 and every position, word in found.words {
    word.utterance == index and word.position == position
  }
}

// The word is a counted one, and is at the place that it gives.
pub spec fn leads_back(word: Word, utterances: [Utterance]) -> Bool {
  utterances.get(word.utterance) is some(said)
    and said.verdict is :counted(found)
    and found.words.get(word.position) is some(there)
    and there == word
}

// An exclusion gives the first reason that applies. Any other utterance counts, and each of its
// tokens is a word or is listed as set aside.
pub spec fn is_fair(verdict: Verdict, marked: Markup, place: Place, codes: Codes) -> Bool {
  is_left_out = has_postcode(marked, codes.leave_out)
  is_imitated = has_postcode(marked, codes.imitation)
  is_clear = every token in marked.tokens { token.aside != :unclear }
  has_false_start = any token in marked.tokens { token.aside == :false_start }
  kept = marked.tokens.filter(token => token.aside is none)
  match verdict {
    :excluded(:outside_sections) => place == :outside_sections
    :excluded(:past_size) => place == :past_size
    _ if place != :inside => false
    :excluded(:left_out) => is_left_out
    _ if is_left_out => false
    :excluded(:imitation) => is_imitated
    _ if is_imitated => false
    :excluded(:unclear) => not is_clear
    _ if not is_clear => false
    :excluded(:false_start) => marked.is_abandoned or (kept.size == 0 and has_false_start)
    _ if marked.is_abandoned => false
    :excluded(:no_words) => kept.size == 0 and not has_false_start
    :counted(found) =>
      kept.size > 0 and lists_each_token(found.words, found.set_aside, marked.tokens)
  }
}

pub spec fn has_postcode(marked: Markup, codes: [Text]) -> Bool {
  any code in marked.postcodes {
    any known in codes { unicode.name_key(known) == unicode.name_key(code) }
  }
}

spec fn lists_each_token(words: [Word], set_aside: [SetAside], tokens: [Token]) -> Bool {
  kept = tokens.filter(token => token.aside is none)
  others = tokens.filter(token => token.aside is not none)
  words.map(word => word.spelling) == kept.map(token => token.key)
    and words.size + set_aside.size == tokens.size
    and set_aside.map(piece => piece.written) == others.map(token => token.written)
    and set_aside.map(piece => some(piece.reason)) == others.map(token => token.aside)
}

// A counted utterance keeps each of the four rules on languages that follow.
pub spec fn keeps_language_rules(verdict: Verdict, marked: Markup, tagger: Tagger) -> Bool {
  has_languages(verdict, marked, tagger)
    and heeds_transcriber(verdict, marked, tagger)
    and guesses_no_tag(verdict, marked, tagger.lexicon)
    and marks_creditable(verdict, marked, tagger)
}

// Each word is in the language that the tagger gives it. The utterance is in that of its words
// that belong to just one, or else in that of its precode.
spec fn has_languages(verdict: Verdict, marked: Markup, tagger: Tagger) -> Bool {
  :counted(found) = verdict else return true
  are_tagged(found.words, marked.tokens, marked.precode, tagger) and match found.language {
    :mixed => has_word_in(found, :first) and has_word_in(found, :second)
    :only(:first) => not has_word_in(found, :second)
      and (has_word_in(found, :first) or marked.precode == tagger.lexicon.code(:first))
    :only(:second) => not has_word_in(found, :first)
      and (has_word_in(found, :second) or marked.precode == tagger.lexicon.code(:second))
    :undetermined => match (has_word_in(found, :first), has_word_in(found, :second)) {
      (true, true) => false
      (true, false) => not may_be_in(found, :first, marked, tagger)
      (false, true) => not may_be_in(found, :second, marked, tagger)
      (false, false) => not tagger.knows(marked.precode)
    }
  }
}

// A shared word adds to the vocabulary of its utterance's language, so that's never one that the
// transcriber said the line isn't in.
spec fn heeds_transcriber(verdict: Verdict, marked: Markup, tagger: Tagger) -> Bool {
  :counted(found) = verdict else return true
  :only(language) = found.language else return true
  may_be_in(found, language, marked, tagger)
}

// A bare @s never hides a switch. With no precode, its word is in the one language that the
// untagged words show only if the lexicon has it in just that language.
spec fn guesses_no_tag(verdict: Verdict, marked: Markup, lexicon: Lexicon) -> Bool {
  :counted(found) = verdict else return true
  kept = marked.tokens.filter(token => token.aside is none)
  shown = membership_of(
    has_untagged_word(:first, marked, lexicon),
    has_untagged_word(:second, marked, lexicon),
  )

  found.words.size == kept.size and every at, token in kept {
    if marked.precode is none and token.tag is some(:other) and shown is :only(_) {
      found.words[at].membership != shown or lexicon.membership(token.key) == shown
    }
  }
}

// A word can be credited just if it's untagged, isn't a letter and is in no list, and its utterance
// and its line are in the same one of the two languages.
spec fn marks_creditable(verdict: Verdict, marked: Markup, tagger: Tagger) -> Bool {
  :counted(found) = verdict else return true
  kept = marked.tokens.filter(token => token.aside is none)
  is_shown = found.language is :only(language) and line_is_in(language, marked, tagger)
  found.words.size == kept.size and every at, token in kept {
    found.words[at].is_creditable
      == (is_shown
        and token.tag is none
        and not token.is_letter
        and tagger.lexicon.membership(token.key) == :neither)
  }
}

spec fn may_be_in(found: Speech, language: Language, marked: Markup, tagger: Tagger) -> Bool {
  line_is_in(language, marked, tagger) or every word in found.words { word.membership != :either }
}

// With no precode, only an untagged word can overrule the header.
spec fn line_is_in(language: Language, marked: Markup, tagger: Tagger) -> Bool {
  stated = (marked.precode else tagger.declared.first()) else return true
  stated == tagger.lexicon.code(language)
    or (marked.precode is none and has_untagged_word(language, marked, tagger.lexicon))
}

spec fn has_untagged_word(language: Language, marked: Markup, lexicon: Lexicon) -> Bool {
  any token in marked.tokens {
    token.aside is none
      and token.tag is none
      and not token.is_letter
      and lexicon.membership(token.key) == :only(language)
  }
}

spec fn are_tagged(words: [Word], tokens: [Token], precode: Text?, tagger: Tagger) -> Bool {
  kept = tokens.filter(token => token.aside is none)
  words.size == kept.size
    and every at, token in kept { tagger.gives(token, precode, words[at].membership) }
}

spec fn has_word_in(found: Speech, language: Language) -> Bool {
  any word in found.words { word.membership == :only(language) }
}

spec fn are_given(all: [Membership], tokens: [Token], precode: Text?, tagger: Tagger) -> Bool {
  all.size == tokens.size and every at, token in tokens {
    if token.aside is none { tagger.gives(token, precode, all[at]) } else { all[at] == :neither }
  }
}
