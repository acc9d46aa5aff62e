// What the claims on a vocabulary mean. None of this calls the code that it judges.

part of vocabulary

// No vocabulary has a concept twice, and the combined one has all that either language's has.
pub spec fn counts_once(found: Vocabulary) -> Bool {
  are_distinct(found.combined)
    and are_distinct(found.first)
    and are_distinct(found.second)
    and every concept in found.first { includes(found.combined, concept.meaning) }
    and every concept in found.second { includes(found.combined, concept.meaning) }
}

// A vocabulary has a concept just if a counted word names it there, and lists just those words, in
// order. With no language, it's the combined vocabulary.
pub spec fn is_exact(
  all: [Concept],
  utterances: [Utterance],
  language: Language?,
  lexicon: Lexicon,
  credits: Bool,
) -> Bool {
  is_backed = every concept in all {
    concept.words.size > 0
      and concept.words == words_for(concept.meaning, utterances, language, lexicon, credits)
  }

  is_backed and every meaning: Meaning {
    meaning is :uncertain(_)
      or includes(all, meaning)
      or words_for(meaning, utterances, language, lexicon, credits).size == 0
  }
}

// A word of uncertain meaning is a concept only if it can't mean the same as any other that's
// counted. And no unsettled word is left out unless it may mean the same as one that is.
pub spec fn counts_uncertain_just_if_new(found: Vocabulary, lexicon: Lexicon) -> Bool {
  are_apart(found.combined, found.combined, lexicon)
    and every word in found.unsettled { is_covered(word.spelling, found.combined, lexicon) }
}

spec fn are_apart(all: [Concept], others: [Concept], lexicon: Lexicon) -> Bool {
  every concept in all {
    if concept.meaning is :uncertain(spelling) {
      every other in others {
        other.meaning == concept.meaning or not may_mean(spelling, other.meaning, lexicon)
      }
    }
  }
}

spec fn is_covered(spelling: Str, all: [Concept], lexicon: Lexicon) -> Bool {
  any concept in all { may_mean(spelling, concept.meaning, lexicon) }
}

spec fn may_mean(spelling: Str, meaning: Meaning, lexicon: Lexicon) -> Bool {
  :uncertain(other) = meaning else return can_mean(spelling, meaning, lexicon)
  can_mean(spelling, lexicon.meaning(other, :first), lexicon)
    or can_mean(spelling, lexicon.meaning(other, :second), lexicon)
}

spec fn can_mean(spelling: Str, meaning: Meaning, lexicon: Lexicon) -> Bool {
  lexicon.meaning(spelling, :first) == meaning or lexicon.meaning(spelling, :second) == meaning
}

// The words that count in neither language's vocabulary are all listed, in order.
pub spec fn lists_the_rest(found: Vocabulary, utterances: [Utterance], credits: Bool) -> Bool {
  found.unsettled == unsettled_words(utterances)
    and found.unlisted == unlisted_words(utterances, credits)
}

spec fn unsettled_words(utterances: [Utterance]) -> [Word] {
  utterances.flat_map(said => said.words().filter(word => is_unsettled(word, said)))
}

spec fn unlisted_words(utterances: [Utterance], credits: Bool) -> [Word] {
  utterances.flat_map(said => said.words().filter(word => is_unlisted(word, said, credits)))
}

// The counted words that name a meaning in one language, or with none, in any.
spec fn words_for(
  meaning: Meaning,
  utterances: [Utterance],
  language: Language?,
  lexicon: Lexicon,
  credits: Bool,
) -> [Word] {
  utterances.flat_map(
    said => said.words().filter(word => names(word, said, meaning, language, lexicon, credits))
  )
}

spec fn names(
  word: Word,
  said: Utterance,
  meaning: Meaning,
  language: Language?,
  lexicon: Lexicon,
  credits: Bool,
) -> Bool {
  if meaning is :uncertain(spelling) {
    return language is none and is_unsettled(word, said) and word.spelling == spelling
  }

  as_first = lexicon.meaning(word.spelling, :first) == meaning
  as_second = lexicon.meaning(word.spelling, :second) == meaning
  (as_first and adds_to(word, said, :first, credits) and language != :second)
    or (as_second and adds_to(word, said, :second, credits) and language != :first)
    or (as_first and as_second and is_unsettled(word, said) and language is none)
}

spec fn adds_to(word: Word, said: Utterance, language: Language, credits: Bool) -> Bool {
  if word.membership != :neither { return is_in(word, said, language) }
  credits
    and word.is_creditable
    and said.verdict is :counted(speech)
    and speech.language == :only(language)
}

spec fn is_unlisted(word: Word, said: Utterance, credits: Bool) -> Bool {
  word.membership == :neither
    and not adds_to(word, said, :first, credits)
    and not adds_to(word, said, :second, credits)
}

spec fn is_in(word: Word, said: Utterance, language: Language) -> Bool {
  word.membership == :only(language)
    or (word.membership == :either
      and said.verdict is :counted(speech)
      and speech.language == :only(language))
}

spec fn is_unsettled(word: Word, said: Utterance) -> Bool {
  word.membership == :either and not is_in(word, said, :first) and not is_in(word, said, :second)
}

pub spec fn has_no_unlisted_word(found: Vocabulary) -> Bool {
  every concept in found.combined { are_listed(concept.words) }
    and every concept in found.first { are_listed(concept.words) }
    and every concept in found.second { are_listed(concept.words) }
}

spec fn are_listed(words: [Word]) -> Bool {
  every word in words { word.membership != :neither }
}

// Each vocabulary has all of the earlier one's concepts, leaving aside those of uncertain meaning.
pub spec fn keeps_concepts(found: Vocabulary, earlier: Vocabulary) -> Bool {
  keeps(found.combined, earlier.combined)
    and keeps(found.first, earlier.first)
    and keeps(found.second, earlier.second)
}

spec fn keeps(all: [Concept], earlier: [Concept]) -> Bool {
  every concept in earlier {
    concept.meaning is :uncertain(_) or includes(all, concept.meaning)
  }
}

// Each listed word leads back to its passage, so none was excluded or set aside.
pub spec fn cites_counted_words(found: Vocabulary, utterances: [Utterance]) -> Bool {
  lead_back(found.unsettled, utterances)
    and lead_back(found.unlisted, utterances)
    and every concept in found.combined { lead_back(concept.words, utterances) }
    and every concept in found.first { lead_back(concept.words, utterances) }
    and every concept in found.second { lead_back(concept.words, utterances) }
}

spec fn lead_back(words: [Word], utterances: [Utterance]) -> Bool {
  every word in words { utterance.leads_back(word, utterances) }
}

// Counting both languages never gives a child fewer concepts than counting one would.
pub proof fn combined_is_never_smaller(found: Vocabulary) {
  require counts_once(found)
  claim found.combined.size >= max(found.first.size, found.second.size)

  meanings = found.combined.map(concept => concept.meaning)
  pigeonhole(found.first, concept => concept.meaning, meanings)
  pigeonhole(found.second, concept => concept.meaning, meanings)
}

spec fn are_distinct(all: [Concept]) -> Bool {
  every i in 0..all.size {
    every j in 0..i { all[i].meaning != all[j].meaning }
  }
}

spec fn includes(all: [Concept], meaning: Meaning) -> Bool {
  any concept in all { concept.meaning == meaning }
}
