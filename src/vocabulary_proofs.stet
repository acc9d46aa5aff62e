// The terms and lemmas that only the vocabulary's own proofs use.

part of vocabulary

spec fn has_just(
  mentions: [Mention],
  utterances: [Utterance],
  lexicon: Lexicon,
  credits: Bool,
) -> Bool {
  every meaning: Meaning, language: Language? {
    meaning is :uncertain(_)
      or mentioned(meaning, mentions, language)
        == words_for(meaning, utterances, language, lexicon, credits)
  }
}

spec fn mentioned(meaning: Meaning, mentions: [Mention], language: Language?) -> [Word] {
  chosen = if language is none {
    mentions
  } else {
    mentions.filter(mention => mention.language == language)
  }

  chosen.filter(mention => mention.meaning == meaning).map(mention => mention.word)
}

spec fn lists_spelling(concept: Concept, unsettled: [Word]) -> Bool {
  concept.meaning is :uncertain(spelling)
    and concept.words.size > 0
    and concept.words == unsettled.filter(word => word.spelling == spelling)
}

proof fn uncertain_words(spelling: Text, utterances: [Utterance], lexicon: Lexicon, credits: Bool) {
  claim words_for(:uncertain(spelling), utterances, none, lexicon, credits)
    == unsettled_words(utterances).filter(word => word.spelling == spelling)

  if utterances.last() is some(said) {
    earlier = utterances[..utterances.size - 1]
    uncertain_words(spelling, earlier, lexicon, credits)
    uncertain_words_of(said, said.words(), spelling, lexicon, credits)
    filter_join(
      unsettled_words(earlier),
      said.words().filter(word => is_unsettled(word, said)),
      word => word.spelling == spelling,
    )
  }
}

proof fn uncertain_words_of(
  said: Utterance,
  words: [Word],
  spelling: Text,
  lexicon: Lexicon,
  credits: Bool,
) {
  claim words.filter(word => names(word, said, :uncertain(spelling), none, lexicon, credits))
    == words.filter(word => is_unsettled(word, said)).filter(word => word.spelling == spelling)
}

pub proof fn exact_words_lead_back(
  found: Vocabulary,
  utterances: [Utterance],
  lexicon: Lexicon,
  credits: Bool,
) {
  require every index, said in utterances { utterance.is_traceable(said, index) }
  require is_exact(found.first, utterances, :first, lexicon, credits)
  require is_exact(found.second, utterances, :second, lexicon, credits)
  require is_exact(found.combined, utterances, none, lexicon, credits)
  require lists_the_rest(found, utterances, credits)
  claim cites_counted_words(found, utterances)

  prove every said in utterances { lead_back(said.words(), utterances) }
  prove every meaning: Meaning, language: Language? {
    lead_back(words_for(meaning, utterances, language, lexicon, credits), utterances)
  }
}

pub proof fn no_credit_unasked(
  found: Vocabulary,
  utterances: [Utterance],
  lexicon: Lexicon,
  credits: Bool,
) {
  require is_exact(found.first, utterances, :first, lexicon, credits)
  require is_exact(found.second, utterances, :second, lexicon, credits)
  require is_exact(found.combined, utterances, none, lexicon, credits)
  claim credits or has_no_unlisted_word(found)

  prove every meaning: Meaning, language: Language? {
    credits or are_listed(words_for(meaning, utterances, language, lexicon, credits))
  }
}

pub proof fn credit_keeps(
  on: [Concept],
  off: [Concept],
  utterances: [Utterance],
  language: Language?,
  lexicon: Lexicon,
) {
  require is_exact(on, utterances, language, lexicon, true)
  require is_exact(off, utterances, language, lexicon, false)
  claim keeps(on, off)
}
