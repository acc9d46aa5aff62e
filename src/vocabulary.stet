// Counts the distinct concepts that the child named, in each language and in both together.

part vocabulary_rules, vocabulary_proofs

import ./lexicon { Language, Lexicon, Meaning }
import ./utterance { Spoken, Utterance, Word }

// One idea, with each time that the child named it.
pub data Concept { meaning: Meaning, words: List<Word> }

pub data Vocabulary {
  // Each concept once, in whichever languages it was named.
  combined: List<Concept>,
  first: List<Concept>,
  second: List<Concept>,
  // Words of either language that their utterance doesn't settle. They count in neither language's
  // vocabulary, but may in the combined one.
  unsettled: List<Word>,
  // Words of neither language that aren't credited, and so count in no vocabulary.
  unlisted: List<Word>,
}

// A word whose meaning is known, though its language may not be.
data Mention { word: Word, meaning: Meaning, language: Language? }
  where meaning is not :uncertain(_)

// `credits` is the lab's choice to credit unlisted words.
pub fn measure(utterances: [Utterance], lexicon: Lexicon, credits: Bool) -> Vocabulary {
  claim counts_once(result)
  claim is_exact(result.first, utterances, :first, lexicon, credits)
  claim is_exact(result.second, utterances, :second, lexicon, credits)
  claim is_exact(result.combined, utterances, none, lexicon, credits)
  claim lists_the_rest(result, utterances, credits)
  claim counts_uncertain_just_if_new(result, lexicon)

  var unsettled = List<Word>(), unlisted = List<Word>()
  for index, said in utterances {
    invariant unsettled == unsettled_words(utterances[..index])
    invariant unlisted == unlisted_words(utterances[..index], credits)

    :counted(speech) = said.verdict else continue
    for at, word in speech.words {
      invariant unsettled
        == unsettled_words(utterances[..index])
          + speech.words[..at].filter(each => is_unsettled(each, said))
      invariant unlisted
        == unlisted_words(utterances[..index], credits)
          + speech.words[..at].filter(each => is_unlisted(each, said, credits))

      if vocabulary_language(word, speech.language, credits) is not none { continue }
      if word.membership == :neither { unlisted.push(word) } else { unsettled.push(word) }
    }
  }

  mentions = all_mentions(utterances, lexicon, credits)
  certain = concepts(mentions)
  prove every meaning: Meaning {
    mentioned(meaning, mentions, none)
      == mentions.filter(mention => mention.meaning == meaning).map(mention => mention.word)
  }

  prove is_exact(certain, utterances, none, lexicon, credits)
  prove every spelling: Text {
    words_for(:uncertain(spelling), utterances, none, lexicon, credits)
      == unsettled.filter(word => word.spelling == spelling)
  } by {
    uncertain_words(spelling, utterances, lexicon, credits)
  }

  Vocabulary {
    combined: certain + uncertain_concepts(unsettled, certain, lexicon),
    first: concepts(mentions.filter(mention => mention.language == :first)),
    second: concepts(mentions.filter(mention => mention.language == :second)),
    unsettled,
    unlisted,
  }
}

// Returns the language whose vocabulary a word adds to. "Pie" is Spanish in "me duele el pie".
fn vocabulary_language(word: Word, context: Spoken, credits: Bool) -> Language? {
  match (word.membership, context) {
    (:only(language), _) | (:either, :only(language)) => language
    (:neither, :only(language)) if credits and word.is_creditable => language
    else => none
  }
}

fn all_mentions(utterances: [Utterance], lexicon: Lexicon, credits: Bool) -> List<Mention> {
  claim has_just(result, utterances, lexicon, credits)

  var mentions = List<Mention>()
  for index, said in utterances {
    invariant has_just(mentions, utterances[..index], lexicon, credits)

    :counted(speech) = said.verdict else continue
    for at, word in speech.words {
      invariant every meaning: Meaning, language: Language? {
        meaning is :uncertain(_)
          or mentioned(meaning, mentions, language)
            == words_for(meaning, utterances[..index], language, lexicon, credits)
              + speech.words[..at].filter(
                each => names(each, said, meaning, language, lexicon, credits)
              )
      }

      if mention_of(word, speech.language, lexicon, credits) is some(mention) {
        mentions.push(mention)
      }
    }
  }

  mentions
}

fn mention_of(word: Word, context: Spoken, lexicon: Lexicon, credits: Bool) -> Mention? {
  if vocabulary_language(word, context, credits) is some(language) {
    return Mention { word, meaning: lexicon.meaning(word.spelling, language), language }
  }

  meaning = lexicon.meaning(word.spelling, :first)
  if word.membership == :neither or meaning != lexicon.meaning(word.spelling, :second) {
    return none
  }

  Mention { word, meaning, language: none }
}

// Returns the concepts in the order that they were first named.
fn concepts(mentions: [Mention]) -> List<Concept> {
  claim are_distinct(result)
  claim every mention in mentions { includes(result, mention.meaning) }
  claim every concept in result {
    any mention in mentions { mention.meaning == concept.meaning }
  }

  claim every concept in result {
    concept.words
      == mentions.filter(mention => mention.meaning == concept.meaning).map(mention => mention.word)
  }

  mentions
    .group_by(mention => mention.meaning)
    .map((meaning, group) => Concept { meaning, words: group.map(mention => mention.word) })
}

// A lone "pie" names either a pastry or a foot. It's only surely a new concept if neither has been
// counted, or may have been. The words are sorted so that their order of speaking doesn't matter.
fn uncertain_concepts(unsettled: [Word], certain: [Concept], lexicon: Lexicon) -> List<Concept> {
  proved require every concept in certain { concept.meaning is not :uncertain(_) }
  claim are_distinct(result)
  claim every concept in result { lists_spelling(concept, unsettled) }
  claim are_apart(result, certain, lexicon) and are_apart(result, result, lexicon)
  claim every word in unsettled {
    is_covered(word.spelling, certain, lexicon) or is_covered(word.spelling, result, lexicon)
  }

  var taken = Set.of(certain.map(concept => concept.meaning)), found = List<Concept>()
  by_spelling = unsettled.group_by(word => word.spelling)
  spellings = by_spelling.keys().sorted()
  for at, spelling in spellings {
    invariant every meaning: Meaning {
      taken.has(meaning)
        == (includes(certain, meaning) or any concept in found {
          concept.meaning is :uncertain(done) and can_mean(done, meaning, lexicon)
        })
    }

    invariant are_distinct(found)
    invariant every concept in found { lists_spelling(concept, unsettled) }
    invariant are_apart(found, certain, lexicon) and are_apart(found, found, lexicon)
    invariant every done in spellings[..at] {
      is_covered(done, certain, lexicon) or is_covered(done, found, lexicon)
    }

    candidates = [lexicon.meaning(spelling, :first), lexicon.meaning(spelling, :second)]
    if candidates.any(meaning => taken.has(meaning)) { continue }
    taken.extend(candidates)
    words = by_spelling.get(spelling) else panic("each spelling is a key")
    found.push(Concept { meaning: :uncertain(spelling), words })
  }

  found
}
