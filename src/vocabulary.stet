// Counts the distinct concepts that the child named, in each language and in both together.

import ./lexicon { Language, Lexicon, Meaning, Membership }
import ./utterance { Spoken, Utterance, Word }

// One idea, with each time that the child named it.
pub data Concept { meaning: Meaning, words: List<Word> }

pub data Vocabulary {
  // Each concept once, in whichever languages it was named.
  combined: List<Concept>,
  first: List<Concept>,
  second: List<Concept>,
  // Words of either language that their utterance doesn't settle. They count in neither language's
  // vocabulary, but may in the combined one.
  unsettled: List<Word>,
  // Words of neither language, such as names, which count in no vocabulary.
  unlisted: List<Word>,
}

// A word whose meaning is known, though its language may not be.
data Mention { word: Word, meaning: Meaning, language: Language? }
  where meaning is not :uncertain(_)

pub fn measure(utterances: [Utterance], lexicon: Lexicon) -> Vocabulary {
  claim counts_once(result)
  claim misses_nothing(result, utterances, lexicon)

  var unsettled = List<Word>(), unlisted = List<Word>()
  for said in utterances {
    :counted(speech) = said.verdict else continue
    for word in speech.words {
      if word.membership == :neither {
        unlisted.push(word)
      } else if credited_language(word.membership, speech.language) is none {
        unsettled.push(word)
      }
    }
  }

  mentions = all_mentions(utterances, lexicon)
  certain = concepts(mentions)
  Vocabulary {
    combined: certain + uncertain_concepts(unsettled, certain, lexicon),
    first: concepts(mentions.filter(mention => mention.language == :first)),
    second: concepts(mentions.filter(mention => mention.language == :second)),
    unsettled,
    unlisted,
  }
}

// No vocabulary has a concept twice, and the combined one has all that either language's has.
pub spec fn counts_once(found: Vocabulary) -> Bool {
  are_distinct(found.combined)
    and are_distinct(found.first)
    and are_distinct(found.second)
    and every concept in found.first { includes(found.combined, concept.meaning) }
    and every concept in found.second { includes(found.combined, concept.meaning) }
}

// The concept of each counted word of one language is in that language's vocabulary.
pub spec fn misses_nothing(found: Vocabulary, utterances: [Utterance], lexicon: Lexicon) -> Bool {
  every said in utterances {
    every word in said.words() {
      match word.membership {
        :only(:first) => includes(found.first, lexicon.meaning(word.spelling, :first))
        :only(:second) => includes(found.second, lexicon.meaning(word.spelling, :second))
        :either | :neither => true
      }
    }
  }
}

// Counting both languages never credits a child with less than counting one would.
pub proof fn combined_is_never_smaller(found: Vocabulary) {
  require counts_once(found)
  claim found.combined.size >= max(found.first.size, found.second.size)

  meanings = found.combined.map(concept => concept.meaning)
  pigeonhole(found.first, concept => concept.meaning, meanings)
  pigeonhole(found.second, concept => concept.meaning, meanings)
}

spec fn are_distinct(all: [Concept]) -> Bool {
  every i in 0..all.size {
    every j in 0..i { all[i].meaning != all[j].meaning }
  }
}

spec fn includes(all: [Concept], meaning: Meaning) -> Bool {
  any concept in all { concept.meaning == meaning }
}

// Returns the language whose vocabulary a word adds to. "Pie" is Spanish in "me duele el pie".
fn credited_language(membership: Membership, context: Spoken) -> Language? {
  match (membership, context) {
    (:only(language), _) | (:either, :only(language)) => language
    else => none
  }
}

fn all_mentions(utterances: [Utterance], lexicon: Lexicon) -> List<Mention> {
  claim every said in utterances {
    every word in said.words() { is_mentioned(word, result, lexicon) }
  }

  var mentions = List<Mention>()
  for said in utterances {
    :counted(speech) = said.verdict else continue
    mentions.append(speech.words.filter_map(word => mention_of(word, speech.language, lexicon)))
  }

  mentions
}

spec fn is_mentioned(word: Word, mentions: [Mention], lexicon: Lexicon) -> Bool {
  :only(language) = word.membership else return true
  any mention in mentions {
    mention.language == language and mention.meaning == lexicon.meaning(word.spelling, language)
  }
}

fn mention_of(word: Word, context: Spoken, lexicon: Lexicon) -> Mention? {
  if credited_language(word.membership, context) is some(language) {
    return Mention { word, meaning: lexicon.meaning(word.spelling, language), language }
  }

  meaning = lexicon.meaning(word.spelling, :first)
  if word.membership == :neither or meaning != lexicon.meaning(word.spelling, :second) {
    return none
  }

  Mention { word, meaning, language: none }
}

// Returns the concepts in the order that they were first named.
fn concepts(mentions: [Mention]) -> List<Concept> {
  claim are_distinct(result)
  claim every mention in mentions { includes(result, mention.meaning) }
  claim every concept in result {
    any mention in mentions { mention.meaning == concept.meaning }
  }

  mentions
    .group_by(mention => mention.meaning)
    .map((meaning, group) => Concept { meaning, words: group.map(mention => mention.word) })
}

// A lone "pie" names either a pastry or a foot. It's only surely a new concept if neither has been
// counted, or may have been. The words are sorted so that their order of speaking doesn't matter.
fn uncertain_concepts(unsettled: [Word], certain: [Concept], lexicon: Lexicon) -> List<Concept> {
  claim are_distinct(result)
  claim every concept in result { concept.meaning is :uncertain(_) }

  var taken = Set.of(certain.map(concept => concept.meaning)), found = List<Concept>()
  by_spelling = unsettled.sorted_by(word => word.spelling[..]).group_by(word => word.spelling)
  for spelling, words in by_spelling {
    invariant every concept in found { concept.meaning is :uncertain(done) and not _rest.has(done) }

    candidates = [lexicon.meaning(spelling, :first), lexicon.meaning(spelling, :second)]
    if candidates.any(meaning => taken.has(meaning)) { continue }
    taken.extend(candidates)
    found.push(Concept { meaning: :uncertain(spelling), words })
  }

  found
}
