// Counts the distinct concepts that the child named, in each language and in both together.

import ./lexicon { Language, Lexicon, Meaning, Membership }
import ./utterance { Spoken, Utterance, Word }

// One idea, with each time that the child named it.
pub data Concept { meaning: Meaning, words: List<Word> }

pub data Vocabulary {
  // Each concept once, in whichever languages it was named.
  combined: List<Concept>,
  first: List<Concept>,
  second: List<Concept>,
  // Words of either language that their utterance doesn't settle. They count in neither language's
  // vocabulary, but may in the combined one.
  unsettled: List<Word>,
  // Words of neither language, such as names, which count in no vocabulary.
  unlisted: List<Word>,
}

// A word whose meaning is known, though its language may not be.
data Mention { word: Word, meaning: Meaning, language: Language? }

pub fn measure(utterances: [Utterance], lexicon: Lexicon) -> Vocabulary {
  var mentions = List<Mention>(), unsettled = List<Word>(), unlisted = List<Word>()
  for said in utterances {
    :counted(speech) = said.verdict else continue
    for word in speech.words {
      if mention_of(word, speech.language, lexicon) is some(mention) { mentions.push(mention) }
      if word.membership == :neither {
        unlisted.push(word)
      } else if credited_language(word.membership, speech.language) is none {
        unsettled.push(word)
      }
    }
  }

  certain = concepts(mentions)
  Vocabulary {
    combined: certain + uncertain_concepts(unsettled, certain, lexicon),
    first: concepts(mentions.filter(mention => mention.language == :first)),
    second: concepts(mentions.filter(mention => mention.language == :second)),
    unsettled,
    unlisted,
  }
}

// Returns the language whose vocabulary a word adds to. "Pie" is Spanish in "me duele el pie".
fn credited_language(membership: Membership, context: Spoken) -> Language? {
  match (membership, context) {
    (:only(language), _) | (:either, :only(language)) => language
    else => none
  }
}

fn mention_of(word: Word, context: Spoken, lexicon: Lexicon) -> Mention? {
  if credited_language(word.membership, context) is some(language) {
    return Mention { word, meaning: lexicon.meaning(word.spelling, language), language }
  }

  meaning = lexicon.meaning(word.spelling, :first)
  if word.membership == :neither or meaning != lexicon.meaning(word.spelling, :second) {
    return none
  }

  Mention { word, meaning, language: none }
}

// Returns the concepts in the order that they were first named.
fn concepts(mentions: [Mention]) -> List<Concept> {
  mentions
    .group_by(mention => mention.meaning)
    .map((meaning, group) => Concept { meaning, words: group.map(mention => mention.word) })
}

// A lone "pie" names either a pastry or a foot. It's only surely a new concept if neither has been
// counted, or may have been. The words are sorted so that their order of speaking doesn't matter.
fn uncertain_concepts(unsettled: [Word], certain: [Concept], lexicon: Lexicon) -> List<Concept> {
  var taken = Set.of(certain.map(concept => concept.meaning)), found = List<Concept>()
  by_spelling = unsettled.sorted_by(word => word.spelling[..]).group_by(word => word.spelling)
  for spelling, words in by_spelling {
    candidates = [lexicon.meaning(spelling, :first), lexicon.meaning(spelling, :second)]
    if candidates.any(meaning => taken.has(meaning)) { continue }
    taken.extend(candidates)
    found.push(Concept { meaning: :uncertain(spelling), words })
  }

  found
}
