// Measures the mean length of utterance (MLU), in words.

import ./utterance { Spoken, Utterance }

pub data Length {
  // The indexes in the report of the utterances that were measured.
  utterances: List<Size>,
  // How many words they have in all.
  words: Size,
  // Words per utterance. It's none, and not 0, if there are no utterances.
  mean: F64?,
}

// The length of all counted utterances, and of those in each language.
pub data Lengths {
  overall: Length,
  first: Length,
  second: Length,
  mixed: Length,
  undetermined: Length,
}

pub fn measure(utterances: [Utterance]) -> Lengths {
  claim accounts_for(result, utterances)

  Lengths {
    overall: measure_in(utterances, none),
    first: measure_in(utterances, :only(:first)),
    second: measure_in(utterances, :only(:second)),
    mixed: measure_in(utterances, :mixed),
    undetermined: measure_in(utterances, :undetermined),
  }
}

// Just the counted utterances are measured, and each is in one of the four groups.
pub spec fn accounts_for(lengths: Lengths, all: [Utterance]) -> Bool {
  lengths.overall.utterances.size == all.count(said => said.verdict is :counted(_))
    and lengths.overall.words == all.sum(said => word_count(said))
    and lengths.overall.words
      == lengths.first.words
        + lengths.second.words
        + lengths.mixed.words
        + lengths.undetermined.words
    and lengths.overall.utterances.size
      == lengths.first.utterances.size
        + lengths.second.utterances.size
        + lengths.mixed.utterances.size
        + lengths.undetermined.utterances.size
}

spec fn word_count(said: Utterance) -> Int {
  if said.verdict is :counted(speech) { speech.words.size } else { 0 }
}

// With no language, it measures all of the counted utterances.
fn measure_in(all: [Utterance], language: Spoken?) -> Length {
  claim result.utterances.size == all.count(said => is_in(said, language))
  claim result.words == all.sum(said => if is_in(said, language) { word_count(said) } else { 0 })

  var utterances = List<Size>(), words: Size = 0
  for index, said in all {
    if said.verdict is :counted(speech) and (language is none or language == speech.language) {
      utterances.push(index)
      words = Size.of(words + speech.words.size) else panic("the words all fit in memory")
    }
  }

  mean = if utterances.is_empty() { none } else { some(F64(words) / F64(utterances.size)) }
  Length { utterances, words, mean }
}

spec fn is_in(said: Utterance, language: Spoken?) -> Bool {
  said.verdict is :counted(speech) and (language is none or language == speech.language)
}
