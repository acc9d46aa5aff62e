// Measures the mean length of utterance (MLU), in words.

import ./utterance { Spoken, Utterance }

pub data Length {
  // The indexes in the report of the utterances that were measured.
  utterances: List<Size>,
  // How many words they have in all.
  words: Size,
  // Words per utterance. It's none, and not 0, if there are no utterances.
  mean: F64?,
}

// The length of all counted utterances, and of those in each language.
pub data Lengths {
  overall: Length,
  first: Length,
  second: Length,
  mixed: Length,
  undetermined: Length,
}

pub fn measure(utterances: [Utterance]) -> Lengths {
  Lengths {
    overall: measure_where(utterances, _ => true),
    first: measure_where(utterances, language => language == :only(:first)),
    second: measure_where(utterances, language => language == :only(:second)),
    mixed: measure_where(utterances, language => language == :mixed),
    undetermined: measure_where(utterances, language => language == :undetermined),
  }
}

fn measure_where(all: [Utterance], is_wanted: pure fn(Spoken) -> Bool) -> Length {
  var utterances = List<Size>(), words: Size = 0
  for index, said in all {
    if said.verdict is :counted(speech) and is_wanted(speech.language) {
      utterances.push(index)
      words += speech.words.size
    }
  }

  mean = if utterances.is_empty() { none } else { some(F64(words) / F64(utterances.size)) }
  Length { utterances, words, mean }
}
