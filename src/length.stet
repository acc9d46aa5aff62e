// Measures the mean length of utterance (MLU), in words.

import ./utterance { Spoken, Utterance }

pub data Length {
  // The indexes in the report of the utterances that were measured.
  utterances: List<Size>,
  // How many words they have in all.
  words: Size,
  // Words per utterance. It's none, and not 0, if there are no utterances.
  mean: F64?,
}

// The length of all counted utterances, and of those in each language.
pub data Lengths {
  overall: Length,
  first: Length,
  second: Length,
  mixed: Length,
  undetermined: Length,
}

pub fn measure(utterances: [Utterance]) -> Lengths {
  claim accounts_for(result, utterances)
  claim measures_each_group(result, utterances)

  // Without this step, the proof takes a long search.
  proof groups_add_up(utterances)
  Lengths {
    overall: measure_in(utterances, none),
    first: measure_in(utterances, :only(:first)),
    second: measure_in(utterances, :only(:second)),
    mixed: measure_in(utterances, :mixed),
    undetermined: measure_in(utterances, :undetermined),
  }
}

// Just the counted utterances are measured, and each is in one of the four groups.
pub spec fn accounts_for(lengths: Lengths, all: [Utterance]) -> Bool {
  lengths.overall.utterances.size == all.count(said => said.verdict is :counted(_))
    and lengths.overall.words == all.sum(said => word_count(said))
    and lengths.overall.words
      == lengths.first.words
        + lengths.second.words
        + lengths.mixed.words
        + lengths.undetermined.words
    and lengths.overall.utterances.size
      == lengths.first.utterances.size
        + lengths.second.utterances.size
        + lengths.mixed.utterances.size
        + lengths.undetermined.utterances.size
}

pub spec fn measures_each_group(lengths: Lengths, all: [Utterance]) -> Bool {
  measures(lengths.overall, all, none)
    and measures(lengths.first, all, :only(:first))
    and measures(lengths.second, all, :only(:second))
    and measures(lengths.mixed, all, :mixed)
    and measures(lengths.undetermined, all, :undetermined)
}

// A length lists just the counted utterances in its language, and has their total and their mean.
spec fn measures(length: Length, all: [Utterance], language: Spoken?) -> Bool {
  listed = length.utterances
  is_mean = match length.mean {
    some(mean) => listed.size > 0 and identical(mean, F64(length.words) / F64(listed.size))
    none => listed.size == 0
  }

  is_mean
    and listed.size == count_in(all, language)
    and length.words == words_in(all, language)
    and every index in listed { index < all.size and is_in(all[index], language) }
    and every at in 1..listed.size { listed[at - 1] < listed[at] }
}

spec fn count_in(all: [Utterance], language: Spoken?) -> Int {
  all.count(said => is_in(said, language))
}

spec fn words_in(all: [Utterance], language: Spoken?) -> Int {
  all.sum(said => if is_in(said, language) { word_count(said) } else { 0 })
}

spec fn word_count(said: Utterance) -> Int {
  if said.verdict is :counted(speech) { speech.words.size } else { 0 }
}

// With no language, it measures all of the counted utterances.
fn measure_in(all: [Utterance], language: Spoken?) -> Length {
  claim measures(result, all, language)

  var utterances = List<Size>(), words: Size = 0
  for index, said in all {
    if said.verdict is :counted(speech) and (language is none or language == speech.language) {
      utterances.push(index)
      words = Size.of(words + speech.words.size) else panic("the words all fit in memory")
    }
  }

  mean = if utterances.is_empty() { none } else { some(F64(words) / F64(utterances.size)) }
  Length { utterances, words, mean }
}

spec fn is_in(said: Utterance, language: Spoken?) -> Bool {
  said.verdict is :counted(speech) and (language is none or language == speech.language)
}

proof fn groups_add_up(all: [Utterance]) {
  claim all.count(said => said.verdict is :counted(_)) == count_in(all, none)
  claim all.sum(said => word_count(said)) == words_in(all, none)
  claim count_in(all, none)
    == count_in(all, :only(:first))
      + count_in(all, :only(:second))
      + count_in(all, :mixed)
      + count_in(all, :undetermined)
  claim words_in(all, none)
    == words_in(all, :only(:first))
      + words_in(all, :only(:second))
      + words_in(all, :mixed)
      + words_in(all, :undetermined)

  if all.size > 0 { groups_add_up(all[..all.size - 1]) }
}
