// Finds where the child changes language.

import ./extent { Extent }
import ./sections { Opening }
import ./utterance { Utterance, Word }

// A word of one language, and the next word that's certainly of the other.
pub data Switch { before: Word, after: Word }

pub data Switches {
  // Those with both words in one utterance.
  within: List<Switch>,
  // Those whose words are in different utterances, however much came between them. If sections
  // were chosen, both are in the same opening of one.
  between: List<Switch>,
}

// `words` has all of the sample's counted words, in order.
pub fn measure(words: [Word], utterances: [Utterance], chosen: Extent) -> Switches {
  proved require every word in words { word.utterance < utterances.size }
  claim every switch in result.within { is_real(switch) }
  claim every switch in result.between { is_real(switch) }
  claim lists_each_change(result, words, utterances, chosen.openings)

  // A word of either language or of neither can't make a switch, and doesn't hide one.
  all = changes(words.filter(word => word.membership is :only(_)))
  var within = List<Switch>(), between = List<Switch>()
  for at, switch in all {
    invariant between == between_in(all[..at], utterances, chosen.openings)

    if switch.is_within() {
      within.push(switch)
    } else if chosen.spans(
      utterances[switch.before.utterance].line,
      utterances[switch.after.utterance].line,
    ) {
      between.push(switch)
    }
  }

  Switches { within, between }
}

fn Switch.is_within(self) -> Bool { @before.utterance == @after.utterance }

fn changes(words: [Word]) -> List<Switch> {
  proved require every word in words { word.membership is :only(_) }
  claim every switch in result { is_real(switch) }
  claim result == changes_in(words)

  var found = List<Switch>()
  for at, word in words {
    if at > 0 and words[at - 1].membership != word.membership {
      found.push(Switch { before: words[at - 1], after: word })
    }
  }

  found
}

// Each of its words belongs to just one language, and the two differ.
pub spec fn is_real(switch: Switch) -> Bool {
  switch.before.membership is :only(left)
    and switch.after.membership is :only(entered)
    and left != entered
}

// Once the words of either language or of neither are taken out, the switches are just the pairs of
// neighbors that differ in language, and are in one utterance or one opening.
pub spec fn lists_each_change(
  found: Switches,
  words: [Word],
  utterances: [Utterance],
  openings: [Opening],
) -> Bool {
  all = changes_in(unambiguous(words))
  found.within == all.filter(switch => switch.before.utterance == switch.after.utterance)
    and found.between == between_in(all, utterances, openings)
}

spec fn between_in(all: [Switch], utterances: [Utterance], openings: [Opening]) -> [Switch] {
  all.filter(switch => {
    switch.before.utterance != switch.after.utterance
      and is_in_one_opening(switch, utterances, openings)
  })
}

pub spec fn is_in_one_opening(
  switch: Switch,
  utterances: [Utterance],
  openings: [Opening],
) -> Bool {
  utterances.get(switch.before.utterance) is some(earlier)
    and utterances.get(switch.after.utterance) is some(later)
    and extent.one_spans(openings, earlier.line, later.line)
}

spec fn changes_in(words: [Word]) -> [Switch] {
  claim every switch in result { words.has(switch.before) and words.has(switch.after) }

  [.., before, after] = words else return []
  changes_in(words[..words.size - 1])
    + if before.membership != after.membership { [Switch { before, after }] } else { [] }
}

spec fn unambiguous(words: [Word]) -> [Word] { words.filter(word => word.membership is :only(_)) }

// Wherever a word of either language, or of neither, is put in, the switches stay the same.
pub proof fn ambiguous_word_changes_nothing(
  shorter: [Word],
  longer: [Word],
  at: Size,
  word: Word,
  utterances: [Utterance],
  chosen: Extent,
) {
  require at <= shorter.size and longer == shorter[..at] + [word] + shorter[at..]
  require word.membership is :either | :neither
  require every said in shorter + [word] { said.utterance < utterances.size }
  claim measure(longer, utterances, chosen) == measure(shorter, utterances, chosen)
}

pub proof fn switches_lead_back(found: Switches, utterances: [Utterance], openings: [Opening]) {
  spec words = utterances.flat_map(said => copy said.words())

  require every index, said in utterances { utterance.is_traceable(said, index) }
  require lists_each_change(found, words, utterances, openings)

  claim every switch in found.within + found.between {
    utterance.leads_back(switch.before, utterances)
      and utterance.leads_back(switch.after, utterances)
  }

  prove every word in words { utterance.leads_back(word, utterances) }
  prove every word in unambiguous(words) { utterance.leads_back(word, utterances) }
}
