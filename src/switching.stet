// Finds where the child changes language.

import ./utterance { Word }

// A word of one language, and the next word that's certainly of the other.
pub data Switch { before: Word, after: Word }

pub data Switches {
  // Those with both words in one utterance.
  within: List<Switch>,
  // Those whose words are in different utterances, however much came between them.
  between: List<Switch>,
}

// `words` has all of the sample's counted words, in order.
pub fn measure(words: [Word]) -> Switches {
  // A word of either language or of neither can't make a switch, and doesn't hide one.
  all = changes(words.filter(word => word.membership is :only(_)))
  Switches {
    within: all.filter(switch => switch.before.utterance == switch.after.utterance),
    between: all.filter(switch => switch.before.utterance != switch.after.utterance),
  }
}

fn changes(words: [Word]) -> List<Switch> {
  var found = List<Switch>()
  for at, word in words {
    if at > 0 and words[at - 1].membership != word.membership {
      found.push(Switch { before: words[at - 1], after: word })
    }
  }

  found
}
