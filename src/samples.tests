// A small English and Spanish lexicon for the tests.

import ./lexicon { Lexicon, SameMeaning, WordList }

pub fn list(code: Str, words: Str) -> WordList { WordList { code, words: split(words) } }

pub fn row(first: Str, second: Str) -> SameMeaning {
  SameMeaning { first: split(first), second: split(second) }
}

fn split(words: Str) -> List<Text> { words.words().map(word => copy word) }

// Both languages have "no" and "taxi" with one meaning, and "pie" and "pastel" with two.
pub fn english_spanish() -> Lexicon {
  Lexicon(
    list("eng", "I want the big going to taxi pastel"),
    list("spa", "yo quiero el grande taxi"),
    [
      row("dog dogs", "perro"),
      row("milk", "leche"),
      row("no", "no"),
      row("foot", "pie"),
      row("pie", "pastel"),
    ],
  )
}
