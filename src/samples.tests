// The English and Spanish lexicon that the example tests share.

import ./lexicon { Lexicon, SameMeaning, WordList }

pub fn list(code: Str, words: Str) -> WordList { WordList { code, words: split(words) } }

pub fn row(first: Str, second: Str) -> SameMeaning {
  SameMeaning { first: split(first), second: split(second) }
}

fn split(words: Str) -> List<Text> { words.words().map(word => copy word) }

// These are the small caller's sample lists and table, and also "and", "la", "pastel", "taxi", "y"
// and "yo". Both languages have "a", "no" and "taxi" with one meaning, and "pie" and "pastel" with
// two.
pub fn english_spanish(more_rows: [SameMeaning] = []) -> Lexicon {
  english = list("eng", "I a big is more the want and pastel taxi")
  spanish = list("spa", "a duele el grande más me quiero la taxi y yo")
  rows = [
    row("dog dogs doggy", "perro perros"),
    row("milk", "leche"),
    row("ice_cream", "helado"),
    row("big", "grande"),
    row("more", "más"),
    row("want", "quiero"),
    row("no", "no"),
    row("foot", "pie"),
    row("pie", "tarta pastel"),
    row("cat", "gato"),
  ]
  Lexicon(english, spanish, rows + more_rows) catch _ { panic("no word is in two rows") }
}
