// What the lab knows about its two languages: which words each has, and which mean the same.

part lexicon_rules

import ./spelling

// The words of one language, with every form that should be recognized.
pub data WordList {
  // What the transcripts call this language, such as "spa".
  code: Text,
  words: List<Text>,
}

// One row of the table: the words for one concept in each language. They needn't be in the word
// lists too, and either side may be empty.
pub data SameMeaning { first: List<Text>, second: List<Text> }

// One of the two languages, in the order that the lexicon was given them.
pub type Language = first | second

// Which language a word belongs to.
pub type Membership =
  | only(Language)
  // It could belong to either, as "no" does in English and Spanish.
  | either
  // It's in no list, or it's tagged as a third language.
  | neither

pub table membership_of(in_first: Bool, in_second: Bool) -> Membership {
  true  | true  => :either
  true  | false => :only(:first)
  false | true  => :only(:second)
  false | false => :neither
}

// Other claims use that table, so this one says what they take it to mean.
claim every in_first: Bool, in_second: Bool {
  match membership_of(in_first, in_second) {
    :only(language) => in_first != in_second and in_first == (language == :first)
    :either => in_first and in_second
    :neither => not in_first and not in_second
  }
}

// What tells one concept from another.
pub type Meaning =
  // The index of a row of the table.
  | row(Size)
  // A word that the table doesn't have, which stands for itself.
  | word(Text)
  // One of the two meanings of this word, whose language couldn't be told.
  | uncertain(Text)

// Why word lists and a table were refused.
pub type BadLexicon =
  // A transcript's tags couldn't name this language code.
  | bad_code(Text)
  | same_code(Text)
  // A word is in two rows for one language. The rows are indexes into the table.
  | two_meanings(word: Text, earlier_row: Size, later_row: Size)

pub BadLexicon is Shown {
  fn text(self) -> Text {
    match self {
      :bad_code(code) => "\"{code}\" isn't a language code, which has letters, digits and hyphens"
      :same_code(code) => "both languages have the code \"{code}\""
      :two_meanings(word, earlier, later) =>
        "\"{word}\" is in rows {earlier + 1} and {later + 1} of the table, so choose one for it"
    }
  }
}

// Word lists and a table that are ready to score any number of transcripts.
pub type Lexicon { first: Dictionary, second: Dictionary }
  claim @first.code != @second.code

// One language's words and their rows in the table, by `spelling.key`.
type Dictionary { code: Text, words: Set<Text>, rows: Map<Text, Size> }

// Checks and indexes the word lists of two languages, and the table of words with the same meaning.
export fn Lexicon.new(first: WordList, second: WordList, meanings: [SameMeaning]) -> Lexicon
    fails BadLexicon {
  claim if succeeds { result.code(:first) == first.code.lower_ascii() }
  claim if succeeds { result.code(:second) == second.code.lower_ascii() }

  // A word belongs to the languages whose list or column has it.
  claim if succeeds {
    every key: Text {
      key.is_empty()
        or result.membership(key) == membership_of(
          is_given(first.words, meanings, :first, key),
          is_given(second.words, meanings, :second, key),
        )
    }
  }

  // A word means the row that has it in its language's column, or else it stands for itself.
  claim if succeeds {
    every key: Text, language: Language {
      key.is_empty() or match result.meaning(key, language) {
        :row(row) => row < meanings.size
          and every index, same in meanings { is_in_row(same, language, key) == (index == row) }
        :word(word) => word == key and not is_in_table(meanings, language, key)
        :uncertain(_) => false
      }
    }
  }

  var in_first = Dictionary(first), in_second = Dictionary(second)
  if in_first.code == in_second.code { fail :same_code(first.code) }
  for row, same in meanings {
    invariant in_first.code == first.code.lower_ascii()
      and in_second.code == second.code.lower_ascii()
    invariant in_first.indexes(first.words, meanings[..row], :first)
    invariant in_second.indexes(second.words, meanings[..row], :second)

    in_first.add_row(row, same.first)
    in_second.add_row(row, same.second)
  }

  Lexicon { first: in_first, second: in_second }
}

// Returns a language's code, in lower case.
pub fn Lexicon.code(self, language: Language) -> Str { @dictionary(language).code }

pub fn Lexicon.membership(self, key: Str) -> Membership {
  membership_of(@first.words.has(key), @second.words.has(key))
}

pub fn Lexicon.meaning(self, key: Str, language: Language) -> Meaning {
  if @dictionary(language).rows.get(key) is some(row) { :row(row) } else { :word(key) }
}

fn Lexicon.dictionary(self, language: Language) -> read Dictionary {
  match language {
    :first => @first
    :second => @second
  }
}

fn Dictionary.new(list: WordList) -> Dictionary {
  claim if succeeds {
    result.code == list.code.lower_ascii() and result.rows.is_empty()
  }

  claim if succeeds {
    every key: Text { result.words.has(key) == has_key(list.words, key) }
  }

  if not is_code(list.code) { fail BadLexicon.bad_code(list.code) }
  words = Set.of(list.words.map(word => spelling.key(word)))
  Dictionary { code: list.code.lower_ascii(), words, rows: Map() }
}

fn is_code(code: Str) -> Bool {
  not code.is_empty() and code.bytes.all(c => c.is_letter() or c.is_digit() or c == '-')
}

fn Dictionary.add_row(edit self, row: Size, words: [Text]) {
  claim @code == old @code
  claim if succeeds { @has_added(old self, row, words) }

  for at, word in words {
    invariant @code == old @code and @has_added(old self, row, words[..at])

    key = spelling.key(word)
    if key.is_empty() { continue }  // A spreadsheet's blank cells aren't a word that rows share.
    if @rows.get(key) is some(earlier) and earlier != row {
      fail BadLexicon.two_meanings(word, earlier, row)
    }

    @words.add(key)
    @rows[key] = row
  }
}
