// What the claims on a lexicon mean.

part of lexicon

spec fn is_given(list: [Text], meanings: [SameMeaning], language: Language, key: Str) -> Bool {
  has_key(list, key) or is_in_table(meanings, language, key)
}

spec fn has_key(words: [Text], key: Str) -> Bool {
  any word in words { spelling.key(word) == key }
}

spec fn is_in_row(same: SameMeaning, language: Language, key: Str) -> Bool {
  if language == :first { has_key(same.first, key) } else { has_key(same.second, key) }
}

spec fn is_in_table(meanings: [SameMeaning], language: Language, key: Str) -> Bool {
  any same in meanings { is_in_row(same, language, key) }
}

// The dictionary has just the words of its list and of its column in these rows.
spec fn Dictionary.indexes(
  self,
  list: [Text],
  meanings: [SameMeaning],
  language: Language,
) -> Bool {
  every key: Text {
    key.is_empty()
      or (@words.has(key) == is_given(list, meanings, language, key)
        and (@rows.get(key) else -1) < meanings.size
        and every index, same in meanings {
          is_in_row(same, language, key) == (@rows.get(key) is some(row) and row == index)
        })
  }
}

// The words are now in this row, none of them was in another, and nothing else has changed.
spec fn Dictionary.has_added(self, before: Dictionary, row: Size, words: [Text]) -> Bool {
  every key: Text {
    if not key.is_empty() and has_key(words, key) {
      @words.has(key) and @rows.get(key) == row and (before.rows.get(key) else row) == row
    } else {
      @words.has(key) == before.words.has(key) and @rows.get(key) == before.rows.get(key)
    }
  }
}
