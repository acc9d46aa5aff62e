import ./samples { english_spanish, list, row }

test "a word belongs to the languages whose list or column has it" {
  lexicon = english_spanish()
  expect lexicon.membership(each("i", "dog")) == :only(:first)
  expect lexicon.membership(each("yo", "perro")) == :only(:second)
  expect lexicon.membership(each("taxi", "no", "pie", "pastel")) == :either
  expect lexicon.membership("elmo") == :neither
}

test "the words of a row share a meaning, and any other word has its own" {
  lexicon = english_spanish()
  expect lexicon.meaning(each("dog", "dogs"), :first) == :row(0)
  expect lexicon.meaning("perro", :second) == :row(0)
  expect lexicon.meaning("the", :first) == :word("the")
}

test "one spelling can mean something else in each language" {
  lexicon = english_spanish()
  expect lexicon.meaning("pie", :first) == :row(8)
  expect lexicon.meaning("pie", :second) == :row(7)
}

test "a word can't be in two rows for one language" {
  rows = [row("finger", "dedo"), row("hand", "mano"), row("toe", "Dedo")]
  expect Lexicon(list("eng", ""), list("spa", ""), rows) fails :two_meanings("Dedo", 0, 2)
}

test "repeated words and blank cells are harmless" {
  blank = SameMeaning { first: [""], second: ["-"] }
  lexicon = Lexicon(list("eng", "a a"), list("spa", ""), [blank, blank, row("dog Dog", "")])
  expect lexicon.meaning("dog", :first) == :row(2)
}

test "the languages need two codes that a tag could name" {
  expect Lexicon(list(each("", "e g", "a&b"), ""), list("spa", ""), []) fails :bad_code(_)
  expect Lexicon(list("spa", ""), list("SPA", ""), []) fails :same_code("spa")
  expect Lexicon(list("eng", ""), list("zh-Yue", ""), []).code(:second) == "zh-yue"
  expect Lexicon(list("L1", ""), list("L2", ""), []).code(:first) == "l1"
}
