test "case, and how an accent was typed, don't matter" {
  expect key(each("niño", "NIÑO", "nin\u{303}o")) == "niño"
}

test "accents and apostrophes tell words apart" {
  expect key("sí") != key("si")
  expect key("Maße") != key("Masse")
  expect key(each("we're", "we’re")) == "we're"
}

test "a transcriber's marks aren't part of a word" {
  expect key(each("(be)cause", "becau:se", "be^cause↑", "beˈcause", "ˌbecause", "“because”"))
    == "because"
  expect key(each("‚because‘.", "`because´")) == "because"
}

test "a compound is the same however it's joined" {
  expect key(each("ice cream", "ice\u{a0}cream", "ice+cream", "ice_cream", " ice-cream "))
    == "ice_cream"
}

test "a word typed on another language's keyboard is the same word" {
  expect key("we´re") == "we're"
  expect key("İyi") == "iyi"
  expect key("ice\u{2011}cream") == "ice_cream"
}

test "each way to type a character gives the same spelling" (before: Text, after: Text) {
  forms = each("'’‘ʼ´`", "-\u{2010}\u{2011}\u{5be}_+ ", "iIİ", "σςΣ").char_list()
  expect Set.of(forms.map(form => key("{before}a{form}b{after}"))).size == 1
}

test "other scripts keep their letters and vowel signs" {
  expect key("狗。") == "狗"
  expect key("कुत्ता") == "कुत्ता"
  expect key("\u{200f}كلب؟") == "كلب"
}

test "punctuation alone is no word" { expect key(each("", " ", "+...", "¿", "'", "„")) == "" }
