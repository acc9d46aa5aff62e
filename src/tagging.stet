// Decides which language a word belongs to, from its tag or else from the word lists.

import ./lexicon { Language, Lexicon, Membership, membership_of }
import ./markup { BadMarkup, Token }

// `declared` has the codes of the transcript's @Languages header.
pub data Tagger { lexicon: read Lexicon, declared: [Text] }

// A line's precode doesn't settle which of the two languages a word is in. If it did, an untagged
// "no" could create a switch.
pub fn Tagger.membership(self, token: Token, precode: Text?) -> Membership {
  claim if succeeds { @gives(token, precode, result) }

  // Only the transcriber's own tag can put a shared word in one language.
  claim if succeeds and token.tag is none and @lexicon.membership(token.key) == :either {
    result is not :only(_)
  }

  match token.tag {
    none if precode is some(code) and @language(code) is none => :neither
    none if token.is_letter => :neither
    none => @lexicon.membership(token.key)
    some(:other) => @membership_of_codes([@other_code(precode)])
    some(:named(codes)) => @membership_of_codes(codes)
  }
}

// An untagged word is in the languages whose lists have it, unless it's a letter or its line is in
// a third language. A tagged word is in those that its tag stands for.
pub spec fn Tagger.gives(self, token: Token, precode: Text?, membership: Membership) -> Bool {
  first = @lexicon.code(:first)
  second = @lexicon.code(:second)
  match token.tag {
    none if token.is_letter => membership == :neither
    none => membership
      == if precode is none or @knows(precode) { @lexicon.membership(token.key) } else { :neither }
    some(:named(codes)) => membership == @named_by(codes)
    some(:other) => {
      own = (precode else @declared.first()) else return false
      match @declared.first_where(code => code != own) {
        some(other) => membership == membership_of(other == first, other == second)
        none => membership == membership_of(own == second, own == first)
      }
    }
  }
}

spec fn Tagger.named_by(self, codes: [Text]) -> Membership {
  membership_of(
    codes.any(code => code == @lexicon.code(:first)),
    codes.any(code => code == @lexicon.code(:second)),
  )
}

// The precode names one of the lexicon's two languages.
pub spec fn Tagger.knows(self, precode: Text?) -> Bool {
  precode is some(code) and (code == @lexicon.code(:first) or code == @lexicon.code(:second))
}

// Returns none for a third language.
pub fn Tagger.language(self, code: Str) -> Language? {
  claim if succeeds { (result == :first) == (code == @lexicon.code(:first)) }
  claim if succeeds { (result == :second) == (code == @lexicon.code(:second)) }

  // No word drops out of the vocabulary because its tag was mistyped.
  claim fails
    == not (@knows(code) or every wanted in [code, @lexicon.code(:first), @lexicon.code(:second)] {
      any listed in @declared { listed == wanted }
    })

  for language in Language.all {
    if @lexicon.code(language) == code { return language }
  }

  // Unless the header names all three, this is likelier to be a slip, or another code for one of
  // the two, and its words would silently drop out of the vocabulary.
  has_both = Language.all.all(language => @is_declared(@lexicon.code(language)))
  if not (has_both and @is_declared(code)) { fail BadMarkup.unknown_language(code) }
  none
}

fn Tagger.is_declared(self, code: Str) -> Bool { @declared.any(declared => declared == code) }

fn Tagger.membership_of_codes(self, codes: [Text]) -> Membership {
  claim if succeeds { result == @named_by(codes) }

  var in_first = false, in_second = false
  for code in codes {
    match @language(code) {
      some(:first) => in_first = true
      some(:second) => in_second = true
      none => {}
    }
  }

  membership_of(in_first, in_second)
}

// Returns the code that a bare @s stands for, which is the first that isn't the line's own.
fn Tagger.other_code(self, precode: Text?) -> Text {
  own = if precode is some(code) {
    code
  } else {
    @declared.first() else fail BadMarkup.no_main_language
  }

  is_first = @language(own) == :first
  if @declared.first_where(code => code != own) is some(code) { return code }
  @lexicon.code(if is_first { :second } else { :first })
}
