// Decides which language a word belongs to, from its tag or else from the word lists.

import ./lexicon { Language, Lexicon, Membership, membership_of }
import ./markup { BadMarkup, Token }

// `declared` has the codes of the transcript's @Languages header.
pub data Tagger { lexicon: read Lexicon, declared: [Text] }

// A line's precode doesn't settle which of the two languages a word is in. If it did, an untagged
// "no" could create a switch.
pub fn Tagger.membership(self, token: Token, precode: Text?) -> Membership {
  match token.tag {
    none if precode is some(code) and @language(code) is none => :neither
    none => @lexicon.membership(token.key)
    some(:other) => @membership_of_codes([@other_code(precode)])
    some(:named(codes)) => @membership_of_codes(codes)
  }
}

// Returns none for a third language.
pub fn Tagger.language(self, code: Str) -> Language? {
  for language in Language.all {
    if @lexicon.code(language) == code { return language }
  }

  // Unless the header names all three, this is likelier to be a slip, or another code for one of
  // the two, and its words would silently drop out of the vocabulary.
  has_both = Language.all.all(language => @is_declared(@lexicon.code(language)))
  if not (has_both and @is_declared(code)) { fail BadMarkup.unknown_language(code) }
  none
}

fn Tagger.is_declared(self, code: Str) -> Bool { @declared.any(declared => declared == code) }

fn Tagger.membership_of_codes(self, codes: [Text]) -> Membership {
  languages = codes.filter_map(code => @language(code))
  membership_of(languages.has(:first), languages.has(:second))
}

// Returns the code that a bare @s stands for, which is the first that isn't the line's own.
fn Tagger.other_code(self, precode: Text?) -> Text {
  own = if precode is some(code) {
    code
  } else {
    @declared.first() else fail BadMarkup.no_main_language
  }

  is_first = @language(own) == :first
  if @declared.first_where(code => code != own) is some(code) { return code }
  @lexicon.code(if is_first { :second } else { :first })
}
