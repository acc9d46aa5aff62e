// Decides which language a line is in, and which its utterance is in. They differ if the words were
// borrowed: "[- spa] big@s" is an English utterance in a Spanish line.

part of utterance

// Returns each token's membership. One that's set aside is in neither language, whatever its tag.
fn memberships_of(marked: Markup, tagger: Tagger) -> List<Membership> {
  claim if succeeds { are_given(result, marked.tokens, marked.precode, tagger) }

  var found = List<Membership>()
  for at, token in marked.tokens {
    invariant are_given(found, marked.tokens[..at], marked.precode, tagger)

    found.push(
      if token.aside is none { tagger.membership(token, marked.precode) } else { :neither }
    )
  }

  found
}

// What says which language a line is in.
type LineLanguage =
  // A precode settles it. This is none for a third language.
  | precoded(Language?)
  // The line is in the first language of @Languages, or in one that its untagged words show. With
  // no header, `declared` is either.
  | implied(declared: Membership, shown: Membership)

fn LineLanguage.new(marked: Markup, memberships: [Membership], tagger: Tagger) -> LineLanguage {
  proved require are_given(memberships, marked.tokens, marked.precode, tagger)
  claim if succeeds {
    every language: Language {
      result.may_be(language) == line_is_in(language, marked, tagger)
    }
  }

  claim if succeeds and result is :implied(_, shown) {
    shown == membership_of(
      has_untagged_word(:first, marked, tagger.lexicon),
      has_untagged_word(:second, marked, tagger.lexicon),
    )
  }

  if marked.precode is some(code) { return :precoded(tagger.language(code)) }
  var shows_first = false, shows_second = false
  for at, token in marked.tokens {
    if not is_untagged_word(token) { continue }
    if memberships[at] == :only(:first) { shows_first = true }
    if memberships[at] == :only(:second) { shows_second = true }
  }

  declared = if tagger.declared.first() is some(code) {
    membership_of(code == tagger.lexicon.code(:first), code == tagger.lexicon.code(:second))
  } else {
    :either
  }

  :implied(declared, membership_of(shows_first, shows_second))
}

fn is_untagged_word(token: Token) -> Bool { token.tag is none and not token.is_letter }

fn LineLanguage.may_be(self, language: Language) -> Bool {
  match self {
    :precoded(named) => named == language
    :implied(declared, shown) => includes(declared, language) or includes(shown, language)
  }
}

fn includes(membership: Membership, language: Language) -> Bool {
  membership == :either or membership == :only(language)
}

// In "el perro big@s", the header may say that "big" is Spanish, and the line says that it isn't.
// Either guess could hide a switch or make one, unless the lexicon agrees with the header.
fn LineLanguage.doubts_tag(self, token: Token, given: Membership, lexicon: Lexicon) -> Bool {
  :implied(_, shown) = self else return false
  token.tag is some(:other)
    and given is :only(_)
    and given == shown
    and lexicon.membership(token.key) != given
}

fn spoken(memberships: [Membership], line: LineLanguage) -> Spoken {
  match membership_of(memberships.has(:only(:first)), memberships.has(:only(:second))) {
    :either => :mixed
    // The "big" of "[- spa] pie big@s" mustn't make "pie" English. Nor does "pie" make it mixed.
    :only(language) if memberships.has(:either) and not line.may_be(language) => :undetermined
    :only(language) => :only(language)
    :neither => if line is :precoded(some(language)) { :only(language) } else { :undetermined }
  }
}
