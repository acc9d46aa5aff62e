// Compares `score` with a plain model. A sample is generated as data and written out as CHAT. The
// model reads the data, and has its own table of the words in src/samples.tests.

import ../bilingual { Conventions, Report, score }
import ../src/samples { english_spanish }
import ../src/utterance { Exclusion, Word }
import ../src/vocabulary { Concept }

// What each word means in each language, which is "" if the language doesn't have it.
table Term | english: Str | spanish: Str {
  dog      | "dog"        | ""
  dogs     | "dog"        | ""
  perro    | ""           | "dog"
  big      | "big"        | ""
  yo       | ""           | "yo"
  foot     | "foot"       | ""
  no       | "no"         | "no"
  taxi     | "taxi"       | "taxi"
  pastel   | "pale color" | "pastry"
  pie      | "pastry"     | "foot"
  elmo     | ""           | ""
}

type Piece = said(Term) | retraced(Term, Term) | fragment(Term) | filler
type Flaw = imitated | unclear | abandoned
type Line = plain(List<Piece>) | single(Term) | flawed(List<Piece>, Flaw)

// The index of an utterance, and of a word within it.
type Place = (Int, Int)

fn Line.pieces(self) -> List<Piece> {
  match self {
    :plain(pieces) | :flawed(pieces, _) => pieces
    :single(term) => [:said(term)]
  }
}

fn Line.chat(self) -> Text {
  written = @pieces().map(piece => match piece {
    :said(term) => "{term}"
    :retraced(a, b) => "<{a} {b}> [//]"
    :fragment(term) => "&+{term}"
    :filler => "&-um"
  })

  ending = match self {
    :flawed(_, :imitated) => ". [+ imit]"
    :flawed(_, :unclear) => "xxx ."
    :flawed(_, :abandoned) => "+//."
    else => "."
  }

  "*MOT:\tleche ?\n*CHI:\t{written.join(" ")} {ending}\n"
}

fn Line.terms(self) -> List<Term> {
  if self is :flawed(_, _) { return [] }
  @pieces().filter_map(piece => if piece is :said(term) { some(term) } else { none })
}

fn Line.exclusion(self) -> Exclusion? {
  match self {
    :flawed(_, :imitated) => :imitation
    :flawed(_, :unclear) => :unclear
    :flawed(_, :abandoned) => :false_start
    _ if not @terms().is_empty() => none
    _ if @pieces().all(piece => piece == :filler) => :no_words
    else => :false_start
  }
}

fn Term.is_english(self) -> Bool { @english != "" and @spanish == "" }
fn Term.is_spanish(self) -> Bool { @spanish != "" and @english == "" }

fn scored(lines: [Line]) -> Report {
  score(lines.map(line => line.chat()).join(""), english_spanish(), Conventions {})
}

fn place(word: Word) -> Place { (word.utterance, word.position) }

fn places(concepts: [Concept]) -> List<List<Place>> {
  concepts.map(concept => concept.words.map(place))
}

// A transcript without the child is refused.
type Sample = List<Line> where it.size > 0

test "verdicts and lengths agree with the model" (lines: Sample) {
  report = scored(lines)
  expect report.utterances.size == lines.size
  for index, line in lines {
    said = report.utterances[index]
    expect said.line == 2 * index + 2
    expect said.words().map(word => word.spelling) == line.terms().map(term => "{term}")
    if line.exclusion() is some(reason) { expect said.verdict == :excluded(reason) }
    expect report.lengths.overall.utterances.has(index) == (line.exclusion() is none)
  }

  expect report.lengths.overall.words == lines.sum(line => line.terms().size)
}

test "switches agree with the model" (lines: Sample) {
  var within = List<(Place, Place)>(), between = List<(Place, Place)>()
  var last: (Place, Term)? = none
  for index, line in lines {
    for position, term in line.terms() {
      if not term.is_english() and not term.is_spanish() { continue }
      here: Place = (index, position)
      if last is some((there, earlier)) and earlier.is_english() != term.is_english() {
        if there.0 == index { within.push((there, here)) } else { between.push((there, here)) }
      }

      last = (here, term)
    }
  }

  found = scored(lines).switches
  expect found.within.map(switch => (place(switch.before), place(switch.after))) == within
  expect found.between.map(switch => (place(switch.before), place(switch.after))) == between
}

type Ideas = Map<Text, List<Place>>

test "vocabularies agree with the model" (lines: Sample) {
  var english = Ideas(), spanish = Ideas(), both = Ideas(), doubtful = List<Term>()
  for index, line in lines {
    has_english = line.terms().any(term => term.is_english())
    has_spanish = line.terms().any(term => term.is_spanish())
    for position, term in line.terms() {
      if term == :elmo { continue }
      here: Place = (index, position)
      if term.is_english() or (has_english and not has_spanish) {
        english.get_or_insert(term.english, []).push(here)
        both.get_or_insert(term.english, []).push(here)
      } else if term.is_spanish() or (has_spanish and not has_english) {
        spanish.get_or_insert(term.spanish, []).push(here)
        both.get_or_insert(term.spanish, []).push(here)
      } else if term.english == term.spanish {
        both.get_or_insert(term.english, []).push(here)
      } else {
        doubtful.push(term)
      }
    }
  }

  found = scored(lines).vocabulary
  expect places(found.first) == english.values()
  expect places(found.second) == spanish.values()
  expect places(found.combined.first_items(both.size)) == both.values()
  expect found.combined.size == fewest_ideas(both.keys(), doubtful)
}

// Tries each reading of the two words whose meaning depends on their language.
fn fewest_ideas(certain: [Text], doubtful: [Term]) -> Int {
  var fewest = Int.max_value()
  for pie in ["pastry", "foot"] {
    for pastel in ["pale color", "pastry"] {
      var ideas = Set.of(certain)
      if doubtful.has(:pie) { ideas.add(pie) }
      if doubtful.has(:pastel) { ideas.add(pastel) }
      fewest = min(fewest, ideas.size)
    }
  }

  fewest
}
