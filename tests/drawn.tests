// Generated samples: a lexicon and a child's lines as data, and how they're given to the library.

import ../src/lexicon { Language, Lexicon, SameMeaning, WordList }

// These are in alphabetical order. With so few, a sample often has the same word several times.
pub type Term = foot | no | pastel | perro | pie

pub type Row = Size where it < 3

// What a lexicon says of a term in one language.
pub type Entry = absent | listed | in_row(Row) | listed_and_in_row(Row)

// The entries of each term in English and in Spanish.
pub data Entries { english: [Entry; 5], spanish: [Entry; 5] }

pub fn Entries.of(self, term: Term, language: Language) -> Entry {
  if language == :first { @english[Int(term)] } else { @spanish[Int(term)] }
}

pub fn Entry.row(self) -> Row? {
  if self is :in_row(row) | :listed_and_in_row(row) { row } else { none }
}

pub fn Entries.lexicon(self) -> Lexicon {
  rows = List.filled_by(3, row => SameMeaning {
    first: spelled(@english, entry => entry.row() is some(its) and its == row),
    second: spelled(@spanish, entry => entry.row() is some(its) and its == row),
  })

  Lexicon(word_list("eng", @english), word_list("spa", @spanish), rows)
}

fn word_list(code: Str, entries: [Entry]) -> WordList {
  WordList { code, words: spelled(entries, entry => entry is :listed | :listed_and_in_row(_)) }
}

fn spelled(entries: [Entry], is_wanted: fn(Entry) -> Bool) -> List<Text> {
  Term.all.filter(term => is_wanted(entries[Int(term)])).map(term => "{term}")
}

// The lexicon doesn't have Italian.
pub type Code = eng | spa | ita

// What @Languages lists. A code that's drawn twice is written once.
pub type Header = missing | usual | listing(List<Code>) | all_three(Code, Code)

pub fn Header.codes(self) -> List<Code> {
  match self {
    :missing => []
    :usual => [:eng, :spa]
    :listing(codes) => Set.of(codes).keys()
    :all_three(a, b) => Set.of([a, b, :ita, :spa, :eng]).keys()
  }
}

pub type Tag = bare | one(Code) | two(Code, Code)

// The suffixes that mark a letter.
pub type Letter = l | ls | k

pub data Said { term: Term, tag: Tag?, letter: Letter? = none }

pub type Piece =
  | plain(Term)
  | tagged(Term, Tag)
  | letter(Term, Letter, Tag?)
  | replaced(Said, Said, Term)
  | retraced(Said, Term)
  | retraced_unclear
  | struck_out(Said)
  | fragment(Term)
  | filler
  | tagged_filler(Term)
  | action

pub table Ending | chat: Str {
  stop           | "."
  question       | "?"
  trailing_off   | "+..."
  interrupted    | "+/."
  quoting        | `+"/.`
  remarked       | ". [+ bch]"
}

pub type Flaw = imitated | unclear | abandoned

// A line may have any mix of flaws, but most have none, so that there's something to measure.
pub type Line =
  | single(Term)
  | words(List<Term>)
  | marked(Code?, List<Piece>, Ending)
  | flawed(Code?, List<Piece>, List<Flaw>)

pub fn Line.precode(self) -> Code? {
  if self is :marked(code, _, _) | :flawed(code, _, _) { code } else { none }
}

pub fn Line.pieces(self) -> List<Piece> {
  match self {
    :single(term) => [:plain(term)]
    :words(terms) => terms.map(term => Piece.plain(term))
    :marked(_, pieces, _) | :flawed(_, pieces, _) => pieces
  }
}

pub fn Line.has(self, flaw: Flaw) -> Bool { self is :flawed(_, _, flaws) and flaws.has(flaw) }

pub fn Said.chat(self) -> Text {
  word = if @letter is some(suffix) { "{@term}@{suffix}" } else { "{@term}" }
  match @tag {
    none => word
    some(:bare) => "{word}@s"
    some(:one(code)) => "{word}@s:{code}"
    some(:two(a, b)) => "{word}@s:{a}&{b}"
  }
}

pub fn Piece.chat(self) -> Text {
  match self {
    :plain(term) => "{term}"
    :tagged(term, tag) => Said { term, tag }.chat()
    :letter(term, letter, tag) => Said { term, tag, letter }.chat()
    :replaced(said, meant, also) => "{said.chat()} [: {meant.chat()} {also}]"
    :retraced(said, term) => "<{said.chat()} {term}> [//]"
    :retraced_unclear => "xxx [/]"
    :struck_out(said) => "{said.chat()} [e]"
    :fragment(term) => "&+{term}"
    :filler => "&-um"
    :tagged_filler(term) => "{term}@fp"
    :action => "&=laughs"
  }
}

pub fn Line.chat(self) -> Text {
  var parts = @pieces().map(piece => piece.chat())
  if @precode() is some(code) { parts.insert(0, "[- {code}]") }
  if @has(:unclear) { parts.push("xxx") }
  ending = if self is :marked(_, _, ending) { ending.chat } else { "." }
  parts.push(if @has(:abandoned) { "+//." } else { ending })
  if @has(:imitated) { parts.push("[+ imit]") }
  parts.join(" ")
}

// The child's line with index n is on line 2n + 3 of the transcript.
pub fn transcript_of(header: Header, lines: [Line]) -> Text {
  codes = header.codes().map(code => "{code}").join(", ")
  top = if header == :missing { "@Begin\n" } else { "@Languages:\t{codes}\n" }
  top + lines.map(line => "*MOT:\tperro ?\n*CHI:\t{line.chat()}\n").join("")
}
