// Compares `score` with a plain model of the rules in README.md and NOTES.md. The library reads a
// generated sample as CHAT and as word lists. The model reads the data that those were written
// from.

import ../bilingual { Conventions, Report, score }
import ../src/length { Length }
import ../src/lexicon { Language, Meaning, Membership }
import ../src/markup { BadMarkup }
import ../src/switching { Switch }
import ../src/transcript { BadTranscript }
import ../src/utterance { Exclusion, SetAside, Speech, Spoken, Utterance, Verdict, Word }
import ../src/vocabulary { Concept }
import ./drawn { Code, Entries, Header, Letter, Line, Piece, Said, Term, transcript_of }

data Sample { entries: Entries, header: Header, lines: List<Line>, credit_unlisted: Bool }

fn counted(piece: Piece) -> List<Said> {
  match piece {
    :plain(term) => [Said { term, tag: none }]
    :tagged(term, tag) => [Said { term, tag }]
    :letter(term, letter, tag) => [Said { term, tag, letter }]
    :replaced(said, meant, also) => [
      Said { ..meant, tag: meant.tag else said.tag },
      Said { term: also, tag: said.tag },
    ]
    else => []
  }
}

fn set_aside(piece: Piece) -> List<SetAside> {
  match piece {
    :plain(_) | :tagged(_, _) | :letter(_, _, _) | :replaced(_, _, _) => []
    :retraced(said, term) =>
      [said.chat(), "{term}"].map(written => SetAside { written, reason: :false_start })
    :retraced_unclear => [SetAside { written: "xxx", reason: :false_start }]
    :struck_out(said) => [SetAside { written: said.chat(), reason: :struck_out }]
    :fragment(term) => [SetAside { written: "&+{term}", reason: :false_start }]
    :filler => [SetAside { written: "&-um", reason: :filler }]
    :tagged_filler(term) => [SetAside { written: "{term}@fp", reason: :filler }]
    :action => [SetAside { written: "&=laughs", reason: :unspoken }]
  }
}

fn exclusion(line: Line) -> Exclusion? {
  if line.has(:imitated) { return :imitation }
  if line.has(:unclear) { return :unclear }
  if line.has(:abandoned) { return :false_start }
  if not line.pieces().flat_map(counted).is_empty() { return none }
  asides = line.pieces().flat_map(set_aside)
  if asides.any(aside => aside.reason == :false_start) { :false_start } else { :no_words }
}

fn Sample.check_code(self, code: Code) {
  if code == :ita and @header.codes().size < 3 { fail BadMarkup.unknown_language("ita") }
}

// Returns the languages that a word could be in.
fn Sample.codes_of(self, said: Said, precode: Code?) -> List<Code> {
  match said.tag {
    none if precode == :ita => [:ita]
    none if said.letter is not none => []
    none => [Code.eng, :spa].filter(code => {
      @entries.of(said.term, if code == :eng { :first } else { :second }) != :absent
    })
    some(:one(code)) => [code]
    some(:two(a, b)) => [a, b]
    some(:bare) => {
      own = (precode else @header.codes().first()) else fail BadMarkup.no_main_language
      @check_code(own)
      (@header.codes() + [:eng, :spa]).filter(code => code != own).first_items(1)
    }
  }
}

fn Sample.membership(self, said: Said, precode: Code?) -> Membership {
  codes = @codes_of(said, precode)
  for code in codes { @check_code(code) }
  if codes.has(:eng) and codes.has(:spa) { return :either }
  if codes.has(:eng) { :only(:first) } else if codes.has(:spa) { :only(:second) } else { :neither }
}

fn code_of(language: Language) -> Code {
  if language == :first { :eng } else { :spa }
}

fn Sample.check_bare_tags(self, line: Line) {
  all = line.pieces().flat_map(counted)
  untagged = all.filter(said => said.tag is none).map(said => @membership(said, none))
  shown = untagged.filter(membership => membership is :only(_))
  for said in all.filter(said => said.tag == :bare) {
    given = @membership(said, none)
    listed = @membership(Said { term: said.term, tag: none }, none)
    if shown.has(given) and shown.all(other => other == given) and listed != given {
      fail BadMarkup.doubtful_tag
    }
  }
}

fn Sample.verdict(self, line: Line, utterance: Size) -> Verdict {
  if exclusion(line) is some(reason) { return :excluded(reason) }
  var words = List<Word>(), languages = Set<Language>()
  var own = line.precode() else @header.codes().first()
  for position, said in line.pieces().flat_map(counted) {
    membership = @membership(said, line.precode())
    words.push(Word { utterance, position, spelling: "{said.term}", membership })
    :only(language) = membership else continue
    languages.add(language)
    if said.tag is none and line.precode() is none { own = code_of(language) }
  }

  if line.precode() is some(code) { @check_code(code) } else { @check_bare_tags(line) }
  has_shared = words.any(word => word.membership == :either)
  language: Spoken = match (languages.keys(), line.precode()) {
    ([_, _, ..], _) => :mixed
    ([one], _) if has_shared and own is some(code) and code != code_of(one) => :undetermined
    ([one], _) => :only(one)
    (_, some(:eng)) => :only(:first)
    (_, some(:spa)) => :only(:second)
    else => :undetermined
  }

  if language is :only(one) and (own is none or own == code_of(one)) {
    for position, said in line.pieces().flat_map(counted) {
      is_absent = Language.all.all(listing => @entries.of(said.term, listing) == :absent)
      words[position].is_creditable = is_absent and said.tag is none and said.letter is none
    }
  }

  :counted(Speech { language, words, set_aside: line.pieces().flat_map(set_aside) })
}

fn Sample.refusal(self, line: Line) -> BadMarkup? {
  _ = @verdict(line, 0) catch problem { return problem }
  none
}

// Leaves out the lines that would be refused, and makes sure that there's one which isn't.
fn Sample.mended(self) -> Sample {
  Sample { ..self, lines: @lines.filter(line => @refusal(line) is none) + [:single(:no)] }
}

fn Sample.scored(self) -> Report {
  score(transcript_of(@header, @lines), @entries.lexicon(), Conventions {
    credit_unlisted: @credit_unlisted,
  })
}

fn Sample.speeches(self) -> List<Speech> {
  var found = List<Speech>()
  for index, line in @lines {
    if @verdict(line, index) is :counted(speech) { found.push(speech) }
  }

  found
}

test "a refusal names the first line whose language the model can't tell" (sample: Sample) {
  for index, line in sample.lines {
    expected = sample.refusal(line) else continue
    expect sample.scored() fails BadTranscript.bad_markup(2 * index + 3, expected)
    return
  }
}

test "verdicts agree with the model" (drawn: Sample) {
  sample = drawn.mended()
  found = sample.scored().utterances
  expect found.size == sample.lines.size
  for index, line in sample.lines {
    verdict = sample.verdict(line, index)
    expect found[index] == Utterance { line: 2 * index + 3, passage: line.chat(), verdict }
  }
}

test "a line with a bare @s is refused just where the model refuses it" (
  entries: Entries,
  pieces: List<Piece>,
  untagged: Term,
  tagged: Term,
) {
  header = each(Header.usual, :listing([:spa]), :all_three(:ita, :spa), :all_three(:eng, :ita))
  precode = each(none, some(Code.eng))
  line = Line.marked(precode, pieces + [:plain(untagged), :tagged(tagged, :bare)], :stop)
  sample = Sample { entries, header, lines: [line], credit_unlisted: false }
  if sample.refusal(line) is some(expected) {
    expect sample.scored() fails BadTranscript.bad_markup(3, expected)
  } else {
    expect sample.scored().utterances[0].verdict == sample.verdict(line, 0)
  }
}

test "untagged letters make no switch and name no concept, whatever the lists have" (
  entries: Entries,
  letters: List<(Term, Letter)>,
) {
  pieces = letters.map(((term, letter)) => Piece.letter(term, letter, none))
  credit_unlisted = each(false, true)
  line = Line.marked(each(none, some(Code.eng), some(Code.spa)), pieces, :stop)
  report = Sample { entries, header: :usual, lines: [line, line], credit_unlisted }.scored()
  expect report.switches.within.is_empty() and report.switches.between.is_empty()
  expect report.vocabulary.combined.is_empty()
  expect report.vocabulary.unlisted.size == 2 * letters.size
}

test "joining two sessions changes no verdict of either" (
  drawn: Sample,
  header: Header,
  lines: List<Line>,
) {
  earlier = drawn.mended()
  later = Sample {
    ..drawn,
    header: if header == :missing { drawn.header } else { header },
    lines,
  }.mended()

  var expected = List<Verdict>()
  for session in [earlier, later] {
    for line in session.lines { expected.push(session.verdict(line, expected.size)) }
  }

  text = transcript_of(earlier.header, earlier.lines) + transcript_of(header, later.lines)
  report = score(text, drawn.entries.lexicon(), Conventions {})
  expect report.utterances.map(said => said.verdict) == expected
}

fn length_of(speeches: [Speech]) -> Length {
  words = speeches.flat_map(speech => copy speech.words).size
  mean = if speeches.is_empty() { none } else { some(F64(words) / F64(speeches.size)) }
  Length { utterances: speeches.map(speech => speech.words[0].utterance), words, mean }
}

test "lengths agree with the model" (drawn: Sample) {
  sample = drawn.mended()
  all = sample.speeches()
  found = sample.scored().lengths
  expect found.overall == length_of(all)
  expect found.first == length_of(all.filter(speech => speech.language == :only(:first)))
  expect found.second == length_of(all.filter(speech => speech.language == :only(:second)))
  expect found.mixed == length_of(all.filter(speech => speech.language == :mixed))
  expect found.undetermined == length_of(all.filter(speech => speech.language == :undetermined))
}

test "switches agree with the model" (drawn: Sample) {
  sample = drawn.mended()
  var within = List<Switch>(), between = List<Switch>(), last: Word? = none
  for speech in sample.speeches() {
    for word in speech.words {
      if word.membership is :either | :neither { continue }
      if last is some(before) and before.membership != word.membership {
        switch = Switch { before, after: word }
        if speech.words.has(before) { within.push(switch) } else { between.push(switch) }
      }

      last = word
    }
  }

  found = sample.scored().switches
  expect found.within == within
  expect found.between == between
}

fn Sample.meaning(self, spelling: Str, language: Language) -> Meaning {
  term = Term.from_name(spelling) else panic("each word is a term")
  if @entries.of(term, language).row() is some(row) { :row(row) } else { :word(spelling) }
}

fn Sample.is_unlisted(self, word: Word) -> Bool {
  word.membership == :neither and not (@credit_unlisted and word.is_creditable)
}

type Ideas = Map<Meaning, List<Word>>

fn concepts(ideas: Ideas) -> List<Concept> {
  ideas.map((meaning, words) => Concept { meaning, words })
}

test "vocabularies agree with the model" (drawn: Sample) {
  sample = drawn.mended()
  var english = Ideas(), spanish = Ideas(), both = Ideas()
  var unsettled = List<Word>(), unlisted = List<Word>()
  for speech in sample.speeches() {
    for word in speech.words {
      in_english = sample.meaning(word.spelling, :first)
      in_spanish = sample.meaning(word.spelling, :second)
      if sample.is_unlisted(word) {
        unlisted.push(word)
      } else if word.membership == :only(:first) or speech.language == :only(:first) {
        english.get_or_insert(in_english, []).push(word)
        both.get_or_insert(in_english, []).push(word)
      } else if word.membership == :only(:second) or speech.language == :only(:second) {
        spanish.get_or_insert(in_spanish, []).push(word)
        both.get_or_insert(in_spanish, []).push(word)
      } else {
        unsettled.push(word)
        if in_english == in_spanish { both.get_or_insert(in_english, []).push(word) }
      }
    }
  }

  var maybe_counted = both.keys()
  for term in Term.all {
    words = unsettled.filter(word => word.spelling == term.name)
    readings = Language.all.map(language => sample.meaning(term.name, language))
    if words.is_empty() or readings.any(meaning => maybe_counted.has(meaning)) { continue }
    maybe_counted.append(readings)
    both[:uncertain(term.name)] = words
  }

  found = sample.scored().vocabulary
  expect found.first == concepts(english)
  expect found.second == concepts(spanish)
  expect found.combined == concepts(both)
  expect found.unsettled == unsettled
  expect found.unlisted == unlisted
}

test "crediting unlisted words only adds concepts, and changes nothing else" (
  drawn: Sample,
  lacking: Term,
) {
  var entries = drawn.entries
  entries.english[Int(lacking)] = :absent
  entries.spanish[Int(lacking)] = :absent
  sample = Sample { ..drawn, entries }.mended()
  off = Sample { ..sample, credit_unlisted: false }.scored()
  on = Sample { ..sample, credit_unlisted: true }.scored()
  expect Report { ..on, vocabulary: off.vocabulary } == off
  expect on.vocabulary.unsettled == off.vocabulary.unsettled
  expect has_all(on.vocabulary.first, off.vocabulary.first)
  expect has_all(on.vocabulary.second, off.vocabulary.second)
  expect has_all(on.vocabulary.combined, off.vocabulary.combined)
}

fn has_all(larger: [Concept], smaller: [Concept]) -> Bool {
  smaller.all(concept => larger.any(kept => {
    kept.meaning == concept.meaning and concept.words.all(word => kept.words.has(word))
  }))
}

// Returns the fewest ideas that the child can have named, by trying each reading of each term that
// was said where its language can't be told.
fn Sample.fewest_ideas(self) -> Int {
  var fewest = Int.max_value()
  for choices in 0..1 << Term.all.size {
    var ideas = Set<Meaning>()
    for speech in @speeches() {
      for word in speech.words {
        if @is_unlisted(word) { continue }
        term = Term.from_name(word.spelling) else panic("each word is a term")
        language: Language = match (word.membership, speech.language) {
          (:only(known), _) | (_, :only(known)) => known
          else => if ((choices >> Int(term)) & 1) == 0 { :first } else { :second }
        }

        ideas.add(@meaning(word.spelling, language))
      }
    }

    fewest = min(fewest, ideas.size)
  }

  fewest
}

test "no idea is counted that may not have been meant" (drawn: Sample) {
  sample = drawn.mended()
  expect sample.scored().vocabulary.combined.size <= sample.fewest_ideas()
}

test "with pie and pastel, each idea is counted that must have been meant" (
  header: Header,
  lines: List<Line>,
) {
  entries = Entries {
    english: [:in_row(0), :in_row(1), :listed, :absent, :in_row(2)],
    spanish: [:absent, :in_row(1), :in_row(2), :listed, :in_row(0)],
  }

  sample = Sample { entries, header, lines, credit_unlisted: each(false, true) }.mended()
  expect sample.scored().vocabulary.combined.size == sample.fewest_ideas()
}
