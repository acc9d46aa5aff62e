// Compares a chosen sample with a plain model, which keeps a list of what's open as it reads down,
// and then blanks out each utterance that isn't wanted, as a lab would by hand.

import ../bilingual { Conventions, Report, score }
import ../src/samples { english_spanish }
import ../src/transcript { BadTranscript }
import ../src/utterance { Exclusion }

table Name | written: Str     | chosen: Str {
  story    | "Frog \t Story " | " frog STORY"
  frog     | "frog"           | "frog"
  ana      | "ANA"            | "Ana"
}

table Said  | chat: Str                 | could_count: Bool {
  english   | "big dog ."               | true
  spanish   | "perro ."                 | true
  mixed     | "el milk ."               | true
  shared    | "pie ."                   | true
  coded     | "leche . [+ BCH]"         | true
  imitation | "foot . [+ imit] [+ BCH]" | false
  unclear   | "yo xxx ."                | false
}

type Line = says(Said) | begin(Name) | end(Name) | next(Name?) | session_end | no_colon(Name)

fn Line.chat(self) -> Text {
  match self {
    :says(said) => "*CHI:\t{said.chat}"
    :begin(name) => "@Bg:\t{name.written}"
    :end(name) => "@Eg:{name.chosen}"
    :next(some(name)) => "@G: {name.written}"
    :next(none) => "@G"
    :session_end => "@End"
    :no_colon(name) => "@G {name.written}"
  }
}

type SmallSize = Size where 1 <= it <= 8

data Choices { names: List<Name>, leaves_out: Bool, size: SmallSize? }

fn Choices.scored(self, lines: [Line]) -> Report { @scored_text(lines.map(line => line.chat())) }

fn Choices.scored_text(self, lines: [Text]) -> Report {
  score(lines.join("\n"), english_spanish(), Conventions {
    sections: @names.map(name => copy name.chosen),
    leave_out_codes: if @leaves_out { ["rote", "bch"] } else { [] },
    size: if @size is some(size) { size } else { none },
  })
}

// An utterance, with the header's line of each chosen opening that it's in.
data Placed { said: Said, openings: List<Size> }

fn Choices.placed(self, lines: [Line]) -> List<Placed> {
  var found = List<Placed>(), paired = List<(Name, Size)>(), running = List<Size>()
  for index, line in lines + [:session_end] {
    number: Size = index + 1
    match line {
      :says(said) => found.push(Placed { said, openings: running + paired.map(open => open.1) })
      :begin(name) if @names.has(name) => {
        if paired.any(open => open.0 == name) { fail BadTranscript.section_already_open(number) }
        paired.push((name, number))
      }
      :end(name) if @names.has(name) => {
        if paired.all(open => open.0 != name) { fail BadTranscript.section_not_open(number) }
        paired.retain(open => open.0 != name)
      }
      :next(some(name)) if @names.has(name) => running = [number]
      :next(_) => running = []
      :session_end => {
        if paired.first() is some(open) { fail BadTranscript.unclosed_section(open.1) }
        running = []
      }
      :no_colon(_) if not @names.is_empty() => fail BadTranscript.section_without_colon(number)
      else => {}
    }
  }

  for index, name in @names {
    if not (lines.has(:begin(name)) or lines.has(:next(name))) {
      fail BadTranscript.missing_section(index + 1)
    }
  }

  found
}

test "headers are refused just as the model refuses them" (choices: Choices, drawn: List<Line>) {
  lines = drawn + [:says(:english)]
  _ = choices.placed(lines) catch expected {
    _ = choices.scored(lines) catch BadTranscript(found) {
      expect found == expected
      return
    }

    panic("it's scored, though {expected}")
  }

  expect choices.scored(lines) succeeds
}

test "with no section chosen, no header changes a measure" (choices: Choices, drawn: List<Line>) {
  lines = drawn + [:says(:english)]
  without = lines.map(line => if line is :says(_) { line } else { Line.next(none) })
  whole = Choices { ..choices, names: [] }
  expect whole.scored(lines) == whole.scored(without)
}

// A toggle opens its section, or closes it if it's open.
type Move = toggle(Name) | next(Name?) | end_session

// Each name opens, each @Bg is closed, and the child has a line.
fn well_formed(steps: [(Move, Said?, Said?)]) -> List<Line> {
  var lines = Name.all.map(name => Line.next(name)) + [:says(:english)], open = List<Name>()
  for (move, first, second) in steps {
    match move {
      :toggle(name) if open.has(name) => {
        lines.push(:end(name))
        open.retain(other => other != name)
      }
      :toggle(name) => {
        lines.push(:begin(name))
        open.push(name)
      }
      :next(name) => lines.push(:next(name))
      :end_session => {
        lines += open.map(name => Line.end(name)) + [:session_end]
        open.clear()
      }
    }

    if first is some(said) { lines.push(:says(said)) }
    if second is some(said) { lines.push(:says(said)) }
  }

  lines + open.map(name => Line.end(name))
}

fn Choices.reason(self, placed: Placed, counted: Int) -> Exclusion? {
  if not @names.is_empty() and placed.openings.is_empty() { return :outside_sections }
  if @size is some(size) and counted == size { return :past_size }
  if @leaves_out and placed.said.chat.contains("BCH") { :left_out } else { none }
}

test "a chosen sample's report is that of one that's cut by hand" (
  choices: Choices,
  steps: List<(Move, Said?, Said?)>,
) {
  lines = well_formed(steps)
  all = choices.placed(lines)
  var reasons = List<Exclusion?>(), counted = 0, cut = lines.map(line => line.chat())
  for index, line in lines {
    :says(said) = line else {
      cut[index] = ""
      continue
    }

    reason = choices.reason(all[reasons.size], counted)
    if reason is not none { cut[index] = "*CHI: xxx ." } else if said.could_count { counted += 1 }
    reasons.push(reason)
  }

  var expected = score(cut.join("\n"), english_spanish(), Conventions {})
  for index, reason in reasons {
    expected.utterances[index].passage = all[index].said.chat
    if reason is some(given) { expected.utterances[index].verdict = :excluded(given) }
  }

  expected.switches.between.retain(switch => {
    later = all[switch.after.utterance].openings
    choices.names.is_empty() or all[switch.before.utterance].openings.any(line => later.has(line))
  })

  if choices.size is some(size) {
    expected.fullness = if counted == size { :full } else { :short_by(size - counted) }
  }

  expect choices.scored(lines) == expected
}

test "a link on any one line changes no sample" (choices: Choices, steps: FewSteps) {
  lines = well_formed(steps).map(line => line.chat())
  expected = choices.scored_text(lines)
  link = "\u{15}{each("10_20", "%snd:\"ana\"_10_20")}\u{15}"
  for index, line in lines {
    for linked in [line + link, "{line} {link}", line.replace(" ", link)] {
      var changed = copy lines
      changed[index] = linked
      expect choices.scored_text(changed) == expected
    }
  }
}

type FewSteps = List<(Move, Said?, Said?)> where it.size <= 8
