// A transcriber's slips, none of which may change a child's score with no sign.

import ../bilingual { Conventions, Report, score }
import ../src/lexicon { Lexicon }
import ../src/samples { list, row }

// The first of these lines is line 2 of the transcript.
fn report_of(lines: [Str], conventions: Conventions = Conventions {}) -> Report {
  english = list("eng", "I want the and no")
  spanish = list("spa", "el y quiero no")
  rows = [row("dog", "perro"), row("foot", "pie"), row("pie", "tarta")]
  lexicon = Lexicon(english, spanish, rows) catch _ { panic("no word is in two rows") }
  score("@Languages: eng, spa\n" + lines.join("\n"), lexicon, conventions)
}

// Returns the error's message, or none if the lines are scored.
fn refusal(lines: [Str], conventions: Conventions = Conventions {}) -> Text? {
  _ = report_of(lines, conventions) catch problem { return "{problem}" }
  none
}

// Returns how many utterances count, and how many words they have.
fn counts(lines: [Str]) -> (Int, Int) {
  overall = report_of(lines).lengths.overall
  (overall.utterances.size, overall.words)
}

const participants = "@Participants: CHI Ana Target_Child,\n\tMOT Mother"

test "a speaker who isn't listed is refused, and the error quotes no code" {
  line = "*{each("CIH", "ANA")}: el perro ."
  expect refusal([participants, "*MOT: the dog ?", line, "*CHI: dog ."])
    == "line 5 has a speaker who isn't listed in @Participants"
}

test "a speaker is listed whatever the case of the code" {
  report = report_of([participants, "*MOT: the dog ?", "*chi: el perro .", "*CHI: dog ."])
  expect report.lengths.overall.utterances.size == 2 and report.lengths.overall.mean == 1.5
}

test "with no @Participants above it, a line may be anyone's" {
  expect counts(["*MOT: the dog ?", "*CIH: el perro .", "*CHI: dog ."]) == (1, 1)
}

test "only the nearest @Participants header lists a line's speaker" {
  sessions = """
    @Participants: CHI Target_Child, MOT Mother
    *MOT: no .
    *CHI: dog .
    @Participants: CHI Target_Child, FAT Father
    *FAT: no .
    """
  expect counts([sessions]) == (1, 1)
  expect refusal([sessions, "*MOT: no ."])
    == "line 7 has a speaker who isn't listed in @Participants"
}
