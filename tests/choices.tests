// Examples of a lab's choice of the sample that's scored.

import ../bilingual { Conventions, Report, score }
import ../src/lexicon { Lexicon }
import ../src/samples { list, row }

// The first of these lines is line 2 of the transcript.
fn report_of(lines: [Str], conventions: Conventions = Conventions {}) -> Report {
  english = list("eng", "I want the no")
  spanish = list("spa", "el quiero no")
  rows = [row("dog", "perro"), row("milk", "leche"), row("cat", "gato")]
  lexicon = Lexicon(english, spanish, rows) catch _ { panic("no word is in two rows") }
  score("@Languages: eng, spa\n" + lines.join("\n"), lexicon, conventions)
}

// Shows each utterance's line, with its reason if it's excluded.
fn verdicts(report: Report) -> Text {
  shown = report.utterances.map(said => match said.verdict {
    :counted(_) => "{said.line}"
    :excluded(reason) => "{said.line}:{reason}"
  })

  shown.join(" ")
}

const without_bch = Conventions { leave_out_codes: ["bch"] }

test "a code leaves an utterance out, whatever else would exclude it" {
  said = each("dog . [+ bch]", "dog . [+ BCH] [+ imit]", "xxx +//. [+ i] [+bch]", "0 . [+ bch]")
  expect verdicts(report_of(["*CHI: {said}"], without_bch)) == "2:left_out"
}

test "a code to leave out matches whole, however its accent was typed" {
  lines = ["*CHI: dog . [+ CANCIO\u{301}N]", "*CHI: dog . [+ canciónes]", "*CHI: dog . [+ bch]"]
  expect verdicts(report_of(lines, Conventions { leave_out_codes: ["canción"] }))
    == "2:left_out 3 4"
}

test "a postcode with a code to leave out among its parts is refused, unless it's one itself" {
  lines = ["*CHI: dog . [+ bch rote]"]
  expect report_of(lines, without_bch) fails :bad_markup(2, :partial_leave_out("bch"))
  expect verdicts(report_of(lines)) == "2"
  expect verdicts(report_of(lines, Conventions { leave_out_codes: ["bch", "bch rote"] }))
    == "2:left_out"
}

test "each list of codes is checked against a postcode's parts by itself" {
  lines = ["*CHI: dog . [+ self imit]"]
  whole = Conventions { leave_out_codes: ["self imit"] }
  both = Conventions { ..whole, imitation_codes: ["imit", "self imit"] }
  part = Conventions { ..both, leave_out_codes: ["self"] }
  expect report_of(lines, whole) fails :bad_markup(2, :partial_imitation("imit"))
  expect report_of(lines, part) fails :bad_markup(2, :partial_leave_out("self"))
  expect verdicts(report_of(lines, both)) == "2:left_out"
}
