// Examples of a lab's choice of the sample that's scored.

import ../bilingual { Conventions, Report, score }
import ../src/lexicon { Lexicon }
import ../src/samples { list, row }

// The first of these lines is line 2 of the transcript.
fn report_of(lines: [Str], conventions: Conventions = Conventions {}) -> Report {
  english = list("eng", "I want the no")
  spanish = list("spa", "el quiero no")
  rows = [row("dog", "perro"), row("milk", "leche"), row("cat", "gato")]
  lexicon = Lexicon(english, spanish, rows) catch _ { panic("no word is in two rows") }
  score("@Languages: eng, spa\n" + lines.join("\n"), lexicon, conventions)
}

// Shows each utterance's line, with its reason if it's excluded.
fn verdicts(report: Report) -> Text {
  shown = report.utterances.map(said => match said.verdict {
    :counted(_) => "{said.line}"
    :excluded(reason) => "{said.line}:{reason}"
  })

  shown.join(" ")
}

const without_bch = Conventions { leave_out_codes: ["bch"] }

test "a code leaves an utterance out, whatever else would exclude it" {
  said = each("dog . [+ bch]", "dog . [+ BCH] [+ imit]", "xxx +//. [+ i] [+bch]", "0 . [+ bch]")
  expect verdicts(report_of(["*CHI: {said}"], without_bch)) == "2:left_out"
}

test "a code to leave out matches whole, however its accent was typed" {
  lines = ["*CHI: dog . [+ CANCIO\u{301}N]", "*CHI: dog . [+ canciónes]", "*CHI: dog . [+ bch]"]
  expect verdicts(report_of(lines, Conventions { leave_out_codes: ["canción"] }))
    == "2:left_out 3 4"
}

test "a postcode with a code to leave out among its parts is refused, unless it's one itself" {
  lines = ["*CHI: dog . [+ bch rote]"]
  expect report_of(lines, without_bch) fails :bad_markup(2, :partial_leave_out("bch"))
  expect verdicts(report_of(lines)) == "2"
  expect verdicts(report_of(lines, Conventions { leave_out_codes: ["bch", "bch rote"] }))
    == "2:left_out"
}

test "each list of codes is checked against a postcode's parts by itself" {
  lines = ["*CHI: dog . [+ self imit]"]
  whole = Conventions { leave_out_codes: ["self imit"] }
  both = Conventions { ..whole, imitation_codes: ["imit", "self imit"] }
  part = Conventions { ..both, leave_out_codes: ["self"] }
  expect report_of(lines, whole) fails :bad_markup(2, :partial_imitation("imit"))
  expect report_of(lines, part) fails :bad_markup(2, :partial_leave_out("self"))
  expect verdicts(report_of(lines, both)) == "2:left_out"
}

const frog_story = """
  *CHI: no .
  @Bg: Frog  Story
  *CHI: el perro .
  *CHI: no . [+ bch]
  *CHI: xxx .
  *CHI: quiero leche .
  *CHI: I want the dog .
  *CHI: gato . [+ imit]
  @Eg: frog story
  *CHI: the cat .
  """

test "with no choice, all of a transcript is scored" {
  report = report_of([frog_story])
  expect verdicts(report) == "2 4 5 6:unclear 7 8 9:imitation 11"
  expect report.lengths.overall.words == 12 and report.fullness == :no_size
}

test "each utterance after a full sample is past the size, whatever it holds" {
  report = report_of([frog_story], Conventions { size: 2, leave_out_codes: each([], ["bch"]) })
  expect verdicts(report)
    == "2 4 5:past_size 6:past_size 7:past_size 8:past_size 9:past_size 11:past_size"
  expect report.fullness == :full
}

test "a sample with no utterance that counts is scored, and says that it's short" {
  report = report_of(["*CHI: dog . [+ bch]"], Conventions { ..without_bch, size: 3 })
  expect report.lengths.overall.mean is none and report.vocabulary.combined.is_empty()
  expect report.fullness == :short_by(3)
}

test "a slip that's refused only in counted speech isn't refused past the size" {
  lines = ["*CHI: dog .", "*CHI: [- fra] no ."]
  report = report_of(lines, Conventions { size: 1 })
  expect verdicts(report) == "2 3:past_size" and report.fullness == :full
  expect report_of(lines, Conventions { size: 2 }) fails :bad_markup(3, :unknown_language("fra"))
}

test "a slip that's refused in an excluded utterance is refused past the size" {
  lines = ["*CHI: dog .", "*CHI: {each("<dog .", "dog . [+ imit rote]", "dog . [+ bch rote]")}"]
  expect report_of(lines, Conventions { ..without_bch, size: each(1, 2) }) fails :bad_markup(3, _)
}
