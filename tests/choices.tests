// Examples of a lab's choice of the sections and the size of its sample.

import ../bilingual { Conventions }
import ./examples { concept_counts, refusal, report_of, switches, verdicts }

const frog_story = """
  *CHI: no .
  @Bg: Frog  Story
  *CHI: el perro .
  *CHI: no . [+ bch]
  *CHI: xxx .
  *CHI: quiero leche .
  *CHI: I want the dog .
  *CHI: gato . [+ imit]
  @Eg: frog story
  *CHI: the cat .
  """

test "with no choice, all of a transcript is scored" {
  report = report_of([frog_story])
  expect verdicts(report) == "2 4 5 6:unclear 7 8 9:imitation 11"
  expect report.lengths.overall.words == 12 and report.fullness == :no_size
}

test "each utterance after a full sample is past the size, whatever it holds" {
  report = report_of([frog_story], Conventions { size: 2, leave_out_codes: each([], ["bch"]) })
  expect verdicts(report)
    == "2 4 5:past_size 6:past_size 7:past_size 8:past_size 9:past_size 11:past_size"
  expect report.fullness == :full
}

test "a sample with no utterance that counts is scored, and says that it's short" {
  report = report_of(["*CHI: dog . [+ bch]"], Conventions { leave_out_codes: ["bch"], size: 3 })
  expect report.lengths.overall.mean is none and report.vocabulary.combined.is_empty()
  expect report.fullness == :short_by(3)
}

test "a slip that's refused only in counted speech isn't refused past the size" {
  lines = ["*CHI: dog .", "*CHI: [- fra] no ."]
  report = report_of(lines, Conventions { size: 1 })
  expect verdicts(report) == "2 3:past_size" and report.fullness == :full
  expect report_of(lines, Conventions { size: 2 }) fails :bad_markup(3, :unknown_language("fra"))
}

test "a slip that's refused in an excluded utterance is refused past the size" {
  lines = ["*CHI: dog .", "*CHI: {each("<dog .", "dog . [+ imit rote]", "dog . [+ bch rote]")}"]
  expect report_of(lines, Conventions {
    leave_out_codes: ["bch"],
    size: each(1, 2),
  }) fails :bad_markup(3, _)
}

const frog_task = Conventions { leave_out_codes: ["bch"], sections: ["frog story"] }

test "only the utterances in a chosen section count" {
  report = report_of([frog_story], frog_task)
  expect verdicts(report)
    == "2:outside_sections 4 5:left_out 6:unclear 7 8 9:imitation 11:outside_sections"
  expect report.lengths.overall.words == 8 and concept_counts(report) == [4, 4, 6]
  expect switches(report) == ("", "leche>i")
}

test "an excluded utterance takes no place in the sample" {
  report = report_of([frog_story], Conventions { ..frog_task, size: 2 })
  expect verdicts(report)
    == "2:outside_sections 4 5:left_out 6:unclear 7 8:past_size 9:past_size 11:outside_sections"
  expect report.fullness == :full
  expect report.lengths.overall.mean == 2.0 and concept_counts(report) == [0, 4, 4]
  expect switches(report) == ("", "")
}

test "a size that's just met, or isn't met, changes no measure" {
  var expected = report_of([frog_story], frog_task)
  expected.fullness = :short_by(2)
  expect report_of([frog_story], Conventions { ..frog_task, size: 5 }) == expected

  expected.fullness = :full
  expected.utterances[6].verdict = :excluded(:past_size)  // This is line 9.
  expect report_of([frog_story], Conventions { ..frog_task, size: 3 }) == expected
}

const story = Conventions { sections: ["story"] }

test "a section with none of the child's lines is scored" {
  report = report_of(["*CHI: dog .", "@G: story"], Conventions { sections: ["story"], size: 1 })
  expect verdicts(report) == "2:outside_sections" and report.fullness == :short_by(1)
}

test "a faulty section header is refused by its line and not its name, if a section is chosen" {
  (lines, message) = each(
    ("@Bg: Ana\n*CHI: dog .", "line 2 opens a section that no @Eg closes in its session"),
    ("@Eg: Ana\n*CHI: dog .", "line 2 closes a section that has no @Bg open"),
    ("@G Ana\n*CHI: dog .", "line 2 needs a colon before its section's name"),
    ("@Bg: Ana\n@Bg: Ana\n*CHI: dog .\n@Eg: Ana", "line 3 opens a section that's already open"),
  )
  expect refusal([lines], Conventions { sections: ["ana"] }) == message
  expect report_of([lines]).lengths.overall.utterances.size == 1
}

test "a chosen name that never opens is refused by its place in the list" {
  lines = ["@Bg: other", "@G: story", "*CHI: dog ."]
  expect verdicts(report_of(lines, story)) == "4"
  expect refusal(lines, Conventions { sections: ["story", each("play", "")] })
    == "section 2 in the list of chosen sections never opens"
  expect report_of([frog_story], Conventions { sections: ["frog"] }) fails :missing_section(1)
}

test "a line that's at fault is given before a name that never opens" {
  lines = ["@G: story", "*CHI: {each("<dog .", "[- fra] no .")}"]
  expect report_of(lines, Conventions { sections: ["play", "story"] }) fails :bad_markup(3, _)
}

test "outside the sections, just the slips of an excluded utterance are refused" {
  expect report_of(["*CHI: <dog .", "@G: story"], story) fails :bad_markup(2, :unmatched('<'))
  expect verdicts(report_of(["*CHI: [- fra] no .", "@G: story"], story)) == "2:outside_sections"
}

test "headers outside the sections still hold" {
  expect concept_counts(report_of(["@Languages: spa, eng", "@G: story", "*CHI: no@s ."], story))
    == [1, 0, 1]
  expect report_of(
    ["@Participants: MOT", "@G: story", "*CHI: no ."],
    story,
  ) fails :unlisted_speaker(4)
}

test "going from one opening to another is no switch" {
  lines = [
    "@G: a", "*CHI: dog .", "@G: b", "*CHI: perro .", "@G: a", "*CHI: el gato .", "@End",
    "*CHI: milk .",
  ]
  expect switches(report_of(lines)) == ("", "dog>perro gato>milk")

  one = report_of(lines, Conventions { sections: ["a"] })
  expect verdicts(one) == "3 5:outside_sections 7 9:outside_sections" and switches(one) == ("", "")

  both = report_of(lines, Conventions { sections: ["a", "b"] })
  expect verdicts(both) == "3 5 7 9:outside_sections" and switches(both) == ("", "")
  expect concept_counts(both) == [1, 3, 3]
}

test "a switch is found between two openings if a chosen section holds both" {
  pages = """
    @Bg: story
    @Bg: page
    *CHI: dog .
    @Eg: page
    *CHI: xxx .
    @Bg: page
    *CHI: perro .
    @Eg: page
    @Eg: story
    """
  inner = report_of([pages], Conventions { sections: ["page"] })
  expect verdicts(inner) == "4 6:outside_sections 8" and switches(inner) == ("", "")

  both = report_of([pages], Conventions { sections: ["story", "page"] })
  expect verdicts(both) == "4 6:unclear 8" and switches(both) == ("", "dog>perro")
  expect both.lengths.overall.words == 2
}

test "two openings that overlap aren't one" {
  lines = ["@Bg: a", "*CHI: dog .", "@Bg: b", "*CHI: no .", "@Eg: a", "*CHI: el cat .", "@Eg: b"]
  expect switches(report_of(lines, Conventions { sections: ["a", "b"] })) == ("el>cat", "")
}

const link = "\u{15}1200_3400\u{15}"

test "a link to a recording is no part of a section's name" {
  lines = [
    "@G:\tstory",
    "*CHI:\tdog .",
    "@G:\tplay",
    "*CHI:\tmilk .",
    "@G:\tstory {link}",
    "*CHI:\tel perro .",
  ]
  report = report_of(lines, story)
  expect report.utterances.map(said => (said.line, said.words().size)) == [(3, 1), (5, 0), (7, 2)]
  expect report.utterances[1].verdict == :excluded(:outside_sections)
  expect switches(report) == ("", "")

  paired = report_of(["@Bg:\tstory", "*CHI:\tdog .", "@Eg:\tstory {link}", "*CHI:\tmilk ."], story)
  expect paired.lengths.overall.utterances == [0]
}

test "a section, a code to leave out, a size and credit all apply together" {
  lines = [
    "@G:\tstory",
    "*CHI:\tel sapo &=laughs [//] gato$n .",
    "*CHI:\tno . [+ bch]",
    "@G:\tplay",
    "*CHI:\tthe frog .",
    "@G:\tstory {link}",
    "*CHI:\tthe frog &*MOT:mhm .",
    "*CHI:\tel perro big@s .",
  ]
  choices = Conventions { ..story, leave_out_codes: ["bch"], size: 2, credit_unlisted: true }
  report = report_of(lines, choices)
  expect verdicts(report) == "3 4:left_out 6:outside_sections 8 9:past_size"
  expect report.lengths.overall.words == 4 and switches(report) == ("", "")
  expect concept_counts(report) == [2, 2, 4] and report.fullness == :full
  expect report_of(lines, Conventions { ..choices, size: 3 }) fails :bad_markup(9, :doubtful_tag)
}

test "a faulty section header is given before a fault in the child's markup" {
  lines = ["*CHI:\t<dog .", "@Bg:\tstory", "*CHI:\tmilk ."]
  expect report_of(lines, story) fails :unclosed_section(3)
  expect report_of(lines + ["@Eg:\tstory"], story) fails :bad_markup(2, :unmatched('<'))
}

test "@End ends a section if punctuation follows it, and not if a word does" {
  ended = report_of(["@G:\tstory", "*CHI:\tdog .", "@End-of-tape", "*CHI:\tel perro ."], story)
  expect verdicts(ended) == "3 5:outside_sections"

  open = report_of(["@G:\tstory", "*CHI:\tdog .", "@End of tape", "*CHI:\tel perro ."], story)
  expect verdicts(open) == "3 5" and switches(open) == ("", "dog>el")
}

test "a stray period is part of a section's name, and ß matches ss" {
  expect report_of(["@G:\tstory .", "*CHI:\tdog ."], story) fails :missing_section(1)
  expect verdicts(report_of(["@G:\tMaße", "*CHI:\tdog ."], Conventions { sections: ["Masse"] }))
    == "3"
}
