// Markup and labels that are easy to misread, each of which has to be read rightly or refused.

import ../bilingual { Conventions }
import ./examples { reading, report_of, switches }

test "a bare @s is refused if it gives the language that the rest of its line is in" {
  line = "*CHI:\t{each("el perro big@s .", "el sapo frog@s .", "el no@s .", "el perro@s big@s .")}"
  conventions = Conventions { credit_unlisted: each(false, true) }
  expect report_of([line], conventions) fails :bad_markup(2, _)

  expect report_of(["*CHI:\tthe dog grande@s ."], conventions, "spa, eng") fails :bad_markup(2, _)
}

test "a bare @s is accepted where nothing says that it's wrong, or where it doesn't count" {
  expect reading(each("[- spa] el perro big@s .", "el perro big@s:eng ."))
    == "mixed: el perro big (perro>big)"
  expect reading(each("el perro@s .", "el big@s [//] perro .")) == "Spanish: el perro"
  expect reading("el [//] rana@s .") == "Spanish: rana"
  expect reading("I want me rana@s .") == "mixed: i want me rana (want>me)"
  expect reading("el perro big@s . [+ imit]") == "imitation"
}

const link = "\u{15}1200_3400\u{15}"

test "a link to a recording is no part of a section's name" {
  story = Conventions { sections: ["story"] }
  lines = [
    "@G:\tstory",
    "*CHI:\tdog .",
    "@G:\tplay",
    "*CHI:\tmilk .",
    "@G:\tstory {link}",
    "*CHI:\tel perro .",
  ]
  report = report_of(lines, story)
  expect report.utterances.map(said => (said.line, said.words().size)) == [(3, 1), (5, 0), (7, 2)]
  expect report.utterances[1].verdict == :excluded(:outside_sections)
  expect switches(report) == ("", "")

  paired = report_of(["@Bg:\tstory", "*CHI:\tdog .", "@Eg:\tstory {link}", "*CHI:\tmilk ."], story)
  expect paired.lengths.overall.utterances == [0]
}
