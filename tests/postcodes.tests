// The postcodes that exclude an utterance: those for an imitation, and those that a lab leaves out.

import ../bilingual { Conventions, score }
import ../src/samples { english_spanish }
import ./examples { counts, report_of, verdicts }

test "a lab chooses its own speaker code and imitation codes" {
  text = "*ANA: dog . [+ echo]\n*CHI: milk .\n*ANA: dog . [+ i]"
  report = score(text, english_spanish(), Conventions { child: "ANA", imitation_codes: ["echo"] })
  expect report.utterances.map(said => (said.line, said.words().size)) == [(1, 0), (3, 1)]
}

test "an imitation code matches whatever its case, and however its accent was typed" {
  text = "*CHI: perro . [+ {each("IMITACIÓN", "imitacio\u{301}n")}]"
  report = score(text, english_spanish(), Conventions { imitation_codes: ["imitación"] })
  expect report.utterances[0].verdict == :excluded(:imitation)
}

test "an imitation code in its own brackets excludes, and one inside a word does nothing" {
  expect report_of(["*CHI: the dog . [+ bch] [+ imit]"]).utterances[0].verdict
    == :excluded(:imitation)
  expect counts(["*CHI: the dog . [+ limit test]"]) == (1, 2)
}

test "a code with a period joined to it does nothing" {
  expect counts(["*CHI:\tdog . [+ imit.]"]) == (1, 1)
}

const without_bch = Conventions { leave_out_codes: ["bch"] }

test "a code leaves an utterance out, whatever else would exclude it" {
  said = each("dog . [+ bch]", "dog . [+ BCH] [+ imit]", "xxx +//. [+ i] [+bch]", "0 . [+ bch]")
  expect verdicts(report_of(["*CHI: {said}"], without_bch)) == "2:left_out"
}

test "a code to leave out matches whole, however its accent was typed" {
  lines = ["*CHI: dog . [+ CANCIO\u{301}N]", "*CHI: dog . [+ canciónes]", "*CHI: dog . [+ bch]"]
  expect verdicts(report_of(lines, Conventions { leave_out_codes: ["canción"] }))
    == "2:left_out 3 4"
}

test "a postcode with an imitation code among its parts is refused" {
  expect report_of(["*CHI: the dog . [+ {each("imit bch", "bch,IMIT")}]"]) fails :bad_markup(2, _)
}

test "a lab's imitation code may have another among its parts" {
  conventions = Conventions { imitation_codes: ["imit", "self imit"] }
  expect report_of(["*CHI: the dog . [+ self imit]"], conventions).utterances[0].verdict
    == :excluded(:imitation)
}

test "a postcode with a code to leave out among its parts is refused, unless it's one itself" {
  lines = ["*CHI: dog . [+ bch rote]"]
  expect report_of(lines, without_bch) fails :bad_markup(2, :partial_leave_out("bch"))
  expect verdicts(report_of(lines)) == "2"
  expect verdicts(report_of(lines, Conventions { leave_out_codes: ["bch", "bch rote"] }))
    == "2:left_out"
}

test "a code to leave out isn't refused for an imitation code among its parts" {
  lines = ["*CHI: dog . [+ self imit]"]
  whole = Conventions { leave_out_codes: ["self imit"], credit_unlisted: each(false, true) }
  both = Conventions { ..whole, imitation_codes: ["imit", "self imit"] }
  expect verdicts(report_of(lines, each(whole, both))) == "2:left_out"
  expect report_of(["*CHI: dog . [+ imit bch]"], whole) fails :bad_markup(
    2,
    :partial_imitation("imit"),
  )
}

test "an imitation code isn't refused for a code to leave out among its parts" {
  (whole, part) = each(("imit bch", "bch"), ("self imit", "self"))
  conventions = Conventions {
    imitation_codes: [whole],
    leave_out_codes: [part],
    credit_unlisted: each(false, true),
  }

  expect verdicts(report_of(["*CHI: dog . [+ {whole}]"], conventions)) == "2:imitation"
}

type Part = imit | limit | bch | i

data Postcode { first: Part, rest: List<Part> }

fn Postcode.parts(self) -> List<Text> { ([@first] + @rest).map(part => "{part}") }

test "no utterance counts if a postcode, or a part of one, is an imitation code" (
  postcodes: List<Postcode>,
  known: List<Postcode>,
) {
  gap = each(" ", ",", " , ", "，")
  codes = known.map(code => code.parts().join(gap))
  written = postcodes.map(code => "[+ {code.parts().join(gap).upper_ascii()}]").join(" ")
  line = "*CHI: {each("the dog .", "xxx +//.")} {written}"

  // A blank line in a lab's list of codes mustn't match the gap between two parts.
  conventions = Conventions {
    imitation_codes: (codes + [""]).map(code => bilingual.Postcode(code)),
  }

  others = postcodes.filter(code => not known.has(code))
  if others.any(code => code.parts().any(part => codes.has(part))) {
    expect report_of([line], conventions) fails :bad_markup(2, _)
  } else {
    verdict = report_of([line], conventions).utterances[0].verdict
    expect (verdict == :excluded(:imitation)) == (others.size < postcodes.size)
  }
}

test "a postcode is refused for its parts just if it's listed whole as neither kind of code" (
  postcode: Postcode,
  imitation: List<Part>,
  leave_out: List<Part>,
) {
  whole = postcode.parts().join(" ")
  conventions = Conventions {
    imitation_codes: imitation.map(part => "{part}") + [each("echo", whole)],
    leave_out_codes: leave_out.map(part => "{part}") + [each("rote", whole)],
  }

  line = "*CHI: dog . [+ {whole.upper_ascii()}]"
  codes = conventions.imitation_codes + conventions.leave_out_codes
  if conventions.leave_out_codes.has(whole) {
    expect report_of([line], conventions).utterances[0].verdict == :excluded(:left_out)
  } else if conventions.imitation_codes.has(whole) {
    expect report_of([line], conventions).utterances[0].verdict == :excluded(:imitation)
  } else if postcode.parts().any(part => codes.has(part)) {
    expect report_of([line], conventions) fails :bad_markup(2, _)
  } else {
    expect report_of([line], conventions).utterances[0].verdict is :counted(_)
  }
}
