// A speaker has to be in the nearest @Participants header, so that a mistyped code loses no speech.

import ./examples { counts, refusal, report_of }

const participants = "@Participants: CHI Ana Target_Child,\n\tMOT Mother"

test "a speaker who isn't listed is refused, and the error quotes no code" {
  line = "*{each("CIH", "ANA")}: el perro ."
  expect refusal([participants, "*MOT: the dog ?", line, "*CHI: dog ."])
    == "line 5 has a speaker who isn't listed in @Participants"
}

test "a speaker is listed whatever the case of the code" {
  report = report_of([participants, "*MOT: the dog ?", "*chi: el perro .", "*CHI: dog ."])
  expect report.lengths.overall.utterances.size == 2 and report.lengths.overall.mean == 1.5
}

test "with no @Participants above it, a line may be anyone's" {
  expect counts(["*MOT: the dog ?", "*CIH: el perro .", "*CHI: dog ."]) == (1, 1)
}

test "only the nearest @Participants header lists a line's speaker" {
  sessions = """
    @Participants: CHI Target_Child, MOT Mother
    *MOT: no .
    *CHI: dog .
    @Participants: CHI Target_Child, FAT Father
    *FAT: no .
    """
  expect counts([sessions]) == (1, 1)
  expect refusal([sessions, "*MOT: no ."])
    == "line 7 has a speaker who isn't listed in @Participants"
}

// Some codes begin with others, and each may also be a participant's name.
type Speaker = chi | ch | chi2 | ana

// A header has a code and a name in each entry.
type Step = header(List<(Speaker, Speaker)>) | speaks(Speaker)

test "a text is refused just if a speaker is missing from the header above" (steps: List<Step>) {
  label = each("@Participants:\t", "@participants : ", "@Participants\u{200f}: \u{200f}")
  comma = each(", ", ",", " ,\n\t", ",\u{a0}", "، ", ",,")
  var text = "*CHI: dog .", listed: List<Speaker>? = none, unlisted_lines = List<Int>()
  for step in steps {
    match step {
      :header(entries) => {
        written = entries.map(((code, name)) => "{code} {name.name.upper_ascii()} Role")
        text.add("\n{label}{written.join(comma)}")
        listed = entries.map(((code, _)) => code)
      }
      :speaks(speaker) => {
        text.add("\n*{speaker.name.upper_ascii()}: dog .")
        if listed is some(codes) and not codes.has(speaker) {
          unlisted_lines.push(text.count("\n") + 2)
        }
      }
    }
  }

  if unlisted_lines.first() is some(line) {
    expect refusal([text]) == "line {line} has a speaker who isn't listed in @Participants"
  } else {
    expect counts([text]).0 == 1 + steps.count(step => step == :speaks(:chi))
  }
}
