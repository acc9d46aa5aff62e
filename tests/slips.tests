// A transcriber's slips, none of which may change a child's score with no sign.

import ../bilingual { Conventions }
import ../src/utterance { Spoken }
import ./examples {
  concept_counts, counts, refusal, report_of, report_of_speech, speech_of, unlisted,
}

const participants = "@Participants: CHI Ana Target_Child,\n\tMOT Mother"

test "a speaker who isn't listed is refused, and the error quotes no code" {
  line = "*{each("CIH", "ANA")}: el perro ."
  expect refusal([participants, "*MOT: the dog ?", line, "*CHI: dog ."])
    == "line 5 has a speaker who isn't listed in @Participants"
}

test "a speaker is listed whatever the case of the code" {
  report = report_of([participants, "*MOT: the dog ?", "*chi: el perro .", "*CHI: dog ."])
  expect report.lengths.overall.utterances.size == 2 and report.lengths.overall.mean == 1.5
}

test "with no @Participants above it, a line may be anyone's" {
  expect counts(["*MOT: the dog ?", "*CIH: el perro .", "*CHI: dog ."]) == (1, 1)
}

test "only the nearest @Participants header lists a line's speaker" {
  sessions = """
    @Participants: CHI Target_Child, MOT Mother
    *MOT: no .
    *CHI: dog .
    @Participants: CHI Target_Child, FAT Father
    *FAT: no .
    """
  expect counts([sessions]) == (1, 1)
  expect refusal([sessions, "*MOT: no ."])
    == "line 7 has a speaker who isn't listed in @Participants"
}

// Some codes begin with others, and each may also be a participant's name.
type Speaker = chi | ch | chi2 | ana

// A header has a code and a name in each entry.
type Step = header(List<(Speaker, Speaker)>) | speaks(Speaker)

test "a text is refused just if a speaker is missing from the header above" (steps: List<Step>) {
  label = each("@Participants:\t", "@participants : ", "@Participants\u{200f}: \u{200f}")
  comma = each(", ", ",", " ,\n\t", ",\u{a0}", "، ", ",,")
  var text = "*CHI: dog .", listed: List<Speaker>? = none, unlisted_lines = List<Int>()
  for step in steps {
    match step {
      :header(entries) => {
        written = entries.map(((code, name)) => "{code} {name.name.upper_ascii()} Role")
        text.add("\n{label}{written.join(comma)}")
        listed = entries.map(((code, _)) => code)
      }
      :speaks(speaker) => {
        text.add("\n*{speaker.name.upper_ascii()}: dog .")
        if listed is some(codes) and not codes.has(speaker) {
          unlisted_lines.push(text.count("\n") + 2)
        }
      }
    }
  }

  if unlisted_lines.first() is some(line) {
    expect refusal([text]) == "line {line} has a speaker who isn't listed in @Participants"
  } else {
    expect counts([text]).0 == 1 + steps.count(step => step == :speaks(:chi))
  }
}

test "a comment or a header that holds the child's label is refused" {
  line = "{each("%com: points", "@Comment: snack")} *CHI: el perro ."
  expect report_of(["*CHI: dog .", line]) fails :joined_lines(3)
}

test "a comment may quote another speaker's label, or name the child" {
  expect counts(["*CHI: dog .", each("%com: answers *MOT: no", "%com: CHI: points")]) == (1, 1)
}

// Returns the language, words and switches of a child's one line, and then its concepts in English,
// in Spanish and combined.
fn measures(said: Str) -> (Spoken, Int, Int, [Int; 3]) {
  (report, speech) = (report_of_speech([said]), speech_of(said))
  (speech.language, speech.words.size, report.switches.within.size, concept_counts(report))
}

test "a letter adds to length, and is unlisted" {
  said = "I want the y@l and the dog ."
  expect measures(said) == (:only(:first), 7, 0, [5, 0, 5])
  expect unlisted(report_of_speech([said])) == "y"
  expect measures("quiero i@l .") == (:only(:second), 2, 0, [0, 1, 1])
}

test "a letter's language tag or replacement applies" {
  expect measures(each("y@l@s:spa dog .", "y@l [: y] dog .")) == (:mixed, 2, 1, [1, 1, 2])
}

test "a letter doesn't show which language its line is in" {
  expect measures("y@l pie tarta@s .") == (:undetermined, 3, 0, [0, 1, 1])
}

test "an unknown suffix in the child's speech is refused" {
  said = each("I want pie@spa .", "quiero ice@s+cream .", "dog@spa [/] dog .")
  expect report_of(["*CHI: {said}"]) fails :bad_markup(2, :unknown_code(_))
}

test "a known suffix is accepted, and so is any of another speaker's" {
  report = report_of(["*MOT: pie@spa ?", "*CHI: woof@o dog@z:toy ."])
  expect report.lengths.first.utterances == [0] and report.lengths.first.words == 2
  expect report.vocabulary.combined.size == 1
}

test "two different precodes are refused, and one that's repeated holds" {
  expect report_of(["*CHI: [- spa] [- eng] no ."]) fails :bad_markup(2, _)
  expect measures("[- spa] [- SPA] no .") == (:only(:second), 1, 0, [0, 1, 1])
}
