// How the example tests score a few lines, and show what the report has.

import ../bilingual { Conventions, Report, score }
import ../src/markup { Token }
import ../src/samples { english_spanish }
import ../src/switching { Switch }
import ../src/transcript
import ../src/utterance { Speech }

// Scores whole lines below a @Languages header, so the first of them is line 2.
pub fn report_of(
  lines: [Str],
  conventions: Conventions = Conventions {},
  languages: Str = "eng, spa",
) -> Report {
  score("@Languages:\t{languages}\n" + lines.join("\n"), english_spanish(), conventions)
}

// Scores the child's utterances, which are given without their labels.
pub fn report_of_speech(
  said: [Str],
  conventions: Conventions = Conventions {},
  languages: Str = "eng, spa",
) -> Report {
  report_of([said.map(speech => "*CHI:\t{speech}").join("\n")], conventions, languages)
}

// Returns the error's message, or none if the lines are scored.
pub fn refusal(lines: [Str], conventions: Conventions = Conventions {}) -> Text? {
  _ = report_of(lines, conventions) catch problem { return "{problem}" }
  none
}

// Returns what one utterance holds, which has to count.
pub fn speech_of(said: Str, languages: Str = "eng, spa") -> Speech {
  verdict = report_of_speech([said], languages: languages).utterances[0].verdict
  :counted(speech) = verdict else panic("it's excluded")
  speech
}

// Shows the language, words and switches of one utterance, or why it's excluded.
pub fn reading(said: Str) -> Text {
  report = report_of_speech([said])
  match report.utterances[0].verdict {
    :excluded(reason) => "{reason}"
    :counted(speech) => {
      language = match speech.language {
        :only(:first) => "English"
        :only(:second) => "Spanish"
        else => "{speech.language}"
      }

      words = speech.words.map(word => word.spelling).join(" ")
      within = switches(report).0
      if within.is_empty() { "{language}: {words}" } else { "{language}: {words} ({within})" }
    }
  }
}

// Shows each utterance's line, with its reason if it's excluded.
pub fn verdicts(report: Report) -> Text {
  shown = report.utterances.map(said => match said.verdict {
    :counted(_) => "{said.line}"
    :excluded(reason) => "{said.line}:{reason}"
  })

  shown.join(" ")
}

// Shows the switches within utterances, and those between them.
pub fn switches(report: Report) -> (Text, Text) {
  (show_switches(report.switches.within), show_switches(report.switches.between))
}

fn show_switches(all: [Switch]) -> Text {
  all.map(switch => "{switch.before.spelling}>{switch.after.spelling}").join(" ")
}

// Returns how many concepts there are in English, in Spanish and combined.
pub fn concept_counts(report: Report) -> [Int; 3] {
  found = report.vocabulary
  [found.first.size, found.second.size, found.combined.size]
}

pub fn unlisted(report: Report) -> Text {
  report.vocabulary.unlisted.map(word => word.spelling).join(" ")
}

// Returns how many utterances count, and how many words they have.
pub fn counts(lines: [Str]) -> (Int, Int) {
  overall = report_of(lines).lengths.overall
  (overall.utterances.size, overall.words)
}

// Returns the line and the passage of each of the child's tiers, without reading their markup.
pub fn turns_of(text: Str) -> List<(Int, Text)> {
  transcript.parse(text, "CHI").turns.map(turn => (Int(turn.line), turn.text))
}

// Leaves out how each token was written, so that two ways to write a line can be compared.
pub fn readings(tokens: [Token]) -> List<Token> {
  tokens.map(token => Token { ..token, written: "" })
}
