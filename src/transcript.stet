// Finds the child's lines and the section headers in a CHAT transcript. The rest of the file goes
// no further than here.

part transcript_tiers, transcript_rules

import unicode
import ./headers { SectionHeader }
import ./labels { LineStart }
import ./links
import ./markup { BadMarkup }

// Why a transcript couldn't be scored. Lines count from 1.
pub type BadTranscript =
  // The line isn't a header, a speaker's line, a dependent tier or the continuation of one.
  | unknown_line(line: Size)
  | unclosed_media_link(line: Size)
  | bad_markup(line: Size, problem: BadMarkup)
  // No line has the child's speaker code.
  | no_child_speech
  // A second tier begins partway through the line.
  | joined_lines(line: Size)
  // The nearest @Participants header above the line lacks its code. That may be a name, so it isn't
  // given here.
  | unlisted_speaker(line: Size)
  // A chosen section's @Bg is still open at @End or at the end of the text.
  | unclosed_section(line: Size)
  // A chosen section's @Bg comes while its last one is still open.
  | section_already_open(line: Size)
  // A chosen section's @Eg has no @Bg open.
  | section_not_open(line: Size)
  // A section is chosen, and this @Bg, @Eg or @G has no colon before its name.
  | section_without_colon(line: Size)
  // The section at this place in the lab's list, counting from 1, never opens. Its name may hold a
  // participant's, so it isn't given here.
  | missing_section(place: Size)
  // The child's code and a colon come after an indent, a % or an @.
  | child_without_star(line: Size)

pub BadTranscript is Shown {
  fn text(self) -> Text {
    match self {
      :unknown_line(line) =>
        "line {line} should begin with @, % or *SPEAKER:, or be indented below one that does"
      :unclosed_media_link(line) => "line {line} has a link to a recording that isn't closed"
      :bad_markup(line, problem) => "line {line}: {problem}"
      :no_child_speech => "no line has the child's speaker code"
      :joined_lines(line) => "line {line} runs into the next, so it needs a line break"
      :unlisted_speaker(line) => "line {line} has a speaker who isn't listed in @Participants"
      :unclosed_section(line) => "line {line} opens a section that no @Eg closes in its session"
      :section_already_open(line) => "line {line} opens a section that's already open"
      :section_not_open(line) => "line {line} closes a section that has no @Bg open"
      :section_without_colon(line) => "line {line} needs a colon before its section's name"
      :missing_section(place) => "section {place} in the list of chosen sections never opens"
      :child_without_star(line) =>
        "line {line} has the scored speaker's code, so it should begin with *"
    }
  }
}

// One of the child's lines, joined with its continuations.
pub data Turn {
  line: Size,
  text: Text,
  // The codes in the nearest @Languages header above it, in lower case.
  languages: List<Text>,
}

pub data Transcript { turns: List<Turn>, section_headers: List<SectionHeader> }

pub fn parse(text: Str, child: Str) -> Transcript {
  spec lines = lines_of(text)

  claim if succeeds {
    are_child_lines(result.turns.map(turn => turn.line), lines, child)
  }

  claim if succeeds {
    every turn in result.turns { is_passage(turn.text, turn.line, lines) }
  }

  claim if succeeds { lists_each_speaker(lines) }

  plain = text.trim_prefix("\u{feff}").replace("\r\n", "\n").replace("\r", "\n")
  all = join_lines(plain.lines(), child)
  check_tiers(all, child)

  var languages = List<Text>(), turns = List<Turn>(), section_headers = List<SectionHeader>()
  for at, tier in all {
    invariant are_child_lines(
      turns.map(turn => turn.line),
      lines[..lines_before(all, at, lines.size)],
      child,
    )

    if tier.is_spoken_by(child) {
      turns.push(Turn { line: tier.line, text: links.words_outside(tier.speech()), languages })
    } else if headers.languages_in(tier.text) is some(codes) {
      languages = codes
    } else if headers.boundary_in(tier.text) is some(boundary) {
      section_headers.push(SectionHeader { line: tier.line, boundary })
    }
  }

  // An empty report would hide a mistyped speaker code.
  if turns.is_empty() { fail BadTranscript.no_child_speech }
  Transcript { turns, section_headers }
}
