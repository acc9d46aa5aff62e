// Finds the child's lines and the section headers in a CHAT transcript. The rest of the file goes
// no further than here.

part transcript_rules

import unicode
import ./headers { SectionHeader }
import ./labels { LineStart }
import ./links
import ./markup { BadMarkup }

// Why a transcript couldn't be scored. Lines count from 1.
pub type BadTranscript =
  // The line isn't a header, a speaker's line, a dependent tier or the continuation of one.
  | unknown_line(line: Size)
  | unclosed_media_link(line: Size)
  | bad_markup(line: Size, problem: BadMarkup)
  // No line has the child's speaker code.
  | no_child_speech
  // A second tier begins partway through the line.
  | joined_lines(line: Size)
  // The nearest @Participants header above the line lacks its code. That may be a name, so it isn't
  // given here.
  | unlisted_speaker(line: Size)
  // A chosen section's @Bg is still open at @End or at the end of the text.
  | unclosed_section(line: Size)
  // A chosen section's @Bg comes while its last one is still open.
  | section_already_open(line: Size)
  // A chosen section's @Eg has no @Bg open.
  | section_not_open(line: Size)
  // A section is chosen, and this @Bg, @Eg or @G has no colon before its name.
  | section_without_colon(line: Size)
  // The section at this place in the lab's list, counting from 1, never opens. Its name may hold a
  // participant's, so it isn't given here.
  | missing_section(place: Size)
  // The child's code and a colon come after an indent, a % or an @.
  | child_without_star(line: Size)

pub BadTranscript is Shown {
  fn text(self) -> Text {
    match self {
      :unknown_line(line) =>
        "line {line} should begin with @, % or *SPEAKER:, or be indented below one that does"
      :unclosed_media_link(line) => "line {line} has a link to a recording that isn't closed"
      :bad_markup(line, problem) => "line {line}: {problem}"
      :no_child_speech => "no line has the child's speaker code"
      :joined_lines(line) => "line {line} runs into the next, so it needs a line break"
      :unlisted_speaker(line) => "line {line} has a speaker who isn't listed in @Participants"
      :unclosed_section(line) => "line {line} opens a section that no @Eg closes in its session"
      :section_already_open(line) => "line {line} opens a section that's already open"
      :section_not_open(line) => "line {line} closes a section that has no @Bg open"
      :section_without_colon(line) => "line {line} needs a colon before its section's name"
      :missing_section(place) => "section {place} in the list of chosen sections never opens"
      :child_without_star(line) =>
        "line {line} has the scored speaker's code, so it should begin with *"
    }
  }
}

// One of the child's lines, joined with its continuations.
pub data Turn {
  line: Size,
  text: Text,
  // The codes in the nearest @Languages header above it, in lower case.
  languages: List<Text>,
}

pub data Transcript { turns: List<Turn>, section_headers: List<SectionHeader> }

pub fn parse(text: Str, child: Str) -> Transcript {
  spec lines = lines_of(text)

  claim if succeeds {
    are_child_lines(result.turns.map(turn => turn.line), lines, child)
  }

  claim if succeeds {
    every turn in result.turns { is_passage(turn.text, turn.line, lines) }
  }

  claim if succeeds { lists_each_speaker(lines) }

  plain = text.trim_prefix("\u{feff}").replace("\r\n", "\n").replace("\r", "\n")
  all = tiers(plain.lines(), child)
  var languages = List<Text>(), participants: Set<Text>? = none, turns = List<Turn>()
  var section_headers = List<SectionHeader>()
  for at, tier in all {
    invariant participants == participants_above(all, at) and are_listed(all, at)
    invariant are_child_lines(
      turns.map(turn => turn.line),
      lines[..lines_before(all, at, lines.size)],
      child,
    )

    content = tier.text.cut(':').1
    if tier.speaker is not none and content is some(said) and labels.speech_holds_label(said) {
      fail BadTranscript.joined_lines(tier.line)
    }

    if tier.speaker is none and labels.tier_holds_childs_label(tier.text, child) {
      fail BadTranscript.joined_lines(tier.line)
    }

    // A mistyped "*CIH:" would pass for another speaker, and its utterance would be lost.
    if tier.speaker is some(code) and participants is some(listed) and not is_listed(code, listed) {
      fail BadTranscript.unlisted_speaker(tier.line)
    }

    if tier.speaker is some(code) and unicode.equals_no_case(code, child) {
      rest = content else panic("a speaker's code has a colon after it")
      if not links.are_closed(rest) { fail BadTranscript.unclosed_media_link(tier.line) }
      turns.push(Turn { line: tier.line, text: links.words_outside(rest), languages })
    } else if headers.languages_in(tier.text) is some(codes) {
      languages = codes
    } else if headers.boundary_in(tier.text) is some(boundary) {
      section_headers.push(SectionHeader { line: tier.line, boundary })
    }

    if headers.participants_in(tier.text) is some(listed) { participants = listed }
  }

  // An empty report would hide a mistyped speaker code.
  if turns.is_empty() { fail BadTranscript.no_child_speech }
  Transcript { turns, section_headers }
}

fn is_listed(code: Str, participants: Set<Text>) -> Bool {
  participants.has(unicode.fold_simple(code))
}

// A header, a speaker's line or a dependent tier, joined with its continuations.
type Tier { line: Size, speaker: Text?, text: Text }

fn tiers(lines: [Str], child: Str) -> List<Tier> {
  claim if succeeds { has_each_speaker(result, lines) }
  claim if succeeds { has_each_tier(result, lines) }

  var found = List<Tier>()
  for index, written in lines {
    invariant has_each_speaker(found, lines[..index])
    invariant every tier in found { tier.text.bytes == tier_text(lines, tier.line, index) }
    invariant every at, tier in found {
      begins_tier(lines[tier.line - 1])
        and is_unbroken(lines, tier.line, index) == (at == found.size - 1)
    }

    invariant every at, line in lines[..index] {
      not begins_tier(line) or any tier in found { tier.line == at + 1 }
    }

    content = unicode.trim(written)
    if content.is_empty() { continue }
    if labels.line_holds_tabbed_label(content) { fail BadTranscript.joined_lines(index + 1) }
    start = LineStart(written)
    if start.is_indented and (start.is_mark_without_name() or start.is_name_without_mark()) {
      fail BadTranscript.unknown_line(index + 1)
    }

    if start.is_childs_without_star(child) { fail BadTranscript.child_without_star(index + 1) }

    // A stray indent mustn't hide a tier inside the one above it.
    code = labels.speaker(content)
    if content.starts_with("@") or content.starts_with("%") or code is not none {
      found.push(Tier { line: index + 1, speaker: code, text: content })
    } else if not start.is_indented
        or content.starts_with("*")
        or start.has_mark()
        or found.is_empty() {
      // This may be the child's speech, so skipping it could lose an utterance.
      fail BadTranscript.unknown_line(index + 1)
    } else {
      found[found.size - 1].text.add(" {content}")
    }
  }

  found
}
