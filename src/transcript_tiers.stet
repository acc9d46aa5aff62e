// Joins a transcript's lines into tiers, and refuses any line or tier that could hide another.

part of transcript

// A header, a speaker's line or a dependent tier, joined with its continuations.
type Tier { line: Size, speaker: Text?, text: Text }

fn Tier.is_spoken_by(self, code: Str) -> Bool {
  @speaker is some(own) and unicode.equals_no_case(own, code)
}

// This is only for a speaker's tier.
fn Tier.speech(self) -> Str {
  @text.cut(':').1 else panic("a speaker's code has a colon after it")
}

fn join_lines(lines: [Str], child: Str) -> List<Tier> {
  claim if succeeds { has_each_speaker(result, lines) }
  claim if succeeds { has_each_tier(result, lines) }

  var found = List<Tier>()
  for index, written in lines {
    invariant has_each_speaker(found, lines[..index])
    invariant every tier in found { tier.text.bytes == tier_text(lines, tier.line, index) }
    invariant every at, tier in found {
      begins_tier(lines[tier.line - 1])
        and is_unbroken(lines, tier.line, index) == (at == found.size - 1)
    }

    invariant every at, line in lines[..index] {
      not begins_tier(line) or any tier in found { tier.line == at + 1 }
    }

    content = unicode.trim(written)
    if content.is_empty() { continue }
    start = LineStart(written)
    check_line(index + 1, content, start, child)

    // A stray indent mustn't hide a tier inside the one above it.
    speaker = labels.speaker(content)
    if content.starts_with("@") or content.starts_with("%") or speaker is not none {
      found.push(Tier { line: index + 1, speaker, text: content })
    } else if is_continuation(content, start) and not found.is_empty() {
      found[found.size - 1].text.add(" {content}")
    } else {
      // This may be the child's speech, so skipping it could lose an utterance.
      fail BadTranscript.unknown_line(index + 1)
    }
  }

  found
}

// The plain star has its own test for the proof that no speaker's line is lost.
fn is_continuation(content: Str, start: LineStart) -> Bool {
  start.is_indented and not content.starts_with("*") and not start.has_mark()
}

// Refuses a label that's damaged or out of place, as far as one line shows it.
fn check_line(line: Size, content: Str, start: LineStart, child: Str) {
  if labels.line_holds_tabbed_label(content) { fail BadTranscript.joined_lines(line) }
  if start.is_indented and (start.is_mark_without_name() or start.is_name_without_mark()) {
    fail BadTranscript.unknown_line(line)
  }

  if start.is_childs_without_star(child) { fail BadTranscript.child_without_star(line) }
}

// Refuses what only whole tiers show, since a link, a [code] or a list of speakers may be wrapped.
fn check_tiers(all: [Tier], child: Str) {
  claim if succeeds { are_listed(all, all.size) }
  claim if succeeds {
    every tier in all {
      if tier.is_spoken_by(child) {
        tier.text.cut(':').1 is some(said) and links.are_closed(said)
      }
    }
  }

  var participants: Set<Text>? = none
  for at, tier in all {
    invariant participants == participants_above(all, at) and are_listed(all, at)

    if holds_another(tier, child) { fail BadTranscript.joined_lines(tier.line) }

    // A mistyped "*CIH:" would pass for another speaker, and its utterance would be lost.
    if tier.speaker is some(code) and participants is some(listed) and not is_listed(code, listed) {
      fail BadTranscript.unlisted_speaker(tier.line)
    }

    if tier.is_spoken_by(child) and not links.are_closed(tier.speech()) {
      fail BadTranscript.unclosed_media_link(tier.line)
    }

    if headers.participants_in(tier.text) is some(listed) { participants = listed }
  }
}

// A header or a dependent tier may quote any speaker's label but the child's.
fn holds_another(tier: Tier, child: Str) -> Bool {
  if tier.speaker is none { return labels.tier_holds_childs_label(tier.text, child) }
  labels.speech_holds_label(tier.speech())
}

fn is_listed(code: Str, participants: Set<Text>) -> Bool {
  participants.has(unicode.fold_simple(code))
}
