// What the claims on a transcript mean, in terms of the lines of its text.

part of transcript

// A line ends at LF, CR LF or CR.
pub spec fn lines_of(text: Str) -> [Str] {
  text.trim_prefix("\u{feff}").replace("\r\n", "\n").replace("\r", "\n").lines()
}

// The numbers are those of all the lines that have the child's label, once each and in order.
pub spec fn are_child_lines(numbers: [Size], lines: [Str], child: Str) -> Bool {
  rise = every later in 0..numbers.size {
    every earlier in 0..later { numbers[earlier] < numbers[later] }
  }

  rise
    and every number in numbers {
      1 <= number <= lines.size and is_childs(lines[number - 1], child)
    }
    and every index, line in lines {
      not is_childs(line, child) or any number in numbers { number == index + 1 }
    }
}

// The passage is what follows the label on that line and its continuations, without the links.
pub spec fn is_passage(passage: Str, line: Int, lines: [Str]) -> Bool {
  any tier: Text {
    tier.bytes == tier_text(lines, line, lines.size)
      and tier.cut(':').1 is some(speech)
      and links.are_closed(speech)
      and links.words_outside(speech) == passage
  }
}

// Each speaker's line has its code in the nearest @Participants header above it, if there's one.
pub spec fn lists_each_speaker(lines: [Str]) -> Bool {
  any all: List<Tier> {
    has_each_speaker(all, lines) and has_each_tier(all, lines) and are_listed(all, all.size)
  }
}

// The tiers are those of the lines that begin one, each with its continuations.
spec fn has_each_tier(all: [Tier], lines: [Str]) -> Bool {
  are_whole = every tier in all { tier.text.bytes == tier_text(lines, tier.line, lines.size) }
  are_whole and every index, line in lines {
    begins_tier(line) == any tier in all { tier.line == index + 1 }
  }
}

// None of the first `count` tiers has a speaker whom the nearest header above it lacks.
spec fn are_listed(all: [Tier], count: Int) -> Bool {
  every at, tier in all {
    if at < count and tier.speaker is some(code) and participants_above(all, at) is some(listed) {
      listed.has(unicode.fold_simple(code))
    }
  }
}

spec fn participants_above(all: [Tier], at: Int) -> Set<Text>? {
  decreases at

  above = all.get(at - 1) else return none
  headers.participants_in(above.text) else participants_above(all, at - 1)
}

// Joins a line to its continuations, as far as line number `last`.
spec fn tier_text(lines: [Str], line: Int, last: Int) -> [u8] {
  decreases last

  if not 1 <= line <= last <= lines.size { return [] }
  content = unicode.trim(lines[last - 1])
  if last == line { return content.bytes }
  above = tier_text(lines, line, last - 1)
  if content.size > 0 and is_unbroken(lines, line, last) {
    above + [' '] + content.bytes
  } else {
    above
  }
}

// No tier begins after `line`, as far as `last`.
spec fn is_unbroken(lines: [Str], line: Int, last: Int) -> Bool {
  every index, written in lines { not (line <= index < last and begins_tier(written)) }
}

spec fn begins_tier(line: Str) -> Bool { unicode.trim(line).get(0) is some('*' | '%' | '@') }

// The line begins with a star, the child's code and a colon, whatever comes after them.
spec fn is_childs(line: Str, child: Str) -> Bool {
  label_of(line) is some(code) and unicode.equals_no_case(code, child)
}

spec fn label_of(line: Str) -> Str? {
  (label, rest) = (try unicode.trim(line).strip_prefix("*")).cut(':')
  if rest is none { none } else { unicode.trim(label) }
}

// The tiers are in order, and each line that has a speaker's label begins one.
spec fn has_each_speaker(all: [Tier], lines: [Str]) -> Bool {
  rise = every later in 0..all.size {
    every earlier in 0..later { all[earlier].line < all[later].line }
  }

  rise
    and every tier in all {
      1 <= tier.line <= lines.size and tier.speaker == label_of(lines[tier.line - 1])
    }
    and every index, line in lines {
      label_of(line) is none or any tier in all { tier.line == index + 1 }
    }
}

// How many lines come before the tier at this index.
spec fn lines_before(all: [Tier], at: Int, line_count: Int) -> Int {
  if all.get(at) is some(tier) { tier.line - 1 } else { line_count }
}
