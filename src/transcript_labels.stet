// Finds labels that are damaged or out of place, each of which would hide one tier in another.

part of transcript

// An editor for a right-to-left script may put an invisible character before the mark. The plain
// star has its own test for the proof that no speaker's line is lost.
fn has_tier_mark(content: Str) -> Bool {
  content.starts_with("*") or seen_before_links(content).trim().find_in(tier_marks) == 0
}

fn seen_before_links(line: Str) -> Text { visible(links.text_before(line)) }

// A mark with no name may be wrapped speech.
fn lacks_name(content: Str) -> Bool {
  (label, rest) = content.cut(':')
  match label.bytes {
    ['@', ..] => is_word_suffix(label)
    ['%', ..] => rest is none or label.trim().has(' ')
    ['*', ' ', 'a'..='z', ..] => true
    else => false
  }
}

// With a star, this would be a label. Only CHAT's tab tells it from wrapped speech, as "no: milk".
fn lacks_mark(written: Str) -> Bool {
  if not written.has(':') { return false }  // Most lines needn't be copied.
  starred = "*{seen_before_links(written)}"
  speaker(starred) is not none and starred.cut(':').1 is some(rest) and rest.starts_with("\t")
}

// The line has the child's label, with an indent, a % or an @ in place of its star. After a mark,
// only capitals tell it from a dependent tier, such as the %tim of a child whose code is TIM.
fn lacks_childs_star(child: Str, content: Str, is_indented: Bool) -> Bool {
  (written, rest) = links.text_before(content).cut(':')
  if rest is none or content.starts_with("*") { return false }
  seen = visible(written)
  label = unicode.trim(seen)
  if (label.strip_prefix("%") else label.strip_prefix("@")) is some(code) {
    unicode.equals_no_case(unicode.trim(code), child)
      and code == unicode.upper(code)
      and not headers.is_read(label)
  } else {
    is_indented and unicode.equals_no_case(label, child)
  }
}

// A lost line break would hide an utterance, or put another tier's text in the child's passage.
// A comment may mention "*MOT: more", so this looks only for a label with CHAT's tab after it.
fn runs_into_tier(content: Str) -> Bool {
  rest = content.trim_chars(tier_marks)
  if rest.find_in(tier_marks) is none { return false }  // Most lines needn't be split.
  not labels_before(":\t", rest).is_empty()
}

// In speech, a label needs no tab to be told, as long as it's outside any link or [code].
fn has_label(speech: Str) -> Bool {
  if speech.find_in(tier_marks) is none or not speech.has(':') { return false }
  unlinked = if links.are_closed(speech) {
    links.words_outside(speech)
  } else {
    links.text_before(speech)
  }

  said = unlinked.replace("&*", "&")  // The interjection &*MOT:yes is no label.
  for at, part in said.split_text("[") {
    outside = if at == 0 { part } else { part.cut(']').1 else part }
    if labels_before(":", outside).any(label => not is_word_suffix(label)) { return true }
  }

  false
}

// Looks anywhere in the tier for what would be the child's label at the start of a line.
fn has_label_of(child: Str, tier: Str) -> Bool {
  starred = visible(tier.cut('*').1 else return false)
  starred.split('*').any(part => {
    line = "*{part}"
    speaker(line) is some(code) and unicode.equals_no_case(code, child)
  })
}

// Tells the @s of "pie@s:spa" from a header, which begins with a capital.
fn is_word_suffix(label: Str) -> Bool {
  label.starts_with("@")
    and (label.get(1) is not some('A'..='Z') or label.cut(' ').0 is "@S" | "@B" | "@FP")
}

// Returns each label, such as "*MOT", "%com" or "@Birth of CHI", that has this ending after it.
fn labels_before(ending: Str, text: Str) -> List<Text> {
  seen = visible(text)
  pieces = seen.split_text(ending)
  pieces[..pieces.size - 1].filter_map(last_label)
}

fn last_label(piece: Str) -> Text? {
  (before, name) = unicode.split_suffix_where(piece, c => c == ' ' or is_in_code(c))
  mark = try before.bytes.last()
  label = "{Char(mark)}{name}"
  is_label = match mark {
    '*' => not name.trim().has(' ')
    '%' => not name.has(' ')
    '@' => not (name.has(' ') and is_word_suffix(label))
    else => false
  }

  if is_label and not name.is_blank() { label } else { none }
}

const tier_marks = ascii_set("*%@")
