// Scores a bilingual child's speech sample: utterance length, switches of language and vocabulary.

must only panic explicitly

import unicode
import ./src/extent { Extent }
import ./src/length { Lengths }
import ./src/lexicon { Lexicon }
import ./src/markup
import ./src/sections { Opening }
import ./src/spelling
import ./src/switching { Switches }
import ./src/tagging { Tagger }
import ./src/transcript { BadTranscript, Turn }
import ./src/utterance { Codes, Place, Utterance, Word }
import ./src/vocabulary { Vocabulary }

// The tags that differ from one lab to another, and the lab's choice of what to score.
pub data Conventions {
  // The child's speaker code.
  child: Text = "CHI",
  // The postcodes that mark an imitation, such as the "imit" of [+ imit].
  imitation_codes: List<Postcode> = ["imit", "imi", "i"],
  // The sections to score, such as the "story" of "@Bg: story". With none, it's the whole text.
  sections: List<Text> = [],
  // Other postcodes that exclude an utterance, such as the "bch" of [+ bch].
  leave_out_codes: List<Postcode> = [],
  // How many utterances count. Those after them are past the size.
  size: SampleSize? = none,
  // Whether a word that's in no list adds to the vocabulary of its utterance's language.
  credit_unlisted: Bool = false,
}

// The "bch" of [+ bch]. With its brackets or its plus, it would match nothing.
pub type Postcode = Text
  where is_alone(it), "give the code alone, with no square bracket or leading plus"

fn is_alone(code: Str) -> Bool {
  seen = spelling.visible(code)
  not (seen.has('[') or seen.has(']') or unicode.trim(seen).starts_with("+"))
}

pub type SampleSize = Size where it >= 1, "a sample's size has to be one or more"

// Whether as many utterances counted as the lab asked for.
pub type Fullness = no_size | full | short_by(Size)

fn Conventions.codes(self) -> Codes {
  Codes { imitation: @imitation_codes, leave_out: @leave_out_codes }
}

// The measures of one sample. A count is the size of the list of what was counted.
pub data Report {
  // All of the child's utterances, in order, whether they're counted or excluded.
  utterances: List<Utterance>,
  fullness: Fullness,
  lengths: Lengths,
  switches: Switches,
  vocabulary: Vocabulary,
}

// Scores the child's speech in the text of a CHAT transcript.
export fn score(text: Str, lexicon: Lexicon, conventions: Conventions) -> Report
    fails BadTranscript {
  // Each of the child's lines gets one verdict, in order.
  claim if succeeds {
    transcript.are_child_lines(
      result.utterances.map(said => said.line),
      transcript.lines_of(text),
      conventions.child,
    )
  }

  claim if succeeds {
    result.utterances.map(said => said.line)
      == transcript.parse(text, conventions.child).turns.map(turn => turn.line)
  }

  // No line is passed over for having a speaker who isn't among the participants.
  claim if succeeds { transcript.lists_each_speaker(transcript.lines_of(text)) }

  // A passage is the child's own line, and each counted word says where it is.
  claim if succeeds {
    every said in result.utterances {
      transcript.is_passage(said.passage, said.line, transcript.lines_of(text))
    }
  }

  claim if succeeds {
    every index, said in result.utterances { utterance.is_traceable(said, index) }
  }

  // Each verdict follows from the markup of its own passage, and its place in the sample.
  claim if succeeds {
    every index, said in result.utterances {
      utterance.is_fair(
        said.verdict,
        markup.parse(said.passage),
        place_of(
          said.line,
          result.utterances[..index],
          openings_in(text, conventions),
          conventions.size,
        ),
        conventions.codes(),
      )
        and utterance.keeps_language_rules(said.verdict, markup.parse(said.passage), Tagger {
          lexicon,
          declared: transcript.parse(text, conventions.child).turns[index].languages,
        })
    }
  }

  // Nothing counts that the lab didn't want.
  claim if succeeds {
    every said in result.utterances {
      if said.verdict is :counted(_) {
        extent.one_spans(openings_in(text, conventions), said.line, said.line)
          and not utterance.has_postcode(markup.parse(said.passage), conventions.leave_out_codes)
      }
    }
  }

  // No sample is over its size, and one that's under it says by how much.
  claim if succeeds {
    count = result.lengths.overall.utterances.size
    match result.fullness {
      :no_size => conventions.size is none
      :full => conventions.size is some(size) and count == size
      :short_by(missing) =>
        conventions.size is some(size) and missing > 0 and count + missing == size
    }
  }

  // No utterance is turned away from a sample that has room, or in favor of a later one.
  claim if succeeds {
    every index, said in result.utterances {
      if said.verdict is :excluded(:past_size) {
        result.fullness == :full
          and every later in result.utterances[index..] { later.verdict is :excluded(_) }
      }
    }
  }

  // A choice that the lab didn't make excludes nothing, and parts no two utterances.
  claim if succeeds {
    every said in result.utterances {
      match said.verdict {
        :excluded(:outside_sections) => conventions.sections.size > 0
        :excluded(:past_size) => conventions.size is not none
        :excluded(:left_out) => conventions.leave_out_codes.size > 0
        else => true
      }
    }
  }

  claim if succeeds and conventions.sections.size == 0 {
    every earlier in result.utterances {
      every later in result.utterances {
        extent.one_spans(openings_in(text, conventions), earlier.line, later.line)
      }
    }
  }

  // The lengths are those of the counted utterances, overall and in each group.
  claim if succeeds { length.accounts_for(result.lengths, result.utterances) }
  claim if succeeds {
    length.measures_each_group(result.lengths, result.utterances)
  }

  // The switches are just the changes between words that each belong to one language, in one
  // opening.
  claim if succeeds {
    every switch in result.switches.within + result.switches.between { switching.is_real(switch) }
  }

  claim if succeeds {
    switching.lists_each_change(
      result.switches,
      result.utterances.flat_map(said => copy said.words()),
      result.utterances,
      openings_in(text, conventions),
    )
  }

  // Going from one task to another is never the child's switch.
  claim if succeeds {
    every switch in result.switches.between {
      switching.is_in_one_opening(switch, result.utterances, openings_in(text, conventions))
    }
  }

  // Each vocabulary has the concepts of its counted words, once each, and no others.
  claim if succeeds { vocabulary.counts_once(result.vocabulary) }
  claim if succeeds {
    vocabulary.is_exact(
      result.vocabulary.first, result.utterances, :first, lexicon, conventions.credit_unlisted,
    )
      and vocabulary.is_exact(
        result.vocabulary.second, result.utterances, :second, lexicon, conventions.credit_unlisted,
      )
      and vocabulary.is_exact(
        result.vocabulary.combined, result.utterances, none, lexicon, conventions.credit_unlisted,
      )
  }

  claim if succeeds {
    vocabulary.lists_the_rest(result.vocabulary, result.utterances, conventions.credit_unlisted)
  }

  claim if succeeds { vocabulary.gives_no_false_credit(result.vocabulary, lexicon) }

  // A lab that didn't ask for it gets no credit for an unlisted word.
  claim if succeeds and not conventions.credit_unlisted {
    vocabulary.has_no_unlisted_word(result.vocabulary)
  }

  // Nothing that was excluded or set aside is behind a count.
  claim if succeeds {
    vocabulary.cites_counted_words(result.vocabulary, result.utterances)
  }

  claim if succeeds {
    every switch in result.switches.within + result.switches.between {
      utterance.leads_back(switch.before, result.utterances)
        and utterance.leads_back(switch.after, result.utterances)
    }
  }

  parsed = transcript.parse(text, conventions.child)
  chosen = Extent(sections.openings(parsed.section_headers, conventions.sections))
  utterances = judge_each(parsed.turns, chosen, lexicon, conventions.codes(), conventions.size)

  // This comes last, since a line that's at fault is given first.
  if sections.first_unopened(conventions.sections, chosen.openings) is some(index) {
    fail :missing_section(index + 1)
  }

  lengths = length.measure(utterances)
  report = Report {
    fullness: fullness(conventions.size, lengths.overall.utterances.size),
    lengths,
    switches: switching.measure(counted_words(utterances), utterances, chosen),
    vocabulary: vocabulary.measure(utterances, lexicon, conventions.credit_unlisted),
    utterances,
  }

  proof vocabulary.exact_words_lead_back(
    report.vocabulary, report.utterances, lexicon, conventions.credit_unlisted,
  )
  proof vocabulary.no_credit_unasked(
    report.vocabulary, report.utterances, lexicon, conventions.credit_unlisted,
  )
  proof switching.switches_lead_back(report.switches, report.utterances, chosen.openings)
  report
}

// Crediting unlisted words changes no utterance, length or switch, and no vocabulary loses a
// concept whose meaning is known.
pub proof fn credit_only_adds(text: Str, lexicon: Lexicon, off: Conventions, on: Conventions) {
  require not off.credit_unlisted and on == Conventions { ..off, credit_unlisted: true }
  require score(text, lexicon, off) succeeds and score(text, lexicon, on) succeeds

  spec plain = score(text, lexicon, off)
  spec credited = score(text, lexicon, on)

  claim credited.utterances == plain.utterances
  claim identical(credited.lengths, plain.lengths) and credited.switches == plain.switches
  claim vocabulary.keeps_concepts(credited.vocabulary, plain.vocabulary)

  (more, fewer) = (credited.vocabulary, plain.vocabulary)
  vocabulary.credit_keeps(more.first, fewer.first, plain.utterances, :first, lexicon)
  vocabulary.credit_keeps(more.second, fewer.second, plain.utterances, :second, lexicon)
  vocabulary.credit_keeps(more.combined, fewer.combined, plain.utterances, none, lexicon)
}

fn judge_each(
  turns: [Turn],
  chosen: Extent,
  lexicon: Lexicon,
  codes: Codes,
  size: SampleSize?,
) -> List<Utterance> fails BadTranscript {
  claim if succeeds { result.size == turns.size }
  claim if succeeds {
    every at, said in result {
      said.line == turns[at].line
        and said.passage == turns[at].text
        and utterance.is_traceable(said, at)
    }
  }

  claim if succeeds {
    every at, said in result {
      markup.parse(said.passage) succeeds
        and utterance.is_fair(
          said.verdict,
          markup.parse(said.passage),
          place_of(said.line, result[..at], chosen.openings, size),
          codes,
        )
    }
  }

  claim if succeeds {
    every at, said in result {
      tagger = Tagger { lexicon, declared: turns[at].languages }
      utterance.keeps_language_rules(said.verdict, markup.parse(said.passage), tagger)
    }
  }

  claim if succeeds and size is some(wanted) { counted_in(result) <= wanted }
  claim if succeeds {
    every at, said in result {
      if said.verdict is :excluded(:past_size) {
        size is some(wanted)
          and counted_in(result) == wanted
          and every later in result[at..] { later.verdict is :excluded(_) }
      }
    }
  }

  var utterances = List<Utterance>(), counted: Size = 0
  for index, turn in turns {
    invariant utterances.size == index and counted == counted_in(utterances)

    tagger = Tagger { lexicon, declared: turn.languages }
    place: Place = if not chosen.spans(turn.line, turn.line) {
      :outside_sections
    } else if fullness(size, counted) == :full {
      :past_size
    } else {
      :inside
    }

    judged = utterance.judge(turn, index, place, tagger, codes) catch problem {
      fail :bad_markup(turn.line, problem)
    }

    if judged.verdict is :counted(_) { counted += 1 }
    utterances.push(judged)
  }

  utterances
}

fn fullness(size: SampleSize?, counted: Size) -> Fullness {
  wanted = size else return :no_size
  if counted < wanted { :short_by(wanted - counted) } else { :full }
}

fn openings_in(text: Str, conventions: Conventions) -> List<Opening> {
  sections.openings(transcript.parse(text, conventions.child).section_headers, conventions.sections)
}

spec fn place_of(
  line: Size,
  earlier: [Utterance],
  openings: [Opening],
  size: SampleSize?,
) -> Place {
  if not extent.one_spans(openings, line, line) { return :outside_sections }
  wanted = size else return :inside
  if counted_in(earlier) < wanted { :inside } else { :past_size }
}

spec fn counted_in(utterances: [Utterance]) -> Int {
  utterances.count(said => said.verdict is :counted(_))
}

fn counted_words(utterances: [Utterance]) -> List<Word> {
  utterances.flat_map(said => copy said.words())
}
