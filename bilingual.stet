// Scores a bilingual child's speech sample: utterance length, switches of language and vocabulary.

must only panic explicitly

part src/bilingual_rules

import unicode
import ./src/extent { Extent }
import ./src/length { Lengths }
import ./src/lexicon { Lexicon }
import ./src/markup
import ./src/sections { Opening }
import ./src/spelling
import ./src/switching { Switches }
import ./src/tagging { Tagger }
import ./src/transcript { BadTranscript, Turn }
import ./src/utterance { Codes, Place, Utterance, Word }
import ./src/vocabulary { Vocabulary }

// The tags that differ from one lab to another, and the lab's choice of what to score.
pub data Conventions {
  // The child's speaker code.
  child: Text = "CHI",
  // The postcodes that mark an imitation, such as the "imit" of [+ imit].
  imitation_codes: List<Postcode> = ["imit", "imi", "i"],
  // The sections to score, such as the "story" of "@Bg: story". With none, it's the whole text.
  sections: List<Text> = [],
  // Other postcodes that exclude an utterance, such as the "bch" of [+ bch].
  leave_out_codes: List<Postcode> = [],
  // How many utterances count. Those after them are past the size.
  size: SampleSize? = none,
  // Whether a word that's in no list adds to the vocabulary of its utterance's language.
  credit_unlisted: Bool = false,
}

// The "bch" of [+ bch]. With its brackets or its plus, it would match nothing.
pub type Postcode = Text
  where is_alone(it), "give the code alone, with no square bracket or leading plus"

fn is_alone(code: Str) -> Bool {
  seen = spelling.visible(code)
  not (seen.has('[') or seen.has(']') or unicode.trim(seen).starts_with("+"))
}

pub type SampleSize = Size where it >= 1, "a sample's size has to be one or more"

// Whether as many utterances counted as the lab asked for.
pub type Fullness = no_size | full | short_by(Size)

fn Conventions.codes(self) -> Codes {
  Codes { imitation: @imitation_codes, leave_out: @leave_out_codes }
}

// The measures of one sample. A count is the size of the list of what was counted.
pub data Report {
  // All of the child's utterances, in order, whether they're counted or excluded.
  utterances: List<Utterance>,
  fullness: Fullness,
  lengths: Lengths,
  switches: Switches,
  vocabulary: Vocabulary,
}

// Scores the child's speech in the text of a CHAT transcript.
export fn score(text: Str, lexicon: Lexicon, conventions: Conventions) -> Report
    fails BadTranscript {
  spec lines = transcript.lines_of(text)
  spec credits = conventions.credit_unlisted

  // Each of the child's lines is reported once, and none is lost to a mistyped speaker's code.
  claim if succeeds { quotes_childs_lines(result, lines, conventions.child) }
  claim if succeeds { transcript.lists_each_speaker(lines) }

  // Each verdict follows from its own passage, the header above it and its place in the sample.
  claim if succeeds {
    turns = transcript.parse(text, conventions.child).turns
    result.utterances.map(said => said.line) == turns.map(turn => turn.line)
      and every index, said in result.utterances {
        tagger = Tagger { lexicon, declared: turns[index].languages }
        utterance.keeps_language_rules(said.verdict, markup.parse(said.passage), tagger)
      }
  }

  claim if succeeds {
    every index, said in result.utterances {
      earlier = result.utterances[..index]
      place = place_of(said.line, earlier, openings_in(text, conventions), conventions.size)
      utterance.is_fair(said.verdict, markup.parse(said.passage), place, conventions.codes())
    }
  }

  // The sample is the one that the lab chose.
  claim if succeeds {
    every said in result.utterances {
      said.verdict is :excluded(_)
        or is_wanted(said, markup.parse(said.passage), openings_in(text, conventions), conventions)
    }
  }

  claim if succeeds { fills_in_order(result, conventions.size) }
  claim if succeeds {
    applies_no_other_choice(result, openings_in(text, conventions), conventions)
  }

  // The lengths are those of the counted utterances, overall and in each group.
  claim if succeeds { length.accounts_for(result.lengths, result.utterances) }
  claim if succeeds {
    length.measures_each_group(result.lengths, result.utterances)
  }

  // The switches are just the changes between words of one language each, in one opening.
  claim if succeeds {
    words = result.utterances.flat_map(said => copy said.words())
    switching.lists_each_change(
      result.switches,
      words,
      result.utterances,
      openings_in(text, conventions),
    )
  }

  claim if succeeds { has_no_false_switch(result, openings_in(text, conventions)) }

  // Each vocabulary has the concepts of its counted words, once each, and no others.
  claim if succeeds { vocabulary.counts_once(result.vocabulary) }
  claim if succeeds { has_exact_vocabularies(result, lexicon, credits) }
  claim if succeeds {
    vocabulary.lists_the_rest(result.vocabulary, result.utterances, credits)
  }

  claim if succeeds {
    vocabulary.counts_uncertain_just_if_new(result.vocabulary, lexicon)
  }

  claim if succeeds and not credits { vocabulary.has_no_unlisted_word(result.vocabulary) }

  // Nothing that was excluded or set aside is behind a count.
  claim if succeeds { cites_counted_words(result) }

  parsed = transcript.parse(text, conventions.child)
  chosen = Extent(sections.openings(parsed.section_headers, conventions.sections))
  utterances = judge_each(parsed.turns, chosen, lexicon, conventions.codes(), conventions.size)

  // This comes last, since a line that's at fault is given first.
  if sections.first_unopened(conventions.sections, chosen.openings) is some(index) {
    fail :missing_section(index + 1)
  }

  lengths = length.measure(utterances)
  report = Report {
    fullness: fullness(conventions.size, lengths.overall.utterances.size),
    lengths,
    switches: switching.measure(counted_words(utterances), utterances, chosen),
    vocabulary: vocabulary.measure(utterances, lexicon, conventions.credit_unlisted),
    utterances,
  }

  proof vocabulary.exact_words_lead_back(report.vocabulary, report.utterances, lexicon, credits)
  proof vocabulary.no_credit_unasked(report.vocabulary, report.utterances, lexicon, credits)
  proof switching.switches_lead_back(report.switches, report.utterances, chosen.openings)
  report
}

// Crediting unlisted words changes no utterance, length or switch, and no vocabulary loses a
// concept whose meaning is known.
pub proof fn credit_only_adds(text: Str, lexicon: Lexicon, off: Conventions, on: Conventions) {
  require not off.credit_unlisted and on == Conventions { ..off, credit_unlisted: true }
  require score(text, lexicon, off) succeeds and score(text, lexicon, on) succeeds

  spec plain = score(text, lexicon, off)
  spec credited = score(text, lexicon, on)

  claim credited.utterances == plain.utterances
  claim identical(credited.lengths, plain.lengths) and credited.switches == plain.switches
  claim vocabulary.keeps_concepts(credited.vocabulary, plain.vocabulary)

  (more, fewer) = (credited.vocabulary, plain.vocabulary)
  vocabulary.credit_keeps(more.first, fewer.first, plain.utterances, :first, lexicon)
  vocabulary.credit_keeps(more.second, fewer.second, plain.utterances, :second, lexicon)
  vocabulary.credit_keeps(more.combined, fewer.combined, plain.utterances, none, lexicon)
}

fn judge_each(
  turns: [Turn],
  chosen: Extent,
  lexicon: Lexicon,
  codes: Codes,
  size: SampleSize?,
) -> List<Utterance> fails BadTranscript {
  claim if succeeds { result.size == turns.size }
  claim if succeeds {
    every at, said in result {
      said.line == turns[at].line
        and said.passage == turns[at].text
        and utterance.is_traceable(said, at)
    }
  }

  claim if succeeds {
    every at, said in result {
      markup.parse(said.passage) succeeds
        and utterance.is_fair(
          said.verdict,
          markup.parse(said.passage),
          place_of(said.line, result[..at], chosen.openings, size),
          codes,
        )
    }
  }

  claim if succeeds {
    every at, said in result {
      tagger = Tagger { lexicon, declared: turns[at].languages }
      utterance.keeps_language_rules(said.verdict, markup.parse(said.passage), tagger)
    }
  }

  claim if succeeds and size is some(wanted) { counted_in(result) <= wanted }
  claim if succeeds {
    every at, said in result {
      if said.verdict is :excluded(:past_size) {
        size is some(wanted)
          and counted_in(result) == wanted
          and every later in result[at..] { later.verdict is :excluded(_) }
      }
    }
  }

  var utterances = List<Utterance>(), counted: Size = 0
  for index, turn in turns {
    invariant utterances.size == index and counted == counted_in(utterances)

    tagger = Tagger { lexicon, declared: turn.languages }
    place: Place = if not chosen.spans(turn.line, turn.line) {
      :outside_sections
    } else if fullness(size, counted) == :full {
      :past_size
    } else {
      :inside
    }

    judged = utterance.judge(turn, index, place, tagger, codes) catch problem {
      fail :bad_markup(turn.line, problem)
    }

    if judged.verdict is :counted(_) { counted += 1 }
    utterances.push(judged)
  }

  utterances
}

fn fullness(size: SampleSize?, counted: Size) -> Fullness {
  wanted = size else return :no_size
  if counted < wanted { :short_by(wanted - counted) } else { :full }
}

fn openings_in(text: Str, conventions: Conventions) -> List<Opening> {
  sections.openings(transcript.parse(text, conventions.child).section_headers, conventions.sections)
}

fn counted_words(utterances: [Utterance]) -> List<Word> {
  utterances.flat_map(said => copy said.words())
}
