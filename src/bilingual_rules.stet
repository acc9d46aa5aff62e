// What the claims on `score` mean, where no one module's rules say it.

part of bilingual

// The report has just the child's lines, in order, and each passage is from its own line.
spec fn quotes_childs_lines(report: Report, lines: [Str], child: Str) -> Bool {
  transcript.are_child_lines(report.utterances.map(said => said.line), lines, child)
    and every said in report.utterances { transcript.is_passage(said.passage, said.line, lines) }
}

spec fn place_of(
  line: Size,
  earlier: [Utterance],
  openings: [Opening],
  size: SampleSize?,
) -> Place {
  if not extent.one_spans(openings, line, line) { return :outside_sections }
  wanted = size else return :inside
  if counted_in(earlier) < wanted { :inside } else { :past_size }
}

spec fn counted_in(utterances: [Utterance]) -> Int {
  utterances.count(said => said.verdict is :counted(_))
}

// The utterance is in a chosen section, and has no code that the lab leaves out.
spec fn is_wanted(
  said: Utterance,
  marked: markup.Markup,
  openings: [Opening],
  conventions: Conventions,
) -> Bool {
  extent.one_spans(openings, said.line, said.line)
    and not utterance.has_postcode(marked, conventions.leave_out_codes)
}

// No sample is over its size, and one that's under it says by how much. No utterance is turned away
// from a sample that has room, or in favor of a later one.
spec fn fills_in_order(report: Report, size: SampleSize?) -> Bool {
  count = report.lengths.overall.utterances.size
  says_how_full = match report.fullness {
    :no_size => size is none
    :full => size is some(wanted) and count == wanted
    :short_by(missing) => size is some(wanted) and missing > 0 and count + missing == wanted
  }

  says_how_full and every index, said in report.utterances {
    if said.verdict is :excluded(:past_size) {
      report.fullness == :full
        and every later in report.utterances[index..] { later.verdict is :excluded(_) }
    }
  }
}

// A choice that the lab didn't make excludes nothing, and parts no two utterances.
spec fn applies_no_other_choice(
  report: Report,
  openings: [Opening],
  conventions: Conventions,
) -> Bool {
  excludes_as_chosen = every said in report.utterances {
    match said.verdict {
      :excluded(:outside_sections) => conventions.sections.size > 0
      :excluded(:past_size) => conventions.size is not none
      :excluded(:left_out) => conventions.leave_out_codes.size > 0
      else => true
    }
  }

  is_one_opening = every earlier in report.utterances {
    every later in report.utterances { extent.one_spans(openings, earlier.line, later.line) }
  }

  excludes_as_chosen and (conventions.sections.size > 0 or is_one_opening)
}

// A word that could be in either language is never in a switch, and going from one task to another
// is never the child's switch.
spec fn has_no_false_switch(report: Report, openings: [Opening]) -> Bool {
  found = report.switches
  every switch in found.within + found.between { switching.is_real(switch) }
    and every switch in found.between {
      switching.is_in_one_opening(switch, report.utterances, openings)
    }
}

spec fn has_exact_vocabularies(report: Report, lexicon: Lexicon, credits: Bool) -> Bool {
  found = report.vocabulary
  vocabulary.is_exact(found.first, report.utterances, :first, lexicon, credits)
    and vocabulary.is_exact(found.second, report.utterances, :second, lexicon, credits)
    and vocabulary.is_exact(found.combined, report.utterances, none, lexicon, credits)
}

// Each counted word says where it is, and each word behind a concept or a switch is one of those.
spec fn cites_counted_words(report: Report) -> Bool {
  all = report.utterances
  every index, said in all { utterance.is_traceable(said, index) }
    and vocabulary.cites_counted_words(report.vocabulary, all)
    and every switch in report.switches.within + report.switches.between {
      utterance.leads_back(switch.before, all) and utterance.leads_back(switch.after, all)
    }
}
