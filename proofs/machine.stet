// Gives the model's state for a machine.

part of machine

pub spec fn Place.spot(self) -> Spot { Spot { line: @line, offset: @offset } }

pub spec fn Section.stretch(self) -> Stretch {
  Stretch {
    heading: if @heading is some(heading) { heading.spot() } else { none },
    sums: sums_of(@counts),
  }
}

pub spec fn sums_of(counts: Counts) -> Sums {
  Sums {
    words: counts.body_words,
    footnote_words: counts.footnote_words,
    spaces: counts.characters_with_spaces - counts.characters_without_spaces,
    characters: counts.characters_without_spaces,
  }
}

pub spec fn stretches(sections: [Section]) -> List<Stretch> {
  sections.map(section => section.stretch())
}

pub spec fn Label.entry(self) -> Entry {
  Entry { role: @role, start: @start, end: @end, section: @section, words: @words }
}

pub spec fn entries(labels: [Label]) -> List<Entry> { labels.map(label => label.entry()) }

pub spec fn Tally.outcome(self) -> Outcome {
  Outcome {
    sections: stretches(@sections),
    labels: entries(@labels),
    unclosed: if @unclosed is some(opening) {
      (opening.markup, opening.place.spot())
    } else {
      none
    },
  }
}

// A tag or a target ends at any heading, so the model doesn't keep its level.
spec fn Lead.in_model(self) -> model.Lead {
  match self {
    :hash | :hashes => :hashes
    :spaced_hash | :spaced_hashes => :spaced_hashes
    :other => :other
  }
}

// Front matter ends only at a chapter's heading, so the model doesn't follow a subheading.
spec fn Fence.in_model(self) -> model.Fence {
  match self {
    :empty => :empty
    :dash => :dash
    :two_dashes => :two_dashes
    :dot => :dot
    :two_dots => :two_dots
    :whole => :whole
    :setting(:hash) => :hash
    :setting(:spaced_hash) => :spaced_hash
    :setting(:hashes | :spaced_hashes | :other) => :other
  }
}

pub spec fn Machine.phase(self) -> Phase {
  match @mode {
    :text => :text
    :angle => :angle(@opened.spot())
    :bracket => :bracket
    :caret => :caret(@opened.spot())
    :hashes(hashes) if not hashes.lead.is_spaced() => :hashes(@opened.spot(), hashes.level)
    :hashes(hashes) => :spaced_hashes(@opened.spot(), Row {
      level: hashes.level,
      words: hashes.words,
      signs: hashes.signs,
      is_in_word: hashes.is_in_word,
    })
    :backslash => :backslash
    :command => :command
    :target(depth, lead) => :target(@opened.spot(), depth, lead.in_model())
    :tag(part, lead) => :tag(@opened.spot(), part, lead.in_model())
    :comment(part) => :comment(@opened.spot(), part)
    :stopped(opening) => :stopped(opening.markup, opening.place.spot())
    :quotation => :quotation
    :label(:square, starts_line) => :square(starts_line)
    :label(:caret, starts_line) => :square_caret(@opened.spot(), starts_line)
    :label(:inside(characters), starts_line) => :label(starts_line, @opened.offset + 1, characters)
    :label(:closed(end), starts_line) => :label_end(starts_line, @opened.offset + 1, end)
    :top(:empty) => :top
    :top(:dashes(count)) => :dashes(@opened.spot(), count)
    :top(:spaced_dashes) => :spaced_dashes(@opened.spot())
    :front_matter(fence) => :front_matter(@opened.spot(), fence.in_model())
  }
}

pub spec fn Machine.footnote_state(self) -> model.Footnote? {
  footnote = @footnote else return none
  model.Footnote {
    opened: footnote.opened.spot(),
    is_in_word: @flow.gap is :nothing,
    brackets: @flow.brackets,
  }
}

pub spec fn Machine.state(self) -> State {
  body = if @footnote is some(footnote) { footnote.body } else { @flow }
  State {
    phase: @phase(),
    lines: Lines { number: @line, is_blank: @is_line_blank },
    gap: body.gap,
    brackets: body.brackets,
    footnote: @footnote_state(),
    is_in_heading: @is_in_heading,
    note: if @note is some(note) { note.entry() } else { none },
    margin: @margin,
    section: @section.stretch(),
    finished: stretches(@finished),
    labels: entries(@labels),
  }
}

// Whether the machine's numbers are possible after this many bytes.
pub spec fn Machine.is_sound(self, size: Int) -> Bool {
  @state().is_sound() and @state().weight() <= size and 1 <= @opened.line <= @line
}

// An outcome leaves out nothing of a tally.
pub proof fn outcome_decides(tally: Tally, other: Tally) {
  require tally.outcome() == other.outcome()
  claim tally == other
}
