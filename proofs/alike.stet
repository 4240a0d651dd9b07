// Compares two manuscripts that end with the same text.

import ../model { Note, Outcome, Phase, Spot, State, Stretch, Sums, outcome_of }
import ../symbols { Lines, symbol_in }
import ./places { reads_on, state_at }

// A state without its lines, its places and its sums, which are all that it never acts on.
pub spec fn bare(state: State) -> State {
  nowhere = Spot { line: 0, offset: 0 }
  phase: Phase = match state.phase {
    :angle(_) => :angle(nowhere)
    :caret(_) => :caret(nowhere)
    :square_caret(_, is_first) => :square_caret(nowhere, is_first)
    :hashes(_, count) => :hashes(nowhere, count)
    :target(_, depth, lead) => :target(nowhere, depth, lead)
    :tag(_, part, lead) => :tag(nowhere, part, lead)
    :comment(_, part) => :comment(nowhere, part)
    :stopped(markup, _) => :stopped(markup, nowhere)
    :text
      | :bracket
      | :backslash
      | :command
      | :margin(_)
      | :square(_)
      | :label(_, _, _)
      | :label_end(_, _, _) => state.phase
  }

  State {
    ..state,
    phase,
    lines: Lines { is_blank: state.lines.is_blank },
    note: if state.note is some(note) { Note { ..note, opened: nowhere } } else { none },
    section: Stretch {},
    finished: [],
  }
}

// Some more footnote words, and the index of the section that has them.
pub spec data Extra { section: Int = 0, words: Int = 0 }

pub spec fn Extra.in_section(self, index: Int) -> Sums {
  Sums { footnote_words: if index == @section { @words } else { 0 } }
}

// Whether two lists of sections have the same sums, but that the first has the extra words.
pub spec fn differ_by(sections: [Stretch], others: [Stretch], extra: Extra) -> Bool {
  sections.size == others.size
    and every i in 0..sections.size { sections[i].sums == others[i].sums.plus(extra.in_section(i)) }
}

pub spec fn are_alike(state: State, other: State, extra: Extra) -> Bool {
  bare(state) == bare(other)
    and 0 <= extra.section <= state.finished.size
    and differ_by(state.finished, other.finished, extra)
    and state.section.sums == other.section.sums.plus(extra.in_section(state.finished.size))
}

pub spec fn end_alike(outcome: Outcome, other: Outcome, extra: Extra) -> Bool {
  0 <= extra.section < outcome.sections.size
    and differ_by(outcome.sections, other.sections, extra)
    and (outcome.unclosed is none) == (other.unclosed is none)
}

proof fn states_stay_alike(
  state: State,
  other: State,
  extra: Extra,
  symbol: u8?,
  byte: u8,
  at: Int,
  other_at: Int,
) {
  require are_alike(state, other, extra)
  claim are_alike(state.read(symbol, byte, at), other.read(symbol, byte, other_at), extra)
}

proof fn the_rest_is_alike(text: [u8], at: Int, other: [u8], other_at: Int, extra: Extra) {
  require 0 <= at <= text.size, 0 <= other_at <= other.size, text[at..] == other[other_at..]
  require are_alike(state_at(text, at), state_at(other, other_at), extra)
  claim are_alike(state_at(text, text.size), state_at(other, other.size), extra)
  decreases text.size - at

  if at < text.size {
    states_stay_alike(
      state_at(text, at),
      state_at(other, other_at),
      extra,
      symbol_in(text, at),
      text[at],
      at,
      other_at,
    )
    the_rest_is_alike(text, at + 1, other, other_at + 1, extra)
  }
}

// If two manuscripts are in like states where the text that they share starts, they end alike.
pub proof fn outcomes_are_alike(text: [u8], at: Int, other: [u8], other_at: Int, extra: Extra) {
  require 0 <= at <= text.size, 0 <= other_at <= other.size, text[at..] == other[other_at..]
  require are_alike(state_at(text, at), state_at(other, other_at), extra)
  claim end_alike(outcome_of(text), outcome_of(other), extra)

  the_rest_is_alike(text, at, other, other_at, extra)
  reads_on(text, text.size)
  reads_on(other, other.size)
}
