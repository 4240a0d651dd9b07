// Follows the model through a line that may yet be a scene break, a quotation's blank line or a
// line of comments after a note.

import ../model { State, outcome_of }
import ../symbols { byte_in, symbol_in }
import ../terms { next_ink }
import ./places { reads_on, state_at }

// Whether a state is in such a line.
pub spec fn is_undecided(state: State) -> Bool {
  not state.lines.is_blank and match state.phase {
    :spaced_hashes(_, _) => state.footnote is none
    :quotation => true
    :text => state.margin is not none
    else => false
  }
}

// Whether it is, and this symbol would show that the line is none of those.
pub spec fn will_resume(state: State, next: u8) -> Bool {
  is_undecided(state) and next != '\n' and match state.phase {
    :spaced_hashes(_, _) => next != '#'
    :quotation => next != '>'
    else => next != '<'
  }
}

// Whether a state is as the start of its line leaves it. No word is open before the line's text,
// and a margin is settled by the first character that isn't a space.
pub spec fn fits_its_line(state: State) -> Bool {
  (state.margin is none | some(:indented | :other)
      or (state.phase is :text and state.lines.is_blank))
    and match state.phase {
      :text => not state.lines.is_blank or state.spaced() == state
      :quotation | :dashes(_, _) | :spaced_dashes(_) =>
        not state.lines.is_blank and state.spaced() == state
      :top | :front_matter(_, _) => state.spaced() == state
      :target(_, _, _) | :tag(_, _, _) | :comment(_, _) | :stopped(_, _) => true
      :spaced_hashes(_, row) => not state.lines.is_blank and (row.words > 0 or not row.is_in_word)
      else => not state.lines.is_blank
    }
}

proof fn step_fits_its_line(state: State, symbol: u8?, byte: u8, at: Int) {
  require fits_its_line(state),
    state.is_sound(),
    symbol is not some('<' | '>') or symbol == some(byte)
  claim fits_its_line(state.read(symbol, byte, at))
}

pub proof fn state_fits_its_line(text: [u8], at: Int) {
  require 0 <= at <= text.size
  claim fits_its_line(state_at(text, at))

  if at > 0 {
    state_fits_its_line(text, at - 1)
    reads_on(text, at - 1)
    step_fits_its_line(
      state_at(text, at - 1),
      symbol_in(text, at - 1),
      byte_in(text, at - 1),
      at - 1,
    )
  }
}

pub proof fn resuming_can_wait(state: State, next: u8, symbol: u8, byte: u8, at: Int) {
  spec later = state.read(symbol, byte, at)

  require state.is_sound(),
    fits_its_line(state),
    will_resume(state, next),
    symbol == ' ' or symbol == next

  claim if symbol == ' ' {
    will_resume(later, next) and later.resumed() == state.resumed().read(symbol, byte, at)
  } else {
    later == state.resumed().read(symbol, byte, at)
  }
}

pub proof fn resumed_reads_on(text: [u8], at: Int) {
  spec state = state_at(text, at)

  require 0 <= at <= text.size, will_resume(state, next_ink(text, at))

  claim state.resumed().outcome(text, at, 0) == outcome_of(text)

  decreases text.size - at

  reads_on(text, at)
  state_fits_its_line(text, at)
  if symbol_in(text, at) is some(symbol) {
    resuming_can_wait(state, next_ink(text, at), symbol, text[at], at)
  }

  if symbol_in(text, at) is none | some(' ') { resumed_reads_on(text, at + 1) }
}

// The next symbol doesn't depend on what comes before it.
pub proof fn next_ink_is_the_same(before: [u8], after: [u8], at: Int) {
  require 0 <= at
  claim next_ink(before + after, before.size + at) == next_ink(after, at)
  decreases after.size - at

  if at < after.size { next_ink_is_the_same(before, after, at + 1) }
}
