// Follows the model through a manuscript's first line, and through its front matter.

import ../model { State, outcome_of }
import ../symbols { Lines, byte_in, symbol_in }
import ../terms {
  follows_fence, follows_marks, has_front_matter, is_on_first_line, opens_front_matter,
}
import ./places { reads_on, state_at }

// Whether front matter may yet open.
pub spec fn is_at_top(state: State) -> Bool {
  state.phase is :top | :dashes(_, _) | :spaced_dashes(_)
}

// The state with any dashes at the top taken as text.
pub spec fn released(state: State) -> State {
  if is_at_top(state) { state.settled() } else { state }
}

proof fn top_is_left_for_good(state: State, symbol: u8?, byte: u8, at: Int) {
  spec next = state.read(symbol, byte, at)

  require not is_at_top(state)

  claim not is_at_top(next)
  claim if next.phase is :front_matter(_, _) { state.phase is :front_matter(_, _) }

  unfold state.read(symbol, byte, at)
}

pub proof fn top_fits_the_text(text: [u8], at: Int) {
  spec state = state_at(text, at)
  spec is_first = is_on_first_line(text, at)

  require 0 <= at

  claim (state.phase is :top) == (is_first and follows_marks(text, at, '-', 0))
  claim (state.phase is :dashes(_, 1)) == (is_first and follows_marks(text, at, '-', 1))
  claim (state.phase is :dashes(_, 2)) == (is_first and follows_marks(text, at, '-', 2))
  claim (state.phase is :dashes(_, 3)) == (is_first and follows_marks(text, at, '-', 3))
  claim (state.phase is :dashes(_, 3) | :spaced_dashes(_))
    == (is_first and follows_fence(text, at, '-'))
  claim if state.phase is :dashes(_, count) { 1 <= count <= 3 }
  claim if is_at_top(state) {
    state == State { phase: state.phase, lines: Lines { is_blank: state.phase is :top } }
  }

  if at > 0 {
    top_fits_the_text(text, at - 1)
    (earlier, symbol, byte) =
      (state_at(text, at - 1), symbol_in(text, at - 1), byte_in(text, at - 1))
    if is_at_top(earlier) {
      unfold earlier.read(symbol, byte, at - 1)
    } else {
      top_is_left_for_good(earlier, symbol, byte, at - 1)
    }
  }
}

// Until front matter opens, holding its dashes back makes no difference.
pub proof fn releasing_can_wait(text: [u8], at: Int) {
  require 0 <= at, not opens_front_matter(text, at)
  claim released(state_at(text, at + 1))
    == released(state_at(text, at)).read(symbol_in(text, at), byte_in(text, at), at)

  (state, symbol, byte) = (state_at(text, at), symbol_in(text, at), byte_in(text, at))
  if is_at_top(state) {
    top_fits_the_text(text, at)
    unfold state.read(symbol, byte, at)
    unfold state.settled().read(symbol, byte, at)
  } else {
    top_is_left_for_good(state, symbol, byte, at)
  }
}

pub proof fn released_reads_on(text: [u8], at: Int) {
  require 0 <= at <= text.size, not has_front_matter(text)
  claim released(state_at(text, at)).outcome(text, at, 0) == outcome_of(text)
  decreases text.size - at

  if at < text.size {
    released_reads_on(text, at + 1)
    releasing_can_wait(text, at)
  } else {
    reads_on(text, at)
  }
}
