// Follows the model through a manuscript's first line, and through its front matter.

import ../model { Fence, Outcome, Spot, State, Stretch, outcome_of }
import ../symbols { Lines, byte_in, symbol_in }
import ../terms {
  begins_chapter, closes_front_matter, follows_fence, follows_only, hashes_before, heading_level_at,
  has_front_matter, has_settings, is_on_first_line, opens_front_matter,
}
import ./hidden
import ./places { reads_on, state_at }

// Whether front matter may yet open.
pub spec fn is_at_top(state: State) -> Bool {
  state.phase is :top | :dashes(_, _) | :spaced_dashes(_)
}

// The state with any dashes at the top taken as text.
pub spec fn released(state: State) -> State {
  if is_at_top(state) { state.settled() } else { state }
}

pub spec fn is_first_symbol(text: [u8], place: Spot) -> Bool {
  place.line == 1 and every at in 0..place.offset { symbol_in(text, at) is none }
}

proof fn top_is_left_for_good(state: State, symbol: u8?, byte: u8, at: Int) {
  require not is_at_top(state)
  claim not is_at_top(state.read(symbol, byte, at))
}

pub proof fn top_fits_the_text(text: [u8], at: Int) {
  spec state = state_at(text, at)
  spec is_first = is_on_first_line(text, at)

  require 0 <= at

  claim (state.phase is :top) == (is_first and follows_only(text, at, '-', 0))
  claim (state.phase is :dashes(_, 1)) == (is_first and follows_only(text, at, '-', 1))
  claim (state.phase is :dashes(_, 2)) == (is_first and follows_only(text, at, '-', 2))
  claim (state.phase is :dashes(_, 3)) == (is_first and follows_only(text, at, '-', 3))
  claim (state.phase is :dashes(_, 3) | :spaced_dashes(_))
    == (is_first and follows_fence(text, at, '-'))
  claim if state.phase is :dashes(_, count) { 1 <= count <= 3 }
  claim if is_at_top(state) {
    state == State { phase: state.phase, lines: Lines { is_blank: state.phase is :top } }
  }

  claim if state.phase is :top {
    every i in 0..at { symbol_in(text, i) is none }
  }

  claim if state.phase is :dashes(opened, _) | :spaced_dashes(opened) {
    is_first_symbol(text, opened)
  }

  if at > 0 {
    top_fits_the_text(text, at - 1)
    (earlier, symbol, byte) =
      (state_at(text, at - 1), symbol_in(text, at - 1), byte_in(text, at - 1))
    if is_at_top(earlier) {
      unfold earlier.read(symbol, byte, at - 1)
    } else {
      top_is_left_for_good(earlier, symbol, byte, at - 1)
    }
  }
}

// Until front matter opens, holding its dashes back makes no difference.
pub proof fn releasing_can_wait(text: [u8], at: Int) {
  require 0 <= at, not opens_front_matter(text, at)
  claim released(state_at(text, at + 1))
    == released(state_at(text, at)).read(symbol_in(text, at), byte_in(text, at), at)

  (state, symbol, byte) = (state_at(text, at), symbol_in(text, at), byte_in(text, at))
  if is_at_top(state) {
    top_fits_the_text(text, at)
    unfold state.settled().read(symbol, byte, at)
  } else {
    top_is_left_for_good(state, symbol, byte, at)
  }
}

pub proof fn released_reads_on(text: [u8], at: Int) {
  require 0 <= at <= text.size, not has_front_matter(text)
  claim released(state_at(text, at)).outcome(text, at, 0) == outcome_of(text)
  decreases text.size - at

  if at < text.size {
    released_reads_on(text, at + 1)
    releasing_can_wait(text, at)
  } else {
    reads_on(text, at)
  }
}

spec fn fence_fits(fence: Fence, text: [u8], at: Int) -> Bool {
  (fence is :empty) == follows_only(text, at, '-', 0)
    and (fence is :empty) == follows_only(text, at, '.', 0)
    and (fence is :dash) == follows_only(text, at, '-', 1)
    and (fence is :two_dashes) == follows_only(text, at, '-', 2)
    and (fence is :dot) == follows_only(text, at, '.', 1)
    and (fence is :two_dots) == follows_only(text, at, '.', 2)
    and (fence is :whole) == (follows_fence(text, at, '-') or follows_fence(text, at, '.'))
    and (fence is :hash) == (hashes_before(text, at) == 1)
    and (fence is :spaced_hash) == (heading_level_at(text, at) == 1)
    and (if fence is :hash | :spaced_hash { not terms.is_line_blank(text, at) })
}

proof fn settings_are_followed(text: [u8], opener: Int, end: Int) {
  spec state = state_at(text, end)

  require has_settings(text, opener, end)

  claim state == State { phase: state.phase, lines: Lines {}.after(text, 0, end) }
  claim state.phase is :front_matter(opened, fence)
    and is_first_symbol(text, opened)
    and fence_fits(fence, text, end)

  decreases end - opener

  if end == opener + 1 {
    top_fits_the_text(text, opener)
    reads_on(text, opener)
  } else {
    settings_are_followed(text, opener, end - 1)
    hidden.hashes_are_not_spaced(text, end - 1)
    prove not closes_front_matter(text, end - 1) and not begins_chapter(text, end - 1)
  }

  unfold state_at(text, end - 1).read(symbol_in(text, end - 1), byte_in(text, end - 1), end - 1)
}

pub proof fn front_matter_is_passed(text: [u8], opener: Int, close: Int) {
  require has_settings(text, opener, close), closes_front_matter(text, close)
  claim if close == text.size {
    outcome_of(text) == Outcome { sections: [Stretch {}], labels: [], unclosed: none }
  } else {
    state_at(text, close + 1)
      == State { phase: :text, lines: Lines { number: state_at(text, close + 1).lines.number } }
  }

  settings_are_followed(text, opener, close)
  reads_on(text, close)
}

pub proof fn front_matter_is_unclosed(text: [u8], opener: Int, end: Int) {
  spec found = outcome_of(text)

  require has_settings(text, opener, end), not closes_front_matter(text, end)
  require end == text.size or begins_chapter(text, end)

  claim found.unclosed is some((:front_matter, opened)) and is_first_symbol(text, opened)
  claim found.sections == [Stretch {}] and found.labels.size == 0

  settings_are_followed(text, opener, end)
  if end == text.size {
    reads_on(text, end)
  } else {
    reads_on(text, end + 1)
    model.stopping_is_final(state_at(text, end + 1), text, end + 1, 0)
  }
}
