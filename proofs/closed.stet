// Says that closed markup leaves the model as it found it, but for a spacing tag's space.

import ../model { State, outcome_of }
import ../symbols { Lines, byte_in, symbol_in }
import ../terms {
  closes_front_matter, ends_in_prose, has_front_matter, has_settings, is_on_first_line,
  is_closed_comment, is_closed_tag, is_in_label, is_in_note, is_in_text, is_line_at_stake, next_ink,
  is_spacing_tag,
}
import ./alike { Edit, Extra, end_alike }
import ./footnotes
import ./front { is_at_top, released }
import ./hidden { can_open, passing, waiting }
import ./lines { is_undecided, will_resume }
import ./places { later_text_is_unseen, reads_on, state_at }
import ./prose

proof fn tag_is_passed(text: [u8], opener: Int, close: Int) {
  require 0 <= opener, can_open(state_at(text, opener)), is_closed_tag(text, opener, close)
  claim state_at(text, close + 1)
    == waiting(text, opener, :text, close + 1).spaced_if(is_spacing_tag(text, opener))

  hidden.tag_is_followed(text, opener, close)
  hidden.tag_reads_on(text, opener, close)
}

pub proof fn comment_is_passed(text: [u8], opener: Int, close: Int) {
  require 0 <= opener, can_open(state_at(text, opener)), is_closed_comment(text, opener, close)
  claim state_at(text, close + 1) == passing(text, opener, :text, close + 1)

  hidden.comment_is_followed(text, opener, close)
}

// After some prose, only a line that's undecided has anything to resume. A comment resumes it as a
// tag does, unless it's in a margin.
proof fn markup_is_left(state: State) {
  require state.is_sound(), lines.fits_its_line(state), not state.lines.is_blank, can_open(state)
  require state.phase is :text
    | :quotation
    | :spaced_hashes(_, _)
    | :dashes(_, _)
    | :spaced_dashes(_)

  claim is_undecided(state) or state.resumed() == released(state)
  claim state.in_margin('<', '<').titled('<').settled()
    == if state.phase is :text { state } else { state.resumed() }
  claim state.resumed().phase is :text and state.resumed().lines == state.lines
}

pub proof fn markup_changes_nothing(before: [u8], markup: [u8], after: [u8], brackets: Int) {
  spec text = before + markup + after
  spec close = before.size + markup.size - 1

  require is_in_text(before, brackets), ends_in_prose(before), byte_in(after, 0) is not 0x80..=0xbf
  require (is_closed_tag(text, before.size, close) and not is_spacing_tag(text, before.size))
    or is_closed_comment(text, before.size, close)
    or (markup == "^[]" and brackets == 0 and not is_in_note(before))
  require not is_in_label(before)
  require not (is_on_first_line(before, before.size) and has_front_matter(before + after))
  require not is_line_at_stake(before, after)

  claim end_alike(text, before + after, Extra {})

  hidden.markup_can_open(text, before, brackets)
  later_text_is_unseen(text, before, before.size)
  later_text_is_unseen(before + after, before, before.size)
  reads_on(before, before.size)
  hidden.phase_fits_the_text(before, before.size)
  prose.command_fits_the_text(before, before.size)
  front.top_fits_the_text(before, before.size)
  if is_closed_tag(text, before.size, close) {
    tag_is_passed(text, before.size, close)
  } else if is_closed_comment(text, before.size, close) {
    comment_is_passed(text, before.size, close)
  } else {
    footnotes.caret_opens(text, before.size)
    footnotes.empty_footnote_is_read(text, before.size)
  }

  places.labels_are_behind(before, before.size)
  lines.next_ink_is_the_same(before, after, 0)
  lines.state_fits_its_line(before, before.size)
  state = state_at(before, before.size)
  markup_is_left(state)
  prove state_at(text, close + 1)
      == State { ..state.resumed(), lines: state_at(text, close + 1).lines }
    or state_at(text, close + 1) == State { ..state, lines: state_at(text, close + 1).lines }
  prove not state_at(text, close + 1).lines.is_blank
  change = Edit { start: before.size, end: close + 1, other_end: before.size }
  alike.outcomes_are_alike(text, before + after, change)
}

// Whether some text that prints nothing can take a tag's place.
pub spec fn stands_in(stand_in: [u8], before: [u8], is_spacing: Bool) -> Bool {
  if not is_spacing { return stand_in == "*" }
  stand_in == "* " or (stand_in == " " and ends_in_prose(before))
}

proof fn stand_in_starts(state: State, first: u8, at: Int) {
  spec next = state.read(first, first, at)

  require can_open(state), state.phase is not :square_caret(_, _) | :label(_, _, _)
  require first == '*'
    or (first == ' '
      and not state.lines.is_blank
      and state.phase is not :hashes(_, _)
      and not is_undecided(state))
  require state.is_sound()
  require if is_at_top(state) { state == State { phase: state.phase, lines: state.lines } }

  claim released(next)
    == State { ..state.resumed().spaced_if(first == ' '), lines: state.lines.past('*') }
  claim if is_at_top(next) { is_at_top(state) and first == ' ' }
}

proof fn stand_in_is_passed(
  before: [u8],
  stand_in: [u8],
  after: [u8],
  brackets: Int,
  is_spacing: Bool,
) {
  spec text = before + stand_in + after
  spec state = state_at(before, before.size)

  require is_in_text(before, brackets), stands_in(stand_in, before, is_spacing)
  require not is_in_label(before), not (stand_in == " " and is_undecided(state))

  spec passed = state_at(text, before.size + stand_in.size)
  claim released(passed)
    == State { ..state.resumed().spaced_if(is_spacing), lines: state.lines.past('*') }
  claim if is_at_top(passed) { stand_in == " " and is_on_first_line(before, before.size) }

  hidden.markup_can_open(text, before, brackets)
  later_text_is_unseen(text, before, before.size)
  reads_on(before, before.size)
  hidden.phase_fits_the_text(before, before.size)
  front.top_fits_the_text(before, before.size)
  stand_in_starts(state, stand_in[0], before.size)
  if stand_in.size == 2 {
    prove symbol_in(text, before.size + 1) is some(' ')
    starred = state_at(text, before.size + 1)
    prove starred == State { ..state.resumed(), lines: state.lines.past('*') }
    prove starred.phase is :text
    prove starred.read(' ', ' ', before.size + 1) == starred.spaced()
  }
}

proof fn resumed_is_like_itself(state: State, is_spaced: Bool, later: Lines, change: Edit) {
  spec resumed = state.resumed().spaced_if(is_spaced)

  require state.is_sound(), can_open(state), places.has_labels_before(state, change.start)
  require not later.is_blank, change.extra == (Extra {}), change.note_words == 0

  claim resumed.phase is :text
  claim alike.are_alike(
    State { ..resumed, lines: later },
    State { ..resumed, lines: state.lines.past('*') },
    change,
  )
}

pub proof fn tag_is_like_its_stand_in(
  before: [u8],
  tag: [u8],
  stand_in: [u8],
  after: [u8],
  brackets: Int,
) {
  spec text = before + tag + after
  spec replaced = before + stand_in + after
  spec close = before.size + tag.size - 1

  require is_in_text(before, brackets), is_closed_tag(text, before.size, close)
  require stands_in(stand_in, before, is_spacing_tag(text, before.size)), not is_in_label(before)
  require not (is_on_first_line(before, before.size) and has_front_matter(replaced))
  require not (stand_in == " " and is_line_at_stake(before, after))

  claim end_alike(text, replaced, Extra {})

  hidden.markup_can_open(text, before, brackets)
  later_text_is_unseen(text, before, before.size)
  tag_is_passed(text, before.size, close)
  state = state_at(before, before.size)
  change = Edit { start: before.size, end: close + 1, other_end: before.size + stand_in.size }
  resumed = State {
    ..state.resumed().spaced_if(is_spacing_tag(text, before.size)),
    lines: state.lines.past('*'),
  }

  places.labels_are_behind(before, before.size)
  reads_on(before, before.size)
  resumed_is_like_itself(
    state,
    is_spacing_tag(text, before.size),
    state_at(text, close + 1).lines,
    change,
  )
  prove alike.are_alike(state_at(text, close + 1), resumed, change)
  if stand_in == " " and is_undecided(state) {
    later_text_is_unseen(replaced, before, before.size)
    lines.state_fits_its_line(before, before.size)
    lines.next_ink_is_the_same(before + stand_in, after, 0)
    prove symbol_in(replaced, before.size) is some(' ')
    lines.resuming_can_wait(state, next_ink(after, 0), ' ', ' ', before.size)
    prove state_at(replaced, before.size + 1).resumed() == resumed
    prove will_resume(state_at(replaced, before.size + 1), next_ink(replaced, before.size + 1))
  } else {
    stand_in_is_passed(before, stand_in, after, brackets, is_spacing_tag(text, before.size))
  }

  alike.outcomes_are_alike(text, replaced, change)
}

pub proof fn front_matter_is_like_a_blank_line(text: [u8], opener: Int, close: Int, without: [u8]) {
  spec end = min(close + 1, text.size)

  require has_settings(text, opener, close), closes_front_matter(text, close)
  require without == "\n" + text[end..]

  claim end_alike(text, without, Extra {})

  front.front_matter_is_passed(text, opener, close)
  prove state_at(without, 1) == State { phase: :text, lines: Lines { number: 2 } }
  if close == text.size {
    reads_on(without, 1)
  } else {
    alike.outcomes_are_alike(text, without, Edit { start: 0, end, other_end: 1 })
  }
}
