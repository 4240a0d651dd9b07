// Follows the model past a block quotation's > signs, and past a comment after a note's paragraph.

import ../model { Phase, State }
import ../symbols { Lines, byte_in, symbol_in }
import ../terms {
  is_after_note, is_closed_comment, is_in_text, is_line_blank, is_quotation_prefix, next_ink,
}
import ./alike { Edit, Extra, are_alike, end_alike }
import ./closed
import ./hidden
import ./lines { fits_its_line, will_resume }
import ./pieces { are_quotation_signs }
import ./places { has_labels_before, later_text_is_unseen, reads_on, state_at }

spec fn is_at_line_start(state: State) -> Bool {
  state.is_sound() and state.lines.is_blank and state.phase is :text | :top
}

// The state once a line has had one of the two, and may yet have nothing else.
spec fn held(state: State, is_quotation: Bool, later: Lines) -> State {
  phase: Phase = if is_quotation { :quotation } else { :text }
  State { ..state.in_margin('<', '<'), phase, lines: later }
}

proof fn quotation_is_followed(text: [u8], start: Int, end: Int) {
  spec state = state_at(text, start)

  require 0 <= start < end, is_at_line_start(state)
  require byte_in(text, start) == '>', are_quotation_signs(text, start, end)

  claim state_at(text, end) == held(state, true, state.lines.past('>'))

  decreases end - start

  if start + 1 < end { quotation_is_followed(text, start, end - 1) }
  unfold state_at(text, end - 1).read(symbol_in(text, end - 1), byte_in(text, end - 1), end - 1)
}

pub spec fn starts_line(before: [u8], start: [u8], after: [u8], brackets: Int) -> Bool {
  is_in_text(before, brackets)
    and is_line_blank(before, before.size)
    and (is_quotation_prefix(start)
      or (is_after_note(before)
        and is_closed_comment(before + start + after, before.size, before.size + start.size - 1)))
}

proof fn start_is_held(before: [u8], start: [u8], after: [u8], brackets: Int) {
  spec text = before + start + after
  spec state = state_at(before, before.size)
  spec later = state_at(text, before.size + start.size)

  require starts_line(before, start, after, brackets)

  claim is_at_line_start(state) and fits_its_line(state) and has_labels_before(state, before.size)
  claim later == held(state, is_quotation_prefix(start), later.lines) and not later.lines.is_blank

  hidden.markup_can_open(text, before, brackets)
  later_text_is_unseen(text, before, before.size)
  reads_on(before, before.size)
  lines.state_fits_its_line(before, before.size)
  places.labels_are_behind(before, before.size)
  if is_quotation_prefix(start) {
    quotation_is_followed(text, before.size, before.size + start.size)
  } else {
    closed.comment_is_passed(text, before.size, before.size + start.size - 1)
  }
}

proof fn held_line_ends(state: State, is_quotation: Bool, later: Lines, change: Edit) {
  require is_at_line_start(state), has_labels_before(state, change.start), not later.is_blank
  require fits_its_line(state), is_quotation or state.margin is not none
  require change.extra == (Extra {}), change.note_words == 0
  claim are_alike(
    held(state, is_quotation, later).read('\n', '\n', change.end - 1),
    state.read(' ', ' ', change.start).read('\n', '\n', change.start + 1),
    change,
  )
}

pub proof fn line_is_like_a_blank_one(before: [u8], line: [u8], after: [u8], brackets: Int) {
  spec text = before + line + "\n" + after
  spec blank = before + " \n" + after
  spec end = before.size + line.size

  require starts_line(before, line, "\n" + after, brackets)

  claim end_alike(text, blank, Extra {})

  start_is_held(before, line, "\n" + after, brackets)
  later_text_is_unseen(blank, before, before.size)
  change = Edit { start: before.size, end: end + 1, other_end: before.size + 2 }
  held_line_ends(
    state_at(before, before.size),
    is_quotation_prefix(line),
    state_at(text, end).lines,
    change,
  )
  prove symbol_in(text, end) is some('\n') and symbol_in(blank, before.size) is some(' ')
  alike.outcomes_are_alike(text, blank, change)
}

proof fn held_line_goes_on(state: State, is_quotation: Bool, later: Lines, change: Edit) {
  require is_at_line_start(state), has_labels_before(state, change.start), not later.is_blank
  require change.extra == (Extra {}), change.note_words == 0
  claim are_alike(
    state.read('*', '*', change.start),
    held(state, is_quotation, later).resumed(),
    change,
  )

  unfold held(state, is_quotation, later).resumed()
}

pub proof fn start_is_like_a_marker(before: [u8], start: [u8], after: [u8], brackets: Int) {
  spec text = before + start + after
  spec starred = before + "*" + after
  spec end = before.size + start.size

  require starts_line(before, start, after, brackets)
  require next_ink(after, 0) != '\n',
    next_ink(after, 0) != if is_quotation_prefix(start) { '>' } else { '<' }

  claim end_alike(starred, text, Extra {})

  start_is_held(before, start, after, brackets)
  later_text_is_unseen(starred, before, before.size)
  lines.next_ink_is_the_same(before + start, after, 0)
  change = Edit { start: before.size, end: before.size + 1, other_end: end }
  held_line_goes_on(
    state_at(before, before.size),
    is_quotation_prefix(start),
    state_at(text, end).lines,
    change,
  )
  alike.outcomes_are_alike(starred, text, change)
}
