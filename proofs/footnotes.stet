// Follows the model through a footnote.

import ../model { State, Sums, outcome_of }
import ../symbols { byte_in, symbol_in }
import ../terms {
  ends_blank_line, is_plain_text, is_footnote, is_in_note, is_in_text, is_in_word, is_plain_at,
  words_in,
}
import ./alike { Edit, Extra, end_alike }
import ./hidden { can_open }
import ./places { later_text_is_unseen, reads_on, state_at }

spec fn words_since(state: State, earlier: State) -> Int {
  state.section.sums.footnote_words - earlier.section.sums.footnote_words
}

// Whether the body stands as it did earlier, so that only footnote words have been added.
spec fn keeps_body(state: State, earlier: State) -> Bool {
  state.gap == earlier.gap
    and state.brackets == earlier.brackets
    and state.is_in_heading == earlier.is_in_heading
    and state.finished == earlier.finished
    and state.note == earlier.note
    and state.margin == earlier.margin
    and state.labels == earlier.labels
    and words_since(state, earlier) >= 0
    and state.section.sums
      == earlier.section.sums.plus(Sums { footnote_words: words_since(state, earlier) })
}

// The ^ of a [^ opens a footnote as any other does, once its [ has been counted.
spec fn as_caret(state: State) -> State {
  if state.phase is :square_caret(opened, _) and state.note is none {
    return state.bracketed().in_phase(:caret(opened))
  }

  state
}

// The state after the ^ at this offset.
pub spec fn caret_at(text: [u8], opener: Int) -> State { as_caret(state_at(text, opener + 1)) }

proof fn body_waits_for_the_close(text: [u8], at: Int) {
  require 0 <= at <= text.size

  spec state = state_at(text, at)
  claim if as_caret(state).phase is :caret(opened) {
    0 <= opened.offset < at and state == state_at(text, opened.offset + 1)
  }

  claim if state.footnote is some(footnote) {
    caret = caret_at(text, footnote.opened.offset)
    caret.phase is :caret(_) and caret.footnote is none and keeps_body(state, caret)
  }

  decreases at

  if at > 0 {
    body_waits_for_the_close(text, at - 1)
    reads_on(text, at - 1)
    footnote_opens_or_stays(
      state_at(text, at - 1),
      symbol_in(text, at - 1),
      byte_in(text, at - 1),
      at - 1,
    )
  }
}

proof fn footnote_opens_or_stays(state: State, symbol: u8?, byte: u8, at: Int) {
  require state.is_sound()

  spec next = state.read(symbol, byte, at)
  claim if as_caret(next).phase is :caret(opened) { next == state or opened.offset == at }
  claim if next.footnote is some(footnote) {
    keeps_body(next, as_caret(state))
      and if state.footnote is some(earlier) {
        earlier.opened == footnote.opened
      } else {
        as_caret(state).phase == :caret(footnote.opened)
      }
  }
}

// The words of the footnote that opens at `opener` and closes at `close`.
pub spec fn extra_in(text: [u8], opener: Int, close: Int) -> Extra {
  caret = caret_at(text, opener)
  Extra { section: caret.finished.size, words: words_since(state_at(text, close + 1), caret) }
}

proof fn footnote_is_like_an_empty_one(before: [u8], inside: [u8], after: [u8]) {
  spec text = before + "^[" + inside + "]" + after
  spec close = before.size + 2 + inside.size
  spec caret = caret_at(text, before.size)
  spec closed = state_at(text, close + 1)

  require caret.phase is :caret(_), caret.footnote is none, keeps_body(closed, caret)
  require closed.phase is :text, closed.footnote is none, not closed.lines.is_blank

  claim end_alike(text, before + "^[]" + after, extra_in(text, before.size, close))

  emptied = before + "^[]" + after
  later_text_is_unseen(text, before + "^", before.size + 1)
  later_text_is_unseen(emptied, before + "^", before.size + 1)
  reads_on(text, before.size + 1)
  empty_footnote_is_read(emptied, before.size)
  places.labels_are_behind(text, before.size + 1)
  extra = extra_in(text, before.size, close)
  change = Edit { start: before.size + 1, end: close + 1, other_end: before.size + 3, extra }
  alike.outcomes_are_alike(text, emptied, change)
}

pub proof fn empty_footnote_is_read(text: [u8], opener: Int) {
  spec caret = caret_at(text, opener)

  require 0 <= opener, byte_in(text, opener + 1) == '[', byte_in(text, opener + 2) == ']'
  require caret.phase is :caret(_), caret.footnote is none, caret.margin is none

  claim state_at(text, opener + 3) == State { ..caret, phase: :text, lines: caret.lines.past(']') }
}

pub proof fn any_footnote_keeps_the_body(before: [u8], inside: [u8], after: [u8]) {
  spec text = before + "^[" + inside + "]" + after
  spec close = before.size + 2 + inside.size
  spec extra = extra_in(text, before.size, close)

  require is_footnote(before, inside), byte_in(after, 0) is not 0x80..=0xbf

  claim extra.words >= 0 and end_alike(text, before + "^[]" + after, extra)

  open = before + "^[" + inside
  later_text_is_unseen(text, open, close)
  later_text_is_unseen(text, open + "]", close + 1)
  reads_on(open, close)
  reads_on(open + "]", close + 1)
  body_waits_for_the_close(text, close)
  prove symbol_in(text, close) is some(']')
  unfold state_at(text, close).read(symbol_in(text, close), byte_in(text, close), close)
  prove state_at(text, close).footnote is some(last) and last.opened.offset == before.size
  footnote_is_like_an_empty_one(before, inside, after)
}

pub proof fn caret_opens(text: [u8], opener: Int) {
  spec state = state_at(text, opener)
  spec caret = caret_at(text, opener)

  require 0 <= opener, byte_in(text, opener) == '^', can_open(state), state.footnote is none
  require state.resumed().note is none, state.is_sound()

  claim caret.phase is :caret(opened) and opened.offset == opener
  claim caret == State { ..state.resumed(), phase: caret.phase, lines: state.lines.past('^') }
}

proof fn prose_footnote_is_followed(text: [u8], opener: Int, end: Int) {
  spec caret = caret_at(text, opener)
  spec state = state_at(text, end)

  require 0 <= opener, opener + 2 <= end <= text.size, text[opener + 1] == '['
  require caret.phase is :caret(opened) and opened.offset == opener, caret.footnote is none
  require caret.note is none, caret.margin is none
  require is_plain_text(text, opener + 2, end)
  require every at in opener + 2..end { not ends_blank_line(text, at) }

  claim state.phase is :text
    and keeps_body(state, caret)
    and words_since(state, caret) == words_in(text, opener + 2, end)
  claim state.footnote is some(footnote)
    and footnote.opened.offset == opener
    and footnote.brackets == 0
    and footnote.is_in_word == is_in_word(text, opener + 2, end)

  decreases end - opener

  if end > opener + 2 {
    prose_footnote_is_followed(text, opener, end - 1)
    reads_on(text, end - 1)
    prove is_plain_at(text, end - 1) and not ends_blank_line(text, end - 1)
  }
}

pub proof fn prose_footnote_has_its_words(before: [u8], inside: [u8], after: [u8]) {
  spec text = before + "^[" + inside + "]" + after
  spec close = before.size + 2 + inside.size
  spec extra = extra_in(text, before.size, close)

  require is_in_text(before, 0), not is_in_note(before), is_plain_text(text, before.size + 2, close)
  require every at in before.size + 2..close { not ends_blank_line(text, at) }

  claim is_footnote(before, inside)
  claim extra.words == words_in(text, before.size + 2, close)
  claim end_alike(text, before + "^[]" + after, extra)

  hidden.markup_can_open(text, before, 0)
  reads_on(text, before.size)
  later_text_is_unseen(text, before, before.size)
  caret_opens(text, before.size)
  prose_footnote_is_followed(text, before.size, close)
  prove symbol_in(text, close) is some(']')
  footnote_is_like_an_empty_one(before, inside, after)
  open = before + "^[" + inside
  later_text_is_unseen(text, open, close)
  reads_on(open, close)
  later_text_is_unseen(open + "]", open, close)
  reads_on(open + "]", close + 1)
  prove symbol_in(open + "]", close) is some(']')
}
