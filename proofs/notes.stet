// Follows the model through a mark, and through a labelled note.

import ../labels { are_in_order, home_of, latest_mark, name_of, spelling }
import ../model { Entry, State, outcome_of }
import ../symbols { byte_in, symbol_in }
import ../terms {
  can_have_label, chapter_at, chapter_for, ends_blank_line, is_plain_text, is_in_note, is_in_word,
  is_label, is_line_blank, is_plain_at, labels_in, words_in,
}
import ./alike { Edit, Extra, end_alike }
import ./hidden
import ./places { is_cut_after, later_text_is_unseen, reads_on, state_at }

// Whether the first labels of a later list are those of an earlier one, but for their words.
spec fn carries_on(later: [Entry], earlier: [Entry]) -> Bool {
  earlier.size <= later.size
    and every i in 0..earlier.size { later[i] == Entry { ..earlier[i], words: later[i].words } }
}

proof fn step_keeps_labels(state: State, symbol: u8?, byte: u8, at: Int) {
  claim carries_on(state.read(symbol, byte, at).past_note().labels, state.past_note().labels)
}

proof fn labels_stay(text: [u8], start: Int, end: Int) {
  require 0 <= start <= end
  claim carries_on(state_at(text, end).past_note().labels, state_at(text, start).past_note().labels)
  decreases end - start

  if start < end {
    labels_stay(text, start, end - 1)
    step_keeps_labels(
      state_at(text, end - 1),
      symbol_in(text, end - 1),
      byte_in(text, end - 1),
      end - 1,
    )
  }
}

proof fn labels_are_kept(text: [u8], at: Int) {
  require 0 <= at <= text.size
  claim carries_on(labels_in(text), state_at(text, at).past_note().labels)

  labels_stay(text, at, text.size)
  reads_on(text, text.size)
}

proof fn step_keeps_order(state: State, symbol: u8?, byte: u8, at: Int) {
  require state.is_sound(), are_in_order(state.labels), places.has_labels_before(state, at)
  claim are_in_order(state.read(symbol, byte, at).labels) and are_in_order(state.finish().labels)

  unfold state.read(symbol, byte, at)
}

proof fn order_is_kept(text: [u8], at: Int) {
  require 0 <= at <= text.size
  claim are_in_order(state_at(text, at).labels)

  if at > 0 {
    order_is_kept(text, at - 1)
    reads_on(text, at - 1)
    places.labels_are_behind(text, at - 1)
    step_keeps_order(state_at(text, at - 1), symbol_in(text, at - 1), byte_in(text, at - 1), at - 1)
  }
}

pub proof fn marks_are_in_order(text: [u8]) {
  claim are_in_order(labels_in(text))

  order_is_kept(text, text.size)
  reads_on(text, text.size)
  places.labels_are_behind(text, text.size)
  step_keeps_order(state_at(text, text.size), none, 0, text.size)
}

// Whether a [ here would be held back, with a ^ after it.
spec fn can_hold(state: State) -> Bool {
  hidden.can_open(state)
    and state.is_sound()
    and state.phase is not :caret(_) | :square_caret(_, _)
    and state.footnote is none
    and (state.lines.is_blank or state.resumed().note is none)
}

proof fn label_is_followed(text: [u8], opener: Int, close: Int, end: Int) {
  spec first = state_at(text, opener)
  spec state = state_at(text, end)

  require 0 <= opener, opener + 3 <= end <= close, is_label(text, opener, close), can_hold(first)

  claim state.phase is :label(starts_line, start, _)
    and starts_line == first.lines.is_blank
    and start == opener + 2
  claim state == State { ..first.resumed(), phase: state.phase, lines: first.lines.past('[') }

  decreases end - opener

  if end == opener + 3 {
    square = State {
      ..first.resumed(),
      phase: :square(first.lines.is_blank),
      lines: first.lines.past('['),
    }

    prove state_at(text, opener + 1) == square
    caret = model.Spot { line: first.lines.number, offset: opener + 1 }
    prove state_at(text, opener + 2) == square.in_phase(:square_caret(caret, first.lines.is_blank))
  } else {
    label_is_followed(text, opener, close, end - 1)
  }
}

proof fn label_is_read(text: [u8], before: [u8], close: Int) {
  spec first = state_at(before, before.size)

  require before.is_prefix_of(text), can_have_label(before), is_label(text, before.size, close)

  claim first.is_sound() and first.footnote is none and first.finish() == outcome_of(before)
  claim state_at(text, close + 1) == State {
    ..first.resumed(),
    phase: :label_end(is_line_blank(before, before.size), before.size + 2, close),
    lines: first.lines.past('['),
  }

  hidden.markup_can_open(text, before, 0)
  later_text_is_unseen(text, before, before.size)
  hidden.phase_fits_the_text(before, before.size)
  reads_on(before, before.size)
  label_is_followed(text, before.size, close, close)
}

proof fn mark_is_settled(text: [u8], at: Int, mark: Entry, index: Int) {
  spec state = state_at(text, at)

  require 0 <= at <= text.size, state.note is none, state.margin is none, index == state.labels.size
  require state.phase is :label_end(starts_line, start, end)
    and mark == state.entry(:mark, start, end)
    and not (starts_line and terms.next_symbol(text, at) is some(':'))

  claim index < labels_in(text).size
    and labels_in(text)[index] == Entry { ..mark, words: labels_in(text)[index].words }

  decreases text.size - at

  if at == text.size {
    reads_on(text, at)
  } else if symbol_in(text, at) is none {
    mark_is_settled(text, at + 1, mark, index)
  } else {
    prove state_at(text, at + 1).labels == state.labels + [mark]
    labels_are_kept(text, at + 1)
  }
}

pub proof fn mark_is_listed(text: [u8], before: [u8], close: Int) {
  spec index = labels_in(before).size

  require before.is_prefix_of(text), can_have_label(before), is_label(text, before.size, close)
  require not is_in_note(before)
  require not (is_line_blank(before, before.size)
    and terms.next_symbol(text, close + 1) is some(':'))

  claim index < labels_in(text).size
    and labels_in(text)[index] == Entry {
      role: :mark,
      start: before.size + 2,
      end: close,
      section: chapter_at(before),
      words: labels_in(text)[index].words,
    }

  label_is_read(text, before, close)
  mark_is_settled(
    text,
    close + 1,
    state_at(text, close + 1).entry(:mark, before.size + 2, close),
    index,
  )
}

// The state in a note of prose whose ] is at `close`, but for its lines and its gap.
spec fn in_note(before: [u8], close: Int, words: Int, like: State) -> State {
  first = state_at(before, before.size).resumed().past_note()
  State {
    ..first,
    phase: :text,
    lines: like.lines,
    gap: like.gap,
    brackets: 0,
    is_in_heading: false,
    note: Entry { ..first.entry(:note, before.size + 2, close), words },
  }
}

pub spec fn opens_note(text: [u8], before: [u8], close: Int) -> Bool {
  before.is_prefix_of(text)
    and can_have_label(before)
    and is_line_blank(before, before.size)
    and is_label(text, before.size, close)
    and byte_in(text, close + 1) == ':'
}

pub proof fn note_is_followed(text: [u8], before: [u8], close: Int, end: Int) {
  spec state = state_at(text, end)

  require opens_note(text, before, close), close + 2 <= end <= text.size
  require is_plain_text(text, close + 2, end)
  require every at in close + 2..end { not ends_blank_line(text, at) }

  claim state == in_note(before, close, words_in(text, close + 2, end), state)
  claim (state.gap is :nothing) == is_in_word(text, close + 2, end)
  claim if end == close + 2 { not state.lines.is_blank }

  decreases end - close

  if end == close + 2 {
    label_is_read(text, before, close)
  } else {
    note_is_followed(text, before, close, end - 1)
    reads_on(text, end - 1)
    prove is_plain_at(text, end - 1) and not ends_blank_line(text, end - 1)
  }
}

proof fn earlier_marks_are_the_same(text: [u8], before: [u8], count: Int, name: [u8]) {
  require before.is_prefix_of(text), carries_on(labels_in(text), labels_in(before))
  require 0 <= count <= labels_in(before).size
  claim latest_mark(text, labels_in(text), count, name)
    == latest_mark(before, labels_in(before), count, name)

  if count > 0 {
    earlier_marks_are_the_same(text, before, count - 1, name)
    places.outcome_is_sound(before)
  }
}

proof fn note_has_its_home(text: [u8], before: [u8], close: Int) {
  spec index = labels_in(before).size

  require opens_note(text, before, close)

  claim index < labels_in(text).size and labels_in(text)[index].role is :note
  claim home_of(text, labels_in(text), index)
    == chapter_for(text, before, text[before.size + 2..close])

  label_is_read(text, before, close)
  note_is_followed(text, before, close, close + 2)
  labels_are_kept(text, close + 2)
  reads_on(before, before.size)
  hidden.phase_fits_the_text(before, before.size)
  prove state_at(before, before.size).phase is not :spaced_hashes(_, _)
  prove labels_in(before) == state_at(before, before.size).resumed().past_note().labels
  earlier_marks_are_the_same(text, before, index, name_of(text, labels_in(text)[index]))
}

// How a manuscript with a note of prose, up to `end`, differs from one where that note is empty.
pub spec fn note_edit(text: [u8], before: [u8], close: Int, end: Int) -> Edit {
  Edit {
    start: close + 2,
    end,
    other_end: close + 3,
    note_index: labels_in(before).size,
    note_words: words_in(text, close + 2, end),
  }
}

pub spec fn is_emptied(text: [u8], emptied: [u8], before: [u8], close: Int, end: Int) -> Bool {
  opens_note(text, before, close)
    and note_edit(text, before, close, end).is_between(text, emptied)
    and byte_in(emptied, close + 2) == '\n'
    and is_plain_text(text, close + 2, end)
    and (every at in close + 2..end { not ends_blank_line(text, at) })
    and (end == text.size or symbol_in(text, end - 1) is some('\n'))
}

// Two states in the same note differ only by its words, if neither is in the middle of a line.
proof fn notes_are_alike(state: State, other: State, change: Edit) {
  require other.phase is :text,
    other.margin is none,
    other.footnote is none,
    other.gap is not :nothing
  require other.lines.is_blank, places.has_labels_before(other, change.start)
  require change.extra == (Extra {}), change.note_index == other.labels.size
  require other.note is some(note)
    and state == State {
      ..other,
      lines: state.lines,
      gap: state.gap,
      note: Entry { ..note, words: note.words + change.note_words },
    }

  claim alike.find_alike(state.finish(), other.finish(), change)
  claim if state.lines.is_blank and state.gap is not :nothing {
    alike.are_alike(state, other, change)
  }
}

proof fn note_ends_alike(text: [u8], emptied: [u8], before: [u8], close: Int, end: Int) {
  spec change = note_edit(text, before, close, end)
  spec state = state_at(text, end)
  spec other = state_at(emptied, close + 3)

  require is_emptied(text, emptied, before, close, end)

  claim if end < text.size {
    alike.are_alike(state, other, change)
  } else {
    alike.find_alike(state.finish(), other.finish(), change)
  }

  label_is_read(text, before, close)
  note_is_followed(text, before, close, end)
  note_is_followed(emptied, before, close, close + 2)
  note_is_followed(emptied, before, close, close + 3)
  reads_on(text, end)
  places.labels_are_behind(emptied, close + 2)
  prove other.labels.size == labels_in(before).size
  notes_are_alike(state, other, change)
}

pub proof fn note_has_its_words(text: [u8], emptied: [u8], before: [u8], close: Int, end: Int) {
  spec change = note_edit(text, before, close, end)

  require is_emptied(text, emptied, before, close, end)

  claim end_alike(text, emptied, Extra {
    section: chapter_for(text, before, text[before.size + 2..close]),
    words: words_in(text, close + 2, end),
  })

  note_ends_alike(text, emptied, before, close, end)
  if end < text.size {
    alike.scans_are_alike(text, emptied, change)
  } else {
    reads_on(text, end)
    reads_on(emptied, close + 3)
  }

  alike.reports_are_alike(text, emptied, change)
  note_has_its_home(text, before, close)
  places.outcome_is_sound(text)
  found = outcome_of(text)
  labels.home_is_a_section(text, found.labels, change.note_index, found.sections.size - 1)
}
