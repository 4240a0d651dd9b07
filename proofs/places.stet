// Follows the model through a manuscript from its start, and says that the places it keeps are
// right.

import ../labels { sections_of }
import ../machine { Markup }
import ../model { Entry, Outcome, Spot, State, Stretch, outcome_of }
import ../symbols { Lines, byte_in, symbol_in }
import ../terms

// The state after the first `at` bytes.
pub spec fn state_at(text: [u8], at: Int) -> State {
  if at <= 0 {
    State {}
  } else {
    state_at(text, at - 1).read(symbol_in(text, at - 1), byte_in(text, at - 1), at - 1)
  }
}

// The sections that `count` reports.
pub spec fn reported(text: [u8]) -> List<Stretch> { sections_of(text, outcome_of(text)) }

// A line ends with LF, CR LF or CR.
pub spec fn line_at(text: [u8], offset: Int) -> Int {
  require 0 <= offset <= text.size

  if offset == 0 { return 1 }
  is_line_end = text[offset - 1] == '\n'
    or (text[offset - 1] == '\r' and (offset == text.size or text[offset] != '\n'))
  line_at(text, offset - 1) + Int(is_line_end)
}

// Whether a place has this byte, and the right line.
pub spec fn is_at(text: [u8], place: Spot, byte: u8) -> Bool {
  0 <= place.offset < text.size
    and text[place.offset] == byte
    and place.line == line_at(text, place.offset)
}

pub proof fn reads_on(text: [u8], at: Int) {
  require 0 <= at <= text.size

  spec state = state_at(text, at)
  claim state.outcome(text, at, 0) == outcome_of(text) and state.is_sound() and state.weight() <= at
  claim state.phase is :stopped(_, _) or state.lines.number == line_at(text, at)
  claim state.phase is :stopped(_, _) or state.lines == Lines {}.after(text, 0, at)

  decreases at

  if at > 0 {
    reads_on(text, at - 1)
    model.reading_is_sound(
      state_at(text, at - 1),
      symbol_in(text, at - 1),
      byte_in(text, at - 1),
      at - 1,
    )
  }
}

// Cutting a text off between two characters doesn't change how anything before the cut is read.
pub proof fn later_text_is_unseen(text: [u8], before: [u8], at: Int) {
  require 0 <= at <= before.size, is_cut_after(text, before)
  claim state_at(before, at) == state_at(text, at)
  decreases at

  if at > 0 { later_text_is_unseen(text, before, at - 1) }
}

pub spec fn is_cut_after(text: [u8], before: [u8]) -> Bool {
  next = byte_in(text, before.size)
  before.is_prefix_of(text)
    and next is not 0x80..=0xbf
    and not (next == '\n' and byte_in(before, before.size - 1) == '\r')
}

// The < that a state is reading on from, if it may be a tag's or a comment's.
spec fn open_angle(state: State) -> Spot? {
  match state.phase {
    :angle(opened) | :tag(opened, _, _) | :comment(opened, _) | :stopped(:tag | :comment, opened) =>
      opened
    else => none
  }
}

proof fn counts_wait_for_the_close(text: [u8], at: Int) {
  require 0 <= at <= text.size

  spec state = state_at(text, at)
  claim if open_angle(state) is some(opened) {
    is_at(text, opened, '<')
      and state.finished + [state.section]
        == state_at(text, opened.offset).titled('<').finish().sections
      and state.past_note().labels == state_at(text, opened.offset).titled('<').finish().labels
      and state_at(text, opened.offset).titled('<').phase is not :stopped(_, _)
  }

  decreases at

  if at > 0 {
    counts_wait_for_the_close(text, at - 1)
    reads_on(text, at - 1)
    angle_opens_or_stays(
      state_at(text, at - 1),
      symbol_in(text, at - 1),
      byte_in(text, at - 1),
      at - 1,
    )
  }
}

proof fn angle_opens_or_stays(state: State, symbol: u8?, byte: u8, at: Int) {
  spec next = state.read(symbol, byte, at)

  require state.is_sound()

  claim if open_angle(next) is some(opened) {
    (open_angle(state) == opened
        and next.finished == state.finished
        and next.section == state.section
        and next.past_note().labels == state.past_note().labels)
      or (symbol is some('<')
        and state.titled('<').phase is not :stopped(_, _)
        and opened == (Spot { line: state.lines.number, offset: at })
        and next.finished + [next.section] == state.titled('<').finish().sections
        and next.past_note().labels == state.titled('<').finish().labels)
  }
}

pub proof fn unclosed_has_the_sections_before_it(text: [u8], opened: Spot, before: [u8]) {
  require outcome_of(text).unclosed is some((:tag | :comment, place)) and place == opened
  require 0 <= opened.offset <= text.size

  spec cut = text[..opened.offset]

  require before == if terms.lacks_title(cut) { cut + "*" } else { cut }

  claim is_at(text, opened, '<')
    and outcome_of(text).sections == outcome_of(before).sections
    and outcome_of(text).labels == outcome_of(before).labels

  reads_on(text, text.size)
  counts_wait_for_the_close(text, text.size)
  later_text_is_unseen(text, cut, cut.size)
  later_text_is_unseen(before, cut, cut.size)
  reads_on(before, cut.size)
  reads_on(before, before.size)
}

// Whether the first section has no heading, and the rest have a # each, in order and before `end`.
pub spec fn has_headings(text: [u8], sections: [Stretch], end: Int) -> Bool {
  sections.size > 0 and sections[0].heading is none and every i in 1..sections.size {
    sections[i].heading is some(heading)
      and is_at(text, heading, '#')
      and (sections[i - 1].heading?.offset else -1) < heading.offset < end
  }
}

spec fn has_right_places(text: [u8], state: State, at: Int) -> Bool {
  (match state.phase {
    :hashes(opened, _) | :spaced_hashes(opened, _) =>
      is_at(text, opened, '#') and (state.section.heading?.offset else -1) < opened.offset < at
    :caret(opened) | :square_caret(opened, _) | :stopped(:footnote, opened) =>
      is_at(text, opened, '^')
    :target(opened, _, _) | :stopped(:link_target, opened) => is_at(text, opened, '(')
    :dashes(opened, _)
      | :spaced_dashes(opened)
      | :front_matter(opened, _)
      | :stopped(:front_matter, opened) => is_at(text, opened, '-')
    :angle(opened) | :tag(opened, _, _) | :comment(opened, _) | :stopped(_, opened) =>
      is_at(text, opened, '<')
    :text
      | :top
      | :bracket
      | :backslash
      | :command
      | :quotation
      | :square(_)
      | :label(_, _, _)
      | :label_end(_, _, _) => true
  })
    and (if state.footnote is some(footnote) { is_at(text, footnote.opened, '^') })
    and has_headings(text, state.finished + [state.section], at)
}

spec fn is_before(label: Entry, at: Int) -> Bool { 0 <= label.start <= label.end < at }

pub spec fn has_labels_before(state: State, at: Int) -> Bool {
  (match state.phase {
    :square_caret(opened, _) => 0 <= opened.offset < at
    :label(_, start, _) => 0 <= start <= at
    :label_end(_, start, end) => 0 <= start <= end < at
    else => true
  })
    and (if state.note is some(note) { note.role is :note and is_before(note, at) })
    and every label in state.labels { is_before(label, at) }
}

pub proof fn labels_are_behind(text: [u8], at: Int) {
  require 0 <= at
  claim has_labels_before(state_at(text, at), at)

  if at > 0 {
    labels_are_behind(text, at - 1)
    unfold state_at(text, at - 1).read(symbol_in(text, at - 1), byte_in(text, at - 1), at - 1)
  }
}

proof fn places_are_right(text: [u8], at: Int) {
  require 0 <= at <= text.size
  claim has_right_places(text, state_at(text, at), at)
  decreases at

  if at > 0 {
    places_are_right(text, at - 1)
    reads_on(text, at - 1)
    places_stay_right(text, state_at(text, at - 1), at - 1)
  }
}

proof fn places_stay_right(text: [u8], state: State, at: Int) {
  require 0 <= at < text.size, has_right_places(text, state, at)
  require state.phase is :stopped(_, _) or state.lines.number == line_at(text, at)
  claim has_right_places(text, state.read(symbol_in(text, at), byte_in(text, at), at), at + 1)
}

pub spec fn opening_byte(markup: Markup) -> u8 {
  match markup {
    :tag | :comment => '<'
    :link_target => '('
    :footnote => '^'
    :front_matter => '-'
  }
}

pub proof fn outcome_is_sound(text: [u8]) {
  spec found = outcome_of(text)
  claim has_headings(text, found.sections, text.size)
  claim if found.unclosed is some((markup, opened)) { is_at(text, opened, opening_byte(markup)) }
  claim every section in found.sections { section.sums.is_sensible() }
  claim every label in found.labels {
    label.is_sound(found.sections.size - 1) and is_before(label, text.size)
  }

  claim model.weight_of(found.sections) + model.weight_of_labels(found.labels) <= text.size

  reads_on(text, text.size)
  places_are_right(text, text.size)
  labels_are_behind(text, text.size)
}
