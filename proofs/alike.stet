// Compares two manuscripts that start and end with the same text.

import ../labels { citing, credited, home_of, latest_mark, name_of, notes_named }
import ../model { Entry, Footnote, Outcome, Phase, Spot, State, Stretch, Sums, outcome_of }
import ../symbols { Lines, byte_in, symbol_in }
import ../terms { has_front_matter, next_ink }
import ./front { released }
import ./lines { will_resume }
import ./places { reads_on, reported, state_at }

// A state without its lines, its places and its sums, which are all that it never acts on.
pub spec fn bare(state: State) -> State {
  nowhere = Spot { line: 0, offset: 0 }

  // A note counts no spaces, so a new paragraph in it is like any other gap.
  is_in_note = state.note is not none and state.margin is none
  phase: Phase = match state.phase {
    :angle(_) => :angle(nowhere)
    :caret(_) => :caret(nowhere)
    :hashes(_, count) => :hashes(nowhere, count)
    :spaced_hashes(_, row) => :spaced_hashes(nowhere, row)
    :target(_, depth, lead) => :target(nowhere, depth, lead)
    :tag(_, part, lead) => :tag(nowhere, part, lead)
    :comment(_, part) => :comment(nowhere, part)
    :stopped(markup, _) => :stopped(markup, nowhere)
    :square_caret(_, starts_line) => :square_caret(nowhere, starts_line)
    :label(starts_line, _, size) => :label(starts_line, 0, size)
    :label_end(starts_line, _, _) => :label_end(starts_line, 0, 0)
    :dashes(_, count) => :dashes(nowhere, count)
    :spaced_dashes(_) => :spaced_dashes(nowhere)
    :front_matter(_, fence) => :front_matter(nowhere, fence)
    :text | :bracket | :backslash | :command | :quotation | :square(_) | :top => state.phase
  }

  State {
    ..state,
    phase,
    lines: Lines { is_blank: state.lines.is_blank },
    gap: if is_in_note and state.gap is :paragraph { :space } else { state.gap },
    footnote: if state.footnote is some(footnote) {
      Footnote { ..footnote, opened: nowhere }
    } else {
      none
    },
    note: if state.note is none { none } else { State {}.entry(:note, 0, 0) },
    section: Stretch {},
    finished: [],
    labels: [],
  }
}

// Some more footnote words, and the index of the section that has them.
pub spec data Extra { section: Int = 0, words: Int = 0 }

pub spec fn Extra.in_section(self, index: Int) -> Sums {
  Sums { footnote_words: if index == @section { @words } else { 0 } }
}

// Whether two lists of sections have the same sums, but that the first has the extra words.
pub spec fn differ_by(sections: [Stretch], others: [Stretch], extra: Extra) -> Bool {
  sections.size == others.size
    and every i in 0..sections.size { sections[i].sums == others[i].sums.plus(extra.in_section(i)) }
}

// How one manuscript differs from another. They have the same bytes before `start`, and from `end`
// and `other_end` on.
pub spec data Edit {
  start: Int,
  end: Int,
  other_end: Int,
  extra: Extra = Extra {},

  // The first has this many more words in the label with this index.
  note_index: Int = 0,
  note_words: Int = 0,

  // Whether the edit is inside a label, so that the labels may not match as they did.
  is_in_label: Bool = false,
}

pub spec fn Edit.is_between(self, text: [u8], other: [u8]) -> Bool {
  0 <= @start <= @end <= text.size
    and @start <= @other_end <= other.size
    and text[..@start] == other[..@start]
    and text[@end..] == other[@other_end..]
}

// Whether two offsets are at the same place after the edit.
spec fn Edit.moves(self, at: Int, other_at: Int) -> Bool {
  @is_in_label or (@end <= at and at - @end == other_at - @other_end)
}

spec fn Edit.keeps(self, start: Int, end: Int, other_start: Int, other_end: Int) -> Bool {
  (start == other_start and end == other_end and end <= @start)
    or (@moves(start, other_start) and @moves(end, other_end))
}

spec fn Edit.keeps_label(self, label: Entry, other: Entry, index: Int) -> Bool {
  label.role == other.role
    and label.section == other.section
    and label.words == other.words + (if index == @note_index { @note_words } else { 0 })
    and (label.role is :note or index != @note_index or @note_words == 0)
    and @keeps(label.start, label.end, other.start, other.end)
}

pub spec fn Edit.keeps_labels(self, labels: [Entry], others: [Entry]) -> Bool {
  labels.size == others.size and every i in 0..labels.size { @keeps_label(labels[i], others[i], i) }
}

spec fn have_like_sums(state: State, other: State, extra: Extra) -> Bool {
  0 <= extra.section <= state.finished.size
    and differ_by(state.finished, other.finished, extra)
    and state.section.sums == other.section.sums.plus(extra.in_section(state.finished.size))
}

spec fn have_like_labels(state: State, other: State, change: Edit) -> Bool {
  change.keeps_labels(state.labels, other.labels)
    and (change.note_words == 0 or 0 <= change.note_index < state.past_note().labels.size)
    and (if state.note is some(note) and other.note is some(other_note) {
      change.keeps_label(note, other_note, state.labels.size)
    })
    and match (state.phase, other.phase) {
      (:square_caret(caret, _), :square_caret(other_caret, _)) =>
        change.moves(caret.offset, other_caret.offset)
      (:label(_, start, _), :label(_, other_start, _)) => change.moves(start, other_start)
      (:label_end(_, start, end), :label_end(_, other_start, other_end)) =>
        change.keeps(start, end, other_start, other_end)
      else => true
    }
}

pub spec fn are_alike(state: State, other: State, change: Edit) -> Bool {
  bare(state) == bare(other)
    and have_like_sums(state, other, change.extra)
    and have_like_labels(state, other, change)
}

// Whether the scans find the same, apart from the edit.
pub spec fn find_alike(outcome: Outcome, other: Outcome, change: Edit) -> Bool {
  0 <= change.extra.section < outcome.sections.size
    and differ_by(outcome.sections, other.sections, change.extra)
    and change.keeps_labels(outcome.labels, other.labels)
    and (change.note_words == 0 or 0 <= change.note_index < outcome.labels.size)
    and (outcome.unclosed is none) == (other.unclosed is none)
}

// Whether the same is reported, apart from the extra words.
pub spec fn end_alike(text: [u8], other: [u8], extra: Extra) -> Bool {
  0 <= extra.section < reported(text).size
    and differ_by(reported(text), reported(other), extra)
    and (outcome_of(text).unclosed is none) == (outcome_of(other).unclosed is none)
}

// A whole step has too many cases for one search, so these take it in pieces.
proof fn margins_stay_alike(state: State, other: State, change: Edit, symbol: u8, byte: u8) {
  require are_alike(state, other, change)
  claim are_alike(state.past_margin(), other.past_margin(), change)
  claim are_alike(state.in_margin(symbol, byte), other.in_margin(symbol, byte), change)
}

proof fn titles_stay_alike(state: State, other: State, change: Edit, symbol: u8) {
  require are_alike(state, other, change), state.note is none or state.footnote is none
  claim are_alike(state.titled(symbol), other.titled(symbol), change)
}

proof fn settling_stays_alike(state: State, other: State, change: Edit) {
  require are_alike(state, other, change)
  claim are_alike(state.settled(), other.settled(), change)
}

proof fn text_stays_alike(
  state: State,
  other: State,
  change: Edit,
  symbol: u8,
  here: Spot,
  there: Spot,
) {
  require are_alike(state, other, change), state.phase is :text
  claim are_alike(state.in_text(symbol, here), other.in_text(symbol, there), change)
}

proof fn markup_stays_alike(
  state: State,
  other: State,
  change: Edit,
  symbol: u8,
  here: Spot,
  there: Spot,
) {
  spec next = state.in_markup(symbol, here)
  spec other_next = other.in_markup(symbol, there)

  require are_alike(state, other, change), change.moves(here.offset, there.offset)
  require state.continues(symbol), state.note is none or state.footnote is none

  claim bare(next) == bare(other_next)
  claim have_like_sums(next, other_next, change.extra)
  claim have_like_labels(next, other_next, change)
}

proof fn lines_stay_alike(
  state: State,
  other: State,
  change: Edit,
  lines: Lines,
  other_lines: Lines,
) {
  require are_alike(state, other, change), lines.is_blank == other_lines.is_blank
  claim are_alike(State { ..state, lines }, State { ..other, lines: other_lines }, change)
}

proof fn states_stay_alike(
  state: State,
  other: State,
  change: Edit,
  symbol: u8?,
  byte: u8,
  at: Int,
  other_at: Int,
) {
  require are_alike(state, other, change), change.moves(at, other_at), state.is_sound()
  claim are_alike(state.read(symbol, byte, at), other.read(symbol, byte, other_at), change)

  if symbol is some(seen) {
    here = Spot { line: state.lines.number, offset: at }
    there = Spot { line: other.lines.number, offset: other_at }

    // Each stage of the step keeps them alike, starting with the margin.
    margins_stay_alike(state, other, change, seen, byte)
    model.margin_is_sound(state, seen, byte)
    titles_stay_alike(state.in_margin(seen, byte), other.in_margin(seen, byte), change, seen)
    model.title_is_sound(state.in_margin(seen, byte), seen)
    (ready, other_ready) =
      (state.in_margin(seen, byte).titled(seen), other.in_margin(seen, byte).titled(seen))
    prove ready.continues(seen) == other_ready.continues(seen)
    (lines, other_lines) = (state.lines.past(seen), other.lines.past(seen))
    if ready.continues(seen) {
      markup_stays_alike(ready, other_ready, change, seen, here, there)
      lines_stay_alike(
        ready.in_markup(seen, here),
        other_ready.in_markup(seen, there),
        change,
        lines,
        other_lines,
      )
    } else {
      (settled, other_settled) = (ready.settled(), other_ready.settled())
      settling_stays_alike(ready, other_ready, change)
      text_stays_alike(settled, other_settled, change, seen, here, there)
      lines_stay_alike(
        settled.in_text(seen, here),
        other_settled.in_text(seen, there),
        change,
        lines,
        other_lines,
      )
    }
  }
}

proof fn the_rest_is_alike(
  text: [u8],
  at: Int,
  later: State,
  other: [u8],
  other_at: Int,
  change: Edit,
) {
  require 0 <= at <= text.size, 0 <= other_at <= other.size, text[at..] == other[other_at..]
  require are_alike(state_at(text, at), later, change), change.moves(at, other_at)
  claim find_alike(outcome_of(text), later.outcome(other, other_at, 0), change)
  decreases text.size - at

  reads_on(text, at)
  if at < text.size {
    symbol = symbol_in(text, at)
    prove symbol == symbol_in(other, other_at) and text[at] == byte_in(other, other_at)
    states_stay_alike(state_at(text, at), later, change, symbol, text[at], at, other_at)
    the_rest_is_alike(
      text,
      at + 1,
      later.read(symbol, text[at], other_at),
      other,
      other_at + 1,
      change,
    )
  } else {
    margins_stay_alike(state_at(text, at), later, change, '\n', '\n')
    settling_stays_alike(state_at(text, at).past_margin(), later.past_margin(), change)
  }
}

// Whether two manuscripts are in like states where the text that they share starts. The other may
// be holding back dashes that turn out to be text, or waiting to see that its line has some text.
pub spec fn meet_alike(text: [u8], other: [u8], change: Edit) -> Bool {
  (state, later) = (state_at(text, change.end), state_at(other, change.other_end))
  are_alike(state, later, change)
    or (not has_front_matter(other) and are_alike(state, released(later), change))
    or (will_resume(later, next_ink(other, change.other_end))
      and are_alike(state, later.resumed(), change))
}

pub proof fn scans_are_alike(text: [u8], other: [u8], change: Edit) {
  require change.is_between(text, other), meet_alike(text, other, change)
  claim find_alike(outcome_of(text), outcome_of(other), change)

  later = state_at(other, change.other_end)
  if are_alike(state_at(text, change.end), later, change) {
    reads_on(other, change.other_end)
    the_rest_is_alike(text, change.end, later, other, change.other_end, change)
  } else if will_resume(later, next_ink(other, change.other_end)) {
    lines.resumed_reads_on(other, change.other_end)
    the_rest_is_alike(text, change.end, later.resumed(), other, change.other_end, change)
  } else {
    front.released_reads_on(other, change.other_end)
    the_rest_is_alike(text, change.end, released(later), other, change.other_end, change)
  }
}

// Whether two manuscripts have the same marks and notes, in the same sections.
pub spec fn have_same_names(text: [u8], labels: [Entry], other: [u8], others: [Entry]) -> Bool {
  labels.size == others.size and every i in 0..labels.size {
    labels[i].role == others[i].role
      and labels[i].section == others[i].section
      and name_of(text, labels[i]) == name_of(other, others[i])
  }
}

proof fn marks_are_alike(
  text: [u8],
  labels: [Entry],
  other: [u8],
  others: [Entry],
  count: Int,
  name: [u8],
) {
  require have_same_names(text, labels, other, others)
  claim latest_mark(text, labels, count, name) == latest_mark(other, others, count, name)
  claim citing(text, labels, count, name) == citing(other, others, count, name)
  claim notes_named(text, labels, count, name) == notes_named(other, others, count, name)

  if count > 0 {
    marks_are_alike(text, labels, other, others, count - 1, name)
  }
}

// The extra words of an edit, once the first `count` labels have been given to their sections.
pub spec fn Edit.credited(self, text: [u8], labels: [Entry], count: Int) -> Extra {
  if @note_words == 0 or not (0 <= @note_index < min(count, labels.size)) { return @extra }
  Extra { section: home_of(text, labels, @note_index), words: @note_words }
}

pub proof fn crediting_is_alike(
  text: [u8],
  found: Outcome,
  other: [u8],
  other_found: Outcome,
  change: Edit,
  count: Int,
) {
  require differ_by(found.sections, other_found.sections, change.extra)
  require change.keeps_labels(found.labels, other_found.labels)
  require have_same_names(text, found.labels, other, other_found.labels)
  require 0 <= count <= found.labels.size, change.note_words == 0 or change.extra.words == 0
  claim differ_by(
    credited(text, found.sections, found.labels, count),
    credited(other, other_found.sections, other_found.labels, count),
    change.credited(text, found.labels, count),
  )

  if count > 0 {
    crediting_is_alike(text, found, other, other_found, change, count - 1)
    name = name_of(text, found.labels[count - 1])
    marks_are_alike(text, found.labels, other, other_found.labels, count - 1, name)
    marks_are_alike(text, found.labels, other, other_found.labels, found.labels.size, name)
    prove home_of(text, found.labels, count - 1) == home_of(other, other_found.labels, count - 1)
  }
}

pub proof fn outcomes_are_alike(text: [u8], other: [u8], change: Edit) {
  require change.is_between(text, other), not change.is_in_label, change.note_words == 0
  require meet_alike(text, other, change)
  claim end_alike(text, other, change.extra)

  scans_are_alike(text, other, change)
  reports_are_alike(text, other, change)
}

pub proof fn reports_are_alike(text: [u8], other: [u8], change: Edit) {
  spec found = outcome_of(text)
  spec others = outcome_of(other).labels

  require change.is_between(text, other), not change.is_in_label
  require change.note_words == 0 or change.extra.words == 0
  require find_alike(found, outcome_of(other), change)

  claim end_alike(text, other, change.credited(text, found.labels, found.labels.size))

  crediting_is_alike(text, found, other, outcome_of(other), change, others.size)
  if change.note_words != 0 {
    places.outcome_is_sound(text)
    labels.home_is_a_section(text, found.labels, change.note_index, found.sections.size - 1)
  }
}

// A manuscript that's cut off has the same names for the labels before the cut.
pub proof fn cutting_keeps_the_report(text: [u8], before: [u8], cut: Int) {
  spec found = outcome_of(text)

  require 0 <= cut <= text.size, cut <= before.size <= cut + 1, before[..cut] == text[..cut]
  require found.sections == outcome_of(before).sections, found.labels == outcome_of(before).labels

  claim differ_by(reported(text), reported(before), Extra {})

  change = Edit { start: cut, end: text.size, other_end: before.size }
  places.outcome_is_sound(before)

  crediting_is_alike(text, found, before, outcome_of(before), change, found.labels.size)
}
