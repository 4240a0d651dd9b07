// Cuts a manuscript into parts that can be read at the same time, and joins what's found in them.
// Each part is read from a guess at how the machine stands there, which is checked at the join.

part proofs/parts

import ./machine { Flow, Gap, Label, Machine, Mode, entries, stretches, sums_of }
import ./model { Entry, Footnote, Outcome, Phase, Spot, State, Stretch, max_size }
import ./symbols { Lines, byte_in, line_endings, symbol_at, symbol_in }

// Where a part starts. The guess is that it's at the start of a line, with no markup open.
pub data Cut { offset: Size, gap: Gap }

// Looks for a cut between two offsets. One after a blank line is the best, since only a comment can
// be open there. If there's no line ending at all, the guess will most likely be found wrong.
pub fn cut_between(text: [u8], start: Size, end: Size) -> Cut {
  require start <= end <= text.size
  claim start <= result.offset <= end
  claim never panics
  claim terminates

  var cut: Cut? = none, at = start
  while text[at..end].find_in(line_endings) is some(line_size) {
    invariant start <= at <= end and (if cut is some(found) { start <= found.offset <= end })
    decreases end - at

    line_start = at
    at += line_size + 1
    if text[at - 1] == '\r' and at < end and text[at] == '\n' { at += 1 }
    if cut is none {
      cut = Cut { offset: at, gap: :space }
    } else if is_blank(text, line_start, line_start + line_size) {
      return Cut { offset: at, gap: :paragraph }
    }
  }

  cut else Cut { offset: start, gap: :space }
}

// Whether a line has only white space and a block quotation's >.
fn is_blank(text: [u8], start: Size, end: Size) -> Bool {
  require end <= text.size
  claim never panics

  for at in start..end {
    if symbol_at(text, at) is not none | some(' ' | '>') { return false }
  }

  true
}

// A machine for reading on from the cut. It takes that for line 1.
pub fn Cut.guess(self) -> Machine { Machine { mode: @mode(), flow: Flow { gap: @gap } } }

// Only the manuscript's real first line can open front matter.
fn Cut.mode(self) -> Mode {
  if @offset == 0 { :top(:empty) } else { :text }
}

// Ends a note at once if the next symbol would end it, so that a cut after a note can fit.
pub fn end_note_at(edit machine: Machine, text: [u8], at: Size) {
  proved require machine.is_sound(at), at <= text.size
  claim machine.is_sound(at)
  claim machine.state().outcome(text, at, 0) == (old machine).state().outcome(text, at, 0)
  claim never panics

  if machine.mode is not :text or at >= text.size { return }
  if symbol_at(text, at) is some(symbol) and symbol is not ' ' | '\n' | '<' | '>' {
    machine.leave_margin()
  }
}

// Whether a machine that has read up to the cut would go on just as the guess does.
pub fn Cut.fits(self, machine: Machine) -> Bool {
  machine.mode == @mode()
    and machine.is_line_blank
    and machine.flow == (Flow { gap: @gap })
    and machine.footnote is none
    and not machine.is_in_heading
    and machine.note is none
}

// Adds what was found from a cut on to a machine that fits the cut.
pub fn join(edit machine: Machine, take later: Machine) {
  proved require machine.is_sound(max_size),
    later.is_sound(max_size),
    machine.state().weight() + later.state().weight() <= max_size
  claim machine.state() == joined((old machine).state(), (old later).state())
  claim 1 <= machine.opened.line <= machine.line
  claim never panics

  renumber_lines(edit later, machine.line - 1)
  renumber_labels(edit later.note, edit later.labels, machine.finished.size)

  spec moved = later
  prove if not later.finished.is_empty() {
    (old later).state().finished[0].sums == sums_of(later.finished[0].counts)
  }

  // The later part's first section is the rest of the one that the machine was reading.
  edit first = if later.finished.is_empty() { later.section } else { later.finished[0] }
  first.heading = machine.section.heading
  first.counts = machine.section.counts.plus(first.counts)
  prove stretches(machine.finished + later.finished)
    == appended(machine.state(), stretches(moved.finished))
  var finished = replace(edit machine.finished, [])
  finished.append(replace(edit later.finished, []))
  var labels = replace(edit machine.labels, [])
  labels.append(replace(edit later.labels, []))
  machine = later
  machine.finished = finished
  machine.labels = labels
}

fn renumber_lines(edit machine: Machine, lines_before: Int) {
  proved require machine.is_sound(max_size), 0 <= lines_before <= max_size
  claim machine.state() == renumbered_state((old machine).state(), lines_before)
  claim machine.opened.line == old machine.opened.line + lines_before
  claim never panics

  machine.line += lines_before
  machine.opened.line += lines_before
  if edit machine.mode is :stopped(opening) { opening.place.line += lines_before }
  if edit machine.footnote is some(footnote) { footnote.opened.line += lines_before }
  if edit machine.section.heading is some(heading) { heading.line += lines_before }
  for edit section in machine.finished {
    if edit section.heading is some(heading) { heading.line += lines_before }
  }
}

fn renumber_labels(edit open_note: Label?, edit labels: [Label], sections_before: Size) {
  proved require if open_note is some(note) { note.section <= max_size }
  proved require every label in entries(labels) { label.section <= max_size }
  claim entries(labels) == entries(old labels).map(label => shifted(label, sections_before))
  claim if old open_note is some(was) {
    open_note is some(note) and note.entry() == shifted(was.entry(), sections_before)
  } else {
    open_note is none
  }

  claim never panics

  if edit open_note is some(note) { note.section += sections_before }
  for edit label in labels { label.section += sections_before }
}
