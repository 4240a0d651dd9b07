// Cuts a manuscript into parts that can be read at the same time, and joins what's found in them.
// Each part is read from a guess at how the machine stands there, which is checked at the join.

import ./machine { Flow, Gap, Machine, Opening, Place }
import ./symbols { is_line_blank_at, line_endings }

// Where a part starts. The guess is that it's at the start of a line, with no markup open.
pub data Cut { offset: Size, gap: Gap }

// Looks for a cut between two offsets. One after a blank line is the best, since only a comment can
// be open there. If there's no line ending at all, the guess will most likely be found wrong.
pub fn cut_between(text: [u8], start: Size, end: Size) -> Cut {
  require start <= end <= text.size

  var cut: Cut? = none, at = start
  while text[at..end].find_in(line_endings) is some(line_size) {
    line_start = at
    at += line_size + 1
    if text[at - 1] == '\r' and at < end and text[at] == '\n' { at += 1 }
    if cut is none {
      cut = Cut { offset: at, gap: :space }
    } else if is_line_blank_at(text, line_start, line_start + line_size, true) {
      return Cut { offset: at, gap: :paragraph }
    }
  }

  cut else Cut { offset: start, gap: :space }
}

// A machine for reading on from the cut. It takes that for line 1.
pub fn Cut.guess(self) -> Machine { Machine { flow: Flow { gap: @gap } } }

// Whether a machine that has read up to the cut would go on just as the guess does.
pub fn Cut.fits(self, machine: Machine) -> Bool {
  machine.mode is :text
    and machine.is_line_blank
    and machine.flow == (Flow { gap: @gap })
    and machine.footnote is none
    and not machine.is_in_heading
}

// Adds what was found from a cut on to a machine that fits the cut.
pub fn join(edit machine: Machine, take later: Machine) {
  renumber_lines(edit later, machine.line - 1)

  // The later part's first section is the rest of the one that the machine was reading.
  edit first = if later.finished.is_empty() { later.section } else { later.finished[0] }
  first.heading = machine.section.heading
  first.counts = machine.section.counts.plus(first.counts)
  var finished = replace(edit machine.finished, [])
  finished.append(replace(edit later.finished, []))
  machine = later
  machine.finished = finished
}

fn renumber_lines(edit machine: Machine, lines_before: Int) {
  machine.line += lines_before
  machine.opened.line += lines_before
  if edit machine.mode is :stopped(opening) { opening.place.line += lines_before }
  if edit machine.footnote is some(footnote) { footnote.opened.line += lines_before }
  if edit machine.section.heading is some(heading) { heading.line += lines_before }
  for edit section in machine.finished {
    if edit section.heading is some(heading) { heading.line += lines_before }
  }
}
