// Counts a manuscript by skipping runs of prose, and giving the state machine what's between them.
// A long one is read in parts, on several cores.

import parallel
import ./machine { Machine, Tally }
import ./parts { Cut }
import ./plain
import ./runs { count_run }
import ./symbols { symbol_at }
import ./window { Window, bytes_needed }

// A part takes some 10 us to read, which is long enough to be worth handing to another core.
const part_size = 96_000

// How far to look for the end of a paragraph to cut at.
const cut_reach = 4000

// A run of any length costs about as much as the machine takes for this many bytes. After a shorter
// one, the machine reads on by itself for a while.
const short_run = 24
const stretch_after_short_run = 256

// The only characters that can change the machine while it's in hidden text.
const hidden_marks = ascii_set("\r\n<>\"()-")

pub fn scan(text: [u8]) -> Tally {
  tested claim same as plain.scan

  scan_in_parts(text, text.size.ceil_div(part_size))
}

pub fn scan_in_parts(text: [u8], count: Int) -> Tally {
  var machine = Machine {}
  if count <= 1 {
    read(edit machine, text, 0, text.size)
    return machine.finish()
  }

  readings = parallel.filled_by(count, part => {
    (cut, end) = (cut_before(text, part, count), cut_before(text, part + 1, count).offset)
    var guess = cut.guess()
    read(edit guess, text, cut.offset, end)
    (cut, end, guess)
  })

  for (cut, end, guess) in take readings {
    if cut.fits(machine) {
      parts.join(edit machine, guess)
    } else {
      read(edit machine, text, cut.offset, end)
    }
  }

  machine.finish()
}

fn cut_before(text: [u8], part: Int, count: Int) -> Cut {
  if part == 0 { return Cut { offset: 0, gap: :paragraph } }
  if part == count { return Cut { offset: text.size, gap: :paragraph } }

  share = text.size / count
  parts.cut_between(text, part * share, part * share + min(share, cut_reach))
}

// Has the machine read the text between two offsets.
fn read(edit machine: Machine, text: [u8], start: Size, end: Size) {
  var window = Window {}, at = start
  while at < end and machine.mode is not :stopped(_) {
    // How many bytes the machine is to read, after whatever is skipped.
    var steps = 1
    if machine.mode is :text and not machine.is_in_heading {
      if at >= window.end() and at + bytes_needed <= text.size {
        window.move_to(text, at, end, machine.line, machine.is_line_blank)
      }

      if at < window.end() {
        run_start = at
        at = window.start + count_run(edit machine, text, edit window, at - window.start)
        if at == window.end() { continue }
        if 0 < at - run_start < short_run { steps = stretch_after_short_run }
      } else {
        steps = end - at  // What's left is too short for a block.
      }
    } else if is_in_hidden_text(machine) {
      at += text[at..end].find_in_or_end(hidden_marks)
    }

    stop = min(at + steps, end)
    step_through(edit machine, text, at, stop)
    at = stop
  }
}

fn step_through(edit machine: Machine, text: [u8], start: Size, end: Size) {
  for at in start..end {
    if symbol_at(text, at) is some(symbol) { machine.step(symbol, at) }
  }
}

// Whether the machine is in the middle of a line of a comment, a tag or a link's target.
inline fn is_in_hidden_text(machine: Machine) -> Bool {
  machine.mode is :comment(:zero) | :tag(:unquoted | :quoted) | :target(_)
    and not machine.is_line_blank
}
