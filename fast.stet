// Counts a manuscript by skipping runs of prose, and giving the state machine what's between them.

import ./machine { Machine, Tally }
import ./plain
import ./runs { Run, run_at }
import ./symbols { symbol_at }

pub simd fn scan(text: [u8]) -> Tally {
  tested claim same as plain.scan

  var machine = Machine {}, at: Size = 0
  while at < text.size {
    if is_in_prose(machine) {
      run = run_at(text, at, machine.flow.gap is :space)
      count_run(edit machine, run)
      at = run.end
    }

    if symbol_at(text, at) is some(symbol) { machine.step(symbol, at) }
    at += 1
  }

  machine.finish()
}

// Whether the machine is in text, and past the start of both its line and its paragraph.
inline fn is_in_prose(machine: Machine) -> Bool {
  machine.mode is :text and not machine.is_line_blank and machine.flow.gap is not :paragraph
}

// Within a paragraph, one space is printed before each new word.
inline fn count_run(edit machine: Machine, run: Run) {
  machine.add(words: run.words, spaces: run.words, characters: run.characters)
  machine.flow.gap = if run.ends_in_space { :space } else { :nothing }
}
