// Counts a manuscript by skipping runs of prose, and giving the state machine what's between them.

part proofs/fast

import ./machine { Machine, Tally }
import ./plain
import ./runs { Ending, Run, may_be_markup, run_at }
import ./symbols { symbol_at }

// The only characters that can change the machine while it's in hidden text.
const hidden_marks = ascii_set("\r\n<>\"()-")

pub simd fn scan(text: [u8]) -> Tally {
  claim same as plain.scan

  var machine = Machine {}, at: Size = 0
  prove every i in 0..text.size + 1 { plain.scan.reaches(i) }
  while at < text.size {
    invariant at <= text.size and machine == plain.scan.after(at).machine
    invariant machine.is_sound(at)
    decreases text.size - at

    // Looking at one byte first saves measuring an empty run.
    if prose_ending(machine) is some(before) and not may_be_markup(text[at]) {
      run = run_at(text, at, before)
      proof plain_counts_run(text, machine, at, before, run.end)
      count_run(edit machine, run, at)
      at = run.end
    } else if is_in_hidden_text(machine) {
      end = at + text[at..].find_in_or_end(hidden_marks)
      proof plain_ignores_hidden_text(text, at, end)
      at = end
      if at == text.size { break }
    }

    // Whatever was skipped, the two machines agree here, and then both read the same byte.
    prove machine == plain.scan.after(at).machine
    read_byte(edit machine, text, at)
    prove machine == plain.scan.after(at + 1).machine
    at += 1
  }

  machine.finish()
}

inline fn read_byte(edit machine: Machine, text: [u8], at: Size) {
  proved require at < text.size, machine.is_sound(at)
  claim machine.is_sound(at + 1)
  claim never panics

  if symbol_at(text, at) is some(symbol) { machine.step(symbol, at) }
}

// How the prose so far ends, or none unless the machine is in the middle of a paragraph's text.
inline fn prose_ending(machine: Machine) -> Ending? {
  if machine.mode is not :text or machine.is_in_heading { return none }

  match (machine.flow.gap, machine.is_line_blank) {
    (:nothing, false) => :word
    (:space, false) => :space
    (:space, true) => :line_break
    else => none
  }
}

// Within a paragraph, one space is printed before each new word.
inline fn count_run(edit machine: Machine, run: Run, start: Size) {
  proved require machine.is_sound(start), machine.mode is :text
  proved require 0 <= run.words <= run.characters <= run.end - start
  proved require 0 <= run.line_breaks <= run.end - start
  claim machine.is_sound(run.end)
  claim never panics

  machine.add(words: run.words, spaces: run.words, characters: run.characters)
  machine.line += run.line_breaks
  machine.flow.gap = if run.ending is :word { :nothing } else { :space }
  machine.is_line_blank = run.ending is :line_break
}

// Whether the machine is in the middle of a line of a comment, a tag or a link's target.
inline fn is_in_hidden_text(machine: Machine) -> Bool {
  machine.mode is :comment(:zero) | :tag(:unquoted | :quoted) | :target(_)
    and not machine.is_line_blank
}
