// Counts a manuscript by skipping runs of prose, and giving the state machine what's between them.

import ./machine { Machine, Tally }
import ./plain
import ./runs { count_run }
import ./symbols { symbol_at }
import ./window { Window, bytes_needed }

// The only characters that can change the machine while it's in hidden text.
const hidden_marks = ascii_set("\r\n<>\"()-")

pub fn scan(text: [u8]) -> Tally {
  tested claim same as plain.scan

  var machine = Machine {}, window = Window {}, at: Size = 0
  while at < text.size {
    if machine.mode is :text and not machine.is_in_heading {
      if at >= window.end() and at + bytes_needed <= text.size {
        window.move_to(text, at, machine.line, machine.is_line_blank)
      }

      if at < window.end() {
        at = window.start + count_run(edit machine, text, edit window, at - window.start)
        if at == window.end() { continue }
      }
    } else if is_in_hidden_text(machine) {
      at += text[at..].find_in_or_end(hidden_marks)
      if at == text.size { break }
    }

    if symbol_at(text, at) is some(symbol) { machine.step(symbol, at) }
    at += 1
  }

  machine.finish()
}

// Whether the machine is in the middle of a line of a comment, a tag or a link's target.
inline fn is_in_hidden_text(machine: Machine) -> Bool {
  machine.mode is :comment(:zero) | :tag(:unquoted | :quoted) | :target(_)
    and not machine.is_line_blank
}
