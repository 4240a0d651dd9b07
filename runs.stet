// Counts a run of prose all at once, from the sets of its window.

import masks
import ./bits { Boundary, Offset, Ranges, block_count, block_size, window_size }
import ./machine { Flow, Machine }
import ./symbols { symbol_at }
import ./window { Window }

// Counts the run that starts at an offset of the window, and returns where it ends. That's at the
// end of the window, or at something that the machine has to read.
pub simd fn count_run(
  edit machine: Machine,
  text: [u8],
  window: Window,
  start: Offset,
) -> Boundary {
  require machine.mode is :text, not machine.is_in_heading

  end = run_end(window, start, machine.footnote is not none or machine.flow.brackets > 0)
  if end == start { return end }

  var hidden = Ranges.new()
  hidden.toggle(0)
  hidden.toggle(start)
  if end < window_size { hidden.toggle(end) }

  var printed = bits.empty, spaces = bits.empty, paragraph_ends = bits.empty
  for k in 0..block_count {
    printed[k] = window.printed[k] & ~hidden.block(k)
    spaces[k] = window.spaces[k] & ~hidden.block(k)
    paragraph_ends[k] = window.paragraph_ends[k] & ~hidden.block(k)
  }

  var is_in_gap = machine.flow.gap is not :nothing, is_in_break = machine.flow.gap is :paragraph
  words = bits.count(bits.first_after(spaces, printed, edit is_in_gap))
  paragraphs = bits.count(bits.first_after(paragraph_ends, printed, edit is_in_break))

  // A space is printed before each word but a paragraph's first.
  machine.add(words, spaces: words - paragraphs, characters: bits.count(printed))
  machine.flow.gap = if is_in_break { :paragraph } else if is_in_gap { :space } else { :nothing }
  machine.line = window.first_line + bits.count_before(window.breaks, end)
  machine.is_line_blank =
    is_line_blank_at(text, window.start + start, window.start + end, machine.is_line_blank)
  end
}

// The end of a paragraph matters to the machine if a footnote or a bracket is open.
inline fn run_end(window: Window, start: Offset, is_open: Bool) -> Boundary {
  for block in start / block_size..block_count {
    var stops = window.marks[block] | (if is_open { window.paragraph_ends[block] } else { 0 })
    if block == start / block_size { stops &= u64.max_value() <<% (start % block_size) }
    if stops != 0 { return block * block_size + masks.first_set_bit(stops) }
  }

  window.size
}

// Whether the line has had only spaces before `end`, given whether it had before `start`.
fn is_line_blank_at(text: [u8], start: Size, end: Size, was_blank: Bool) -> Bool {
  for at in reverse start..end {
    if symbol_at(text, at) is some(symbol) and symbol != ' ' { return symbol == '\n' }
  }

  was_blank
}
