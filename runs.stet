// Counts a run of prose and its markup all at once, from the sets of its window.

import ./bits { Boundary, Offset, block_count }
import ./machine { Flow, Footnote, Gap, Machine, Place }
import ./markup { Layout }
import ./symbols { is_line_blank_at }
import ./window { Window }

// Counts the run that starts at an offset of the window, and returns where it ends. That's at the
// end of the window, or at something that the machine has to read.
pub simd fn count_run(
  edit machine: Machine,
  text: [u8],
  edit window: Window,
  start: Offset,
) -> Boundary {
  require machine.mode is :text, not machine.is_in_heading

  var layout = Layout {}
  run = markup.follow(text[window.start..], edit window, edit layout, start, machine)
  end = run.end
  if end == start { return end }

  body_gap = count_body(edit machine, window, layout, run.printed_brackets)
  has_footnotes = machine.footnote is not none or run.footnote_offset is not none
  footnote_gap = if has_footnotes { count_footnotes(edit machine, window, layout) } else { :space }
  if run.is_in_footnote {
    opened = if run.footnote_offset is some(offset) {
      Place { line: window.line_at(offset), offset: window.start + offset }
    } else {
      machine.footnote?.opened else panic("a footnote is open that never was opened")
    }

    machine.footnote = Footnote {
      opened,
      body: Flow { gap: body_gap, brackets: run.body_brackets },
    }

    machine.flow = Flow { gap: footnote_gap, brackets: run.brackets }
  } else {
    machine.footnote = none
    machine.flow = Flow { gap: body_gap, brackets: run.brackets }
  }

  machine.line = window.line_at(end)
  machine.is_line_blank = is_line_blank_at(text[window.start..], start, end, machine.is_line_blank)
  end
}

inline fn count_body(
  edit machine: Machine,
  window: Window,
  layout: Layout,
  printed_brackets: Int,
) -> Gap {
  var printed = bits.empty, spaces = bits.empty, paragraph_ends = bits.empty
  for k in 0..block_count {
    body = ~(layout.hidden.block(k) | layout.footnotes.block(k))
    printed[k] = window.printed[k] & body
    spaces[k] = window.spaces[k] & body
    paragraph_ends[k] = window.paragraph_ends[k] & body
  }

  gap = machine.footnote?.body.gap else machine.flow.gap
  var is_in_gap = gap is not :nothing, is_in_break = gap is :paragraph
  words = bits.count(bits.first_after(spaces, printed, edit is_in_gap))
  paragraphs = bits.count(bits.first_after(paragraph_ends, printed, edit is_in_break))
  characters = bits.count(printed) + printed_brackets

  // A space is printed before each word but a paragraph's first.
  edit counts = machine.section.counts
  counts.body_words += words
  counts.characters_with_spaces += characters + words - paragraphs
  counts.characters_without_spaces += characters
  if is_in_break { :paragraph } else if is_in_gap { :space } else { :nothing }
}

// The body between two footnotes parts their words as a space would.
inline fn count_footnotes(edit machine: Machine, window: Window, layout: Layout) -> Gap {
  var printed = bits.empty, spaces = bits.empty
  for k in 0..block_count {
    printed[k] = window.printed[k] & layout.footnotes.block(k) & ~layout.hidden.block(k)
    spaces[k] = (window.spaces[k] | ~layout.footnotes.block(k)) & ~layout.hidden.block(k)
  }

  var is_in_gap = machine.flow.gap is not :nothing
  machine.section.counts.footnote_words += bits.count(
    bits.first_after(spaces, printed, edit is_in_gap)
  )
  if is_in_gap { :space } else { :nothing }
}
