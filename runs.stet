// Counts a run of prose and its markup all at once, from the sets of its window.

part proofs/runs

import ./bits { Boundary, Offset, window_size }
import ./counts { Counts }
import ./machine { Flow, Footnote, Gap, Machine, Place, sums_of }
import ./markup { Layout, Run, Setting, page_of, sets_of, setting_of }
import ./model { Sums, max_size }
import ./proofs/totals { Sets }
import ./window { Window }

// Counts the run that starts at an offset of the window, and returns where it ends. That's at the
// end of the window, or at something that the machine has to read.
pub simd fn count_run(
  edit machine: Machine,
  text: [u8],
  edit window: Window,
  start: Offset,
) -> Boundary {
  require machine.mode is :text, not machine.is_in_heading, machine.margin is none
  require start < window.size, window.end() < text.size
  spec bytes = text[old window.start..]
  spec page = page_of(old window, bytes)
  proved require window.is_ready(bytes, start) and machine.is_sound(window.start + start)
  proved require machine.state().lines == page.lines(start)
  claim start <= result <= window.size and window.is_ready(bytes, result)
  claim page.leads((old machine).state(), start, machine.state(), result)
  claim machine.state().lines == page.lines(result) and machine.is_sound(window.start + result)
  claim never panics
  claim terminates

  var layout = Layout {}
  run = markup.follow(text[window.start..], edit window, edit layout, start, machine)
  end = run.end
  if end == start { return end }

  spec setting = setting_of(window, bytes, start, machine)
  proof run_is_totaled(setting, run, sets_of(window), layout)
  main_gap = count_main_text(edit machine, window, layout, run.printed_brackets)
  has_footnotes = machine.footnote is not none or run.footnote_offset is not none
  footnote_gap = if has_footnotes { count_footnotes(edit machine, window, layout) } else { :space }
  if run.is_in_footnote {
    opened = if run.footnote_offset is some(offset) {
      Place { line: window.line_at(offset, proof_only(bytes)), offset: window.start + offset }
    } else {
      machine.footnote?.opened else panic("a footnote is open that never was opened")
    }

    machine.footnote = Footnote {
      opened,
      body: Flow { gap: main_gap, brackets: run.body_brackets },
    }

    machine.flow = Flow { gap: footnote_gap, brackets: run.brackets }
  } else {
    machine.footnote = none
    machine.flow = Flow { gap: main_gap, brackets: run.brackets }
  }

  machine.line = window.line_at(end, proof_only(bytes))
  machine.is_line_blank = window.is_line_blank_at(text[window.start..], end)
  prove machine.state() == setting.state_at(run, sets_of(window), layout, end)
  end
}

// Each of these two counts its ranges of the layout, and returns the gap that they end with.

inline fn count_main_text(
  edit machine: Machine,
  window: Window,
  layout: Layout,
  printed_brackets: Int,
) -> Gap {
  spec sets = sets_of(window)
  spec found = sets.totals(layout.main_text, (old machine).state().gap, window_size)
  spec added = Sums {
    words: found.words,
    spaces: found.spaces,
    characters: found.characters + printed_brackets,
  }

  proved require (machine.note?.words else 0) <= max_size
  proved require sets.are_apart(layout.main_text),
    has_room(machine.section.counts),
    -window_size <= printed_brackets <= window_size
  claim result == found.gap and machine.state() == (old machine).state().with_more(added)
  claim never panics

  counted = bits.of(k => layout.main_text.block(k))
  printed = bits.of(k => window.flags.printed[k] & counted[k])
  spaces = bits.of(k => window.flags.spaces[k] & counted[k])
  paragraph_ends = bits.of(k => window.paragraph_ends[k] & counted[k])

  gap = machine.footnote?.body.gap else machine.flow.gap
  var is_in_gap = gap is not :nothing, is_in_break = gap is :paragraph
  word_starts = bits.first_after(spaces, printed, edit is_in_gap)
  words = bits.count(word_starts)
  paragraph_starts = bits.first_after(paragraph_ends, printed, edit is_in_break)
  paragraphs = bits.count(paragraph_starts)
  characters = bits.count(printed) + printed_brackets

  proof totals.words_are_counted(
    sets, layout.main_text, gap, printed, spaces, word_starts, window_size,
  )
  proof totals.paragraphs_are_counted(
    sets, layout.main_text, gap, printed, paragraph_ends, paragraph_starts, window_size,
  )

  // A space is printed before each word but a paragraph's first.
  machine.add_to_main_text(words, words - paragraphs, characters)

  if is_in_break { :paragraph } else if is_in_gap { :space } else { :nothing }
}

inline fn count_footnotes(edit machine: Machine, window: Window, layout: Layout) -> Gap {
  spec sets = sets_of(window)
  spec found = sets.totals(layout.footnotes, old machine.flow.gap, window_size)
  proved require sets.are_apart(layout.footnotes), machine.section.counts.footnote_words <= max_size
  claim (result is :nothing) == (found.gap is :nothing)
  claim sums_of(machine.section.counts)
    == sums_of(old machine.section.counts).plus(Sums { footnote_words: found.words })
  claim never panics

  printed = bits.of(k => window.flags.printed[k] & layout.footnotes.block(k))
  spaces = bits.of(k => window.flags.spaces[k] & layout.footnotes.block(k))
  var is_in_gap = machine.flow.gap is not :nothing
  word_starts = bits.first_after(spaces, printed, edit is_in_gap)
  proof totals.words_are_counted(
    sets, layout.footnotes, machine.flow.gap, printed, spaces, word_starts, window_size,
  )
  machine.section.counts.footnote_words += bits.count(word_starts)
  if is_in_gap { :space } else { :nothing }
}
