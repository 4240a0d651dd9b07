// Follows the model through a chapter's heading, and on to the end of the manuscript.

import ../model { State, outcome_of }
import ../symbols { byte_in, symbol_in }
import ../terms { has_title, is_for_title, is_in_comment, is_line_blank }
import ./hidden
import ./places { later_text_is_unseen, line_at, reads_on, state_at }
import ./prose

// Whether a state has stopped, or else has a section whose heading is on this line.
spec fn has_heading(state: State, line: Int) -> Bool {
  state.phase is :stopped(_, _)
    or (state.section.heading is some(heading) and heading.line == line)
    or any section in state.finished { section.heading is some(heading) and heading.line == line }
}

// Whether anything that can be in a title would leave a state with that heading, or stopped.
spec fn awaits_title(state: State, line: Int) -> Bool {
  not state.lines.is_blank and match state.phase {
    :spaced_hashes(opened, row) => opened.line == line and row.level == 1
    :tag(_, _, lead) | :target(_, _, lead) => lead is :spaced_hashes
    :front_matter(_, fence) => fence is :spaced_hash
    else => false
  }
}

proof fn heading_opens(text: [u8], at: Int) {
  require 0 <= at < text.size, is_line_blank(text, at), not is_in_comment(text[..at])
  require text[at] == '#', symbol_in(text, at + 1) is some(' ')
  claim awaits_title(state_at(text, at + 2), line_at(text, at))
    or state_at(text, at + 2).phase is :stopped(_, _)

  reads_on(text, at)
  reads_on(text[..at], at)
  later_text_is_unseen(text, text[..at], at)
  hidden.phase_fits_the_text(text, at)
  prose.command_fits_the_text(text, at)
  unfold state_at(text, at).read(symbol_in(text, at), byte_in(text, at), at)
  unfold state_at(text, at + 1).read(symbol_in(text, at + 1), byte_in(text, at + 1), at + 1)
}

proof fn step_keeps_heading(state: State, line: Int, symbol: u8?, byte: u8, at: Int) {
  spec next = state.read(symbol, byte, at)
  claim if has_heading(state, line) { has_heading(next, line) }
  claim if awaits_title(state, line) and symbol is not some('\n') {
    if symbol is none | some('#' | ' ') {
      awaits_title(next, line)
    } else {
      has_heading(next, line)
    }
  }
}

// By `title`, the line has shown that it's a heading.
proof fn heading_stays(text: [u8], line: Int, start: Int, title: Int, end: Int) {
  spec state = state_at(text, end)

  require 0 <= start <= end, start <= title, is_for_title(text, title)
  require every at in start..title { symbol_in(text, at) is not some('\n') }
  require awaits_title(state_at(text, start), line) or has_heading(state_at(text, start), line)

  claim has_heading(state, line) or (end <= title and awaits_title(state, line))

  decreases end - start

  if start < end {
    heading_stays(text, line, start, title, end - 1)
    step_keeps_heading(
      state_at(text, end - 1),
      line,
      symbol_in(text, end - 1),
      byte_in(text, end - 1),
      end - 1,
    )
  }
}

pub proof fn heading_is_kept(text: [u8], at: Int, title: Int) {
  require 0 <= at < text.size, is_line_blank(text, at), not is_in_comment(text[..at])
  require text[at] == '#', symbol_in(text, at + 1) is some(' ')
  require at < title,
    is_for_title(text, title),
    every i in at..title { symbol_in(text, i) is not some('\n') }
  claim outcome_of(text).unclosed is not none or any section in outcome_of(text).sections {
    section.heading is some(heading) and heading.line == line_at(text, at)
  }

  heading_opens(text, at)
  heading_stays(text, line_at(text, at), at + 2, title, text.size)
  reads_on(text, text.size)
}

// Whether each heading so far has a title, and a line of # signs has one just if the rest of it
// has.
pub spec fn has_titles(text: [u8], state: State, at: Int) -> Bool {
  (if state.phase is :hashes(opened, _) | :spaced_hashes(opened, _) {
    has_title(text, opened.offset) == has_title(text, at)
  })
    and (if state.section.heading is some(heading) { has_title(text, heading.offset) })
    and every section in state.finished {
      if section.heading is some(heading) { has_title(text, heading.offset) }
    }
}

proof fn step_keeps_titles(text: [u8], state: State, at: Int) {
  require 0 <= at < text.size, has_titles(text, state, at)
  claim has_titles(text, state.read(symbol_in(text, at), byte_in(text, at), at), at + 1)
}

pub proof fn titles_are_found(text: [u8], at: Int) {
  require 0 <= at <= text.size
  claim has_titles(text, state_at(text, at), at)

  if at > 0 {
    titles_are_found(text, at - 1)
    step_keeps_titles(text, state_at(text, at - 1), at - 1)
  }
}
