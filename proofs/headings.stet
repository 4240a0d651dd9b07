// Follows the model through a chapter's heading, and on to the end of the manuscript.

import ../model { State, outcome_of }
import ../symbols { byte_in, symbol_in }
import ../terms { is_in_comment, is_line_blank }
import ./hidden
import ./places { later_text_is_unseen, line_at, reads_on, state_at }
import ./prose

// Whether a state has stopped, or else has a section whose heading is on this line.
spec fn has_heading(state: State, line: Int) -> Bool {
  state.phase is :stopped(_, _)
    or (state.section.heading is some(heading) and heading.line == line)
    or any section in state.finished { section.heading is some(heading) and heading.line == line }
}

proof fn heading_opens(text: [u8], at: Int) {
  require 0 <= at < text.size, is_line_blank(text, at), not is_in_comment(text[..at])
  require text[at] == '#', symbol_in(text, at + 1) is some(' ')
  claim has_heading(state_at(text, at + 2), line_at(text, at))

  reads_on(text, at)
  reads_on(text[..at], at)
  later_text_is_unseen(text, text[..at], at)
  hidden.phase_fits_the_text(text, at)
  prose.command_fits_the_text(text, at)
  unfold state_at(text, at).read(symbol_in(text, at), byte_in(text, at), at)
  unfold state_at(text, at + 1).read(symbol_in(text, at + 1), byte_in(text, at + 1), at + 1)
}

proof fn heading_stays(text: [u8], line: Int, start: Int, end: Int) {
  require 0 <= start <= end, has_heading(state_at(text, start), line)
  claim has_heading(state_at(text, end), line)
  decreases end - start

  if start < end { heading_stays(text, line, start, end - 1) }
}

pub proof fn heading_is_kept(text: [u8], at: Int) {
  require 0 <= at < text.size, is_line_blank(text, at), not is_in_comment(text[..at])
  require text[at] == '#', symbol_in(text, at + 1) is some(' ')
  claim outcome_of(text).unclosed is not none or any section in outcome_of(text).sections {
    section.heading is some(heading) and heading.line == line_at(text, at)
  }

  heading_opens(text, at)
  heading_stays(text, line_at(text, at), at + 2, text.size)
  reads_on(text, text.size)
}
