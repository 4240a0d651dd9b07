// Follows the markup in a run, by jumping from one mark to the next. It handles the usual forms,
// and ends the run before any other, so that the machine decides what's odd or unclosed.

import masks
import ./bits { Boundary, Offset, Ranges, block_size, window_size }
import ./machine { Machine }
import ./symbols { is_line_blank_at, symbol_at }
import ./window { Window }

// The text of a run that counts toward the body, and that counts toward the footnotes.
pub data Layout { body: Ranges = Ranges {}, footnotes: Ranges = Ranges {} }

// How the markup stands in a run.
pub data Run {
  // While a footnote or a bracket is open, the run can't go past the end of its paragraph.
  end: Boundary,
  is_in_footnote: Bool,

  // Where the latest footnote opened, if that was in this run.
  footnote_offset: Offset? = none,

  // How many brackets are open, and how many were in the body when the footnote opened.
  brackets: Int,
  body_brackets: Int,

  // The body's [ that are characters, less any from before the run that turned out to be links'.
  printed_brackets: Int = 0,
}

// Follows the run that starts at an offset of the window, where `bytes` starts. The marks that
// turn out to be text are added to the window's printed characters.
pub simd fn follow(
  bytes: [u8],
  edit window: Window,
  edit layout: Layout,
  start: Offset,
  machine: Machine,
) -> Run {
  require start < window.size < bytes.size

  var run = Run {
    end: window.size,
    is_in_footnote: machine.footnote is not none,
    brackets: machine.flow.brackets,
    body_brackets: machine.footnote?.body.brackets else 0,
  }

  if run.is_in_footnote or run.brackets > 0 { run.end = window.paragraph_end(start) }
  layout.toggle(start, run.is_in_footnote)

  var next = window.next_mark, from: Int = start
  loop {
    while window.marks[next] < from { next += 1 }
    at = Int(window.marks[next])
    if at >= run.end { break }

    // The machine reads a heading, and a mark whose meaning may depend on the next window.
    is_for_machine = at + 2 >= window.size
      or (bytes[at] == '#' and is_line_blank_at(bytes, start, at, machine.is_line_blank))
    after = if is_for_machine { none } else { run.read_mark(bytes, edit window, edit layout, at) }
    from = after else {
      run.end = at
      break
    }

    next += 1
  }

  window.next_mark = next
  if run.end < window_size { layout.toggle(run.end, run.is_in_footnote) }
  run
}

// Returns the offset after the markup that starts here, or none if the machine has to read it.
inline fn Run.read_mark(
  edit self,
  bytes: [u8],
  edit window: Window,
  edit layout: Layout,
  at: Offset,
) -> Int? {
  (mark, follower) = (bytes[at], bytes[at + 1])
  if mark == '^' and follower == '[' and not @is_in_footnote {
    layout.switch(at)
    bits.add(edit window.flags.spaces, at)  // This parts its first word from the last footnote's.
    (@is_in_footnote, @footnote_offset, @body_brackets, @brackets) = (true, at, @brackets, 0)
    @end = window.paragraph_end(at)
    at + 2
  } else if mark == ']' and @brackets == 0 and @is_in_footnote {
    layout.switch(at)
    @is_in_footnote = false
    @set_brackets(@body_brackets, window)
    at + 1
  } else if mark == '[' {
    @brackets += 1
    @printed_brackets += Int(not @is_in_footnote)
    @end = window.paragraph_end(at)
    at + 1
  } else if mark == ']' and @brackets > 0 and follower == '(' {
    after = try @hide(edit layout, at, target_end(bytes, at + 2, @end), @end)
    @printed_brackets -= Int(not @is_in_footnote)
    @set_brackets(@brackets - 1, window)
    after
  } else if mark == '<' and (follower.is_letter() or follower is '/' | '?') {
    limit = window.paragraph_end(at)
    @hide(edit layout, at, tag_end(bytes, at + 2, limit), limit)
  } else if mark == '<' and follower == '!' {
    limit = window.paragraph_end(at)
    @hide(edit layout, at, comment_end(bytes, at, limit), limit)
  } else if is_unseen(bytes, at + 1) {
    none
  } else if mark == '\\' {
    @read_escape(bytes, edit window, edit layout, at)
  } else {
    bits.add(edit window.flags.printed, at)
    if mark == ']' and @brackets > 0 { @set_brackets(@brackets - 1, window) }
    at + 1
  }
}

// Once nothing is open, the run can go on past the end of the paragraph.
inline fn Run.set_brackets(edit self, brackets: Int, window: Window) {
  @brackets = brackets
  @end = if @is_in_footnote | (brackets > 0) { @end } else { window.size }
}

// Hides the text from `first` to `last`, and returns the offset after it, unless that's too far.
inline fn Run.hide(self, edit layout: Layout, first: Offset, last: Int, limit: Boundary) -> Int? {
  if last + 1 >= limit { return none }
  layout.toggle(first, @is_in_footnote)
  layout.toggle(last + 1, @is_in_footnote)
  last + 1
}

// Starts or stops counting text, toward the footnotes or the body.
inline fn Layout.toggle(edit self, at: Offset, is_in_footnote: Bool) {
  edit ranges = if is_in_footnote { @footnotes } else { @body }
  ranges.toggle(at)
}

// Goes from the body to a footnote, or back.
inline fn Layout.switch(edit self, at: Offset) {
  @body.toggle(at)
  @footnotes.toggle(at)
}

inline fn Run.read_escape(
  self,
  bytes: [u8],
  edit window: Window,
  edit layout: Layout,
  at: Offset,
) -> Int? {
  if bits.has(window.flags.spaces, at + 1) { return at + 1 }
  if not bytes[at + 1].is_letter() {
    bits.add(edit window.flags.printed, at + 1)
    return at + 2
  }

  var last = at + 1
  while last + 1 < window.size and bytes[last + 1].is_letter() { last += 1 }
  if is_unseen(bytes, last + 1) { none } else { @hide(edit layout, at, last, window.size) }
}

// Whether the machine looks past this byte for what follows a mark, as it does a byte-order mark.
inline fn is_unseen(bytes: [u8], at: Size) -> Bool {
  bytes[at] >= 0x80 and symbol_at(bytes, at) is none
}

// Each of these returns the offset of the byte that closes some hidden text. If the text isn't of
// the usual form, or doesn't close before the limit, they return the limit or more.

inline fn target_end(bytes: [u8], start: Size, limit: Boundary) -> Int {
  var at = start
  while at < limit and at + block_size <= bytes.size {
    found = masks.bitmask_x64(k => bytes[at + k] | 1 == ')')  // Either parenthesis
    if found != 0 {
      close = at + masks.first_set_bit(found)
      return if bytes[close] == ')' { close } else { limit }
    }

    at += block_size
  }

  limit
}

inline fn tag_end(bytes: [u8], start: Size, limit: Boundary) -> Int {
  var at = start, quotes = 0
  while at < limit and at + block_size <= bytes.size {
    found = masks.bitmask_x64(k => bytes[at + k] | 2 == '>')  // Either angle bracket
    before = (found -% 1) & ~found
    quotes += (masks.bitmask_x64(k => bytes[at + k] == '"') & before).count_ones()
    if found != 0 {
      close = at + masks.first_set_bit(found)
      return if (bytes[close] == '>') & (quotes % 2 == 0) { close } else { limit }
    }

    at += block_size
  }

  limit
}

inline fn comment_end(bytes: [u8], opener: Size, limit: Boundary) -> Int {
  if not bytes[opener..].starts_with("<!--") { return limit }

  var at = opener + 4
  while at < limit and at + block_size <= bytes.size {
    found = masks.bitmask_x64(k => bytes[at + k] == '>')
    if found != 0 {
      close = at + masks.first_set_bit(found)
      return if bytes[opener + 4..close].ends_with("--") { close } else { limit }
    }

    at += block_size
  }

  limit
}
