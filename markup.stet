// Follows the markup in a run, by jumping from one sign to the next. The signs are # < > [ \ ] and
// ^. It handles the usual forms of markup, and ends the run before any other, so that the machine
// decides what's odd or unclosed.

part proofs/markup

import masks
import ./bits { Boundary, Offset, Ranges, block_size, holds, window_size }
import ./flags { is_sign }
import ./machine { Gap, Machine }
import ./model { Footnote, State, Sums, max_size }
import ./names
import ./proofs/pieces { Page, Piece, has_neither, is_one_line, piece_at }
import ./proofs/totals { Kind, Sets, Totals }
import ./symbols { byte_in, symbol_at }
import ./terms { follows_equals, open_quote }
import ./window as windows { Window, ends_paragraph, has_characters, signs_before }

// The ranges of a run that are counted. The main text is what's outside the ^[…] footnotes: the
// body, or else the labelled note that the run is in.
pub data Layout { main_text: Ranges = Ranges {}, footnotes: Ranges = Ranges {} }

// How the markup stands in a run.
pub data Run {
  // While a footnote, a note or a bracket is open, the run can't go past the end of its paragraph.
  end: Boundary,
  is_in_footnote: Bool,

  // Only the machine starts or ends a labelled note.
  is_in_note: Bool,

  // Where the latest footnote opened, if that was in this run.
  footnote_offset: Offset? = none,

  // How many brackets are open, and how many were in the body when the footnote opened.
  brackets: Int,
  body_brackets: Int,

  // The main text's [ that are characters, less any from before the run that turned out to be
  // links'.
  printed_brackets: Int = 0,
}

// Follows the run that starts at an offset of the window, where `bytes` starts. The signs that
// turn out to be text are added to the window's printed characters.
pub simd fn follow(
  bytes: [u8],
  edit window: Window,
  edit layout: Layout,
  start: Offset,
  machine: Machine,
) -> Run {
  require start < window.size < bytes.size
  spec setting = setting_of(old window, bytes, start, machine)
  proved require window.is_ready(bytes, start) and layout.is_closed_from(0)
  proved require setting.page.is_in_run(setting.first, start), setting.first.weight() <= max_size
  claim start <= result.end <= window.size and window.is_ready(bytes, result.end)
  claim layout.is_closed_from(result.end)
  claim setting.is_counted(result, sets_of(window), layout, result.end)
  claim never panics
  claim terminates

  var run = Run {
    end: window.size,
    is_in_footnote: machine.footnote is not none,
    is_in_note: machine.note is not none,
    brackets: machine.flow.brackets,
    body_brackets: machine.footnote?.body.brackets else 0,
  }

  if run.has_something_open() { run.end = window.paragraph_end(start) }

  layout.toggle(start, run.is_in_footnote)

  var next = window.next_sign, from: Int = start
  proof run_starts(setting, run, sets_of(window), layout)
  loop {
    // All that comes before `from` is counted, and the run hasn't touched what comes after it.
    invariant setting.has_sets(sets_of(window), from)

    // The rest of the window is in the main text, or in the footnote that's open.
    invariant layout.is_open_from(from, run.is_in_footnote)
    invariant bits.are_occupied(window.paragraph_ends, window.blocks_with_paragraph_ends)
    invariant run.may_go_on(window.paragraph_ends, from, window.size)

    // The run and the layout account for everything that has been passed.
    invariant setting.is_counted(run, sets_of(window), layout, from)
    decreases window.size - from

    next = window.first_sign_from(next, from, proof_only(bytes))
    at = Int(window.signs[next])
    proof prose_is_counted(setting, run, sets_of(window), layout, from, min(at, run.end))
    proof windows.signs_add_up(bytes, from, min(at, run.end))
    if at >= run.end { break }

    spec was = Progress { run, sets: sets_of(window), layout }
    from = run.read_sign(bytes, edit window, edit layout, at) else {
      run.end = at
      break
    }

    proof piece_is_counted(setting, was, Progress { run, sets: sets_of(window), layout }, at, from)
    proof windows.signs_add_up(bytes, at + 1, from)
    next += 1
  }

  window.next_sign = next
  spec open_layout = layout
  if run.end < window_size { layout.toggle(run.end, run.is_in_footnote) }
  proof run_ends(setting, run, sets_of(window), open_layout, layout, run.end)
  run
}

// Returns the offset after the markup that starts here, or none if the machine has to read it.
inline fn Run.read_sign(
  edit self,
  bytes: [u8],
  edit window: Window,
  edit layout: Layout,
  at: Offset,
) -> Int? {
  spec was = old self
  spec page = page_of(old window, bytes)
  spec piece = piece_at(bytes, at, was.is_in_footnote, was.brackets, page.starts_quotation(at))
  proved require window.size + 2 <= bytes.size, at < @end, is_sign(bytes[at])
  proved require has_characters(window.flags.printed, window.flags.spaces, bytes, at, window.size)
  proved require windows.has_lines(
    window.breaks, window.paragraph_ends, bytes, page.first, at, window.size,
  )
  proved require bits.are_occupied(window.paragraph_ends, window.blocks_with_paragraph_ends)
  proved require layout.is_open_from(at, @is_in_footnote),
    @may_go_on(window.paragraph_ends, at, window.size)
  proved require 0 <= @brackets <= max_size + window_size,
    -window_size <= @printed_brackets <= window_size
  claim if result is none {
    self == was and sets_of(window) == sets_of(old window) and layout == old layout
  }

  claim if result is some(after) { page.has_piece(piece, at, after) }
  claim if result is not none and page.lines(at).is_blank { bytes[at] != '#' }
  claim if result is not none and was.is_in_note { piece is not :footnote_start }
  claim if result is not none and was.has_something_open() { piece is not :blank_quotation }
  claim if result is some(after) {
    @has_passed(was, piece, at) and @may_go_on(window.paragraph_ends, after, window.size)
  }

  claim if result is some(after) { layout.has_passed(old layout, piece, at, after) }
  claim if result is some(after) {
    have_passed(sets_of(window), sets_of(old window), piece, at, after)
  }

  claim bits.are_occupied(window.paragraph_ends, window.blocks_with_paragraph_ends)
  claim window.flags.are_padded() == (old window.flags).are_padded()
  claim never panics
  claim terminates

  if at + 2 >= window.size { return none }  // Its meaning may depend on the next window.

  // One match on all seven signs would become a jump through a table, which slows a book by 4%.
  if bytes[at] is '[' | ']' | '^' { return @read_brackets(bytes, edit window, edit layout, at) }

  match (bytes[at], bytes[at + 1]) {
    ('<', 'a'..='z' | 'A'..='Z' | '/' | '?') => @read_tag(bytes, edit window, edit layout, at)
    ('<', '!') => @read_comment(bytes, window, edit layout, at)
    ('\\', _) => @read_escape(bytes, edit window, edit layout, at)
    ('#', _) if window.is_line_blank_at(bytes, at) => none  // It may begin a heading.
    ('>', _) if window.is_line_blank_at(bytes, at) =>
      @read_quotation(bytes, edit window, edit layout, at)
    else => print_sign(bytes, edit window, at)
  }
}

// The same, for the signs that footnotes, links and labels are made of.
inline fn Run.read_brackets(
  edit self,
  bytes: [u8],
  edit window: Window,
  edit layout: Layout,
  at: Offset,
) -> Int? {
  match (bytes[at], bytes[at + 1]) {
    ('^', '[') if not @is_in_footnote => @open_footnote(edit window, edit layout, at)
    (']', _) if @brackets == 0 and @is_in_footnote => @close_footnote(window, edit layout, at)
    ('[', _) => @open_bracket(bytes, window, at)
    (']', '(') if @brackets > 0 => @read_target(bytes, window, edit layout, at)
    (']', _) if @brackets > 0 => @close_bracket(bytes, edit window, at)
    else => print_sign(bytes, edit window, at)
  }
}

// Each function from here to `print_sign` reads one kind of markup, and answers as `read_sign`
// does.

inline fn Run.open_footnote(
  edit self,
  edit window: Window,
  edit layout: Layout,
  at: Offset,
) -> Int? {
  if @is_in_note { return none }
  layout.switch(at)
  bits.add(edit window.flags.spaces, at)  // This parts its first word from the last footnote's.
  (@is_in_footnote, @footnote_offset, @body_brackets, @brackets) = (true, at, @brackets, 0)
  @end = window.paragraph_end(at)
  at + 2
}

inline fn Run.close_footnote(edit self, window: Window, edit layout: Layout, at: Offset) -> Int? {
  layout.switch(at)
  @is_in_footnote = false
  @set_brackets(@body_brackets, window)
  at + 1
}

inline fn Run.open_bracket(edit self, bytes: [u8], window: Window, at: Offset) -> Int? {
  if bytes[at + 1] == '^' or is_unseen(bytes, at + 1) { return none }  // It may begin a label.
  @brackets += 1
  @printed_brackets += Int(not @is_in_footnote)
  @end = window.paragraph_end(at)
  at + 1
}

// A ] that ends no link is printed.
inline fn Run.close_bracket(edit self, bytes: [u8], edit window: Window, at: Offset) -> Int? {
  after = try print_sign(bytes, edit window, at)
  @set_brackets(@brackets - 1, window)
  after
}

// Hides a link's ] and its target. Its [ isn't printed after all.
inline fn Run.read_target(
  edit self,
  bytes: [u8],
  window: Window,
  edit layout: Layout,
  at: Offset,
) -> Int? {
  after = try @hide(edit layout, at, target_end(bytes, at + 2, @end), @end)
  @printed_brackets -= Int(not @is_in_footnote)
  @set_brackets(@brackets - 1, window)
  after
}

// All of a tag is hidden but its <. That isn't printed, and a spacing tag's counts as a space.
inline fn Run.read_tag(
  self,
  bytes: [u8],
  edit window: Window,
  edit layout: Layout,
  at: Offset,
) -> Int? {
  is_spacing = try names.is_spacing_at(bytes, at + 1 + Int(bytes[at + 1] == '/'))
  after = try @hide(edit layout, at + 1, tag_end(bytes, at + 2, @end), @end)
  bits.add_if(edit window.flags.spaces, at, is_spacing)
  after
}

// A comment that runs on past its paragraph is left to the machine.
inline fn Run.read_comment(
  self,
  bytes: [u8],
  window: Window,
  edit layout: Layout,
  at: Offset,
) -> Int? {
  limit = window.paragraph_end(at)
  @hide(edit layout, at, comment_end(bytes, at, limit), limit)
}

// Hides what follows a line's first >, up to its text. If it has none, the line is blank.
inline fn Run.read_quotation(
  self,
  bytes: [u8],
  edit window: Window,
  edit layout: Layout,
  at: Offset,
) -> Int? {
  proved require at + 2 < window.size, bytes[at] == '>'
  proved require bits.are_occupied(window.paragraph_ends, window.blocks_with_paragraph_ends)

  var after = at + 1
  while after + 1 < window.size and bytes[after] is '>' | ' ' {
    invariant pieces.quotation_signs_end(bytes, after) == pieces.quotation_signs_end(bytes, at)

    after += 1
  }

  if bytes[after] is '\r' | '\n' {
    return @read_blank_quotation(edit window, edit layout, at, after)
  }

  if bytes[after] == '>' or bits.has(window.flags.spaces, after) or is_unseen(bytes, after) {
    return none
  }

  @hide(edit layout, at + 1, after - 1, window.size)
}

// The window took this line's signs for ink, so it has to be told that the line ends a paragraph.
inline fn Run.read_blank_quotation(
  self,
  edit window: Window,
  edit layout: Layout,
  at: Offset,
  signs_end: Offset,
) -> Int? {
  proved require bits.are_occupied(window.paragraph_ends, window.blocks_with_paragraph_ends)

  if @has_something_open() { return none }
  line_end = signs_end + Int(not bits.has(window.breaks, signs_end))  // A CR LF ends at its LF.
  if @hide(edit layout, at + 1, line_end - 1, @end) is none { return none }
  window.add_paragraph_end(line_end)
  line_end + 1
}

inline fn Run.read_escape(
  self,
  bytes: [u8],
  edit window: Window,
  edit layout: Layout,
  at: Offset,
) -> Int? {
  proved require at + 2 < window.size

  if is_unseen(bytes, at + 1) { return none }
  if bits.has(window.flags.spaces, at + 1) { return at + 1 }
  if not bytes[at + 1].is_letter() {
    bits.add(edit window.flags.printed, at + 1)
    return at + 2
  }

  var last = at + 1
  while last + 1 < window.size and bytes[last + 1].is_letter() { last += 1 }

  if is_unseen(bytes, last + 1) { none } else { @hide(edit layout, at, last, window.size) }
}

// A sign that's no markup is printed.
inline fn print_sign(bytes: [u8], edit window: Window, at: Offset) -> Int? {
  if is_unseen(bytes, at + 1) { return none }
  bits.add(edit window.flags.printed, at)
  at + 1
}

inline fn Run.has_something_open(self) -> Bool { @is_in_footnote or @is_in_note or @brackets > 0 }

// Once nothing is open, the run can go on past the end of the paragraph.
inline fn Run.set_brackets(edit self, brackets: Int, window: Window) {
  @brackets = brackets
  if not @has_something_open() { @end = window.size }
}

// Hides the text from `first` to `last`, and returns the offset after it, unless that's too far.
inline fn Run.hide(self, edit layout: Layout, first: Offset, last: Int, limit: Boundary) -> Int? {
  if last + 1 >= limit { return none }
  layout.toggle(first, @is_in_footnote)
  layout.toggle(last + 1, @is_in_footnote)
  last + 1
}

// Starts or stops counting text, toward the footnotes or the main text.
inline fn Layout.toggle(edit self, at: Offset, is_in_footnote: Bool) {
  edit ranges = if is_in_footnote { @footnotes } else { @main_text }
  ranges.toggle(at)
}

// Goes from the main text to a footnote, or back.
inline fn Layout.switch(edit self, at: Offset) {
  @main_text.toggle(at)
  @footnotes.toggle(at)
}

// Whether the machine looks past this byte for what follows a sign, as it does a byte-order mark.
inline fn is_unseen(bytes: [u8], at: Size) -> Bool {
  bytes[at] >= 0x80 and symbol_at(bytes, at) is none
}

// Each of these returns the offset of the byte that closes some hidden text. If the text isn't of
// the usual form, or doesn't close before the limit, they return the limit or more. A tag or a
// target of more than one line is left to the machine, since it may run into a heading.

inline fn target_end(bytes: [u8], start: Size, limit: Boundary) -> Int {
  claim 0 <= result <= bytes.size + window_size
    and (result >= limit or pieces.closes_target(bytes, start, result))
  claim never panics
  claim terminates

  var at = start
  while at < limit and at + block_size <= bytes.size {
    invariant start <= at and has_neither(bytes, start, at, '(', ')')
    invariant is_one_line(bytes, start, at)

    // Either parenthesis, or a control character such as a line ending
    found = masks.bitmask_x64(k => (bytes[at + k] | 1 == ')') | (bytes[at + k] < ' '))
    if found != 0 {
      close = at + masks.first_set_bit(found)
      return if bytes[close] == ')' { close } else { limit }
    }

    at += block_size
  }

  limit
}

inline fn tag_end(bytes: [u8], start: Size, limit: Boundary) -> Int {
  claim 0 <= result <= bytes.size + window_size
    and (result >= limit or pieces.closes_tag(bytes, start, result))
  claim never panics
  claim terminates

  var at = start, quote: u8? = none
  while at < limit and at + block_size <= bytes.size {
    invariant start <= at and has_neither(bytes, start, at, '<', '>')
    invariant is_one_line(bytes, start, at) and quote == open_quote(bytes, start, at)

    // Either angle bracket, or a control character such as a line ending
    found = masks.bitmask_x64(k => (bytes[at + k] | 2 == '>') | (bytes[at + k] < ' '))
    spec size = masks.first_set_bit(found)
    before = (found -% 1) & ~found
    prove every k in 0..64 { has_bit(before, k) == (k < size) }
    doubles = masks.bitmask_x64(k => bytes[at + k] == '"') & before
    singles = masks.bitmask_x64(k => bytes[at + k] == '\'') & before

    // Double quotes in pairs change nothing, which saves a loop that the processor can't predict.
    if (singles == 0) & (doubles.count_ones() % 2 == 0) {
      prove every k in 0..size { not has_bit(singles, k) and byte_in(bytes, at + k) != '\'' }
      proof double_quotes_pair_up(bytes, start, at, doubles, size, 64)
    } else {
      quote = quote_after(bytes, at, doubles | singles, quote, proof_only((start, size)))
    }

    prove quote == open_quote(bytes, start, at + size)
    if found != 0 {
      close = at + masks.first_set_bit(found)
      return if (bytes[close] == '>') & (quote is none) { close } else { limit }
    }

    at += block_size
  }

  limit
}

// Returns the quote that's open after a block's quotes, given the one that was open before them.
inline fn quote_after(
  bytes: [u8],
  block: Size,
  quotes: u64,
  was_open: u8?,
  extent: ProofOnly<(Int, Int)>,
) -> u8? {
  spec start = extent.0
  spec size = extent.1
  proved require start <= block, 0 <= size <= 64, block + block_size <= bytes.size
  proved require every k in 0..64 {
    has_bit(quotes, k) == (k < size and is_quote(bytes[block + k]))
  }

  proved require was_open == open_quote(bytes, start, block)
  claim result == open_quote(bytes, start, block + size)
  claim never panics
  claim terminates

  var open = was_open, left = quotes
  spec var from = 0
  while left != 0 {
    invariant 0 <= from <= size and open == open_quote(bytes, start, block + from)
    invariant every k in 0..64 { has_bit(left, k) == (k >= from and has_bit(quotes, k)) }
    decreases left

    at = block + masks.first_set_bit(left)
    proof only_quotes_matter(bytes, start, block + from, at)
    if open is some(quote) {
      if bytes[at] == quote { open = none }
    } else if bytes[at] == '"' or is_after_equals(bytes, at) {
      open = bytes[at]
    }

    spec from = at - block + 1
    left = masks.clear_first_set_bit(left)
  }

  proof only_quotes_matter(bytes, start, block + from, block + size)
  open
}

inline fn is_after_equals(bytes: [u8], end: Size) -> Bool {
  require end <= bytes.size
  claim result == follows_equals(bytes, end)
  claim never panics

  for at in reverse 0..end {
    if symbol_at(bytes, at) is some(symbol) and symbol is not ' ' | '\n' { return symbol == '=' }
  }

  false
}

inline fn comment_end(bytes: [u8], opener: Size, limit: Boundary) -> Int {
  require opener <= bytes.size
  claim 0 <= result <= bytes.size + window_size
    and (result >= limit or pieces.closes_comment(bytes, opener, result))
  claim never panics
  claim terminates

  if not bytes[opener..].starts_with("<!--") { return limit }

  var at = opener + 4
  while at < limit and at + block_size <= bytes.size {
    invariant opener + 4 <= at and has_neither(bytes, opener + 4, at, '<', '>')

    found = masks.bitmask_x64(k => bytes[at + k] | 2 == '>')  // Either angle bracket
    if found != 0 {
      close = at + masks.first_set_bit(found)
      return if bytes[opener + 4..close + 1].ends_with("-->") { close } else { limit }
    }

    at += block_size
  }

  limit
}
