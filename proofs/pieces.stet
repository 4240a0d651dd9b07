// Says what the model makes of prose, and of each usual piece of markup when it's taken whole.
// There are no sets of bits here, only the text.

import ../flags { is_sign, is_printed, is_white_space }
import ../model { Footnote, Phase, Spot, State }
import ../symbols { Lines, byte_in, symbol_in }
import ../terms { is_spacing_tag, open_quote, opens_tag }
import ../window { ends_paragraph }
import ./tags { has_spaced, part_at }

// The text from the start of a window on, its offset in the manuscript, and the line that it's in.
pub spec data Page { bytes: List<u8>, origin: Int, first: Lines }

pub spec fn Page.lines(self, at: Int) -> Lines { @first.after(@bytes, 0, at) }

pub spec fn Page.spot(self, at: Int) -> Spot {
  Spot { line: @lines(at).number, offset: @origin + at }
}

pub spec fn Page.starts_quotation(self, at: Int) -> Bool {
  byte_in(@bytes, at) == '>' and @lines(at).is_blank
}

pub spec fn Page.leads(self, earlier: State, start: Int, later: State, end: Int) -> Bool {
  earlier.leads_to(later, @bytes, start, end, @origin)
}

// Whether a run could be in this state at an offset.
pub spec fn Page.is_in_run(self, state: State, at: Int) -> Bool {
  0 <= at
    and state.is_sound()
    and state.phase is :text
    and not state.is_in_heading
    and state.margin is none
    and state.lines == @lines(at)
}

// The same state, in the line that an offset is in.
pub spec fn Page.moved(self, state: State, at: Int) -> State {
  State { ..state, lines: @lines(at) }
}

pub spec fn Page.next(self, state: State, at: Int) -> State {
  state.read(symbol_in(@bytes, at), byte_in(@bytes, at), @origin + at)
}

proof fn byte_is_read(page: Page, state: State, at: Int) {
  require state.is_sound(), 0 <= at < page.bytes.size
  claim page.leads(state, at, page.next(state, at), at + 1)

  model.reading_is_sound(
    state,
    symbol_in(page.bytes, at),
    byte_in(page.bytes, at),
    page.origin + at,
  )
}

pub spec fn Page.past_prose(self, state: State, at: Int) -> State {
  counted = if ends_paragraph(@bytes, @first, at) {
    state.past_paragraph()
  } else if is_white_space(@bytes, at) {
    state.spaced()
  } else if is_printed(@bytes, at) {
    state.printed()
  } else {
    state
  }

  @moved(counted, at + 1)
}

// A run takes the CR of a CR LF for a space, which makes no difference once the LF is read.
pub proof fn prose_is_read(page: Page, state: State, at: Int) {
  require page.is_in_run(state, at), at < page.bytes.size, not is_sign(page.bytes[at])
  claim page.leads(state, at, page.past_prose(state, at), at + 1)

  byte_is_read(page, state, at)
  if page.bytes[at] == '\r' and byte_in(page.bytes, at + 1) == '\n' {
    space_before_break(page, state, at + 1)
  }
}

proof fn space_before_break(page: Page, state: State, at: Int) {
  require state.phase is :text, state.margin is none, symbol_in(page.bytes, at) is some('\n')
  claim state.spaced().outcome(page.bytes, at, page.origin)
    == state.outcome(page.bytes, at, page.origin)

  if state.footnote is not none and state.lines.is_blank {
    model.stopping_is_final(page.next(state, at), page.bytes, at + 1, page.origin)
  }
}

// What a run takes at once when it comes to a sign.
pub spec type Piece =
  | footnote_start
  | footnote_end
  | left_bracket
  | right_bracket  // One that's printed, and closes a left one
  | target         // A link's ], and its target
  | tag
  | spacing_tag
  | comment
  | quotation        // The > signs that a line starts with, if it has more
  | blank_quotation  // Or those and the line ending, if it hasn't
  | lone_backslash   // Before white space
  | escaped_character
  | command
  | printed_sign

pub spec fn piece_at(
  bytes: [u8],
  at: Int,
  is_in_footnote: Bool,
  brackets: Int,
  starts_quotation: Bool,
) -> Piece {
  if starts_quotation {
    return if byte_in(bytes, quotation_signs_end(bytes, at)) is '\r' | '\n' {
      :blank_quotation
    } else {
      :quotation
    }
  }

  follower = byte_in(bytes, at + 1)
  match byte_in(bytes, at) {
    '^' if follower == '[' and not is_in_footnote => :footnote_start
    '[' => :left_bracket
    ']' if brackets > 0 => if follower == '(' { :target } else { :right_bracket }
    ']' if is_in_footnote => :footnote_end
    '<' if follower.is_letter() or follower is '/' | '?' => if is_spacing_tag(bytes, at) {
      :spacing_tag
    } else {
      :tag
    }
    '<' if follower == '!' => :comment
    '\\' if is_white_space(bytes, at + 1) => :lone_backslash
    '\\' => if follower.is_letter() { :command } else { :escaped_character }
    else => :printed_sign
  }
}

// Whether the piece that starts at an offset is of the usual form, and ends just before `after`.
pub spec fn Page.has_piece(self, piece: Piece, at: Int, after: Int) -> Bool {
  at < after < @bytes.size and match piece {
    :footnote_start => after == at + 2
    :footnote_end => after == at + 1
    :left_bracket => after == at + 1 and is_seen(@bytes, after) and byte_in(@bytes, after) != '^'
    :right_bracket | :lone_backslash | :printed_sign => after == at + 1 and is_seen(@bytes, after)
    :escaped_character => after == at + 2 and is_seen(@bytes, at + 1)
    :target => closes_target(@bytes, at + 2, after - 1)
    :tag | :spacing_tag => closes_tag(@bytes, at + 2, after - 1)
    :comment => closes_comment(@bytes, at, after - 1)
    :quotation => are_quotation_signs(@bytes, at, after)
      and symbol_in(@bytes, after) is not none | some(' ' | '\n' | '>')
    :blank_quotation => are_quotation_signs(@bytes, at, quotation_signs_end(@bytes, at))
      and is_line_ending(@bytes, quotation_signs_end(@bytes, at), after)
    :command => at + 1 < after
      and are_letters(@bytes, at + 1, after)
      and not byte_in(@bytes, after).is_letter()
      and is_seen(@bytes, after)
  }
}

// Whether this byte is what the machine takes to follow a sign, or else is the CR of a CR LF.
pub spec fn is_seen(bytes: [u8], at: Int) -> Bool {
  byte_in(bytes, at) < 0x80 or symbol_in(bytes, at) is not none
}

pub spec fn are_letters(bytes: [u8], start: Int, end: Int) -> Bool {
  every at in start..end { byte_in(bytes, at).is_letter() }
}

pub spec fn are_quotation_signs(bytes: [u8], start: Int, end: Int) -> Bool {
  every at in start..end { byte_in(bytes, at) is '>' | ' ' }
}

pub spec fn quotation_signs_end(bytes: [u8], at: Int) -> Int {
  decreases bytes.size - at

  if at < bytes.size and byte_in(bytes, at) is '>' | ' ' {
    quotation_signs_end(bytes, at + 1)
  } else {
    at
  }
}

pub spec fn is_line_ending(bytes: [u8], start: Int, end: Int) -> Bool {
  byte_in(bytes, start) is '\r' | '\n' and end == start + 1 + Int(symbol_in(bytes, start) is none)
}

pub spec fn has_neither(bytes: [u8], start: Int, end: Int, one: u8, other: u8) -> Bool {
  every at in start..end { byte_in(bytes, at) != one and byte_in(bytes, at) != other }
}

pub spec fn is_one_line(bytes: [u8], start: Int, end: Int) -> Bool {
  has_neither(bytes, start, end, '\r', '\n')
}

pub spec fn closes_target(bytes: [u8], start: Int, close: Int) -> Bool {
  start <= close
    and byte_in(bytes, close) == ')'
    and has_neither(bytes, start, close, '(', ')')
    and is_one_line(bytes, start, close)
}

pub spec fn closes_tag(bytes: [u8], start: Int, close: Int) -> Bool {
  start <= close
    and byte_in(bytes, close) == '>'
    and has_neither(bytes, start, close, '<', '>')
    and is_one_line(bytes, start, close)
    and open_quote(bytes, start, close) is none
}

pub spec fn opens_comment(bytes: [u8], at: Int) -> Bool {
  byte_in(bytes, at) == '<'
    and byte_in(bytes, at + 1) == '!'
    and byte_in(bytes, at + 2) == '-'
    and byte_in(bytes, at + 3) == '-'
}

pub spec fn closes_comment(bytes: [u8], opener: Int, close: Int) -> Bool {
  opens_comment(bytes, opener)
    and opener + 6 <= close
    and has_neither(bytes, opener + 4, close, '<', '>')
    and byte_in(bytes, close - 2) == '-'
    and byte_in(bytes, close - 1) == '-'
    and byte_in(bytes, close) == '>'
}

pub spec fn Page.past_piece(self, state: State, piece: Piece, at: Int, after: Int) -> State {
  counted = match piece {
    :footnote_start => State { ..state, footnote: Footnote { opened: @spot(at) } }
    :footnote_end => State { ..state, footnote: none }
    :left_bracket => state.bracketed()
    :right_bracket => state.with_brackets(-1).printed()
    :target => state.with_characters(-1).with_brackets(-1)
    :spacing_tag => state.spaced()
    :blank_quotation => state.past_paragraph()
    :tag | :comment | :quotation | :lone_backslash | :command => state
    :escaped_character | :printed_sign => state.printed()
  }

  @moved(counted, after)
}

pub proof fn piece_is_read(page: Page, state: State, piece: Piece, at: Int, after: Int) {
  require page.is_in_run(state, at), page.has_piece(piece, at, after)
  require piece == piece_at(
    page.bytes,
    at,
    state.footnote is not none,
    state.open_brackets(),
    page.starts_quotation(at),
  )
  require is_sign(page.bytes[at]), not (page.bytes[at] == '#' and state.lines.is_blank)
  require state.note is none or piece is not :footnote_start
  require if piece is :blank_quotation { state.footnote is none and state.note is none }
  claim page.leads(state, at, page.past_piece(state, piece, at, after), after)

  first = page.next(state, at)
  second = page.next(first, at + 1)
  last = page.past_piece(state, piece, at, after)
  byte_is_read(page, state, at)
  byte_is_read(page, first, at + 1)
  prove first == page.moved(state.in_text(page.bytes[at], page.spot(at)), at + 1)
  if piece is :footnote_start | :escaped_character {
    prove second == last
  } else if piece is :footnote_end {
    prove first == last  // This is done in one step.
  } else if piece is :left_bracket | :right_bracket | :lone_backslash | :printed_sign {
    prove first.settled() == last
    sign_is_settled(page, first, after)
  } else if piece is :target {
    prove second == page.moved(last.in_phase(:target(page.spot(at + 1), 0, :other)), at + 2)
    target_is_skipped(page, second, page.spot(at + 1), at + 2, after - 1)
    byte_is_read(page, page.moved(second, after - 1), after - 1)
    prove page.next(page.moved(second, after - 1), after - 1) == last
  } else if piece is :tag | :spacing_tag {
    tag_is_read(page, state, at, after - 1)
  } else if piece is :blank_quotation {
    end = quotation_signs_end(page.bytes, at)
    quotation_is_skipped(page, first, at + 1, end)
    blank_quotation_ends(page, page.moved(first, end), end, after)
  } else if piece is :quotation {
    quotation_is_skipped(page, first, at + 1, after)
    quotation_is_settled(page, page.moved(first, after), after)
  } else if piece is :comment {
    comment_is_read(page, state, at, after - 1)
  } else {
    prove second == page.moved(state.in_phase(:command), at + 2)
    command_is_skipped(page, second, at + 2, after)
    sign_is_settled(page, page.moved(second, after), after)
  }
}

// A sign that's held back can be settled at once, if what follows doesn't carry it on.
proof fn sign_is_settled(page: Page, state: State, at: Int) {
  require state.is_sound(), state.margin is none, 0 <= at < page.bytes.size, is_seen(page.bytes, at)
  require state.phase is :text
    | :angle(_)
    | :bracket
    | :caret(_)
    | :square(_)
    | :backslash
    | :command
  require not state.continues(symbol_in(page.bytes, at) else '\n')
  claim page.leads(state, at, state.settled(), at)

  if symbol_in(page.bytes, at) is none {
    prove page.next(state.settled(), at + 1) == page.next(state, at + 1)
  }
}

proof fn quotation_is_skipped(page: Page, state: State, start: Int, end: Int) {
  require state.is_sound(), state.phase is :quotation, state.margin is none
  require state.lines == page.lines(start), not state.lines.is_blank
  require 0 <= start <= end <= page.bytes.size, are_quotation_signs(page.bytes, start, end)
  claim page.leads(state, start, state, end) and page.lines(end) == state.lines
  decreases end - start

  if start < end { quotation_is_skipped(page, state, start, end - 1) }
}

proof fn quotation_is_settled(page: Page, state: State, at: Int) {
  require state.is_sound(), state.phase is :quotation, state.margin is none
  require 0 <= at < page.bytes.size, not state.lines.is_blank
  require symbol_in(page.bytes, at) is not none | some(' ' | '\n' | '>')
  claim page.leads(state, at, state.in_phase(:text), at)
}

proof fn blank_quotation_ends(page: Page, state: State, at: Int, after: Int) {
  require state.is_sound(), state.phase is :quotation, state.margin is none
  require 0 <= at, state.lines == page.lines(at), is_line_ending(page.bytes, at, after)
  claim page.leads(state, at, page.moved(state.in_phase(:text).past_paragraph(), after), after)

  byte_is_read(page, state, at)
  byte_is_read(page, state, after - 1)
}

proof fn target_is_skipped(page: Page, state: State, opened: Spot, start: Int, end: Int) {
  require state.is_sound(),
    state.phase == :target(opened, 0, :other),
    state.lines == page.lines(start)
  require 0 <= start <= end <= page.bytes.size,
    is_one_line(page.bytes, start, end),
    not state.lines.is_blank
  require has_neither(page.bytes, start, end, '(', ')')
  claim page.leads(state, start, page.moved(state, end), end) and not page.lines(end).is_blank
  decreases end - start

  if start < end {
    target_is_skipped(page, state, opened, start, end - 1)
    byte_is_read(page, page.moved(state, end - 1), end - 1)
  }
}

// The state at an offset of a tag of one line, given the one before its <.
spec fn Page.in_tag(self, state: State, opener: Int, at: Int) -> State {
  phase: Phase = :tag(@spot(opener), part_at(@bytes, opener, at), :other)
  @moved(state.spaced_if(has_spaced(@bytes, opener, at)).in_phase(phase), at)
}

proof fn tag_is_skipped(page: Page, state: State, opener: Int, end: Int) {
  require page.is_in_run(state, opener), opens_tag(page.bytes, opener)
  require opener + 2 <= end <= page.bytes.size, is_one_line(page.bytes, opener + 2, end)
  require has_neither(page.bytes, opener + 2, end, '<', '>')
  claim page.leads(state, opener, page.in_tag(state, opener, end), end)
    and not page.lines(end).is_blank
  decreases end - opener

  if end == opener + 2 {
    angle = page.moved(state.in_phase(:angle(page.spot(opener))), opener + 1)
    tags.space_fits_the_text(page.bytes, opener, end)
    byte_is_read(page, state, opener)
    prove page.next(angle, opener + 1) == page.in_tag(state, opener, end)
  } else {
    tag_is_skipped(page, state, opener, end - 1)
    tags.quotes_fit_the_text(page.bytes, opener, end - 1)
    tags.space_fits_the_text(page.bytes, opener, end - 1)
    byte_is_read(page, page.in_tag(state, opener, end - 1), end - 1)
    prove page.next(page.in_tag(state, opener, end - 1), end - 1) == page.in_tag(state, opener, end)
  }
}

proof fn tag_is_read(page: Page, state: State, opener: Int, close: Int) {
  spec last = page.moved(state.spaced_if(is_spacing_tag(page.bytes, opener)), close + 1)

  require page.is_in_run(state, opener), opens_tag(page.bytes, opener)
  require closes_tag(page.bytes, opener + 2, close)

  claim page.leads(state, opener, last, close + 1)

  tag_is_skipped(page, state, opener, close)
  tags.quotes_fit_the_text(page.bytes, opener, close)
  tags.space_fits_the_text(page.bytes, opener, close)
  byte_is_read(page, page.in_tag(state, opener, close), close)
  prove page.next(page.in_tag(state, opener, close), close) == last
}

// The state at an offset of a comment that has had no < or > since `start`.
spec fn Page.in_comment(self, state: State, opened: Spot, start: Int, at: Int) -> State {
  @moved(state.in_phase(:comment(opened, model.dashes_before(@bytes, start, at))), at)
}

proof fn comment_is_skipped(page: Page, state: State, opened: Spot, start: Int, end: Int) {
  require state.is_sound(),
    state.phase == :comment(opened, :inside),
    state.margin is none,
    state.lines == page.lines(start)
  require 0 <= start <= end <= page.bytes.size, has_neither(page.bytes, start, end, '<', '>')
  claim page.leads(state, start, page.in_comment(state, opened, start, end), end)
  decreases end - start

  if start < end {
    comment_is_skipped(page, state, opened, start, end - 1)
    byte_is_read(page, page.in_comment(state, opened, start, end - 1), end - 1)
  }
}

proof fn comment_is_read(page: Page, state: State, at: Int, close: Int) {
  require page.is_in_run(state, at), closes_comment(page.bytes, at, close)
  claim page.leads(state, at, page.moved(state, close + 1), close + 1)

  opened = page.spot(at)
  angle = page.moved(state.in_phase(:angle(opened)), at + 1)
  bang = page.moved(state.in_phase(:tag(opened, :bang, :other)), at + 2)
  dash = page.moved(state.in_phase(:tag(opened, :bang_dash, :other)), at + 3)
  inside = page.moved(state.in_phase(:comment(opened, :inside)), at + 4)
  last = page.in_comment(inside, opened, at + 4, close)

  // The opener takes the model through these states, a byte at a time.
  prove page.next(state, at) == angle and page.next(angle, at + 1) == bang
  prove page.next(bang, at + 2) == dash and page.next(dash, at + 3) == inside
  byte_is_read(page, state, at)
  byte_is_read(page, angle, at + 1)
  byte_is_read(page, bang, at + 2)
  byte_is_read(page, dash, at + 3)

  comment_is_skipped(page, inside, opened, at + 4, close)
  prove model.dashes_before(page.bytes, at + 4, close) is :two_dashes
  byte_is_read(page, last, close)
  prove page.next(last, close) == page.moved(state, close + 1)
}

proof fn command_is_skipped(page: Page, state: State, start: Int, end: Int) {
  require state.is_sound(), state.phase is :command, state.lines == page.lines(start)
  require 0 <= start <= end <= page.bytes.size, are_letters(page.bytes, start, end)
  claim page.leads(state, start, page.moved(state, end), end)
  decreases end - start

  if start < end { command_is_skipped(page, state, start, end - 1) }
}
