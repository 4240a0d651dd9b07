// Follows the model through a tag or a comment, from what the text says of it.

import ../machine { CommentPart }
import ../model { Lead, Spot, State, outcome_of }
import ../symbols { Lines, byte_in, symbol_in }
import ../terms {
  dashes_in_a_row, ends_comment, ends_tag, hashes_before, follows_opener, heading_level_at,
  gives_comment_up, gives_tag_up, is_closed, is_in_text, is_spacing_tag, last_symbol, opens_tag,
}
import ./pieces { opens_comment }
import ./places { is_cut_after, later_text_is_unseen, reads_on, state_at }
import ./tags { has_spaced, part_at }

pub spec fn is_hidden(state: State) -> Bool {
  state.phase is :target(_, _, _) | :tag(_, _, _) | :comment(_, _) | :stopped(_, _)
}

// Whether a < or a ^ would be taken for the start of some markup.
pub spec fn can_open(state: State) -> Bool {
  not is_hidden(state)
    and state.phase is not :backslash | :front_matter(_, _)
    and (state.footnote is none or state.phase is not :spaced_hashes(_, _))
}

// A phase that's waiting on a sign comes just after that sign.
pub spec fn fits_last_symbol(state: State, last: u8) -> Bool {
  (last != '#' or not state.lines.is_blank or state.phase is :stopped(_, _)) and match state.phase {
    :angle(_) | :comment(_, :angle) => last == '<'
    :text => state.margin is none or last is ' ' | '\n' | '>'
    :bracket => last == ']'
    :caret(_) | :square_caret(_, _) => last == '^'
    :hashes(_, _) | :tag(_, _, :hashes) | :target(_, _, :hashes) => last == '#'
    :spaced_hashes(_, _)
      | :tag(_, _, :spaced_hashes)
      | :target(_, _, :spaced_hashes)
      | :front_matter(_, :spaced_hash) => last is '#' | ' ' and not state.lines.is_blank
    :backslash => last == '\\'
    :tag(_, :equals, _) => last is '=' | ' ' | '\n'
    :tag(_, :bang, _) | :comment(_, :bang) => last == '!'
    :tag(_, :bang_dash, _) | :comment(_, :dash | :two_dashes | :bang_dash) => last == '-'
    :quotation => last is '>' | ' ' and not state.lines.is_blank
    :square(_) => last == '['
    :label(_, _, _) => model.fits_label(last)
    :label_end(_, _, _) => last == ']'
    :top | :front_matter(_, :empty) => last == '\n'
    :dashes(_, _) | :front_matter(_, :dash | :two_dashes) => last == '-'
    :spaced_dashes(_) => last == ' '
    :front_matter(_, :dot | :two_dots) => last == '.'
    :front_matter(_, :whole) => last is '-' | '.' | ' '
    :front_matter(_, :hash) => last == '#'
    else => true
  }
}

pub proof fn phase_fits_the_text(text: [u8], at: Int) {
  require 0 <= at
  claim fits_last_symbol(state_at(text, at), last_symbol(text, at))

  if at > 0 {
    phase_fits_the_text(text, at - 1)
    phase_fits_the_step(
      state_at(text, at - 1),
      last_symbol(text, at - 1),
      symbol_in(text, at - 1),
      byte_in(text, at - 1),
      at - 1,
    )
  }
}

proof fn phase_fits_the_step(state: State, last: u8, symbol: u8?, byte: u8, at: Int) {
  require fits_last_symbol(state, last)
  claim fits_last_symbol(state.read(symbol, byte, at), symbol else last)
}

proof fn brackets_close_nothing_hidden(text: [u8], start: Int, end: Int) {
  require 0 <= start <= end <= text.size, every at in start..end { text[at] == ']' }
  claim if is_hidden(state_at(text, start)) { is_hidden(state_at(text, end)) }
  claim if start < end
      and state_at(text, start).footnote is not none
      and state_at(text, start).phase is :spaced_hashes(_, _) {
    is_hidden(state_at(text, end))
  }

  decreases end - start

  if start < end { brackets_close_nothing_hidden(text, start, end - 1) }
}

pub proof fn markup_can_open(text: [u8], before: [u8], brackets: Int) {
  require is_cut_after(text, before), is_in_text(before, brackets)
  claim can_open(state_at(text, before.size))
  claim if brackets == 0 { state_at(text, before.size).footnote is none }

  closed = before + repeated_byte(']', brackets)
  later_text_is_unseen(closed, before, before.size)
  brackets_close_nothing_hidden(closed, before.size, closed.size)
  reads_on(closed, closed.size)
  phase_fits_the_text(before, before.size)
}

// The state at `at`, if nothing has changed since `opener` but the phase and the line.
pub spec fn waiting(text: [u8], opener: Int, phase: model.Phase, at: Int) -> State {
  State { ..state_at(text, opener).resumed(), phase, lines: Lines {}.after(text, 0, at) }
}

// The same, for as long as what opened there may be a comment, which doesn't leave a margin.
pub spec fn passing(text: [u8], opener: Int, phase: model.Phase, at: Int) -> State {
  State {
    ..state_at(text, opener).in_margin('<', '<').titled('<').settled(),
    phase,
    lines: Lines {}.after(text, 0, at),
  }
}

pub spec fn spot_of(text: [u8], offset: Int) -> Spot {
  Spot { line: Lines {}.after(text, 0, offset).number, offset }
}

proof fn angle_opens(text: [u8], opener: Int) {
  require 0 <= opener < text.size, text[opener] == '<', can_open(state_at(text, opener))
  claim state_at(text, opener + 1)
    == passing(text, opener, :angle(spot_of(text, opener)), opener + 1)

  reads_on(text, opener)
}

pub proof fn hashes_are_not_spaced(text: [u8], end: Int) {
  require 0 <= end
  claim not (hashes_before(text, end) > 0 and heading_level_at(text, end) > 0)
  claim if hashes_before(text, end) > 0 or heading_level_at(text, end) > 0 {
    not terms.is_line_blank(text, end)
  }

  if end > 0 { hashes_are_not_spaced(text, end - 1) }
}

spec fn lead_at(text: [u8], at: Int) -> Lead {
  if hashes_before(text, at) > 0 { return :hashes }
  if heading_level_at(text, at) > 0 { :spaced_hashes } else { :other }
}

// The state at an offset of a tag that's still open.
pub spec fn in_tag_at(text: [u8], opener: Int, at: Int) -> State {
  opaque

  part = part_at(text, opener, at)
  phase: model.Phase = :tag(spot_of(text, opener), part, lead_at(text, at))
  if part is :bang { return passing(text, opener, phase, at) }
  waiting(text, opener, phase, at).spaced_if(has_spaced(text, opener, at))
}

// A tag leaves the margin once it can't be a comment.
proof fn margin_can_wait(state: State) {
  require state.is_sound(), can_open(state)
  claim state.in_margin('<', '<').titled('<').settled().past_margin() == state.resumed()

  unfold state.resumed()
}

proof fn tag_opens(text: [u8], opener: Int) {
  require 0 <= opener, opens_tag(text, opener), can_open(state_at(text, opener))
  claim state_at(text, opener + 2) == in_tag_at(text, opener, opener + 2)

  angle_opens(text, opener)
  reads_on(text, opener)
  margin_can_wait(state_at(text, opener))
  tags.space_fits_the_text(text, opener, opener + 2)
  prove lead_at(text, opener + 2) is :other
  unfold in_tag_at(text, opener, opener + 2)
  unfold state_at(text, opener + 1)
    .read(symbol_in(text, opener + 1), byte_in(text, opener + 1), opener + 1)
}

pub proof fn tag_reads_on(text: [u8], opener: Int, at: Int) {
  spec next = in_tag_at(text, opener, at).read(symbol_in(text, at), byte_in(text, at), at)

  require 0 <= opener, opener + 2 <= at < text.size
  require opens_tag(text, opener), can_open(state_at(text, opener))

  claim if gives_tag_up(text, opener, at) {
    next.phase == :stopped(:tag, spot_of(text, opener))
  } else if ends_tag(text, opener, at) {
    next == waiting(text, opener, :text, at + 1).spaced_if(is_spacing_tag(text, opener))
  } else {
    next == in_tag_at(text, opener, at + 1)
  }

  reads_on(text, opener)
  margin_can_wait(state_at(text, opener))
  hashes_are_not_spaced(text, at)
  tags.quotes_fit_the_text(text, opener, at)
  tags.quotes_fit_the_text(text, opener, at + 1)
  tags.space_fits_the_text(text, opener, at)
  state = waiting(
    text,
    opener,
    :tag(spot_of(text, opener), part_at(text, opener, at), lead_at(text, at)),
    at,
  ).spaced_if(has_spaced(text, opener, at))
  prove next == state.read(symbol_in(text, at), byte_in(text, at), at)

  if symbol_in(text, at) is some(symbol) {
    prove state.lead_past(lead_at(text, at), symbol)
      == if terms.leaves_paragraph(text, opener, at) { none } else { some(lead_at(text, at + 1)) }
  }
}

pub proof fn tag_is_followed(text: [u8], opener: Int, end: Int) {
  require 0 <= opener, opener + 2 <= end <= text.size
  require opens_tag(text, opener), can_open(state_at(text, opener))
  require every at in opener + 1..end { not ends_tag(text, opener, at) }

  claim state_at(text, end) == in_tag_at(text, opener, end)
    or (state_at(text, end).phase == :stopped(:tag, spot_of(text, opener))
      and any at in opener + 1..end { gives_tag_up(text, opener, at) })

  decreases end - opener

  if end == opener + 2 {
    tag_opens(text, opener)
  } else {
    tag_is_followed(text, opener, end - 1)
    tag_reads_on(text, opener, end - 1)
  }
}

pub proof fn tag_is_unclosed(text: [u8], opener: Int, brackets: Int, end: Int) {
  require 0 <= opener < end <= text.size,
    is_in_text(text[..opener], brackets),
    opens_tag(text, opener)
  require every at in opener + 1..end { not ends_tag(text, opener, at) }
  require end == text.size or gives_tag_up(text, opener, end)
  claim outcome_of(text).unclosed is some((:tag, opened)) and opened.offset == opener

  markup_can_open(text, text[..opener], brackets)
  tag_is_followed(text, opener, end)
  if end == text.size {
    reads_on(text, end)
  } else {
    tag_reads_on(text, opener, end)
    prove state_at(text, end + 1).phase == :stopped(:tag, spot_of(text, opener))

    reads_on(text, end + 1)
    model.stopping_is_final(state_at(text, end + 1), text, end + 1, 0)
  }
}

spec fn comment_part_at(text: [u8], opener: Int, at: Int) -> CommentPart {
  if follows_opener(text, at, 1) { return :angle }
  if follows_opener(text, at, 2) { return :bang }
  if follows_opener(text, at, 3) { return :bang_dash }
  dashes = dashes_in_a_row(text, opener + 4, at)
  if dashes == 0 { :inside } else if dashes == 1 { :dash } else { :two_dashes }
}

pub proof fn comment_is_followed(text: [u8], opener: Int, end: Int) {
  spec opened = spot_of(text, opener)
  spec part = comment_part_at(text, opener, end)
  spec dashes = dashes_in_a_row(text, opener + 4, end)

  require 0 <= opener,
    opener + 4 <= end <= text.size,
    opens_comment(text, opener),
    can_open(state_at(text, opener))
  require every at in opener + 4..end { not ends_comment(text, opener, at) }

  claim (state_at(text, end) == passing(text, opener, :comment(opened, part), end)
      and follows_opener(text, end, 2) == (part is :bang)
      and follows_opener(text, end, 3) == (part is :bang_dash)
      and (if part is :angle | :bang | :bang_dash { dashes == Int(part is :bang_dash) }))
    or (state_at(text, end).phase == :stopped(:comment, opened)
      and any at in opener + 4..end { gives_comment_up(text, at) })

  decreases end - opener

  if end == opener + 4 {
    angle_opens(text, opener)
    prove state_at(text, opener + 2)
      == passing(text, opener, :tag(opened, :bang, :other), opener + 2)
    prove state_at(text, opener + 3)
      == passing(text, opener, :tag(opened, :bang_dash, :other), opener + 3)
  } else {
    comment_is_followed(text, opener, end - 1)
    prove not ends_comment(text, opener, end - 1)
  }

  unfold state_at(text, end - 1).read(symbol_in(text, end - 1), byte_in(text, end - 1), end - 1)
}

pub proof fn comment_is_unclosed(text: [u8], opener: Int, brackets: Int, end: Int) {
  require 0 <= opener, opener + 4 <= end <= text.size
  require is_in_text(text[..opener], brackets), opens_comment(text, opener)
  require every at in opener + 4..end { not ends_comment(text, opener, at) }
  require end == text.size or gives_comment_up(text, end)
  claim outcome_of(text).unclosed is some((:comment, opened)) and opened.offset == opener

  markup_can_open(text, text[..opener], brackets)
  comment_is_followed(text, opener, end)
  if end == text.size {
    reads_on(text, end)
  } else {
    prove state_at(text, end + 1).phase == :stopped(:comment, spot_of(text, opener))

    reads_on(text, end + 1)
    model.stopping_is_final(state_at(text, end + 1), text, end + 1, 0)
  }
}
