// Gives the model's state for each offset of a run, and says that reading on keeps it right.

part of markup

pub spec fn page_of(window: Window, bytes: [u8]) -> Page {
  Page { bytes, origin: window.start, first: window.first_lines() }
}

pub spec fn sets_of(window: Window) -> Sets {
  Sets {
    printed: window.flags.printed,
    spaces: window.flags.spaces,
    paragraph_ends: window.paragraph_ends,
  }
}

// What stays the same through a run: its text, where it starts and ends at the latest, and the
// machine that it starts from.
pub spec data Setting { page: Page, start: Int, size: Int, first: State, first_gap: Gap }

pub spec fn setting_of(window: Window, bytes: [u8], start: Int, machine: Machine) -> Setting {
  Setting {
    page: page_of(window, bytes),
    start,
    size: window.size,
    first: machine.state(),
    first_gap: machine.flow.gap,
  }
}

// The state that the machine would be given if the run ended at an offset.
pub spec fn Setting.state_at(self, run: Run, sets: Sets, layout: Layout, at: Int) -> State {
  @state_from(
    run,
    sets.totals(layout.main_text, @first.gap, at),
    sets.totals(layout.footnotes, @first_gap, at),
    at,
  )
}

pub spec fn Setting.state_from(
  self,
  run: Run,
  main_text: Totals,
  footnotes: Totals,
  at: Int,
) -> State {
  opened = if run.footnote_offset is some(offset) {
    @page.spot(offset)
  } else {
    @first.footnote?.opened else @page.spot(0)
  }

  footnote = Footnote { opened, is_in_word: footnotes.gap is :nothing, brackets: run.brackets }
  added = Sums {
    words: main_text.words,
    footnote_words: footnotes.words,
    spaces: main_text.spaces,
    characters: main_text.characters + run.printed_brackets,
  }

  State {
    ..@first.with_more(added),
    lines: @page.lines(at),
    gap: main_text.gap,
    brackets: if run.is_in_footnote { run.body_brackets } else { run.brackets },
    footnote: if run.is_in_footnote { footnote } else { none },
  }
}

// Whether a run has counted all that comes before an offset.
pub spec fn Setting.is_counted(self, run: Run, sets: Sets, layout: Layout, at: Int) -> Bool {
  has_had_no_footnote = @first.footnote is none and run.footnote_offset is none
  @page.leads(@first, @start, @state_at(run, sets, layout, at), at)
    and run.is_in_note == (@first.note is not none)
    and (if run.is_in_note { has_had_no_footnote })
    and (if has_had_no_footnote {
      not run.is_in_footnote and sets.totals(layout.footnotes, @first_gap, at).words == 0
    })
    and (if run.footnote_offset is some(offset) { offset < at })
    and -at <= run.printed_brackets <= at
}

// Whether the rest of the window counts toward the footnotes, or else toward the main text.
spec fn Layout.is_open_from(self, from: Int, is_in_footnote: Bool) -> Bool {
  every at in from..window_size {
    @footnotes.holds(at) == is_in_footnote and @main_text.holds(at) != is_in_footnote
  }
}

pub spec fn Layout.is_closed_from(self, from: Int) -> Bool {
  every at in from..window_size { not @footnotes.holds(at) and not @main_text.holds(at) }
}

spec fn Run.may_go_on(self, paragraph_ends: [u64], from: Int, size: Int) -> Bool {
  from <= @end <= size
    and (@end == size or holds(paragraph_ends, @end))
    and (if @has_something_open() {
      every at in from..@end { not holds(paragraph_ends, at) }
    })
}

// Whether the sets are those of the text, apart from what a run has changed before `from`.
pub spec fn Setting.has_sets(self, sets: Sets, from: Int) -> Bool {
  0 <= @start <= from <= @size <= window_size
    and @size + 2 <= @page.bytes.size
    and @page.is_in_run(@first, @start)
    and has_characters(sets.printed, sets.spaces, @page.bytes, from, @size)
    and (every at in from..@size {
      holds(sets.paragraph_ends, at) == ends_paragraph(@page.bytes, @page.first, at)
    })
    and every at in 0..@size { holds(sets.spaces, at) or not holds(sets.paragraph_ends, at) }
}

proof fn run_starts(setting: Setting, run: Run, sets: Sets, layout: Layout) {
  spec start = setting.start

  require setting.has_sets(sets, start),
    every at in 0..start {
      not layout.main_text.holds(at) and not layout.footnotes.holds(at)
    }

  require run.footnote_offset is none,
    run.printed_brackets == 0,
    run.brackets == setting.first.open_brackets()
  require run.is_in_footnote == (setting.first.footnote is not none)
  require run.is_in_note == (setting.first.note is not none)
  require if setting.first.footnote is some(footnote) {
    run.body_brackets == setting.first.brackets
      and footnote.is_in_word == (setting.first_gap is :nothing)
  }

  claim setting.is_counted(run, sets, layout, start)

  totals.skipping_adds_nothing(
    sets,
    layout.main_text,
    sets,
    layout.main_text,
    setting.first.gap,
    0,
    start,
  )
  totals.skipping_adds_nothing(
    sets,
    layout.footnotes,
    sets,
    layout.footnotes,
    setting.first_gap,
    0,
    start,
  )
}

proof fn prose_is_counted(
  setting: Setting,
  run: Run,
  sets: Sets,
  layout: Layout,
  from: Int,
  end: Int,
) {
  require setting.has_sets(sets, from), layout.is_open_from(from, run.is_in_footnote)
  require run.may_go_on(sets.paragraph_ends, from, setting.size), from <= end <= run.end
  require every at in from..end { not is_sign(byte_in(setting.page.bytes, at)) }
  require setting.is_counted(run, sets, layout, from)
  claim setting.is_counted(run, sets, layout, end)
  decreases end - from

  if from < end {
    prose_is_counted(setting, run, sets, layout, from, end - 1)
    earlier = setting.state_at(run, sets, layout, end - 1)
    pieces.prose_is_read(setting.page, earlier, end - 1)
    prove setting.state_at(run, sets, layout, end) == setting.page.past_prose(earlier, end - 1)
  }
}

// Whether a run has changed as it should for a piece of markup.
spec fn Run.has_passed(self, was: Run, piece: Piece, at: Int) -> Bool {
  opened = Int(piece is :left_bracket)
  brackets = match piece {
    :footnote_start => 0
    :footnote_end => was.body_brackets
    else => was.brackets + opened - Int(piece is :right_bracket | :target)
  }

  @brackets == brackets
    and @is_in_note == was.is_in_note
    and @is_in_footnote == (was.is_in_footnote != (piece is :footnote_start | :footnote_end))
    and @printed_brackets
      == was.printed_brackets
        + (if was.is_in_footnote { 0 } else { opened - Int(piece is :target) })
    and if piece is :footnote_start {
      @body_brackets == was.brackets and @footnote_offset is some(offset) and offset == at
    } else {
      @body_brackets == was.body_brackets and @footnote_offset == was.footnote_offset
    }
}

// Whether an offset is hidden, if it's in the piece from `start` up to `after`.
spec fn is_hidden(piece: Piece, start: Int, after: Int, at: Int) -> Bool {
  piece is :target | :comment | :command
    or (piece is :tag | :spacing_tag | :quotation and at > start)
    or (piece is :blank_quotation and start < at < after - 1)
}

spec fn adds_space(piece: Piece) -> Bool { piece is :footnote_start | :spacing_tag }

spec fn adds_character(piece: Piece) -> Bool {
  piece is :right_bracket | :escaped_character | :printed_sign
}

spec fn Layout.has_passed(self, was: Layout, piece: Piece, at: Int, after: Int) -> Bool {
  every k in 0..window_size {
    if k >= at and piece is :footnote_start | :footnote_end {
      @main_text.holds(k) != was.main_text.holds(k)
        and @footnotes.holds(k) != was.footnotes.holds(k)
    } else if at <= k < after and is_hidden(piece, at, after, k) {
      not @main_text.holds(k) and not @footnotes.holds(k)
    } else {
      @main_text.holds(k) == was.main_text.holds(k)
        and @footnotes.holds(k) == was.footnotes.holds(k)
    }
  }
}

spec fn have_passed(sets: Sets, was: Sets, piece: Piece, at: Int, after: Int) -> Bool {
  every k in 0..window_size {
    holds(sets.paragraph_ends, k)
        == (holds(was.paragraph_ends, k) or (k == after - 1 and piece is :blank_quotation))
      and holds(sets.printed, k)
        == (holds(was.printed, k) or (k == after - 1 and adds_character(piece)))
      and holds(sets.spaces, k) == (holds(was.spaces, k) or (k == at and adds_space(piece)))
  }
}

// The three things that a run changes as it reads.
spec data Progress { run: Run, sets: Sets, layout: Layout }

proof fn piece_is_counted(setting: Setting, was: Progress, now: Progress, at: Int, after: Int) {
  spec bytes = setting.page.bytes
  spec piece =
    piece_at(bytes, at, was.run.is_in_footnote, was.run.brackets, setting.page.starts_quotation(at))

  require setting.has_sets(was.sets, at), was.layout.is_open_from(at, was.run.is_in_footnote)
  require setting.is_counted(was.run, was.sets, was.layout, at)
  require setting.page.has_piece(piece, at, after), after <= setting.size
  require is_sign(bytes[at]), not (bytes[at] == '#' and setting.page.lines(at).is_blank)
  require not (was.run.is_in_note and piece is :footnote_start)
  require if piece is :blank_quotation { not was.run.has_something_open() }
  require now.run.has_passed(was.run, piece, at),
    now.layout.has_passed(was.layout, piece, at, after)
  require have_passed(now.sets, was.sets, piece, at, after)

  claim setting.has_sets(now.sets, after) and now.layout.is_open_from(after, now.run.is_in_footnote)
  claim setting.is_counted(now.run, now.sets, now.layout, after)

  one = if piece is :escaped_character | :blank_quotation { after - 1 } else { at }
  kind: Kind = if adds_character(piece) {
    :printed
  } else if piece is :blank_quotation {
    :paragraph_end
  } else if adds_space(piece) {
    :space
  } else {
    :skipped
  }

  prove now.sets.kind(now.layout.main_text, one)
    == if now.run.is_in_footnote { :skipped } else { kind }
  prove now.sets.kind(now.layout.footnotes, one)
    == if now.run.is_in_footnote { kind } else { :skipped }
  totals.one_byte_is_added(
    was.sets, was.layout.main_text, now.sets, now.layout.main_text, setting.first.gap, at, one,
    after,
  )
  totals.one_byte_is_added(
    was.sets, was.layout.footnotes, now.sets, now.layout.footnotes, setting.first_gap, at, one,
    after,
  )
  earlier = setting.state_at(was.run, was.sets, was.layout, at)
  pieces.piece_is_read(setting.page, earlier, piece, at, after)
  prove setting.state_at(now.run, now.sets, now.layout, after)
    == setting.page.past_piece(earlier, piece, at, after)
}

proof fn run_ends(setting: Setting, run: Run, sets: Sets, was: Layout, layout: Layout, end: Int) {
  require 0 <= end, setting.is_counted(run, sets, was, end)
  require every at in 0..end {
    layout.main_text.holds(at) == was.main_text.holds(at)
      and layout.footnotes.holds(at) == was.footnotes.holds(at)
  }

  claim setting.is_counted(run, sets, layout, end)
}

// Without a single quote, each double one opens or closes a value, unless it's in a single-quoted
// one.
proof fn double_quotes_pair_up(
  bytes: [u8],
  start: Int,
  at: Int,
  doubles: u64,
  size: Int,
  end: Int,
) {
  spec was = open_quote(bytes, start, at)

  require start <= at, 0 <= size <= 64, 0 <= end <= 64
  require every k in 0..64 {
    has_bit(doubles, k) == (k < size and byte_in(bytes, at + k) == '"')
  }

  require every k in 0..size { byte_in(bytes, at + k) != '\'' }

  claim open_quote(bytes, start, at + min(end, size))
    == if count_ones(doubles, end) % 2 == 0 or was is some('\'') {
      was
    } else if was is none {
      some('"')
    } else {
      none
    }

  decreases end

  if end > 0 {
    double_quotes_pair_up(bytes, start, at, doubles, size, end - 1)
  }
}

spec fn is_quote(byte: u8) -> Bool { byte is '"' | '\'' }

proof fn only_quotes_matter(bytes: [u8], start: Int, from: Int, end: Int) {
  require start <= from <= end, every at in from..end { not is_quote(byte_in(bytes, at)) }
  claim open_quote(bytes, start, end) == open_quote(bytes, start, from)
  decreases end - from

  if from < end { only_quotes_matter(bytes, start, from, end - 1) }
}
