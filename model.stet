// What the state machine does, in terms that suit a proof. Nothing here is compiled.
//
// Both scanners are proved to find this model's outcome. Its numbers have no limits, and it keeps
// only what can still matter, so two machines that differ in something stale have the same state.

part proofs/model

import ./machine { CommentPart, Gap, Margin, Markup, Role, TagPart }
import ./names { Name }
import ./symbols { Lines, byte_in, symbol_in }

// The most bytes that a text can have.
pub const max_size = 1 << 48

// These stand for a Place, a Counts, a Section, a Label and a Tally.
pub spec data Spot { line: Int, offset: Int }
pub spec data Sums { words: Int = 0, footnote_words: Int = 0, spaces: Int = 0, characters: Int = 0 }
pub spec data Stretch { heading: Spot? = none, sums: Sums = Sums {} }
pub spec data Entry { role: Role, start: Int, end: Int, section: Int, words: Int = 0 }
pub spec data Outcome { sections: List<Stretch>, labels: List<Entry>, unclosed: (Markup, Spot)? }

// This stands for a Hashes.
pub spec data Row { level: Int, words: Int = 0, signs: Int = 0, is_in_word: Bool = false }

// Whether a line of a tag or a target has had just the # signs that may begin a heading, or all of
// a heading but its title.
pub spec type Lead = hashes | spaced_hashes | other

// How much a line of front matter has had of a closing --- or ..., or of a chapter's heading.
pub spec type Fence =
  | empty
  | dash
  | two_dashes
  | dot
  | two_dots
  | whole
  | hash
  | spaced_hash
  | other

// A Mode, with the place where its markup opened.
pub spec type Phase =
  | text
  | angle(Spot)
  | bracket
  | caret(Spot)
  | hashes(Spot, Int)
  | spaced_hashes(Spot, Row)
  | quotation
  | backslash
  | command
  | target(Spot, Int, Lead)
  | tag(Spot, TagPart, Lead)
  | comment(Spot, CommentPart)
  | stopped(Markup, Spot)
  | square(starts_line: Bool)
  | square_caret(opened: Spot, starts_line: Bool)
  | label(starts_line: Bool, start: Int, characters: Int)
  | label_end(starts_line: Bool, start: Int, end: Int)
  | top
  | dashes(Spot, Int)
  | spaced_dashes(Spot)
  | front_matter(Spot, Fence)

// This stands for a Footnote, with its own flow in place of the body's.
pub spec data Footnote { opened: Spot, is_in_word: Bool = false, brackets: Int = 0 }

// A footnote is a ^[…] one, and a note is a labelled one. The gap and the brackets are those of the
// paragraph, even while a footnote is open in it.
pub spec data State {
  phase: Phase = :top,
  lines: Lines = Lines {},
  gap: Gap = :paragraph,
  brackets: Int = 0,
  footnote: Footnote? = none,
  is_in_heading: Bool = false,
  note: Entry? = none,
  margin: Margin? = none,
  section: Stretch = Stretch {},
  finished: List<Stretch> = [],
  labels: List<Entry> = [],
}

pub spec fn outcome_of(text: [u8]) -> Outcome { State {}.outcome(text, 0, 0) }

// What's found in the end, if this state reads on from `at`. The text starts at the offset `origin`
// of its manuscript.
pub spec fn State.outcome(self, text: [u8], at: Int, origin: Int) -> Outcome {
  decreases text.size - at

  if at >= text.size { return @finish() }
  @read(symbol_in(text, at), byte_in(text, at), origin + at).outcome(text, at + 1, origin)
}

pub spec fn State.finish(self) -> Outcome {
  Outcome {
    sections: @finished + [@past_margin().settled().section],
    labels: @past_margin().settled().past_note().labels,
    unclosed: @unclosed(),
  }
}

pub spec fn State.unclosed(self) -> (Markup, Spot)? {
  match @phase {
    :stopped(markup, opened) => (markup, opened)
    :tag(opened, _, _) => (Markup.tag, opened)
    :comment(opened, _) => (Markup.comment, opened)
    :target(opened, _, _) => (Markup.link_target, opened)
    :front_matter(_, :whole) => none
    :front_matter(opened, _) => (Markup.front_matter, opened)
    else => if @footnote is some(footnote) { (Markup.footnote, footnote.opened) } else { none }
  }
}

// The state after one more byte, which has this symbol.
pub spec fn State.read(self, symbol: u8?, byte: u8, offset: Int) -> State {
  opaque

  seen = symbol else return self
  if @phase is :stopped(_, _) { return self }

  here = Spot { line: @lines.number, offset }
  ready = @in_margin(seen, byte).titled(seen)
  next = if ready.continues(seen) {
    ready.in_markup(seen, here)
  } else {
    ready.settled().in_text(seen, here)
  }

  State { ..next, lines: @lines.past(seen) }
}

// The state in which a symbol is read, if it may decide whether a note goes on.
pub spec fn State.in_margin(self, symbol: u8, byte: u8) -> State {
  margin = @margin else return self
  if not @passes_over(symbol) { return @past_margin() }
  if @phase is not :text { return self }
  State { ..self, margin: if symbol == '\n' { Margin.empty } else { next_margin(margin, byte) } }
}

// Whether a symbol may be part of a blank line, or of a line of comments.
pub spec fn State.passes_over(self, symbol: u8) -> Bool {
  match @phase {
    :text => symbol is ' ' | '\n' | '<' or (symbol == '>' and @lines.is_blank)
    :quotation => symbol is ' ' | '\n' | '>'
    :angle(_) => symbol == '!'
    :tag(_, :bang | :bang_dash, _) => symbol == '-'
    :comment(_, _) => true
    else => false
  }
}

pub spec fn State.past_margin(self) -> State {
  State { ..if @margin is none | some(:indented) { self } else { @past_note() }, margin: none }
}

// The state in which a symbol is read, if it may show that its line is a heading.
pub spec fn State.titled(self, symbol: u8) -> State {
  if symbol is '#' | ' ' | '\n' { self } else { @with_title() }
}

// The state once the line is known to have a title, which makes a heading of any # signs and space.
pub spec fn State.with_title(self) -> State {
  if @phase is :spaced_hashes(opened, row) {
    return @in_phase(:text).past_note().in_heading(opened, row)
  }

  self
}

// Whether a symbol belongs to the markup that's being read.
pub spec fn State.continues(self, symbol: u8) -> Bool {
  match @phase {
    :text => false
    :angle(_) => symbol.is_letter() or symbol is '!' | '/' | '?'
    :bracket => symbol == '('
    :caret(_) => symbol == '['
    :hashes(_, _) | :spaced_hashes(_, _) => symbol is '#' | ' '
    :backslash => symbol is not ' ' | '\n'
    :command => symbol.is_letter()
    :target(_, _, _) | :tag(_, _, _) | :comment(_, _) | :stopped(_, _) => true
    :quotation => symbol is ' ' | '\n' | '>'
    :square(starts_line) => symbol == '^' and @footnote is none and (starts_line or @note is none)
    :square_caret(_, _) => fits_label(symbol) or (symbol == '[' and @note is none)
    :label(_, _, _) => fits_label(symbol) or symbol == ']'
    :label_end(starts_line, _, _) =>
      (symbol == ':' and starts_line) or (symbol == '(' and @note is not none)
    :top => symbol == '-'
    :dashes(_, count) => if count < 3 { symbol == '-' } else { count == 3 and symbol is ' ' | '\n' }
    :spaced_dashes(_) => symbol is ' ' | '\n'
    :front_matter(_, _) => true
  }
}

pub spec fn fits_label(symbol: u8) -> Bool { symbol is not ' ' | '\n' | '<' | '['..='^' }

pub spec fn State.in_markup(self, symbol: u8, here: Spot) -> State {
  match @phase {
    :angle(opened) => @in_phase(:tag(opened, first_part(symbol), :other))
    :bracket => @with_characters(-1).in_phase(:target(here, 0, :other))
    :caret(opened) => State { ..self, phase: :text, footnote: Footnote { opened } }
    :hashes(opened, level) if symbol == '#' => @in_phase(:hashes(opened, level + 1))
    :hashes(opened, level) => @in_phase(:spaced_hashes(opened, Row { level }))
    :spaced_hashes(opened, row) => @in_phase(:spaced_hashes(opened, Row {
      level: row.level,
      words: row.words + Int(symbol == '#' and not row.is_in_word),
      signs: row.signs + Int(symbol == '#'),
      is_in_word: symbol == '#',
    }))
    :backslash | :command if symbol.is_letter() => @in_phase(:command)
    :backslash => @printed().in_phase(:text)
    :target(opened, depth, lead) =>
      @in_phase(in_target(opened, depth, symbol, @lead_past(lead, symbol)))
    :tag(opened, part, lead) => @spaced_if(part is :name(:whole) and names.is_end(symbol))
      .in_phase(in_tag(opened, part, symbol, @lead_past(lead, symbol)))
    :comment(opened, part) => @in_phase(in_comment(opened, part, symbol))
    :quotation => if symbol == '\n' { @in_phase(:text).past_paragraph() } else { self }
    :square(starts_line) => @in_phase(:square_caret(here, starts_line))
    :square_caret(opened, _) if symbol == '[' => State {
      ..@bracketed(),
      phase: :text,
      footnote: Footnote { opened },
    }
    :square_caret(opened, starts_line) =>
      @in_phase(:label(starts_line, opened.offset + 1, Int(symbol is not '*' | '_')))
    :label(starts_line, start, _) if symbol == ']' =>
      @in_phase(:label_end(starts_line, start, here.offset))
    :label(starts_line, start, size) =>
      @in_phase(:label(starts_line, start, size + Int(symbol is not '*' | '_')))
    :label_end(_, _, _) if symbol == '(' => @printed().in_phase(:target(here, 0, :other))
    :label_end(_, start, end) => State {
      ..@in_phase(:text).past_note().past_paragraph(),
      note: @entry(:note, start, end),
    }
    :top => @in_phase(:dashes(here, 1))
    :dashes(opened, count) if symbol == '-' => @in_phase(:dashes(opened, count + 1))
    :dashes(opened, _) | :spaced_dashes(opened) =>
      @in_phase(if symbol == ' ' { :spaced_dashes(opened) } else { :front_matter(opened, :empty) })
    :front_matter(opened, fence) => @in_phase(@in_front_matter(opened, fence, symbol))
    :text | :command | :stopped(_, _) => self
  }
}

// The lead of a tag's or a target's line after one more symbol, or none if its paragraph is over.
pub spec fn State.lead_past(self, lead: Lead, symbol: u8) -> Lead? {
  match symbol {
    '\n' if @lines.is_blank or (@is_in_heading and @footnote is none) => none
    '\n' => Lead.other
    ' ' => if lead is :other { Lead.other } else { Lead.spaced_hashes }
    '#' => if @lines.is_blank { Lead.hashes } else { lead }
    _ if lead is :spaced_hashes => none
    else => Lead.other
  }
}

spec fn in_target(opened: Spot, depth: Int, symbol: u8, next_lead: Lead?) -> Phase {
  lead = next_lead else return :stopped(:link_target, opened)
  if symbol == ')' and depth <= 0 { return :text }
  :target(opened, depth + Int(symbol == '(') - Int(symbol == ')'), lead)
}

pub spec fn first_part(symbol: u8) -> TagPart {
  if symbol == '!' { return :bang }
  if symbol == '/' { :name(:empty) } else { name_part(Name.empty.after(symbol)) }
}

pub spec fn name_part(name: Name?) -> TagPart {
  if name is some(letters) { :name(letters) } else { :unquoted }
}

spec fn in_tag(opened: Spot, part: TagPart, symbol: u8, next_lead: Lead?) -> Phase {
  lead = next_lead else return :stopped(:tag, opened)
  if symbol == '<' and quote_of(part) is none { return :stopped(:tag, opened) }
  if symbol == '>' and quote_of(part) is none { return :text }
  if symbol == '-' and part is :bang_dash { return :comment(opened, :inside) }
  :tag(opened, next_part(part, symbol), lead)
}

pub spec fn quote_of(part: TagPart) -> u8? {
  match part {
    :double_quoted => some('"')
    :single_quoted => some('\'')
    else => none
  }
}

// The part of a tag that's next, if a symbol leaves it open.
pub spec fn next_part(part: TagPart, symbol: u8) -> TagPart {
  if quote_of(part) is some(quote) {
    return if symbol == quote { :unquoted } else { part }
  }

  if symbol == '"' { return :double_quoted }
  if symbol == '=' { return :equals }
  match part {
    :equals if symbol == '\'' => :single_quoted
    :equals if symbol is ' ' | '\n' => :equals
    :bang if symbol == '-' => :bang_dash
    :name(name) => name_part(name.after(symbol))
    else => :unquoted
  }
}

spec fn in_comment(opened: Spot, part: CommentPart, symbol: u8) -> Phase {
  if symbol == '>' and part is :two_dashes { return :text }
  if symbol == '<' { return :comment(opened, :angle) }
  if symbol == '!' and part is :angle { return :comment(opened, :bang) }
  if symbol != '-' { return :comment(opened, :inside) }
  match part {
    :inside | :angle => :comment(opened, :dash)
    :dash | :two_dashes => :comment(opened, :two_dashes)
    :bang => :comment(opened, :bang_dash)
    :bang_dash => :stopped(:comment, opened)
  }
}

spec fn State.in_front_matter(self, opened: Spot, fence: Fence, symbol: u8) -> Phase {
  if symbol == '\n' {
    return if fence is :whole { :text } else { :front_matter(opened, :empty) }
  }

  if symbol is not '#' | ' ' and fence is :spaced_hash { return :stopped(:front_matter, opened) }
  :front_matter(opened, match fence {
    _ if symbol == '#' and @lines.is_blank => :hash
    :hash if symbol == ' ' => :spaced_hash
    :spaced_hash => :spaced_hash
    :empty if symbol == '-' => :dash
    :empty if symbol == '.' => :dot
    :dash if symbol == '-' => :two_dashes
    :dot if symbol == '.' => :two_dots
    :two_dashes if symbol == '-' => :whole
    :two_dots if symbol == '.' => :whole
    :whole if symbol == ' ' => :whole
    else => :other
  })
}

spec fn next_margin(margin: Margin, byte: u8) -> Margin {
  if margin is :indented or (margin is :empty and byte == '\t') { return :indented }
  match margin {
    _ if byte != ' ' => :other
    :empty => :one
    :one => :two
    :two => :three
    :three | :indented => :indented
    :other => :other
  }
}

pub spec fn State.entry(self, role: Role, start: Int, end: Int) -> Entry {
  Entry { role, start, end, section: @finished.size }
}

pub spec fn State.past_note(self) -> State {
  note = @note else return self
  State { ..self, note: none, labels: @labels + [note] }
}

spec fn State.in_heading(self, opened: Spot, row: Row) -> State {
  if @footnote is not none { return @past_paragraph() }

  heading = State { ..@past_paragraph(), is_in_heading: true }
  begun = if row.level == 1 {
    State { ..heading, section: Stretch { heading: opened }, finished: @finished + [@section] }
  } else {
    heading
  }

  if row.words <= 0 { return begun }
  begun.with_words(row.words, row.signs).spaced_if(not row.is_in_word)
}

pub spec fn State.in_text(self, symbol: u8, here: Spot) -> State {
  match symbol {
    '\n' if @lines.is_blank or (@is_in_heading and @footnote is none) => @past_paragraph()
    '\n' | ' ' => @spaced()
    '*' | '_' => self
    '<' => @in_phase(:angle(here))
    '^' if @footnote is none and @note is none => @in_phase(:caret(here))
    '#' if @lines.is_blank => @in_phase(:hashes(here, 1))
    '>' if @lines.is_blank => @in_phase(:quotation)
    '\\' => @in_phase(:backslash)
    '[' => @in_phase(:square(@lines.is_blank))
    ']' if @open_brackets() > 0 => @with_brackets(-1).in_phase(:bracket)
    ']' if @footnote is not none => State { ..self, footnote: none }
    else => @printed()
  }
}

// The state once the signs that were held back have turned out not to begin any markup.
pub spec fn State.settled(self) -> State {
  match @phase {
    :angle(_) | :bracket | :caret(_) => @printed().in_phase(:text)
    :square(_) => @bracketed().in_phase(:text)
    :square_caret(_, _) => @bracketed().printed().in_phase(:text)
    :label(_, _, size) => @bracketed().printed().with_characters(size).in_phase(:text)
    :label_end(_, _, _) if @note is not none => @printed().in_phase(:text)
    :label_end(_, start, end) => State {
      ..self,
      phase: :text,
      labels: @labels + [@entry(:mark, start, end)],
    }
    :hashes(_, count) | :dashes(_, count) => @printed().with_characters(count - 1).in_phase(:text)
    :spaced_hashes(_, row) => @with_words(1 + row.words, row.level + row.signs).in_phase(:text)
    :spaced_dashes(_) => @printed().with_characters(2).spaced().in_phase(:text)
    :quotation | :backslash | :command | :top => @in_phase(:text)
    else => self
  }
}

// The state once the line has turned out to have some text in it, and that's about to be read. That
// text ends a margin, is a heading's title, and continues no markup.
pub spec fn State.resumed(self) -> State {
  opaque

  claim result.margin is none and result.lines == @lines

  @past_margin().with_title().settled()
}

pub spec fn State.in_phase(self, phase: Phase) -> State { State { ..self, phase } }

pub spec fn State.past_paragraph(self) -> State {
  if @footnote is some(footnote) { return @in_phase(:stopped(:footnote, footnote.opened)) }
  margin = if @note is not none { some(Margin.empty) } else { @margin }
  State { ..self, margin, gap: :paragraph, brackets: 0, is_in_heading: false }
}

pub spec fn State.spaced(self) -> State {
  if @footnote is some(footnote) {
    return State { ..self, footnote: Footnote { ..footnote, is_in_word: false } }
  }

  State { ..self, gap: if @gap is :nothing { :space } else { @gap } }
}

pub spec fn State.spaced_if(self, is_spaced: Bool) -> State {
  if is_spaced { @spaced() } else { self }
}

pub spec fn State.printed(self) -> State {
  if @footnote is some(footnote) {
    added = Sums { footnote_words: Int(not footnote.is_in_word) }
    return State { ..@with_more(added), footnote: Footnote { ..footnote, is_in_word: true } }
  }

  added = Sums { words: Int(@gap is not :nothing), spaces: Int(@gap is :space), characters: 1 }
  State { ..@with_more(added), gap: :nothing }
}

// The state after one or more words of a line, which have this many characters in all.
pub spec fn State.with_words(self, words: Int, characters: Int) -> State {
  @printed().with_more(
    if @footnote is none {
      Sums { words: words - 1, spaces: words - 1, characters: characters - 1 }
    } else {
      Sums { footnote_words: words - 1 }
    }
  )
}

pub spec fn State.bracketed(self) -> State { @with_characters(1).with_brackets(1) }

pub spec fn State.with_characters(self, more: Int) -> State {
  @with_more(Sums { characters: if @footnote is none { more } else { 0 } })
}

pub spec fn State.with_more(self, added: Sums) -> State {
  if @note is some(note) {
    return State { ..self, note: Entry { ..note, words: note.words + added.words } }
  }

  State { ..self, section: Stretch { heading: @section.heading, sums: @section.sums.plus(added) } }
}

pub spec fn State.open_brackets(self) -> Int {
  if @footnote is some(footnote) { footnote.brackets } else { @brackets }
}

pub spec fn State.with_brackets(self, more: Int) -> State {
  footnote = @footnote else return State { ..self, brackets: @brackets + more }
  State { ..self, footnote: Footnote { ..footnote, brackets: footnote.brackets + more } }
}

pub spec fn Sums.plus(self, other: Sums) -> Sums {
  Sums {
    words: @words + other.words,
    footnote_words: @footnote_words + other.footnote_words,
    spaces: @spaces + other.spaces,
    characters: @characters + other.characters,
  }
}
