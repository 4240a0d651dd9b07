// The state machine that defines the markup. It reads one symbol at a time, and never looks ahead.
//
// This file has the step, and the counting. Each kind of markup has its own part in machine/, whose
// `read_` function returns true if it took the symbol, and false if its markup is over.

part machine/escapes, machine/footnotes, machine/front_matter, machine/headings, machine/links
part machine/notes, machine/quotations, machine/tags, proofs/machine

import ./counts { Counts }
import ./model { Entry, Outcome, Phase, Row, Spot, State, Stretch, Sums, max_size }
import ./names { Name }
import ./symbols { Lines }

// The kinds of markup that have to be closed.
pub type Markup = tag | comment | link_target | footnote | front_matter

// Lines are numbered from 1, and an offset counts bytes from 0.
pub data Place { line: Int, offset: Size }
pub data Opening { markup: Markup, place: Place }

// A chapter, or the text before the first one, which has no heading.
pub data Section { heading: Place? = none, counts: Counts = Counts {} }

// What a scan of a whole manuscript finds.
pub data Tally { sections: List<Section>, labels: List<Label>, unclosed: Opening? }

// What has come since the last printed character.
pub type Gap = nothing | space | paragraph

// How a paragraph or a footnote stands. `brackets` is how many square brackets are open in it.
pub data Flow { gap: Gap = :paragraph, brackets: Int = 0 }

// The markup that's being read. The part in machine/ for each kind says what its modes hold.
pub type Mode =
  | text
  | top(TopPart)  // On the first line, while it may open front matter
  | front_matter(Fence)
  | hashes(Hashes)  // After the # signs that start a line, which may begin a heading
  | quotation  // After a block quotation's >, on a line that has had only those and white space
  | caret  // After a ^, which may open a footnote
  | label(part: LabelPart, starts_line: Bool)  // After a [, which may open a [^label]
  | bracket  // After a ] that ends a link's text if a ( comes next
  | target(depth: Int, lead: Lead)
  | angle  // After a <, which may open a tag or a comment
  | tag(TagPart, Lead)
  | comment(CommentPart)
  | backslash
  | command           // In the name of an escape sequence such as \newpage
  | stopped(Opening)  // This markup can no longer be closed, so the rest isn't counted

pub data Machine {
  mode: Mode = :top(:empty),
  line: Int = 1,

  // Whether the line has had only spaces so far.
  is_line_blank: Bool = true,

  // Where the latest markup was opened.
  opened: Place = Place { line: 1, offset: 0 },
  flow: Flow = Flow {},
  footnote: Footnote? = none,
  is_in_heading: Bool = false,

  // The labelled note that's being read. It's made of whole paragraphs, so it needn't keep the
  // body's flow.
  note: Label? = none,

  // Between a note's paragraph and the next, which may be more of the note, the line's indent.
  margin: Margin? = none,

  // The section that's being read, and those before it.
  section: Section = Section {},
  finished: List<Section> = [],

  // The marks so far, and the notes that have ended, in order.
  labels: List<Label> = [],
}

// Reads one of the symbols that symbols.stet makes, which was found at this offset. The byte that's
// there tells one kind of white space from another.
pub inline fn Machine.step(edit self, symbol: u8, byte: u8, offset: Size) {
  spec was = old self
  spec counted = old @section.counts
  proved require was.is_sound(offset), offset < max_size
  claim @state() == was.state().read(symbol, byte, offset)
  claim @is_sound(offset + 1) and @state().weight() <= was.state().weight() + 1 by {
    model.reading_is_sound(was.state(), symbol, byte, offset)
  }

  claim never panics

  // In text, a letter is counted as a word just when it starts one, and leaves the machine in it.
  claim if was.mode is :text and was.margin is none and symbol.is_letter() {
    @is_in_word() and @words() == was.words() + Int(was.flow.gap is not :nothing)
  }

  // An emphasis marker in a word changes nothing, so the word carries on after it.
  claim if was.is_in_word() and symbol is '*' | '_' { self == was }

  // Nothing in a footnote changes the body's counts or is a mark, and only a ] can end it.
  claim if was.footnote is not none {
    @section.counts == (Counts { ..counted, footnote_words: @section.counts.footnote_words })
      and @finished == was.finished
      and @labels == was.labels
      and (symbol == ']' or @footnote == was.footnote)
  }

  // Nothing in a labelled note changes a section's counts or is a mark. It ends only at a new
  // paragraph, a heading or another note.
  claim if was.note is some(note) {
    (@labels == was.labels and @section == was.section and @finished == was.finished)
      or (@labels == was.labels + [note]
        and (was.margin is not none
          or (was.mode is :hashes(hashes) and hashes.lead.is_spaced())
          or was.mode is :label(:closed(_), true)))
  }

  // Nothing outside a footnote adds a footnote word to a section.
  claim if was.footnote is none { @section.counts.footnote_words <= counted.footnote_words }

  // Nothing in a tag, a comment, a link's target or front matter is counted.
  claim if was.mode is :tag(_, _) | :comment(_) | :target(_, _) | :front_matter(_) {
    @section == was.section
      and @finished == was.finished
      and @state().past_note().labels == was.state().past_note().labels
  }

  if @mode is :stopped(_) { return }

  @decide_line(symbol, byte)
  spec ready = @state()
  if @mode is :text {
    // Most symbols come this way, which saves two jumps on the mode.
    @read_text(symbol, offset)
  } else if not @read_markup(symbol, offset) {
    proof model.settling_is_sound(ready)
    @settle()
    @read_text(symbol, offset)
  }

  if symbol == '\n' { @line += 1 }
  if symbol != ' ' { @is_line_blank = symbol == '\n' }
}

pub spec fn Machine.words(self) -> Int { @section.counts.words() + (@note?.words else 0) }

pub spec fn Machine.is_in_word(self) -> Bool {
  @mode is :text and @flow.gap is :nothing and not @is_line_blank
}

// Deals with what has been waiting to see what kind of line this is.
inline fn Machine.decide_line(edit self, symbol: u8, byte: u8) {
  spec was = old self
  proved require was.is_sound(max_size)
  claim @state() == was.state().in_margin(symbol, byte).titled(symbol)
  claim @state().follows(was.state(), 0) and @opened == was.opened by {
    model.margin_is_sound(was.state(), symbol, byte)
    model.title_is_sound(was.state().in_margin(symbol, byte), symbol)
  }

  claim never panics

  if @margin is some(margin) {
    @read_margin(margin, symbol, byte)
  } else if @is_at_title(symbol) {
    @begin_heading()
  }
}

// Returns true if the symbol continues the markup that's being read, and false if it's text.
inline fn Machine.read_markup(edit self, symbol: u8, offset: Size) -> Bool {
  spec was = old self
  proved require was.is_sound(max_size), offset < max_size
  claim result == was.state().continues(symbol) and 1 <= @opened.line <= @line
  claim if result {
    @state() == was.state().in_markup(symbol, Spot { line: was.line, offset })
  } else {
    self == was
  }

  claim never panics

  match @mode {
    :text => false
    :top(part) => @read_top(part, symbol, offset)
    :front_matter(fence) => @read_front_matter(fence, symbol)
    :hashes(hashes) => @read_hashes(hashes, symbol)
    :quotation => @read_quotation(symbol)
    :caret => @read_after_caret(symbol)
    :label(part, starts_line) => @read_label(part, starts_line, symbol, offset)
    :bracket => @read_after_bracket(symbol, offset)
    :target(depth, lead) => @read_target(depth, lead, symbol)
    :angle => @read_after_angle(symbol)
    :tag(part, lead) => @read_tag(part, lead, symbol)
    :comment(part) => @read_comment(part, symbol)
    :backslash | :command => @read_escape(symbol)
    :stopped(_) => true
  }
}

// Deals with what was held back in case some markup began or carried on, now that it hasn't.
fn Machine.settle(edit self) {
  proved require @is_sound(max_size)
  claim @state() == (old self).state().settled() and @opened == old @opened
  claim never panics

  match @mode {
    :angle | :bracket | :caret => @print()
    :label(part, _) => @settle_label(part)
    :hashes(hashes) => @settle_hashes(hashes)
    :top(part) => @settle_top(part)
    :quotation | :backslash | :command => {}
    :text | :target(_, _) | :tag(_, _) | :comment(_) | :front_matter(_) | :stopped(_) => return
  }

  @mode = :text
}

// Reads a symbol outside any markup, which may open some.
fn Machine.read_text(edit self, symbol: u8, offset: Size) {
  proved require @is_sound(max_size), @mode is :text
  claim @state() == (old self).state().in_text(symbol, Spot { line: old @line, offset })
  claim 1 <= @opened.line <= @line
  claim never panics

  match symbol {
    '\n' if @is_on_last_line() => @end_paragraph()
    '\n' | ' ' => @space()
    '*' | '_' => {}
    '<' => @open(:angle, offset)
    '^' if @footnote is none and @note is none => @open(:caret, offset)
    '#' if @is_line_blank => @open(:hashes(Hashes {}), offset)
    '>' if @is_line_blank => @mode = :quotation
    '\\' => @mode = :backslash
    '[' => @mode = :label(:square, starts_line: @is_line_blank)
    ']' if @flow.brackets > 0 => @close_bracket()
    ']' if @footnote is some(footnote) => @end_footnote(footnote.body)
    else => @print()
  }
}

// Starts a mode whose place may have to be reported.
fn Machine.open(edit self, mode: Mode, offset: Size) {
  @mode = mode
  @opened = Place { line: @line, offset }
}

// Ends the manuscript.
pub fn Machine.finish(take self) -> Tally {
  proved require @is_sound(max_size)
  claim result.outcome() == (old self).state().finish()
  claim never panics

  @leave_margin()
  @settle()
  @end_note()
  unclosed = @unclosed()
  @finished.push(@section)
  Tally { sections: @finished, labels: @labels, unclosed }
}

// The markup that would be unclosed if the manuscript ended here.
fn Machine.unclosed(self) -> Opening? {
  match @mode {
    :stopped(opening) => opening
    :tag(_, _) => Opening { markup: :tag, place: @opened }
    :comment(_) => Opening { markup: :comment, place: @opened }
    :target(_, _) => Opening { markup: :link_target, place: @opened }
    :front_matter(:whole) => none
    :front_matter(_) => Opening { markup: :front_matter, place: @opened }
    :text
      | :angle
      | :bracket
      | :caret
      | :hashes(_)
      | :quotation
      | :backslash
      | :command
      | :label(_, _)
      | :top(_) => @footnote.map(footnote => Opening { markup: :footnote, place: footnote.opened })
  }
}

// Whether the line that's being read will end its paragraph, if it has no more in it.
fn Machine.is_on_last_line(self) -> Bool {
  @is_line_blank or (@is_in_heading and @footnote is none)
}

// Whether a symbol in a tag or a target shows that its paragraph is over.
fn Machine.leaves_paragraph(self, lead: Lead, symbol: u8) -> Bool {
  (symbol == '\n' and @is_on_last_line()) or lead.begins_heading(symbol)
}

// A footnote has to close in its paragraph, or one that lacked its ] would take in the whole book.
fn Machine.end_paragraph(edit self) {
  if @footnote is some(footnote) {
    @mode = :stopped(Opening { markup: :footnote, place: footnote.opened })
  } else {
    @flow = Flow {}
    @is_in_heading = false
    @begin_margin()
  }
}

fn Machine.space(edit self) {
  if @flow.gap is :nothing { @flow.gap = :space }
}

// Counts a printed character. A space is only counted once a word follows it in its paragraph.
fn Machine.print(edit self) {
  @add(words: Int(@flow.gap is not :nothing), spaces: Int(@flow.gap is :space), characters: 1)
  @flow.gap = :nothing
}

// Prints one or more words of a line, which have this many characters in all.
fn Machine.print_words(edit self, words: Int, characters: Int) {
  @print()
  @add(words: words - 1, spaces: words - 1, characters: characters - 1)
}

// Adds to the count of whatever is being read. Only the body's characters are counted.
fn Machine.add(edit self, words: Int = 0, spaces: Int = 0, characters: Int = 0) {
  if @footnote is not none {
    @section.counts.footnote_words += words
  } else {
    @add_to_main_text(words, spaces, characters)
  }
}

// Adds to the count of the labelled note that's being read, or else of the body.
pub inline fn Machine.add_to_main_text(edit self, words: Int, spaces: Int, characters: Int) {
  if edit @note is some(note) {
    note.words += words
  } else {
    edit counts = @section.counts
    counts.body_words += words
    counts.characters_with_spaces += characters + spaces
    counts.characters_without_spaces += characters
  }
}
