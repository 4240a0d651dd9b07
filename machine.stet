// The state machine that defines the markup. It reads one symbol at a time, and never looks ahead.

import ./counts { Counts }

// The kinds of markup that have to be closed.
pub type Markup = tag | comment

// Lines are numbered from 1, and an offset counts bytes from 0.
pub data Place { line: Int, offset: Size }
pub data Opening { markup: Markup, place: Place }

// What a scan of a whole manuscript finds.
pub data Tally { counts: Counts, unclosed: Opening? }

// What has come since the last printed character.
pub type Gap = nothing | space | paragraph

pub type Mode =
  | text
  | angle  // After a <, which may open a tag
  | tag(TagPart)
  | comment(Dashes)
  | stopped(Opening)  // This markup can no longer be closed, so the rest isn't counted

// A tag that has only had <! or <!- may yet turn out to be a comment.
pub type TagPart = bang | bang_dash | unquoted | quoted

// How much of a comment's closing --> has just been read.
pub type Dashes = zero | one | two

pub data Machine {
  mode: Mode = :text,
  line: Int = 1,

  // Whether the line has had only spaces so far.
  is_line_blank: Bool = true,

  // Where the latest tag or comment was opened.
  opened: Place = Place { line: 1, offset: 0 },
  gap: Gap = :paragraph,
  counts: Counts = Counts {},
}

// Reads one of the symbols that symbols.stet makes, which was found at this offset.
pub fn Machine.step(edit self, symbol: u8, offset: Size) {
  if @mode is :stopped(_) { return }

  if not @read_markup(symbol) {
    @settle()
    @read_text(symbol, offset)
  }

  if symbol == '\n' { @line += 1 }
  if symbol != ' ' { @is_line_blank = symbol == '\n' }
}

// Ends the manuscript.
pub fn Machine.finish(take self) -> Tally {
  @settle()
  Tally { counts: @counts, unclosed: @unclosed() }
}

// The markup that would be unclosed if the manuscript ended here.
fn Machine.unclosed(self) -> Opening? {
  match @mode {
    :stopped(opening) => opening
    :tag(_) => Opening { markup: :tag, place: @opened }
    :comment(_) => Opening { markup: :comment, place: @opened }
    :text | :angle => none
  }
}

// Returns true if the symbol continues the markup that's being read, and false if it's text.
fn Machine.read_markup(edit self, symbol: u8) -> Bool {
  match @mode {
    :angle if symbol == '!' => @mode = :tag(:bang)
    :angle if symbol is 'a'..='z' | 'A'..='Z' | '/' | '?' => @mode = :tag(:unquoted)
    :tag(part) => @mode = @mode_in_tag(part, symbol)
    :comment(dashes) => @mode = mode_in_comment(dashes, symbol)
    else => return false
  }

  true
}

// A tag is given up at the next < or blank line. Otherwise one that lacked its > would silently
// hide everything up to the end of the next tag.
fn Machine.mode_in_tag(self, part: TagPart, symbol: u8) -> Mode {
  unclosed = Mode.stopped(Opening { markup: :tag, place: @opened })
  match (part, symbol) {
    (_, '\n') if @is_line_blank => unclosed
    (:quoted, '"') => :tag(:unquoted)
    (:quoted, _) | (_, '"') => :tag(:quoted)
    (_, '<') => unclosed
    (_, '>') => :text
    (:bang, '-') => :tag(:bang_dash)
    (:bang_dash, '-') => :comment(:zero)
    else => :tag(:unquoted)
  }
}

table mode_in_comment(dashes: Dashes, symbol: u8) -> Mode {
  :zero | '-' => :comment(:one)
  _     | '-' => :comment(:two)
  :two  | '>' => :text
  _     | _   => :comment(:zero)
}

// Prints the marks that were held back in case they began some markup, now that they haven't.
fn Machine.settle(edit self) {
  match @mode {
    :angle => @print()
    :text | :tag(_) | :comment(_) | :stopped(_) => return
  }

  @mode = :text
}

fn Machine.read_text(edit self, symbol: u8, offset: Size) {
  match symbol {
    '\n' if @is_line_blank => @gap = :paragraph
    '\n' | ' ' => if @gap is :nothing { @gap = :space }
    '*' | '_' => {}
    '<' => {
      @mode = :angle
      @opened = Place { line: @line, offset }
    }
    else => @print()
  }
}

// Counts a printed character. A space is only counted once a word follows it in its paragraph.
fn Machine.print(edit self) {
  @counts.body_words += Int(@gap is not :nothing)
  @counts.characters_with_spaces += 1 + Int(@gap is :space)
  @counts.characters_without_spaces += 1
  @gap = :nothing
}
