// Reads a [^label], which is a mark or starts a labelled note, and finds where a note ends.

part of machine

pub type Role = mark | note

// A mark or a labelled note: where its label's bytes are, and the index of the section that it
// stands in. A note's words are kept here and not in that section, since they may be another's.
pub data Label { role: Role, start: Int, end: Int, section: Int, words: Int = 0 }

// How much has been read of a [^label].
pub type LabelPart =
  | square                   // After the [
  | caret                    // After the ^
  | inside(characters: Int)  // These are printed if it turns out not to be a label
  | closed(end: Size)        // After the ] at this offset

// Only a label that starts its line can start a note. Any other is a mark, unless it's in a note.
inline fn Machine.read_label(
  edit self,
  part: LabelPart,
  starts_line: Bool,
  symbol: u8,
  offset: Size,
) -> Bool {
  match part {
    :square if symbol == '^' and @footnote is none and (starts_line or @note is none) =>
      @open(:label(:caret, starts_line), offset)
    :caret if symbol == '[' and @note is none => {
      @open_bracket()  // That was a [ and then a ^[…] footnote.
      @begin_footnote()
    }
    :caret if is_in_label(symbol) => @mode = :label(longer_label(0, symbol), starts_line)
    :inside(characters) if is_in_label(symbol) =>
      @mode = :label(longer_label(characters, symbol), starts_line)
    :inside(_) if symbol == ']' => @mode = :label(:closed(offset), starts_line)
    :closed(end) if symbol == ':' and starts_line => @begin_note(end)
    :closed(_) if symbol == '(' and @note is not none => {
      @print()  // A note has no marks, so that was a link's text.
      @begin_target(offset)
    }
    else => return false
  }

  true
}

inline fn is_in_label(symbol: u8) -> Bool {
  symbol is not ' ' | '\n' | '[' | ']' | '^' | '<' | '\\'
}

fn longer_label(characters: Int, symbol: u8) -> LabelPart {
  :inside(characters + Int(symbol is not '*' | '_'))
}

// A whole label in the body that doesn't start a note is a mark. Anything else is printed.
inline fn Machine.settle_label(edit self, part: LabelPart) {
  match part {
    :square => @open_bracket()
    :caret => @print_label(0)
    :inside(characters) => @print_label(characters)
    :closed(end) => if @note is none { @labels.push(@label(:mark, end)) } else { @print() }
  }
}

// Prints a [^ and this many more characters.
fn Machine.print_label(edit self, characters: Int) {
  @open_bracket()
  @print()
  @add(characters: characters)
}

// The label that has just been read, whose ] is at `end`.
fn Machine.label(self, role: Role, end: Size) -> Label {
  Label { role, start: @opened.offset + 1, end, section: @finished.size }
}

fn Machine.begin_note(edit self, end: Size) {
  @mode = :text
  @end_note()
  @end_paragraph()
  @note = @label(:note, end)
}

fn Machine.end_note(edit self) {
  if @note.take() is some(note) { @labels.push(note) }
}

// After each paragraph of a note, the machine is in a margin until some text decides whether the
// note goes on. This is how many spaces the line has had, until it's known whether it's indented.
pub type Margin = empty | one | two | three | indented | other

fn Machine.begin_margin(edit self) {
  if @note is not none { @margin = Margin.empty }
}

// Passes over the blank lines and the comments after a note's paragraph, up to the symbol that
// decides whether the note goes on. A line that begins in a comment keeps the margin as it was.
fn Machine.read_margin(edit self, margin: Margin, symbol: u8, byte: u8) {
  match (@mode, symbol) {
    (:text, '\n') => @margin = Margin.empty
    (:text, ' ' | '<') => @margin = in_margin(margin, byte)
    (:text, '>') if @is_line_blank => @margin = in_margin(margin, byte)
    (:quotation, ' ' | '\n' | '>') => {}
    (:angle, '!') | (:tag(:bang | :bang_dash, _), '-') | (:comment(_), _) => {}
    else => @leave_margin()
  }
}

table in_margin(margin: Margin, byte: u8) -> Margin {
  :empty    | '\t' => :indented
  :empty    | ' '  => :one
  :one      | ' '  => :two
  :two      | ' '  => :three
  :three    | ' '  => :indented
  :indented | _    => :indented
  _         | _    => :other
}

// The note goes on only if the line is indented.
pub fn Machine.leave_margin(edit self) {
  if @margin.take() is not none | some(:indented) { @end_note() }
}
