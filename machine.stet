// The state machine that defines the markup. It reads one symbol at a time, and never looks ahead.

import ./counts { Counts }

// What has come since the last printed character.
pub type Gap = nothing | space | paragraph

pub data Machine {
  // Whether the line has had only spaces so far.
  is_line_blank: Bool = true,
  gap: Gap = :paragraph,
  counts: Counts = Counts {},
}

// Reads one of the symbols that symbols.stet makes.
pub fn Machine.step(edit self, symbol: u8) {
  @read_text(symbol)
  if symbol == '\n' { @is_line_blank = true } else if symbol != ' ' { @is_line_blank = false }
}

fn Machine.read_text(edit self, symbol: u8) {
  match symbol {
    '\n' if @is_line_blank => @gap = :paragraph
    '\n' | ' ' => if @gap is :nothing { @gap = :space }
    '*' | '_' => {}
    else => @print()
  }
}

// Counts a printed character. A space is only counted once a word follows it in its paragraph.
fn Machine.print(edit self) {
  @counts.body_words += Int(@gap is not :nothing)
  @counts.characters_with_spaces += 1 + Int(@gap is :space)
  @counts.characters_without_spaces += 1
  @gap = :nothing
}
