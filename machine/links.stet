// Reads square brackets, and the target that makes a link of them.

part of machine

// A [ may begin a link whose text prints nothing, so it doesn't begin a word.
fn Machine.open_bracket(edit self) {
  @add(characters: 1)
  @flow.brackets += 1
}

// A ] that closes a [ is held back, since a ( after it would make a link.
fn Machine.close_bracket(edit self) {
  @flow.brackets -= 1
  @mode = :bracket
}

inline fn Machine.read_after_bracket(edit self, symbol: u8, offset: Size) -> Bool {
  if symbol != '(' { return false }
  @add(characters: -1)  // The link's [ isn't printed after all.
  @begin_target(offset)
  true
}

fn Machine.begin_target(edit self, offset: Size) { @open(:target(depth: 0, lead: :other), offset) }

// A target has to close in its paragraph. `depth` of its own parentheses are open.
inline fn Machine.read_target(edit self, depth: Int, lead: Lead, symbol: u8) -> Bool {
  @mode = match symbol {
    _ if @leaves_paragraph(lead, symbol) =>
      :stopped(Opening { markup: :link_target, place: @opened })
    '(' => :target(depth + 1, :other)
    ')' => if depth > 0 { :target(depth - 1, :other) } else { :text }
    else => :target(depth, @lead_after(lead, symbol))
  }

  true
}
