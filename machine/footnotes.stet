// Opens and closes a ^[…] footnote.

part of machine

// An open footnote keeps the body's flow, which carries on after it as if it weren't there.
pub data Footnote { opened: Place, body: Flow }

inline fn Machine.read_after_caret(edit self, symbol: u8) -> Bool {
  if symbol != '[' { return false }
  @begin_footnote()
  true
}

fn Machine.begin_footnote(edit self) {
  @footnote = Footnote { opened: @opened, body: @flow }
  @flow = Flow {}
  @mode = :text
}

fn Machine.end_footnote(edit self, body: Flow) {
  @flow = body
  @footnote = none
}
