// Reads an escape sequence.

part of machine

// Letters after a backslash make a command such as \newpage, which prints nothing. Any other
// character but white space is printed, even if it would have been markup.
inline fn Machine.read_escape(edit self, symbol: u8) -> Bool {
  if symbol.is_letter() {
    @mode = :command
  } else if @mode is :backslash and symbol is not ' ' | '\n' {
    @print()
    @mode = :text
  } else {
    return false
  }

  true
}
