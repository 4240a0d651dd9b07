// Reads the > signs that start a line of a block quotation.

part of machine

// They print nothing, and a line that has nothing else is blank.
inline fn Machine.read_quotation(edit self, symbol: u8) -> Bool {
  if symbol == '\n' {
    @mode = :text
    @end_paragraph()
  }

  symbol is '>' | ' ' | '\n'
}
