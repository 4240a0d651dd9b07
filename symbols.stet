// Turns UTF-8 into the symbols that the state machine reads, one for each character.

part proofs/symbols

pub const line_endings = ascii_set("\r\n")

// Returns the symbol for the character that starts at an offset. That's '\n' for any line ending,
// ' ' for any other white space, and otherwise the character's first byte. Returns none inside a
// character, for the CR of a CR LF, and for a byte-order mark.
pub inline fn symbol_at(text: [u8], at: Size) -> u8? {
  require at < text.size
  claim result == symbol_in(text, at)

  match text[at] {
    '\r' => if text.get(at + 1) is some('\n') { none } else { some('\n') }
    '\t' | 0x0b | 0x0c => some(' ')
    0x80..=0xbf => none
    0xc0..=0xff => wide_symbol(text[at], text.get(at + 1), text.get(at + 2))
    else => some(text[at])
  }
}

// The symbol for a character beyond ASCII, given the bytes that it starts with.
fn wide_symbol(first: u8, second: u8?, third: u8?) -> u8? {
  match (first, second, third) {
    (0xc2, some(0x85 | 0xa0), _) => some(' ')  // Next line, and the no-break space
    (0xe1, some(0x9a), some(0x80)) => some(' ')  // The Ogham space
    (0xe2, some(0x80), some(0x80..=0x8a | 0xa8 | 0xa9 | 0xaf)) => some(' ')  // Typographic spaces
    (0xe2, some(0x81), some(0x9f)) => some(' ')  // The mathematical space
    (0xe3, some(0x80), some(0x80)) => some(' ')  // The ideographic space
    (0xef, some(0xbb), some(0xbf)) => none  // A byte-order mark
    else => some(first)
  }
}
