// Describes a text's symbols and lines for the proofs.

part of symbols

// What symbol_at returns, for a text of any size.
pub spec fn symbol_in(text: [u8], at: Int) -> u8? {
  opaque
  spec byte = byte_in(text, at)
  claim if not (0 <= at < text.size) {
    result is none
  } else if byte == '\r' {
    if byte_in(text, at + 1) == '\n' { result is none } else { result is some('\n') }
  } else if byte is '\t' | 0x0b | 0x0c {
    result is some(' ')
  } else if byte < 0xc0 {
    if byte < 0x80 { result == some(byte) } else { result is none }
  } else {
    result is none | some(' ') or result == some(byte)
  }

  if not (0 <= at < text.size) { return none }
  (first, second, third) = (text[at], byte_in(text, at + 1), byte_in(text, at + 2))
  if first == '\r' {
    return if second == '\n' { none } else { some('\n') }
  }

  if 0x80 <= first <= 0xbf or is_byte_order_mark(first, second, third) { return none }
  if first is '\t' | 0x0b | 0x0c or is_other_space(first, second, third) { return ' ' }
  first
}

pub spec fn byte_in(text: [u8], at: Int) -> u8 {
  if 0 <= at < text.size { text[at] } else { 0 }
}

pub spec fn is_byte_order_mark(first: u8, second: u8, third: u8) -> Bool {
  first == 0xef and second == 0xbb and third == 0xbf
}

// Whether these bytes start with a space that's beyond ASCII.
pub spec fn is_other_space(first: u8, second: u8, third: u8) -> Bool {
  (first == 0xc2 and second is 0x85 | 0xa0)
    or (first == 0xe1 and second == 0x9a and third == 0x80)
    or (first == 0xe2 and second == 0x80 and third is 0x80..=0x8a | 0xa8 | 0xa9 | 0xaf)
    or (first == 0xe2 and second == 0x81 and third == 0x9f)
    or (first == 0xe3 and second == 0x80 and third == 0x80)
}

// The number of the line that's being read, and whether it has had only spaces so far.
pub spec data Lines { number: Int = 1, is_blank: Bool = true }

pub spec fn Lines.past(self, symbol: u8?) -> Lines {
  if symbol is none | some(' ') { return self }
  Lines { number: @number + Int(symbol is some('\n')), is_blank: symbol is some('\n') }
}

pub spec fn Lines.after(self, text: [u8], start: Int, end: Int) -> Lines {
  claim @number <= result.number <= @number + max(end - start, 0)
  decreases end - start

  if end <= start { self } else { @after(text, start, end - 1).past(symbol_in(text, end - 1)) }
}

pub proof fn lines_carry_on(first: Lines, text: [u8], origin: Int, start: Int, end: Int) {
  require 0 <= origin <= start <= end <= text.size
  claim first.after(text[origin..], 0, start - origin).after(text, start, end)
    == first.after(text[origin..], 0, end - origin)
  decreases end - start

  if start < end { lines_carry_on(first, text, origin, start, end - 1) }
}
