// Recognizes the name of a spacing tag, which is one that counts as white space, such as <br>.

part proofs/names

import ./symbols { symbol_in }
import ./terms { is_spacing_name, name_from }

// The letters that a name has had so far, or `whole` once they're all of a spacing tag's name.
pub type Name =
  | empty
  | b
  | bl
  | blo
  | bloc
  | block
  | blockq
  | blockqu
  | blockquo
  | blockquot
  | d
  | di
  | h
  | l
  | t
  | whole

pub inline fn is_end(symbol: u8) -> Bool { symbol is ' ' | '\n' | '/' | '>' }

// The name with one more character, or none if no spacing tag's name starts that way.
pub inline fn Name.after(self, symbol: u8) -> Name? { next(self, symbol.lower_ascii()) }

table next(name: Name, letter: u8) -> Name? {
  :empty     | 'b'              => Name.b
  :b         | 'r'              => Name.whole
  :b         | 'l'              => Name.bl
  :bl        | 'o'              => Name.blo
  :blo       | 'c'              => Name.bloc
  :bloc      | 'k'              => Name.block
  :block     | 'q'              => Name.blockq
  :blockq    | 'u'              => Name.blockqu
  :blockqu   | 'o'              => Name.blockquo
  :blockquo  | 't'              => Name.blockquot
  :blockquot | 'e'              => Name.whole
  :empty     | 'd'              => Name.d
  :d         | 'i'              => Name.di
  :di        | 'v'              => Name.whole
  :empty     | 'h'              => Name.h
  :h         | 'r' or '1'..='6' => Name.whole
  :empty     | 'l'              => Name.l
  :l         | 'i'              => Name.whole
  :empty     | 'p'              => Name.whole
  :empty     | 't'              => Name.t
  :t         | 'd' or 'h'       => Name.whole
  _          | _                => none
}

// Whether the name that starts here is a spacing tag's, or none if the machine has to read it. Four
// bytes settle most names, and take no branch, since the processor can't predict the next tag.
pub inline fn is_spacing_at(bytes: [u8], start: Size) -> Bool? {
  spec is_spacing = is_spacing_name(name_from(bytes, start))
  claim if result is some(answer) { answer == is_spacing }
  claim never panics
  claim terminates

  if start + 4 > bytes.size { return none }

  var code: Code = 0, at = start + 4
  for k in 0..4 {
    // The code stands for the bytes that have been read.
    invariant is_right(code, bytes, start + k, is_spacing)

    proof code_stays_right(code, bytes, start + k, is_spacing)
    code = steps.look_up(code, bytes[start + k])
  }

  while code < spacing {
    invariant 0 <= at <= bytes.size and is_right(code, bytes, at, is_spacing)
    decreases bytes.size - at

    if code == unsure or at == bytes.size { return none }
    code = steps.look_up(code, bytes[at])
    at += 1
  }

  code == spacing
}

// A Name's position, or one of the three below, which no later byte changes.
type Code = u8 where it < code_count

const unsure = u8(Name.all.size)  // After a byte that may not be its own symbol
const spacing = unsure + 1
const other = unsure + 2
const code_count = Int(other) + 1

fn code_after(code: Code, byte: u8) -> Code {
  if code >= unsure { return code }
  if byte is not ' '..='~' { return unsure }

  name = Name.all[code]
  if is_end(byte) {
    return if name is :whole { spacing } else { other }
  }

  if name.after(byte) is some(longer) { u8(Int(longer)) } else { other }
}

// Each answer of code_after, worked out when the program is built.
type Steps { codes: [Code; code_count * 256] }
  claim every at, code in @codes { code == code_after(u8(at / 256), u8(at % 256)) }

const steps = Steps.new()

fn Steps.new() -> Steps {
  var codes: [Code; code_count * 256] = [0; code_count * 256]
  for at in 0..codes.size { codes[at] = code_after(u8(at / 256), u8(at % 256)) }
  Steps { codes }
}

inline fn Steps.look_up(self, code: Code, byte: u8) -> Code {
  claim result == code_after(code, byte)

  @codes[Int(code) * 256 + byte]
}
