// Says that following a name a character at a time finds just those that terms.stet lists.

part of names

// No spacing tag's name begins another, so any one of them can stand for `whole`.
spec fn Name.spelling(self) -> [u8] {
  match self {
    :empty => ""
    :b => "b"
    :bl => "bl"
    :blo => "blo"
    :bloc => "bloc"
    :block => "block"
    :blockq => "blockq"
    :blockqu => "blockqu"
    :blockquo => "blockquo"
    :blockquot => "blockquot"
    :d => "d"
    :di => "di"
    :h => "h"
    :l => "l"
    :t => "t"
    :whole => "p"
  }
}

// Whether this name turns out to be a spacing tag's, if it carries on at an offset.
pub spec fn Name.is_spacing_from(self, text: [u8], at: Int) -> Bool {
  opaque

  is_spacing_name(@spelling() + name_from(text, at))
}

proof fn letter_is_added(name: Name, letter: u8, rest: [u8]) {
  claim is_spacing_name(name.spelling() + ([letter] + rest))
      == (next(name, letter) is some(longer) and is_spacing_name(longer.spelling() + rest)) by {
    cases name
  }
}

pub proof fn name_starts(text: [u8], at: Int) {
  claim Name.empty.is_spacing_from(text, at) == is_spacing_name(name_from(text, at))
}

pub proof fn name_is_followed(name: Name, text: [u8], at: Int) {
  require at < text.size
  claim name.is_spacing_from(text, at) == match symbol_in(text, at) {
    none => name.is_spacing_from(text, at + 1)
    some(symbol) if is_end(symbol) => name is :whole
    some(symbol) => name.after(symbol) is some(longer) and longer.is_spacing_from(text, at + 1)
  }

  if symbol_in(text, at) is some(symbol) {
    letter_is_added(name, symbol.lower_ascii(), name_from(text, at + 1))
  }
}

// Whether a code that was reached at an offset is in keeping with the name's answer.
spec fn is_right(code: Code, text: [u8], at: Int, is_spacing: Bool) -> Bool {
  if code < unsure {
    return Name.all[code].is_spacing_from(text, at) == is_spacing
  }

  code == unsure or (code == spacing) == is_spacing
}

proof fn code_stays_right(code: Code, text: [u8], at: Int, is_spacing: Bool) {
  require 0 <= at < text.size, is_right(code, text, at, is_spacing)
  claim is_right(code_after(code, text[at]), text, at + 1, is_spacing)

  if code < unsure { name_is_followed(Name.all[code], text, at) }
}
