test "every character has one symbol, and the spaces are Unicode's" {
  for code in 0..=0x10_ffff {
    character = Char.of(u32(code)) else continue
    if code == 0xfeff { continue }

    text = "{character}"
    expected: u8 = if character is '\n' | '\r' {
      '\n'
    } else if character.is_space() {
      ' '
    } else {
      text[0]
    }

    expect symbol_at(text, 0) == expected
    for at in 1..text.size { expect symbol_at(text, at) is none }
  }
}

test "a byte-order mark and the CR of a CR LF aren't characters" {
  expect symbol_at("\u{feff}", 0) is none
  expect symbol_at("\r\n", 0) is none
}
