import ./bits { has }
import ./symbols { symbol_at }

// Each character is in a block of its own, so that no other can bring it under doubt.
test "every character of up to three bytes is in the sets that its symbol belongs to" {
  set_time_limit(120s)
  var window = Window {}
  for first in 0..0x1_0000 by block_count {
    var text = List<u8>()
    for code in first..first + block_count {
      text.extend("{Char.of(u32(code)) else 'a'}".pad_end(block_size, 'a').bytes[..block_size])
    }

    window.move_to(concat([text, "aa"]), 0, text.size, 1, true)
    for at in 0..text.size by block_size {
      symbol = symbol_at(text, at)
      is_sign = window.signs[window.next_sign] == at
      window.next_sign += Int(is_sign)
      expect has(window.breaks, at) == (symbol is some('\n'))
      expect has(window.flags.spaces, at) == (symbol is some(' ' | '\n'))
      expect is_sign == (symbol is some('#' | '<' | '>' | '[' | '\\' | ']' | '^'))
      expect has(window.flags.printed, at)
        == not (symbol is none | some(' ' | '\n' | '*' | '_') or is_sign)
    }
  }
}
