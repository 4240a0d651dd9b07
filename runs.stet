// Measures runs of ordinary prose, 64 bytes at a time.

import masks

// A stretch of text with only printed characters and plain spaces.
pub data Run { end: Size, words: Int, characters: Int, ends_in_space: Bool }

// A block of 64 bytes, and the two after it that may belong to its last character.
const bytes_needed = 66

// Returns the run that starts at an offset, which may be empty. A word is counted if it follows a
// space. The run always ends before the text does.
pub inline fn run_at(text: [u8], start: Size, is_after_space: Bool) -> Run {
  var run = Run { end: start, words: 0, characters: 0, ends_in_space: is_after_space }
  while run.end + bytes_needed <= text.size {
    block = run_in_block(text, run.end, run.ends_in_space)
    is_whole = block.end == run.end + 64
    run = Run {
      ..block,
      words: run.words + block.words,
      characters: run.characters + block.characters,
    }

    if not is_whole { break }
  }

  run
}

inline fn run_in_block(text: [u8], at: Size, is_after_space: Bool) -> Run {
  require at + bytes_needed <= text.size

  spaces = masks.bitmask_x64(k => text[at + k] == ' ')
  inner = masks.bitmask_x64(k => is_inner_byte(text[at + k]))
  marks = masks.bitmask_x64(
    k => may_be_markup(text[at + k])
      | may_be_unprinted(text[at + k], text[at + k + 1], text[at + k + 2])
  )
  after_space = (spaces <<% 1) | u64(is_after_space)

  // A character's inner byte after a space belongs to that space, and mustn't begin a word.
  stops = marks | (inner & after_space)
  printed = ~(spaces | inner)
  if stops == 0 {
    return Run {
      end: at + 64,
      words: (printed & after_space).count_ones(),
      characters: printed.count_ones(),
      ends_in_space: spaces >> 63 == 1,
    }
  }

  size = masks.first_set_bit(stops)
  kept = printed & ((u64(1) << size) - 1)
  Run {
    end: at + size,
    words: (kept & after_space).count_ones(),
    characters: kept.count_ones(),
    ends_in_space: (after_space >> size) & 1 == 1,
  }
}

// These tests use & and | so that they have no branches, and become vector instructions.

inline fn is_inner_byte(byte: u8) -> Bool { byte & 0xc0 == 0x80 }

// Control characters, *, <, and the five from [ to _. A # only matters at the start of a line.
inline fn may_be_markup(byte: u8) -> Bool {
  (byte < ' ') | (byte == '*') | (byte == '<') | (byte -% '[' <= 4)
}

// Whether these bytes may begin a space beyond ASCII, or a byte-order mark. Curly quotes, dashes
// and ellipses don't, so that they stay in the run.
inline fn may_be_unprinted(first: u8, second: u8, third: u8) -> Bool {
  ((first == 0xc2) & ((second == 0x85) | (second == 0xa0)))
    | ((first == 0xe1) & (second == 0x9a))
    | ((first == 0xe2) & ((third <= 0x8a) | (third == 0x9f) | (third >= 0xa8)))
    | ((first == 0xe3) & (third == 0x80))
    | ((first == 0xef) & (second == 0xbb))
}
