// Measures runs of ordinary prose, 64 bytes at a time.

import masks

// What a stretch of prose ends with.
pub type Ending = word | space | line_break

// A stretch of text with only printed characters, plain spaces and single line breaks.
pub data Run {
  end: Size,
  ending: Ending,
  words: Int = 0,
  characters: Int = 0,
  line_breaks: Int = 0,
}

// A block of 64 bytes, and the two after it that may belong to its last character.
const bytes_needed = 66

// Returns the run that starts at an offset, given how the prose before it ended. The run may be
// empty, and always ends before the text does.
pub inline fn run_at(text: [u8], start: Size, before: Ending) -> Run {
  var run = Run { end: start, ending: before }
  while run.end + bytes_needed <= text.size {
    block = run_in_block(text, run.end, run.ending)
    is_whole = block.end == run.end + 64
    run = run.followed_by(block)
    if not is_whole { break }
  }

  run
}

inline fn Run.followed_by(self, next: Run) -> Run {
  Run {
    ..next,
    words: @words + next.words,
    characters: @characters + next.characters,
    line_breaks: @line_breaks + next.line_breaks,
  }
}

// Each mask has a bit for each byte of the block.
inline fn run_in_block(text: [u8], at: Size, before: Ending) -> Run {
  require at + bytes_needed <= text.size

  breaks = masks.bitmask_x64(k => text[at + k] == '\n')
  spaces = masks.bitmask_x64(k => text[at + k] == ' ') | breaks
  hashes = masks.bitmask_x64(k => text[at + k] == '#')
  silent = masks.bitmask_x64(k => is_silent(text[at + k], text[at + k + 1]))
  marks = masks.bitmask_x64(
    k => may_be_markup(text[at + k])
      | may_be_unprinted(text[at + k], text[at + k + 1], text[at + k + 2])
  )
  after_space = (spaces <<% 1) | u64(before is not :word)
  after_break = (breaks <<% 1) | u64(before is :line_break)

  // A line that starts with a space or a # may be blank or a heading. A silent byte after a space
  // would hide the start of the next word.
  stops = (marks & ~(breaks | silent)) | (after_break & (spaces | hashes)) | (after_space & silent)
  printed = ~(spaces | silent)

  // This is a branch so that the next block's address doesn't wait for this one's masks.
  if stops == 0 {
    return Run {
      end: at + 64,
      ending: ending_at(spaces, breaks, 63),
      words: (printed & after_space).count_ones(),
      characters: printed.count_ones(),
      line_breaks: breaks.count_ones(),
    }
  }

  size = masks.first_set_bit(stops)
  kept = (u64(1) << size) - 1
  Run {
    end: at + size,
    ending: ending_at(after_space, after_break, size),
    words: (printed & after_space & kept).count_ones(),
    characters: (printed & kept).count_ones(),
    line_breaks: (breaks & kept).count_ones(),
  }
}

inline fn ending_at(spaces: u64, breaks: u64, lane: masks.Lane64) -> Ending {
  if (breaks >> lane) & 1 == 1 {
    :line_break
  } else if (spaces >> lane) & 1 == 1 {
    :space
  } else {
    :word
  }
}

// These tests use & and | so that they have no branches, and become vector instructions.

// A byte inside a character, or the CR of a CR LF.
inline fn is_silent(byte: u8, next: u8) -> Bool {
  (byte & 0xc0 == 0x80) | ((byte == '\r') & (next == '\n'))
}

// Control characters, *, <, and the five from [ to _.
pub inline fn may_be_markup(byte: u8) -> Bool {
  (byte < ' ') | (byte == '*') | (byte == '<') | (byte -% '[' <= 4)
}

// Whether these bytes may begin a space beyond ASCII, or a byte-order mark. Curly quotes, dashes
// and ellipses don't, so that they stay in the run.
inline fn may_be_unprinted(first: u8, second: u8, third: u8) -> Bool {
  ((first == 0xc2) & ((second == 0x85) | (second == 0xa0)))
    | ((first == 0xe1) & (second == 0x9a))
    | ((first == 0xe2) & ((third <= 0x8a) | (third == 0x9f) | (third >= 0xa8)))
    | ((first == 0xe3) & (third == 0x80))
    | ((first == 0xef) & (second == 0xbb))
}
