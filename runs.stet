// Measures runs of ordinary prose, 64 bytes at a time.

part proofs/runs

import masks

// What a stretch of prose ends with.
pub type Ending = word | space | line_break

// A stretch of text with only printed characters, plain spaces and single line breaks.
pub data Run {
  end: Size,
  ending: Ending,
  words: Int = 0,
  characters: Int = 0,
  line_breaks: Int = 0,
}

// A block of 64 bytes, and the two after it that may belong to its last character.
const bytes_needed = 66

// Masks with a bit for each byte of a block. A run ends before the first of the stops.
data Block { spaces: u64, breaks: u64, printed: u64, word_starts: u64, stops: u64 }

// Returns the run that starts at an offset, given how the prose before it ended. The run may be
// empty, and always ends before the text does.
pub inline fn run_at(text: [u8], start: Size, before: Ending) -> Run {
  proved require start < text.size
  claim result.measures(text, start, before)
  claim never panics
  claim terminates

  var run = Run { end: start, ending: before }
  while run.end + bytes_needed <= text.size {
    // The blocks so far add up to one run from the start.
    invariant run.measures(text, start, before)
    decreases text.size - run.end

    next = run_in_block(text, run.end, run.ending)
    proof runs_join(text, start, before, run, next)
    is_whole = next.end == run.end + 64
    run = run.followed_by(next)
    if not is_whole { break }
  }

  run
}

inline fn Run.followed_by(self, next: Run) -> Run {
  Run {
    ..next,
    words: @words + next.words,
    characters: @characters + next.characters,
    line_breaks: @line_breaks + next.line_breaks,
  }
}

inline fn run_in_block(text: [u8], at: Size, before: Ending) -> Run {
  proved require at + bytes_needed <= text.size
  claim result.measures(text, at, before) and result.end <= at + 64

  block = block_at(text, at, before)

  // This is a branch so that the next block's address doesn't wait for this one's masks.
  if block.stops == 0 { return block.run(text, at, before, 64) }
  block.run(text, at, before, masks.first_set_bit(block.stops))
}

inline fn block_at(text: [u8], at: Size, before: Ending) -> Block {
  proved require at + bytes_needed <= text.size
  claim result.describes(text, at, before)

  breaks = masks.bitmask_x64(k => text[at + k] == '\n')
  spaces = masks.bitmask_x64(k => text[at + k] == ' ') | breaks
  hashes = masks.bitmask_x64(k => text[at + k] == '#')
  silent = masks.bitmask_x64(k => is_silent(text[at + k], text[at + k + 1]))
  marks = masks.bitmask_x64(
    k => may_be_markup(text[at + k])
      | may_be_unprinted(text[at + k], text[at + k + 1], text[at + k + 2])
  )
  after_space = shifted_in(spaces, before is not :word)
  after_break = shifted_in(breaks, before is :line_break)

  // A line that starts with a space or a # may be blank or a heading. A silent byte after a space
  // would hide the start of the next word.
  stops = (marks & ~(breaks | silent)) | (after_break & (spaces | hashes)) | (after_space & silent)
  printed = ~(spaces | silent)
  Block { spaces, breaks, printed, word_starts: printed & after_space, stops }
}

// The run of a block's first bytes, none of which is a stop.
inline fn Block.run(self, text: [u8], at: Size, before: Ending, size: Int) -> Run {
  proved require at + bytes_needed <= text.size, @describes(text, at, before)
  proved require 0 <= size <= 64, every k in 0..size { not has_bit(@stops, k) }
  claim result.measures(text, at, before) and result.end == at + size

  Run {
    end: at + size,
    ending: if size == 0 { before } else { @ending_at(size - 1) },
    words: count_low_ones(@word_starts, size),
    characters: count_low_ones(@printed, size),
    line_breaks: count_low_ones(@breaks, size),
  }
}

inline fn Block.ending_at(self, lane: masks.Lane64) -> Ending {
  if (@breaks >> lane) & 1 == 1 { return :line_break }
  if (@spaces >> lane) & 1 == 1 { :space } else { :word }
}

// Moves each bit to the next byte's place, and gives the first byte a new one.
inline fn shifted_in(mask: u64, first: Bool) -> u64 {
  claim every k in 0..64 {
    has_bit(result, k) == if k == 0 { first } else { has_bit(mask, k - 1) }
  }

  (mask <<% 1) | u64(first)
}

inline fn count_low_ones(mask: u64, size: Int) -> Int {
  proved require 0 <= size <= 64
  claim result == ones_below(mask, size)

  proof count_ones_counts_bits(mask, size)
  (if size == 64 { mask } else { mask & ((u64(1) << size) - 1) }).count_ones()
}

// These tests use & and | so that they have no branches, and become vector instructions.

// A byte inside a character, or the CR of a CR LF.
inline fn is_silent(byte: u8, next: u8) -> Bool {
  (byte & 0xc0 == 0x80) | ((byte == '\r') & (next == '\n'))
}

// Control characters, *, <, and the five from [ to _.
pub inline fn may_be_markup(byte: u8) -> Bool {
  (byte < ' ') | (byte == '*') | (byte == '<') | (byte -% '[' <= 4)
}

// Whether these bytes may begin a space beyond ASCII, or a byte-order mark. Curly quotes, dashes
// and ellipses don't, so that they stay in the run.
inline fn may_be_unprinted(first: u8, second: u8, third: u8) -> Bool {
  ((first == 0xc2) & ((second == 0x85) | (second == 0xa0)))
    | ((first == 0xe1) & (second == 0x9a))
    | ((first == 0xe2) & ((third <= 0x8a) | (third == 0x9f) | (third >= 0xa8)))
    | ((first == 0xe3) & (third == 0x80))
    | ((first == 0xef) & (second == 0xbb))
}
