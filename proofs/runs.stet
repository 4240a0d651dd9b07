// Says what a run is, one byte at a time, and why the masks agree with that.

part of runs

// Whether this is the true measure of ordinary prose from `start` up to its end.
pub spec fn Run.measures(self, text: [u8], start: Int, before: Ending) -> Bool {
  0 <= start <= @end < text.size
    and (every i in start..@end { is_ordinary(text, i, ending_up_to(text, start, before, i)) })
    and @ending == ending_up_to(text, start, before, @end)
    and @words == words_up_to(text, start, before, @end)
    and @characters == characters_up_to(text, start, @end)
    and @line_breaks == line_breaks_up_to(text, start, @end)
}

pub spec fn byte_at(text: [u8], i: Int) -> u8 {
  if 0 <= i < text.size { text[i] } else { 0 }
}

// Whether a run that has this ending so far may take in a byte.
pub spec fn is_ordinary(text: [u8], i: Int, ending: Ending) -> Bool {
  byte = byte_at(text, i)
  if byte is ' ' | '\n' | '#' { return ending is not :line_break }
  if is_silent(byte, byte_at(text, i + 1)) { return ending is :word }
  not may_be_markup(byte) and not may_be_unprinted(byte, byte_at(text, i + 1), byte_at(text, i + 2))
}

// Whether an ordinary byte begins a printed character.
pub spec fn is_printed(text: [u8], i: Int) -> Bool {
  byte_at(text, i) is not ' ' | '\n' and not is_silent(byte_at(text, i), byte_at(text, i + 1))
}

pub spec fn ending_up_to(text: [u8], start: Int, before: Ending, end: Int) -> Ending {
  if end <= start { return before }
  match byte_at(text, end - 1) {
    '\n' => :line_break
    ' ' => :space
    else => :word
  }
}

pub spec fn words_up_to(text: [u8], start: Int, before: Ending, end: Int) -> Int {
  claim 0 <= result <= characters_up_to(text, start, end)
  decreases end - start

  if end <= start { return 0 }
  is_start = is_printed(text, end - 1) and ending_up_to(text, start, before, end - 1) is not :word
  words_up_to(text, start, before, end - 1) + Int(is_start)
}

pub spec fn characters_up_to(text: [u8], start: Int, end: Int) -> Int {
  claim 0 <= result <= max(end - start, 0)
  decreases end - start

  if end <= start {
    0
  } else {
    characters_up_to(text, start, end - 1) + Int(is_printed(text, end - 1))
  }
}

pub spec fn line_breaks_up_to(text: [u8], start: Int, end: Int) -> Int {
  claim 0 <= result <= max(end - start, 0)
  decreases end - start

  if end <= start {
    0
  } else {
    line_breaks_up_to(text, start, end - 1) + Int(byte_at(text, end - 1) == '\n')
  }
}

proof fn runs_join(text: [u8], start: Int, before: Ending, first: Run, second: Run) {
  require first.measures(text, start, before), second.measures(text, first.end, first.ending)
  claim every i in start..second.end { is_ordinary(text, i, ending_up_to(text, start, before, i)) }
  claim second.ending == ending_up_to(text, start, before, second.end)
  claim first.words + second.words == words_up_to(text, start, before, second.end)
  claim first.characters + second.characters == characters_up_to(text, start, second.end)
  claim first.line_breaks + second.line_breaks == line_breaks_up_to(text, start, second.end)
}

spec fn Block.describes(self, text: [u8], at: Int, before: Ending) -> Bool {
  (every k in 0..64 { has_bit(@breaks, k) == (byte_at(text, at + k) == '\n') })
    and (every k in 0..64 { has_bit(@spaces, k) == (byte_at(text, at + k) is ' ' | '\n') })
    and (every k in 0..64 { has_bit(@printed, k) == is_printed(text, at + k) })
    and (every k in 0..64 {
      has_bit(@word_starts, k)
        == (is_printed(text, at + k) and ending_up_to(text, at, before, at + k) is not :word)
    })
    and (every k in 0..64 {
      has_bit(@stops, k) or is_ordinary(text, at + k, ending_up_to(text, at, before, at + k))
    })
}

spec fn ones_below(mask: u64, size: Int) -> Int {
  if size <= 0 { 0 } else { ones_below(mask, size - 1) + Int(has_bit(mask, size - 1)) }
}

spec fn low_bits(mask: u64, size: Int) -> u64 {
  require 0 <= size <= 64

  if size == 64 { mask } else { mask & ((u64(1) << size) - 1) }
}

proof fn count_ones_counts_bits(mask: u64, size: Int) {
  require 0 <= size <= 64
  claim low_bits(mask, size).count_ones() == ones_below(mask, size)

  if size > 0 {
    count_ones_counts_bits(mask, size - 1)
    one_more_bit(mask, size - 1)
  }
}

proof fn one_more_bit(mask: u64, size: Int) {
  require 0 <= size < 64
  claim low_bits(mask, size + 1).count_ones()
    == low_bits(mask, size).count_ones() + Int(has_bit(mask, size)) by bits
}
