// Sorts the bytes of a text into kinds, 64 at a time, by looking each one up in a table.

part proofs/flags

import masks
import ./bits { Block, block_count, block_size, holds }
import ./symbols { byte_in, is_byte_order_mark, is_other_space, symbol_in }

// There are only four flags, since each costs an instruction and a store for every block. The first
// two say how a byte is counted, and the others tell apart the kinds that are counted alike.
const printed_flag: u8 = 0x80
const space_flag: u8 = 0x20
const major_flag: u8 = 0x08
const minor_flag: u8 = 0x02
const all_flags = printed_flag | space_flag | major_flag | minor_flag

table flags_of(byte: u8) -> u8 {
  '\n'                           => space_flag + major_flag
  '\r'                           => space_flag + minor_flag
  ' ' or '\t' or 0x0b or 0x0c    => space_flag
  '*' or '_'                     => major_flag
  '#' or '<' or '>' or '['..='^' => major_flag + minor_flag

  // Of the bytes inside a character, these may be the third of a space or a byte-order mark.
  0x80..=0x8a or 0x9f or 0xa8 or 0xa9 or 0xaf or 0xbf => 0

  // The rest can't be, so curly quotes, dashes and ellipses need no second look.
  0x80..=0xbf                    => minor_flag

  // These may begin a space of two bytes, and a space or a byte-order mark of three.
  0xc2                           => printed_flag + major_flag
  0xe1..=0xe3 or 0xef            => printed_flag + minor_flag
  else                           => printed_flag
}

// One instruction can look up a table of 64 bytes. So each entry has the flags of an ASCII byte,
// and one place lower, those of the byte that differs from it in its top bit.
fn flag_table(first: u8) -> [u8; 64] {
  var entries = [u8(0); 64]
  for k in 0..64 {
    entries[k] = flags_of(first + u8(k)) | (flags_of(first + u8(k) + 0x80) >> 1)
  }

  entries
}

const low_flags = flag_table(0x00)
const high_flags = flag_table(0x40)

// Returns a byte's flags, with other bits between them.
inline fn look_up(byte: u8) -> u8 {
  claim result & all_flags == flags_of(byte)

  entry = if byte & 0x40 != 0 { high_flags[Int(byte & 63)] } else { low_flags[Int(byte & 63)] }
  if i8.wrap(byte) < 0 { entry +% entry } else { entry }
}

// The bytes of a window that have each flag. Each set ends with a row of empty blocks, which allows
// for looking ahead and keeps the next set aligned.
pub data Flags {
  printed: [u64; block_count + 8] = [0; block_count + 8],
  spaces: [u64; block_count + 8] = [0; block_count + 8],
  major: [u64; block_count + 8] = [0; block_count + 8],
  minor: [u64; block_count + 8] = [0; block_count + 8],
}

pub inline fn Flags.read(edit self, bytes: [u8], block: Block) {
  require (block + 1) * block_size <= bytes.size
  claim every at in block * block_size..(block + 1) * block_size {
    @are_at(at, flags_of(bytes[at]))
  }

  claim every other in 0..block_count + 1 {
    other == block or @block(other) == (old self).block(other)
  }

  var row = [u8(0); block_size]
  for k in 0..block_size {
    invariant every i in 0..k {
      row[i] & all_flags == flags_of(bytes[block * block_size + i])
    }

    row[k] = look_up(bytes[block * block_size + k])
  }

  @printed[block] = masks.bitmask_x64(k => i8.wrap(row[k]) < 0)
  @spaces[block] = masks.bitmask_x64(k => row[k] & space_flag != 0)
  @major[block] = masks.bitmask_x64(k => row[k] & major_flag != 0)
  @minor[block] = masks.bitmask_x64(k => row[k] & minor_flag != 0)
}

pub inline fn Flags.clear(edit self, block: Block) {
  (@printed[block], @spaces[block], @major[block], @minor[block]) = (0, 0, 0, 0)
}

pub inline fn Flags.signs(self, block: Block) -> u64 { @major[block] & @minor[block] }
pub inline fn Flags.line_feeds(self, block: Int) -> u64 { @spaces[block] & @major[block] }

// The bytes that can't be the third of a space or a byte-order mark, though they're in a character.
inline fn Flags.safe_thirds(self, block: Int) -> u64 {
  @minor[block] & ~(@printed[block] | @spaces[block] | @major[block])
}

// The bytes that may not be what their flags say.
pub inline fn Flags.doubts(self, block: Block) -> u64 {
  claim every bit in 0..64 {
    has_bit(result, bit) == @is_doubtful(block * block_size + bit)
  }

  before_line_feed = (@line_feeds(block) >> 1) | (@line_feeds(block + 1) <<% 63)
  before_safe_third = (@safe_thirds(block) >> 2) | (@safe_thirds(block + 1) <<% 62)
  (@spaces[block] & @minor[block] & ~before_line_feed)
    | (@printed[block] & (@major[block] | (@minor[block] & ~before_safe_third)))
}
