// Sorts 4 KB of a manuscript into sets of bytes, such as the printed ones and the white space.

import masks
import ./bits { Bits, Block, Boundary, Offset, block_count, block_size, window_size }

// A block, and the two bytes after it that may belong to its last character.
pub const bytes_needed = block_size + 2

// Each character is in these sets by its first byte. An emphasis marker is in none of them.
pub data Window {
  flags: Flags = Flags {},
  printed: Bits = [0; block_count],

  // White space, the line endings among it, and those of them that end a blank line.
  spaces: Bits = [0; block_count],
  breaks: Bits = [0; block_count],
  paragraph_ends: Bits = [0; block_count],
  blocks_with_paragraph_ends: u64 = 0,
  start: Size = 0,
  size: Boundary = 0,

  // The number of the line that it starts in.
  first_line: Int = 1,

  // The offsets of the characters other than emphasis markers that may be markup, and then the
  // window's size. Those before `next_mark` have been read.
  next_mark: Size = 0,
  marks: [u16; window_size + 4] = [0; window_size + 4],
}

pub inline fn Window.end(self) -> Int { @start + @size }

// Moves the window to as much of `start..end` as it can hold, given the line at the start and
// whether that's been blank so far.
pub simd fn Window.move_to(
  edit self,
  text: [u8],
  start: Size,
  end: Size,
  line: Int,
  is_line_blank: Bool,
) {
  require start < end, start + bytes_needed <= text.size

  size = min(min(end - start, window_size), (text.size - start - 2).round_down(block_size))
  blocks = size.ceil_div(block_size)
  (@start, @size, @first_line) = (start, size, line)
  bytes = text[start..][..blocks * block_size + 2]

  for block in 0..blocks { @flags.read(bytes, block) }
  for block in blocks..block_count { @flags.clear(block) }
  @printed = bits.of(k => @flags.printed[k])
  @spaces = bits.of(k => @flags.space[k])
  @breaks = bits.of(k => @flags.line_feeds(k))

  var doubtful_blocks = bits.blocks_where(k => @flags.doubts(k) != 0)
  while doubtful_blocks != 0 {
    block = masks.first_set_bit(doubtful_blocks)
    @correct(bytes[block * block_size..][..bytes_needed], block)
    doubtful_blocks = masks.clear_first_set_bit(doubtful_blocks)
  }

  // Anything but white space is ink, and a line with none is blank.
  ink = bits.of(k => @printed[k] | (@flags.major[k] & ~@spaces[k]))
  var is_inked = not is_line_blank
  inked_ends = bits.first_after(ink, @breaks, edit is_inked)
  @paragraph_ends = bits.of(k => @breaks[k] & ~inked_ends[k])
  @blocks_with_paragraph_ends = bits.blocks_where(k => @paragraph_ends[k] != 0)
  @list_marks()
}

pub inline fn Window.line_at(self, at: Boundary) -> Int {
  @first_line + bits.count_before(@breaks, at)
}

// The offset of the next line ending that ends a paragraph, or else the window's size.
pub inline fn Window.paragraph_end(self, start: Offset) -> Boundary {
  min(bits.next(@paragraph_ends, @blocks_with_paragraph_ends, start), @size)
}

// Writes three offsets at a time whether or not there are so many, which saves a branch that the
// processor couldn't predict.
inline fn Window.list_marks(edit self) {
  var blocks = bits.blocks_where(k => @flags.marks(k) != 0), count = 0
  while blocks != 0 {
    block = masks.first_set_bit(blocks)
    blocks = masks.clear_first_set_bit(blocks)
    var left = @flags.marks(block), slot = count
    count += left.count_ones()
    loop {
      for k in 0..3 {
        @marks[slot + k] = u16(block * block_size + masks.first_set_bit(left))
        left = masks.clear_first_set_bit(left)
      }

      slot += 3
      if left == 0 { break }
    }
  }

  @marks[count] = u16(@size)
  @next_mark = 0
}

// Finds what one byte can't show: a CR that ends a line by itself, a space beyond ASCII, and a
// byte-order mark. Returns the last two, which had been taken for printed characters.
inline fn Window.correct(edit self, bytes: [u8], block: Block) {
  require bytes.size == bytes_needed

  spaces = masks.bitmask_x64(k => is_wide_space(bytes[k], bytes[k + 1], bytes[k + 2]))
  order_marks =
    masks.bitmask_x64(k => (bytes[k] == 0xef) & (bytes[k + 1] == 0xbb) & (bytes[k + 2] == 0xbf))
  @breaks[block] |= masks.bitmask_x64(k => (bytes[k] == '\r') & (bytes[k + 1] != '\n'))
  @spaces[block] |= spaces
  @printed[block] &= ~(spaces | order_marks)
}

// This uses & and | so that it has no branches, and becomes vector instructions.
inline fn is_wide_space(first: u8, second: u8, third: u8) -> Bool {
  is_typographic = (third -% 0x80 <= 0x0a) | (third | 1 == 0xa9) | (third == 0xaf)
  ((first == 0xc2) & ((second == 0x85) | (second == 0xa0)))
    | ((first == 0xe1) & (second == 0x9a) & (third == 0x80))
    | ((first == 0xe2) & (second == 0x80) & is_typographic)
    | ((first == 0xe2) & (second == 0x81) & (third == 0x9f))
    | ((first == 0xe3) & (second == 0x80) & (third == 0x80))
}

// Each kind of byte has its own mix of four flags, since every flag costs an instruction and a
// store for each block. The other two tell apart kinds that are alike in the first two.
const printed_flag: u8 = 0x80
const space_flag: u8 = 0x20
const major_flag: u8 = 0x08
const minor_flag: u8 = 0x02

table flags_of(byte: u8) -> u8 {
  '\n'                        => space_flag + major_flag
  '\r'                        => space_flag + minor_flag
  ' ' or '\t' or 0x0b or 0x0c => space_flag
  '*' or '_'                  => major_flag
  '#' or '<' or '['..='^'     => major_flag + minor_flag

  // These may be inside a space or a byte-order mark, as its third byte.
  0x80..=0x8a or 0x9f or 0xa8 or 0xa9 or 0xaf or 0xbf => 0

  // These can't be, which clears curly quotes, dashes and ellipses of doubt.
  0x80..=0xbf                 => minor_flag

  // These may begin a space of two bytes, and a space or a byte-order mark of three.
  0xc2                        => printed_flag + major_flag
  0xe1..=0xe3 or 0xef         => printed_flag + minor_flag
  else                        => printed_flag
}

// One instruction can look up a table of 64 bytes. So each entry has the flags of an ASCII byte,
// and one place lower, those of the byte that differs from it in its top bit.
fn flag_table(first: u8) -> [u8; 64] {
  var entries = [u8(0); 64]
  for k in 0..64 {
    entries[k] = flags_of(first + u8(k)) | (flags_of(first + u8(k) + 0x80) >> 1)
  }

  entries
}

const low_flags = flag_table(0x00)
const high_flags = flag_table(0x40)

// The bytes that have each flag. There's an empty block at the end, for looking ahead.
pub data Flags {
  printed: [u64; block_count + 8] = [0; block_count + 8],
  space: [u64; block_count + 8] = [0; block_count + 8],
  major: [u64; block_count + 8] = [0; block_count + 8],
  minor: [u64; block_count + 8] = [0; block_count + 8],
}

inline fn Flags.read(edit self, bytes: [u8], block: Block) {
  require (block + 1) * block_size <= bytes.size

  var row = [u8(0); block_size]
  for k in 0..block_size {
    byte = bytes[block * block_size + k]
    entry = if byte & 0x40 != 0 { high_flags[Int(byte & 63)] } else { low_flags[Int(byte & 63)] }
    row[k] = if i8.wrap(byte) < 0 { entry +% entry } else { entry }
  }

  @printed[block] = masks.bitmask_x64(k => i8.wrap(row[k]) < 0)
  @space[block] = masks.bitmask_x64(k => row[k] & space_flag != 0)
  @major[block] = masks.bitmask_x64(k => row[k] & major_flag != 0)
  @minor[block] = masks.bitmask_x64(k => row[k] & minor_flag != 0)
}

inline fn Flags.clear(edit self, block: Block) {
  (@printed[block], @space[block], @major[block], @minor[block]) = (0, 0, 0, 0)
}

inline fn Flags.marks(self, block: Block) -> u64 { @major[block] & @minor[block] }
inline fn Flags.line_feeds(self, block: Int) -> u64 { @space[block] & @major[block] }

// The bytes that can't be the third of a space or a byte-order mark, though they're in a character.
inline fn Flags.safe_thirds(self, block: Int) -> u64 {
  @minor[block] & ~(@printed[block] | @space[block] | @major[block])
}

// The bytes that may not be what their flags say.
inline fn Flags.doubts(self, block: Block) -> u64 {
  before_line_feed = (@line_feeds(block) >> 1) | (@line_feeds(block + 1) <<% 63)
  before_safe_third = (@safe_thirds(block) >> 2) | (@safe_thirds(block + 1) <<% 62)
  (@space[block] & @minor[block] & ~before_line_feed)
    | (@printed[block] & (@major[block] | (@minor[block] & ~before_safe_third)))
}
