// Sorts 4 KB of a manuscript into sets of bytes, such as the printed ones and the white space.

import masks
import ./bits { Bits, Block, Boundary, Offset, block_count, block_size, window_size }
import ./flags { Flags }

// A block, and the two bytes after it that may belong to its last character.
pub const bytes_needed = block_size + 2

// A character is in a set by its first byte. The sets come first so that they're aligned.
pub data Window {
  flags: Flags = Flags {},

  // The line endings, and those of them that end a blank line.
  breaks: Bits = [0; block_count],
  paragraph_ends: Bits = [0; block_count],
  blocks_with_paragraph_ends: u64 = 0,
  start: Size = 0,
  size: Boundary = 0,

  // The number of the line that it starts in.
  first_line: Int = 1,

  // The offsets of the characters other than emphasis markers that may be markup, and then the
  // window's size. Those before `next_mark` have been read.
  next_mark: Size = 0,
  marks: [u16; window_size + 4] = [0; window_size + 4],
}

pub inline fn Window.end(self) -> Int { @start + @size }

// Moves the window to as much of `start..end` as it can hold, given the line at the start and
// whether that's been blank so far.
pub simd fn Window.move_to(
  edit self,
  text: [u8],
  start: Size,
  end: Size,
  line: Int,
  is_line_blank: Bool,
) {
  require start < end, start + bytes_needed <= text.size

  size = min(min(end - start, window_size), (text.size - start - 2).round_down(block_size))
  blocks = size.ceil_div(block_size)
  (@start, @size, @first_line) = (start, size, line)
  bytes = text[start..][..blocks * block_size + 2]

  for block in 0..blocks { @flags.read(bytes, block) }
  for block in blocks..block_count { @flags.clear(block) }
  @breaks = bits.of(k => @flags.line_feeds(k))

  var doubtful_blocks = bits.blocks_where(k => @flags.doubts(k) != 0)
  while doubtful_blocks != 0 {
    block = masks.first_set_bit(doubtful_blocks)
    @correct(bytes[block * block_size..][..bytes_needed], block)
    doubtful_blocks = masks.clear_first_set_bit(doubtful_blocks)
  }

  // Anything but white space is ink, and a line with none is blank.
  ink = bits.of(k => @flags.printed[k] | (@flags.major[k] & ~@flags.spaces[k]))
  var is_inked = not is_line_blank
  inked_ends = bits.first_after(ink, @breaks, edit is_inked)
  @paragraph_ends = bits.of(k => @breaks[k] & ~inked_ends[k])
  @blocks_with_paragraph_ends = bits.blocks_where(k => @paragraph_ends[k] != 0)
  @list_marks()
}

pub inline fn Window.line_at(self, at: Boundary) -> Int {
  @first_line + bits.count_before(@breaks, at)
}

// The offset of the next line ending that ends a paragraph, or else the window's size.
pub inline fn Window.paragraph_end(self, start: Offset) -> Boundary {
  min(bits.next(@paragraph_ends, @blocks_with_paragraph_ends, start), @size)
}

// Writes three offsets at a time whether or not there are so many, which saves a branch that the
// processor couldn't predict.
inline fn Window.list_marks(edit self) {
  var blocks = bits.blocks_where(k => @flags.marks(k) != 0), count = 0
  while blocks != 0 {
    block = masks.first_set_bit(blocks)
    blocks = masks.clear_first_set_bit(blocks)
    var left = @flags.marks(block), slot = count
    count += left.count_ones()
    loop {
      for k in 0..3 {
        @marks[slot + k] = u16(block * block_size + masks.first_set_bit(left))
        left = masks.clear_first_set_bit(left)
      }

      slot += 3
      if left == 0 { break }
    }
  }

  @marks[count] = u16(@size)
  @next_mark = 0
}

// Finds what one byte can't show: a CR that ends a line by itself, a space beyond ASCII, and a
// byte-order mark.
inline fn Window.correct(edit self, bytes: [u8], block: Block) {
  require bytes.size == bytes_needed

  spaces = masks.bitmask_x64(k => is_wide_space(bytes[k], bytes[k + 1], bytes[k + 2]))
  order_marks =
    masks.bitmask_x64(k => (bytes[k] == 0xef) & (bytes[k + 1] == 0xbb) & (bytes[k + 2] == 0xbf))
  @breaks[block] |= masks.bitmask_x64(k => (bytes[k] == '\r') & (bytes[k + 1] != '\n'))
  @flags.spaces[block] |= spaces
  @flags.printed[block] &= ~(spaces | order_marks)
}

// This uses & and | so that it has no branches, and becomes vector instructions.
inline fn is_wide_space(first: u8, second: u8, third: u8) -> Bool {
  is_typographic = (third -% 0x80 <= 0x0a) | (third | 1 == 0xa9) | (third == 0xaf)
  ((first == 0xc2) & ((second == 0x85) | (second == 0xa0)))
    | ((first == 0xe1) & (second == 0x9a) & (third == 0x80))
    | ((first == 0xe2) & (second == 0x80) & is_typographic)
    | ((first == 0xe2) & (second == 0x81) & (third == 0x9f))
    | ((first == 0xe3) & (second == 0x80) & (third == 0x80))
}
