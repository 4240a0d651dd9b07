// Sorts 4 KB of a manuscript into sets of bytes, such as the printed ones and the white space.

part proofs/window

import masks
import ./bits { Bits, Block, Boundary, Offset, block_count, block_size, holds, window_size }
import ./flags { Flags, flags_at, is_break, is_ink, is_sign, is_printed, is_white_space }
import ./symbols { Lines, byte_in, is_byte_order_mark, is_other_space, symbol_at }

// A block, and the two bytes after it that may belong to its last character.
pub const bytes_needed = block_size + 2

type BlockCount = Int where 0 <= it <= block_count

// A character is in a set by its first byte. The sets come first so that they're aligned.
pub data Window {
  flags: Flags = Flags {},

  // The line endings, and those of them that end a blank line. A line of nothing but a quotation's
  // > signs is blank too, and a run adds its line ending on coming to it.
  breaks: Bits = [0; block_count],
  paragraph_ends: Bits = [0; block_count],
  blocks_with_paragraph_ends: u64 = 0,
  start: Size = 0,
  size: Boundary = 0,

  // The number of the line that it starts in, and whether that had been blank until then.
  first_line: Int = 1,
  was_blank: Bool = true,

  // The offsets of the signs, which are the bytes other than emphasis markers that may be markup,
  // and then the window's size. Those before `next_sign` have been read.
  next_sign: Size = 0,
  signs: [u16; window_size + 4] = [0; window_size + 4],
}

pub inline fn Window.end(self) -> Int { @start + @size }

// Moves the window to as much of `start..end` as it can hold, given the line at the start and
// whether that's been blank so far.
pub simd fn Window.move_to(
  edit self,
  text: [u8],
  start: Size,
  end: Size,
  line: Int,
  is_line_blank: Bool,
) {
  require start < end, start + bytes_needed <= text.size
  proved require @flags.are_padded()
  claim @start == start and start < @end() <= end
  claim @first_line == line and @was_blank == is_line_blank
  claim @is_ready(text[start..], 0)
  claim never panics
  claim terminates

  size = min(min(end - start, window_size), (text.size - start - 2).round_down(block_size))
  blocks = size.ceil_div(block_size)
  bytes = text[start..]
  (@start, @size, @first_line, @was_blank) = (start, size, line, is_line_blank)
  read_blocks(edit @flags, bytes, blocks)
  @find_breaks_and_spaces(bytes, blocks)
  @find_paragraph_ends(proof_only(bytes), blocks)
  @list_signs(proof_only(bytes), blocks)
}

inline fn read_blocks(edit flags: Flags, bytes: [u8], blocks: BlockCount) {
  require blocks * block_size <= bytes.size
  claim every at in 0..window_size { flags.are_at(at, flags_at(bytes, blocks * block_size, at)) }
  claim flags.block(block_count) == (old flags).block(block_count)
  claim never panics

  for block in 0..blocks {
    invariant every at in 0..block * block_size {
      flags.are_at(at, flags_at(bytes, blocks * block_size, at))
    }

    invariant flags.block(block_count) == (old flags).block(block_count)

    flags.read(bytes, block)
  }

  for block in blocks..block_count { flags.clear(block) }
}

// Takes a second look at each block that has a doubtful byte.
inline fn Window.find_breaks_and_spaces(edit self, bytes: [u8], blocks: BlockCount) {
  spec size = blocks * block_size
  require blocks * block_size + 2 <= bytes.size
  proved require @flags.are_padded()
  proved require every at in 0..window_size { @flags.are_at(at, flags_at(bytes, size, at)) }
  claim every at in 0..window_size { @is_right_at(bytes, size, at) }
  claim @flags.are_padded() and has_signs_and_ink(@flags.major, @flags.minor, bytes, size)
  claim never panics
  claim terminates

  @breaks = bits.of(k => @flags.line_feeds(k))
  var doubtful_blocks = bits.blocks_where(k => @flags.doubts(k) != 0)
  prove every at in 0..size { @flags.are_nearly_right(bytes, at) } by {
    flags.flags_are_nearly_right(@flags, bytes, at)
  }

  prove every at in 0..size {
    if flags.needs_correcting(bytes, at) { has_bit(doubtful_blocks, at / block_size) }
  } by {
    flags.the_rest_are_doubted(@flags, bytes, at)
  }

  prove every k in blocks..block_count { not has_bit(doubtful_blocks, k) } by {
    prove every bit in 0..64 { not has_bit(@flags.doubts(k), bit) }
  }

  while doubtful_blocks != 0 {
    invariant every k in blocks..block_count { not has_bit(doubtful_blocks, k) }
    invariant every at in 0..window_size {
      if has_bit(doubtful_blocks, at / block_size) {
        @is_nearly_right_at(bytes, at)
      } else {
        @is_right_at(bytes, size, at)
      }
    }

    decreases doubtful_blocks

    @correct(bytes, masks.first_set_bit(doubtful_blocks))
    doubtful_blocks = masks.clear_first_set_bit(doubtful_blocks)
  }
}

// Anything but white space is ink, and a line with none is blank.
inline fn Window.find_paragraph_ends(edit self, bytes: ProofOnly<List<u8>>, blocks: BlockCount) {
  spec size = blocks * block_size
  proved require every at in 0..window_size { @is_right_at(bytes, size, at) }
  proved require has_signs_and_ink(@flags.major, @flags.minor, bytes, size)
  claim has_lines(@breaks, @paragraph_ends, bytes, @first_lines(), 0, size)
  claim bits.are_occupied(@paragraph_ends, @blocks_with_paragraph_ends)
  claim never panics

  ink = bits.of(k => @flags.printed[k] | (@flags.major[k] & ~@flags.spaces[k]))
  prove every at in 0..window_size { holds(ink, at) == (at < size and is_ink(bytes, at)) }
  var is_inked = not @was_blank
  inked_ends = bits.first_after(ink, @breaks, edit is_inked)
  @paragraph_ends = bits.of(k => @breaks[k] & ~inked_ends[k])
  prove every at in 0..size {
    holds(@paragraph_ends, at) == ends_paragraph(bytes, @first_lines(), at)
  } by {
    blank_lines_have_no_ink(ink, @breaks, bytes, @first_lines(), at)
  }

  @blocks_with_paragraph_ends = bits.blocks_where(k => @paragraph_ends[k] != 0)
}

pub inline fn Window.line_at(self, at: Boundary, bytes: ProofOnly<List<u8>>) -> Int {
  proved require at <= @size,
    has_lines(@breaks, @paragraph_ends, bytes, @first_lines(), @size, @size)
  claim result == @lines_at(bytes, at).number

  proof breaks_are_counted(@breaks, bytes, @first_lines(), at)
  @first_line + bits.count_before(@breaks, at)
}

// Whether the line has had only spaces before an offset.
pub inline fn Window.is_line_blank_at(self, bytes: [u8], end: Boundary) -> Bool {
  require end <= bytes.size
  claim result == @lines_at(bytes, end).is_blank
  claim never panics

  for at in reverse 0..end {
    invariant @lines_at(bytes, at).is_blank == @lines_at(bytes, end).is_blank

    if symbol_at(bytes, at) is some(symbol) and symbol != ' ' { return symbol == '\n' }
  }

  @was_blank
}

// The offset of the next line ending that ends a paragraph, or else the window's size.
pub inline fn Window.paragraph_end(self, start: Offset) -> Boundary {
  proved require bits.are_occupied(@paragraph_ends, @blocks_with_paragraph_ends)
  claim min(start, @size) <= result <= @size and (result == @size or holds(@paragraph_ends, result))
  claim every at in start..result { not holds(@paragraph_ends, at) }

  min(bits.next(@paragraph_ends, @blocks_with_paragraph_ends, start), @size)
}

// Takes the line that ends at this offset for a blank one.
pub inline fn Window.add_paragraph_end(edit self, at: Offset) {
  proved require bits.are_occupied(@paragraph_ends, @blocks_with_paragraph_ends)
  claim holds(@paragraph_ends, at)
    and bits.are_occupied(@paragraph_ends, @blocks_with_paragraph_ends)

  bits.add(edit @paragraph_ends, at)
  @blocks_with_paragraph_ends |= u64(1) << (at / block_size)
}

// Returns the index of the first sign from an offset on, given one that isn't past it.
pub inline fn Window.first_sign_from(
  self,
  index: Size,
  from: Int,
  bytes: ProofOnly<List<u8>>,
) -> Size {
  proved require has_signs(@signs, bytes, @size),
    0 <= from <= @size,
    index <= signs_before(bytes, from)
  claim result == signs_before(bytes, from) and result < @signs.size and from <= @signs[result]
  claim every at in from..min(Int(@signs[result]), @size) { not is_sign(byte_in(bytes, at)) }
  claim if @signs[result] < @size { is_nth_sign(bytes, result, @signs[result]) }
  claim never panics
  claim terminates

  var next = index
  proof sign_is_in_order(@signs, bytes, @size, next, from)
  while @signs[next] < from {
    next += 1
    proof sign_is_in_order(@signs, bytes, @size, next, from)
  }

  next
}

inline fn Window.list_signs(edit self, bytes: ProofOnly<List<u8>>, blocks: BlockCount) {
  spec size = blocks * block_size
  proved require has_signs_and_ink(@flags.major, @flags.minor, bytes, size), @size <= size
  claim has_signs(@signs, bytes, @size) and @next_sign == 0
  claim never panics
  claim terminates

  var blocks_with_signs = bits.blocks_where(k => @flags.signs(k) != 0), count = 0
  prove every at in 0..window_size {
    has_bit(@flags.signs(at / block_size), at % block_size)
      == (at < size and is_sign(byte_in(bytes, at)))
  }

  prove every k in blocks..block_count { not has_bit(blocks_with_signs, k) } by {
    prove every bit in 0..64 { not has_bit(@flags.signs(k), bit) }
  }

  spec var done = 0
  while blocks_with_signs != 0 {
    invariant 0 <= done <= blocks and count == signs_before(bytes, done * block_size)
    invariant every k in 0..block_count {
      has_bit(blocks_with_signs, k) == (done <= k < blocks and @flags.signs(k) != 0)
    }

    invariant every i in 0..count { is_nth_sign(bytes, i, @signs[i]) }
    decreases blocks_with_signs

    block = masks.first_set_bit(blocks_with_signs)
    blocks_with_signs = masks.clear_first_set_bit(blocks_with_signs)
    prove every at in done * block_size..block * block_size { not is_sign(byte_in(bytes, at)) }
    proof signs_add_up(bytes, done * block_size, block * block_size)
    count = list_block(edit @signs, count, block, @flags.signs(block), bytes)
    spec done = block + 1
  }

  proof signs_add_up(bytes, done * block_size, size)
  proof signs_add_up(bytes, @size, size)
  @signs[count] = u16(@size)
  @next_sign = 0
  spec after_last = Int(@signs[signs_before(bytes, @size)])
  proof if after_last < @size { signs_add_up(bytes, after_last + 1, @size) }
}

// Adds a block's signs to the `count` that are listed, and returns how many there now are. It
// writes three offsets at a time whether or not there are so many, which saves a branch that the
// processor couldn't predict.
inline fn list_block(
  edit list: [u16; window_size + 4],
  count: Size,
  block: Block,
  signs: u64,
  bytes: ProofOnly<List<u8>>,
) -> Size {
  spec start = block * block_size
  proved require every bit in 0..64 { has_bit(signs, bit) == is_sign(byte_in(bytes, start + bit)) }
  proved require count == signs_before(bytes, start),
    every i in 0..count { is_nth_sign(bytes, i, list[i]) }
  claim result == signs_before(bytes, start + block_size)
  claim every i in 0..result { is_nth_sign(bytes, i, list[i]) }
  claim never panics
  claim terminates

  var left = signs, slot = count
  spec var from = 0
  loop {
    invariant 0 <= from <= 64 and slot == signs_before(bytes, start + from)
    invariant every bit in 0..64 { has_bit(left, bit) == (bit >= from and has_bit(signs, bit)) }
    decreases left

    spec was_left = left
    for k in 0..3 {
      spec listed = signs_before(bytes, start + from)

      invariant 0 <= from <= 64 and listed <= slot + k and (left == 0 or listed == slot + k)
      invariant every bit in 0..64 { has_bit(left, bit) == (bit >= from and has_bit(signs, bit)) }
      invariant every i in 0..listed { is_nth_sign(bytes, i, list[i]) }
      invariant left <= was_left and (k == 0 or left == 0 or left < was_left)

      next = masks.first_set_bit(left)
      prove every at in start + from..start + next { not is_sign(byte_in(bytes, at)) }
      proof signs_add_up(bytes, start + from, start + next)
      list[slot + k] = u16(block * block_size + next)
      spec from = if left == 0 { from } else { next + 1 }
      left = masks.clear_first_set_bit(left)
    }

    slot += 3
    if left == 0 { break }
  }

  prove every at in start + from..start + block_size { not is_sign(byte_in(bytes, at)) }
  proof signs_add_up(bytes, start + from, start + block_size)
  prove every bit in 0..65 {
    signs_before(bytes, start + bit) == count + count_ones(signs, bit)
  }

  count + signs.count_ones()
}

// Finds what one byte can't show: a CR that ends a line by itself, a space beyond ASCII, and a
// byte-order mark.
inline fn Window.correct(edit self, text: [u8], block: Block) {
  spec start = block * block_size
  require block * block_size + bytes_needed <= text.size
  proved require every at in start..start + block_size { @is_nearly_right_at(text, at) }
  claim every at in start..start + block_size { @is_right_at(text, window_size, at) }
  claim every k in 0..block_count + 1 { k == block or @flags.block(k) == (old @flags).block(k) }
  claim every k in 0..block_count { k == block or @breaks[k] == (old @breaks)[k] }
  claim never panics

  bytes = text[block * block_size..][..bytes_needed]
  spaces = masks.bitmask_x64(k => is_wide_space(bytes[k], bytes[k + 1], bytes[k + 2]))
  byte_order_marks =
    masks.bitmask_x64(k => (bytes[k] == 0xef) & (bytes[k + 1] == 0xbb) & (bytes[k + 2] == 0xbf))
  @breaks[block] |= masks.bitmask_x64(k => (bytes[k] == '\r') & (bytes[k + 1] != '\n'))
  @flags.spaces[block] |= spaces
  @flags.printed[block] &= ~(spaces | byte_order_marks)
}

// This uses & and | so that it has no branches, and becomes vector instructions.
inline fn is_wide_space(first: u8, second: u8, third: u8) -> Bool {
  claim result == is_other_space(first, second, third)

  is_typographic = (third -% 0x80 <= 0x0a) | (third | 1 == 0xa9) | (third == 0xaf)
  ((first == 0xc2) & ((second == 0x85) | (second == 0xa0)))
    | ((first == 0xe1) & (second == 0x9a) & (third == 0x80))
    | ((first == 0xe2) & (second == 0x80) & is_typographic)
    | ((first == 0xe2) & (second == 0x81) & (third == 0x9f))
    | ((first == 0xe3) & (second == 0x80) & (third == 0x80))
}
