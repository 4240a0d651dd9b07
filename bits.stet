// Sets of offsets in a window of text, with a bit for each byte.

import masks

pub const block_size = 64
pub const block_count = 64
pub const window_size = block_size * block_count

// A byte of a window.
pub type Offset = Int where 0 <= it < window_size

// Where a stretch of a window starts or ends.
pub type Boundary = Int where 0 <= it <= window_size

pub type Block = masks.Lane64

// The lowest bit of a block is its first byte's.
pub type Bits = [u64; block_count]

// A row of blocks is one vector, so an instruction handles 512 bytes of text. The loops over a set
// go by rows and lanes because they're then unrolled, and what they work on stays in registers.
const lanes = 8
const rows = block_count / lanes

const all_ones = u64.max_value()

pub inline fn of(block: fn(Block) -> u64) -> Bits {
  var bits = [u64(0); block_count]
  for row in 0..rows {
    for lane in 0..lanes { bits[row * lanes + lane] = block(row * lanes + lane) }
  }

  bits
}

pub inline fn count(block: fn(Block) -> u64) -> Int {
  var counts = [0; lanes], total = 0
  for row in 0..rows {
    for lane in 0..lanes { counts[lane] += block(row * lanes + lane).count_ones() }
  }

  for lane in 0..lanes { total += counts[lane] }
  total
}

// Returns a bit for each block that passes a test.
pub inline fn blocks_where(passes: fn(Block) -> Bool) -> u64 {
  var found = [u64(0); lanes], blocks: u64 = 0
  for row in 0..rows {
    for lane in 0..lanes {
      block = row * lanes + lane
      found[lane] = if passes(block) { found[lane] | (u64(1) << block) } else { found[lane] }
    }
  }

  for lane in 0..lanes { blocks |= found[lane] }
  blocks
}

inline fn has_block(blocks: u64, block: Block) -> Bool {
  (u8.wrap(blocks >> (block / lanes * lanes)) >> (block % lanes)) & 1 != 0
}

// The bits of an offset's block, from its own on.
inline fn bits_from(at: Offset) -> u64 { all_ones <<% (at % block_size) }

inline fn blocks_after(at: Offset) -> u64 { (all_ones - 1) <<% (at / block_size) }

pub inline fn has(bits: [u64], at: Offset) -> Bool {
  require bits.size >= block_count

  (bits[at / block_size] >> (at % block_size)) & 1 != 0
}

pub inline fn add(edit bits: [u64], at: Offset) {
  require bits.size >= block_count

  bits[at / block_size] |= u64(1) << (at % block_size)
}

// Returns the first offset in the set from `start` on, or the end of the window if there's none.
// `occupied` has a bit for each block that isn't empty.
pub inline fn next(bits: Bits, occupied: u64, start: Offset) -> Boundary {
  block = start / block_size
  here = bits[block] & bits_from(start)
  later = masks.first_set_bit(occupied & blocks_after(start))
  in_later = later * block_size + masks.first_set_bit(bits[later % block_count])
  if here != 0 {
    block * block_size + masks.first_set_bit(here)
  } else {
    min(in_later, window_size)
  }
}

pub inline fn count_before(bits: Bits, end: Boundary) -> Int {
  if end == window_size { return count(k => bits[k]) }

  last = end / block_size
  count(k => if k < last { bits[k] } else { 0 }) + (bits[last] & ~bits_from(end)).count_ones()
}

// Takes two sets with no offset in common, such as the white space and the letters of a text.
// Returns each of the followers that's the first since a leader, such as the first letter of each
// word. `is_led` says whether the last of either was a leader, and carries over between windows.
pub inline fn first_after(leaders: Bits, followers: Bits, edit is_led: Bool) -> Bits {
  // When the leaders are subtracted from the followers as long numbers, each leader borrows from
  // the next follower, and clears its bit. The same subtraction, with a bit for each block, finds
  // the blocks that are borrowed from, so that no block has to wait for the one before it.
  ends_led = blocks_where(k => leaders[k] > followers[k])
  ends_followed = blocks_where(k => leaders[k] < followers[k])
  starts_led = (ends_followed -% ends_led -% u64(is_led)) ^ ends_followed ^ ends_led
  is_led = (ends_led | u64(is_led)) > ends_followed

  of(k => {
    difference = followers[k] -% leaders[k]
    followers[k] & ~(if has_block(starts_led, k) { difference -% 1 } else { difference })
  })
}

// A set that's made by marking where its ranges start and end, which takes the same time however
// long they are.
pub data Ranges { blocks: Bits = [0; block_count], inverted_blocks: u64 = 0 }

// Starts a range, or ends the one that's open.
pub inline fn Ranges.toggle(edit self, at: Offset) {
  @blocks[at / block_size] ^= bits_from(at)
  @inverted_blocks ^= blocks_after(at)
}

pub inline fn Ranges.block(self, k: Block) -> u64 {
  if has_block(@inverted_blocks, k) { ~@blocks[k] } else { @blocks[k] }
}
