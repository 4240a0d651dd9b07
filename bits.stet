// Sets of offsets in a window of text, with a bit for each byte. A loop over a set's blocks becomes
// vector instructions, so it handles 512 bytes of text in a step.

import masks

pub const block_size = 64
pub const block_count = 64
pub const window_size = block_size * block_count

// A byte of a window.
pub type Offset = Int where 0 <= it < window_size

// Where a stretch of a window starts or ends.
pub type Boundary = Int where 0 <= it <= window_size

// The lowest bit of a block is its first byte's.
pub type Bits = [u64; block_count]

pub const empty: Bits = [0; block_count]

const all_ones = u64.max_value()

// The bits of an offset's block, from its own on.
inline fn bits_from(at: Offset) -> u64 { all_ones <<% (at % block_size) }

inline fn has_block(blocks: u64, block: masks.Lane64) -> Bool { (blocks >> block) & 1 != 0 }

pub inline fn has(bits: Bits, at: Offset) -> Bool {
  (bits[at / block_size] >> (at % block_size)) & 1 != 0
}

pub inline fn add(edit bits: Bits, at: Offset) {
  bits[at / block_size] |= u64(1) << (at % block_size)
}

// Returns the first offset in the set from `start` on, or the end of the window if there's none.
pub inline fn next(bits: Bits, occupied: u64, start: Offset) -> Boundary {
  block = start / block_size
  here = bits[block] & bits_from(start)
  later = masks.first_set_bit(occupied & ((all_ones - 1) <<% block))
  in_later = later * block_size + masks.first_set_bit(bits[later % block_count])
  if here != 0 {
    block * block_size + masks.first_set_bit(here)
  } else {
    min(in_later, window_size)
  }
}

// Returns a bit for each block that has any bit set.
pub inline fn occupied_blocks(bits: Bits) -> u64 { masks.bitmask_x64(k => bits[k] != 0) }

pub inline fn count(bits: Bits) -> Int {
  var total = 0
  for k in 0..block_count { total += bits[k].count_ones() }
  total
}

pub inline fn count_before(bits: Bits, end: Boundary) -> Int {
  if end == window_size { return count(bits) }

  last = end / block_size
  var total = 0
  for k in 0..block_count {
    total += if k < last { bits[k].count_ones() } else { 0 }
  }

  total + (bits[last] & ~bits_from(end)).count_ones()
}

// Takes turns that are made by two sets with no bit in common, such as the white space and the
// letters of a text. Returns each of the `followers` that comes after one of the `leaders` with no
// other follower between them, such as the first letter of each word. `is_led` says whether the
// last of either was a leader, and so carries on from one window to the next.
pub inline fn first_after(leaders: Bits, followers: Bits, edit is_led: Bool) -> Bits {
  // When the leaders are subtracted from the followers as long numbers, each leader borrows from
  // the next follower, and clears its bit. The same subtraction, with a bit for each block, finds
  // the blocks that are borrowed from, so that no block has to wait for the one before it.
  ends_led = masks.bitmask_x64(k => leaders[k] > followers[k])
  ends_followed = masks.bitmask_x64(k => leaders[k] < followers[k])
  starts_led = (ends_followed -% ends_led -% u64(is_led)) ^ ends_followed ^ ends_led
  is_led = (ends_led | u64(is_led)) > ends_followed

  var firsts = empty
  for k in 0..block_count {
    difference = followers[k] -% leaders[k]
    firsts[k] =
      followers[k] & ~(if has_block(starts_led, k) { difference -% 1 } else { difference })
  }

  firsts
}

// A set that's made by marking where its ranges start and end, which takes the same time however
// long they are.
pub type Ranges { blocks: Bits = empty, inverted_blocks: u64 = 0 }

pub fn Ranges.new() -> Ranges { Ranges {} }

// Starts a range, or ends the one that's open.
pub inline fn Ranges.toggle(edit self, at: Offset) {
  @blocks[at / block_size] ^= bits_from(at)
  @inverted_blocks ^= (all_ones - 1) <<% (at / block_size)
}

pub inline fn Ranges.add(edit self, start: Offset, end: Offset) {
  @toggle(start)
  @toggle(end)
}

pub inline fn Ranges.block(self, k: masks.Lane64) -> u64 {
  if has_block(@inverted_blocks, k) { ~@blocks[k] } else { @blocks[k] }
}
