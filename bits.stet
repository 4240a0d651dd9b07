// Sets of offsets in a window of text, with a bit for each byte.

part proofs/bits

import masks

pub const block_size = 64
pub const block_count = 64
pub const window_size = block_size * block_count

// A byte of a window.
pub type Offset = Int where 0 <= it < window_size

// Where a stretch of a window starts or ends.
pub type Boundary = Int where 0 <= it <= window_size

pub type Block = masks.Lane64

// The lowest bit of a block is its first byte's.
pub type Bits = [u64; block_count]

// A row of blocks is one vector, so an instruction handles 512 bytes of text. The loops over a set
// go by rows and lanes because they're then unrolled, and what they work on stays in registers.
const lanes = 8
const rows = block_count / lanes

const all_ones = u64.max_value()

pub inline fn of(block: fn(Block) -> u64) -> Bits {
  claim every k in 0..block_count { result[k] == block(k) }

  var bits = [u64(0); block_count]
  for row in 0..rows {
    for lane in 0..lanes { bits[row * lanes + lane] = block(row * lanes + lane) }
  }

  bits
}

pub inline fn count(bits: Bits) -> Int {
  claim result == size_before(bits, window_size)
  claim never panics

  var counts = [0; lanes], total = 0
  for row in 0..rows {
    invariant counts.sum() == size_before(bits, row * lanes * block_size)
    invariant every k in 0..lanes { 0 <= counts[k] <= row * block_size }

    for lane in 0..lanes {
      invariant counts.sum() == size_before(bits, (row * lanes + lane) * block_size)
      invariant every k in 0..lanes { 0 <= counts[k] <= (row + Int(k < lane)) * block_size }

      proof block_is_counted(bits, row * lanes + lane, block_size)
      counts[lane] += bits[row * lanes + lane].count_ones()
    }
  }

  for lane in 0..lanes {
    invariant total == counts[..lane].sum()

    total += counts[lane]
  }

  total
}

// Returns a bit for each block that passes a test.
pub inline fn blocks_where(passes: fn(Block) -> Bool) -> u64 {
  claim every k in 0..block_count { has_bit(result, k) == passes(k) }

  var found = [u64(0); lanes], blocks: u64 = 0
  for row in 0..rows {
    invariant every i in 0..lanes {
      every k in 0..block_count {
        has_bit(found[i], k) == (k % lanes == i and k < row * lanes and passes(k))
      }
    }

    for lane in 0..lanes {
      block = row * lanes + lane
      found[lane] = if passes(block) { found[lane] | (u64(1) << block) } else { found[lane] }
    }
  }

  for lane in 0..lanes {
    invariant every k in 0..block_count { has_bit(blocks, k) == (k % lanes < lane and passes(k)) }

    blocks |= found[lane]
  }

  blocks
}

inline fn has_block(blocks: u64, block: Block) -> Bool {
  claim result == has_bit(blocks, block)

  (u8.wrap(blocks >> (block / lanes * lanes)) >> (block % lanes)) & 1 != 0
}

// The bits of an offset's block, from its own on.
inline fn bits_from(at: Offset) -> u64 {
  claim every k in 0..64 { has_bit(result, k) == (k >= at % block_size) }

  all_ones <<% (at % block_size)
}

inline fn blocks_after(at: Offset) -> u64 {
  claim every k in 0..64 { has_bit(result, k) == (k > at / block_size) }

  (all_ones - 1) <<% (at / block_size)
}

pub inline fn has(bits: [u64], at: Offset) -> Bool {
  require bits.size >= block_count
  claim result == holds(bits, at)

  (bits[at / block_size] >> (at % block_size)) & 1 != 0
}

pub inline fn add(edit bits: [u64], at: Offset) {
  require bits.size >= block_count
  claim every k in 0..window_size { holds(bits, k) == (k == at or holds(old bits, k)) }
  claim bits[block_count..] == (old bits)[block_count..]

  bits[at / block_size] |= u64(1) << (at % block_size)
}

// This has no branch, for when the processor couldn't predict one.
pub inline fn add_if(edit bits: [u64], at: Offset, is_added: Bool) {
  require bits.size >= block_count
  claim every k in 0..window_size {
    holds(bits, k) == ((is_added and k == at) or holds(old bits, k))
  }

  claim bits[block_count..] == (old bits)[block_count..]

  bits[at / block_size] |= u64(is_added) << (at % block_size)
}

// Returns the first offset in the set from `start` on, or the end of the window if there's none.
// `occupied` has a bit for each block that isn't empty.
pub inline fn next(bits: Bits, occupied: u64, start: Offset) -> Boundary {
  proved require are_occupied(bits, occupied)
  claim start <= result and (result == window_size or holds(bits, result))
  claim every at in start..result { not holds(bits, at) }
  claim never panics

  block = start / block_size
  here = bits[block] & bits_from(start)
  later = masks.first_set_bit(occupied & blocks_after(start))
  in_later = later * block_size + masks.first_set_bit(bits[later % block_count])
  if here != 0 {
    block * block_size + masks.first_set_bit(here)
  } else {
    min(in_later, window_size)
  }
}

pub inline fn count_before(bits: Bits, end: Boundary) -> Int {
  claim result == size_before(bits, end)
  claim never panics

  if end == window_size { return count(bits) }

  last = end / block_size
  whole_blocks = of(k => if k < last { bits[k] } else { 0 })
  last_block = bits[last] & ~bits_from(end)
  prove every at in 0..window_size + 1 {
    size_before(whole_blocks, at) == size_before(bits, min(at, last * block_size))
  }

  prove every k in 0..65 {
    count_ones(last_block, k) == count_ones(bits[last], min(k, end % block_size))
  }

  proof block_is_counted(bits, last, end % block_size)
  prove count_ones(last_block, 64) == count_ones(bits[last], end % block_size)
  prove size_before(whole_blocks, window_size) == size_before(bits, last * block_size)
  prove size_before(bits, end)
    == size_before(bits, last * block_size) + count_ones(bits[last], end % block_size)
  count(whole_blocks) + last_block.count_ones()
}

// Takes two sets with no offset in common, such as the white space and the letters of a text.
// Returns each of the followers that's the first since a leader, such as the first letter of each
// word. `is_led` says whether the last of either was a leader, and carries over between windows.
pub inline fn first_after(leaders: Bits, followers: Bits, edit is_led: Bool) -> Bits {
  spec was_led = old is_led
  proved require are_apart(leaders, followers)
  claim are_firsts(result, leaders, followers, was_led)
  claim is_led == is_led_at(leaders, followers, was_led, window_size)
  claim never panics

  // When the leaders are subtracted from the followers as long numbers, each leader borrows from
  // the next follower, and clears its bit. The same subtraction, with a bit for each block, finds
  // the blocks that are borrowed from, so that no block has to wait for the one before it.
  ends_led = blocks_where(k => leaders[k] > followers[k])
  ends_followed = blocks_where(k => leaders[k] < followers[k])
  starts_led = (ends_followed -% ends_led -% u64(is_led)) ^ ends_followed ^ ends_led
  proof blocks_are_led(leaders, followers, is_led, ends_led, ends_followed)
  is_led = (ends_led | u64(is_led)) > ends_followed

  firsts = of(k => first_in_block(leaders[k], followers[k], has_block(starts_led, k)))
  prove every at in 0..window_size {
    holds(firsts, at) == (holds(followers, at) and is_led_at(leaders, followers, was_led, at))
  } by {
    block_is_led(leaders, followers, was_led, at / block_size)
  }

  firsts
}

inline fn first_in_block(leaders: u64, followers: u64, is_led: Bool) -> u64 {
  claim if leaders & followers == 0 { result == followers & borrows(leaders, followers, is_led) }

  difference = followers -% leaders
  followers & ~(if is_led { difference -% 1 } else { difference })
}

// A set that's made by saying where its ranges start and end, which takes the same time however
// long they are.
pub data Ranges { blocks: Bits = [0; block_count], inverted_blocks: u64 = 0 }

// Starts a range, or ends the one that's open.
pub inline fn Ranges.toggle(edit self, at: Offset) {
  claim every k in 0..window_size { @holds(k) == ((old self).holds(k) != (k >= at)) }

  @blocks[at / block_size] ^= bits_from(at)
  @inverted_blocks ^= blocks_after(at)
}

pub inline fn Ranges.block(self, k: Block) -> u64 {
  claim every bit in 0..64 { has_bit(result, bit) == @holds(k * block_size + bit) }

  if has_block(@inverted_blocks, k) { ~@blocks[k] } else { @blocks[k] }
}
