// Describes sets an offset at a time, and says why the arithmetic on whole blocks is right.

part of bits

pub spec fn holds(bits: [u64], at: Int) -> Bool {
  0 <= at and at / block_size < bits.size and has_bit(bits[at / block_size], at % block_size)
}

pub spec fn Ranges.holds(self, at: Int) -> Bool {
  opaque

  holds(@blocks, at) != has_bit(@inverted_blocks, at / block_size)
}

// How many of a set's offsets are before `end`.
pub spec fn size_before(bits: [u64], end: Int) -> Int {
  claim 0 <= result <= max(end, 0)

  if end <= 0 { 0 } else { size_before(bits, end - 1) + Int(holds(bits, end - 1)) }
}

// Whether the last leader or follower before `end` is a leader.
pub spec fn is_led_at(leaders: [u64], followers: [u64], was_led: Bool, end: Int) -> Bool {
  if end <= 0 { return was_led }
  holds(leaders, end - 1)
    or (not holds(followers, end - 1) and is_led_at(leaders, followers, was_led, end - 1))
}

pub spec fn are_firsts(firsts: [u64], leaders: [u64], followers: [u64], was_led: Bool) -> Bool {
  every at in 0..window_size {
    holds(firsts, at) == (holds(followers, at) and is_led_at(leaders, followers, was_led, at))
  }
}

pub spec fn are_occupied(bits: Bits, blocks: u64) -> Bool {
  every k in 0..block_count { has_bit(blocks, k) == (bits[k] != 0) }
}

pub spec fn are_apart(leaders: [u64], followers: [u64]) -> Bool {
  every at in 0..window_size { not (holds(leaders, at) and holds(followers, at)) }
}

proof fn block_is_counted(bits: Bits, block: Block, size: Int) {
  require 0 <= size <= block_size
  claim size_before(bits, block * block_size + size)
    == size_before(bits, block * block_size) + count_ones(bits[block], size)
  decreases size

  if size > 0 { block_is_counted(bits, block, size - 1) }
}

// The bits that are borrowed from when the leaders are subtracted from the followers.
spec fn borrows(leaders: u64, followers: u64, is_led: Bool) -> u64 {
  (followers -% leaders -% u64(is_led)) ^ followers ^ leaders
}

// A borrow starts at a leader, and is passed on as far as a follower.
proof fn borrow_is_passed_on(leaders: u64, followers: u64, is_led: Bool, bit: Int) {
  require leaders & followers == 0, 0 <= bit < 64

  spec borrowed = borrows(leaders, followers, is_led)
  spec is_passed_on =
    has_bit(leaders, bit) or (not has_bit(followers, bit) and has_bit(borrowed, bit))
  claim has_bit(borrowed, 0) == is_led by bits
  claim if bit < 63 { has_bit(borrowed, bit + 1) == is_passed_on } by bits
  claim if bit == 63 { is_passed_on == ((leaders | u64(is_led)) > followers) } by bits
  claim if bit == 63 {
    is_passed_on == (leaders > followers or (leaders == followers and is_led))
  } by bits
}

proof fn block_is_led(leaders: Bits, followers: Bits, was_led: Bool, block: Block) {
  require are_apart(leaders, followers)

  spec start = block * block_size
  spec starts_led = is_led_at(leaders, followers, was_led, start)
  spec borrowed = borrows(leaders[block], followers[block], starts_led)
  claim leaders[block] & followers[block] == 0
  claim every bit in 0..64 {
    has_bit(borrowed, bit) == is_led_at(leaders, followers, was_led, start + bit)
  }

  claim is_led_at(leaders, followers, was_led, start + block_size)
    == (leaders[block] > followers[block] or (leaders[block] == followers[block] and starts_led))

  prove every bit in 0..64 {
    not (has_bit(leaders[block], bit) and has_bit(followers[block], bit))
  }

  prove every bit in 0..64 {
    has_bit(borrowed, bit) == is_led_at(leaders, followers, was_led, start + bit)
  } by {
    borrow_is_passed_on(leaders[block], followers[block], starts_led, max(bit - 1, 0))
  }

  borrow_is_passed_on(leaders[block], followers[block], starts_led, 63)
}

// The same subtraction, with a bit for each block, finds the blocks that start with a borrow.
proof fn blocks_are_led(
  leaders: Bits,
  followers: Bits,
  was_led: Bool,
  ends_led: u64,
  ends_followed: u64,
) {
  require are_apart(leaders, followers)
  require every k in 0..block_count { has_bit(ends_led, k) == (leaders[k] > followers[k]) }
  require every k in 0..block_count { has_bit(ends_followed, k) == (leaders[k] < followers[k]) }
  claim every k in 0..block_count {
    has_bit(borrows(ends_led, ends_followed, was_led), k)
      == is_led_at(leaders, followers, was_led, k * block_size)
  }

  claim ((ends_led | u64(was_led)) > ends_followed)
    == is_led_at(leaders, followers, was_led, window_size)

  prove every k in 0..block_count {
    has_bit(borrows(ends_led, ends_followed, was_led), k)
      == is_led_at(leaders, followers, was_led, k * block_size)
  } by {
    borrow_is_passed_on(ends_led, ends_followed, was_led, max(k - 1, 0))
    block_is_led(leaders, followers, was_led, max(k - 1, 0))
  }

  borrow_is_passed_on(ends_led, ends_followed, was_led, 63)
  block_is_led(leaders, followers, was_led, 63)
}
