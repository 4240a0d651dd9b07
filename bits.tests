import random

// Sparse sets leave whole blocks empty, which a borrow has to cross.
test "first_after agrees with a walk over the bits" (seed: u64, was_led: Bool, sparseness: u8) {
  var rng = random.new(seed), leaders = of(_ => 0), followers = of(_ => 0), expected = of(_ => 0)
  var is_led = was_led
  for at in 0..window_size {
    (block, bit) = (at / block_size, u64(1) << (at % block_size))
    match rng.below(2 << (sparseness % 14)) {
      0 => {
        leaders[block] |= bit
        is_led = true
      }
      1 => {
        followers[block] |= bit
        if is_led { expected[block] |= bit }
        is_led = false
      }
      else => {}
    }
  }

  var carried = was_led
  expect first_after(leaders, followers, edit carried) == expected and carried == is_led
}
