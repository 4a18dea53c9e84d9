// The plain version of the simulated fiber, which the real one has to match bit for bit.

import random
import ../fiber { ErrorRate }

pub type Fiber { pub error_rate: ErrorRate, rng: random.Rng }

pub fn Fiber.new(error_rate: ErrorRate, seed: Int = 0) -> Fiber {
  Fiber { error_rate, rng: random.new(seed) }
}

// Adds the fiber's errors to these bytes, and returns how many bits it flipped.
pub fn Fiber.carry(edit self, edit bytes: [u8]) -> Int {
  if @error_rate == 0.0 { return 0 }

  // Drawing the length of each run of good bits takes one random number for each error.
  log_of_survival = (-@error_rate).log1p()
  var next_bit = 0, flipped = 0
  while next_bit < 8 * bytes.size {
    good_bits = (1.0 - @rng.float()).ln() / log_of_survival
    bit = next_bit + (good_bits.to_int(0, 8 * bytes.size - next_bit - 1) else break)
    bytes[bit / 8] ^= u8(1) << (bit % 8)
    next_bit = bit + 1
    flipped += 1
  }

  flipped
}
