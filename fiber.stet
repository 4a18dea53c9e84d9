// A simulated fiber, for trying the code out. It flips each bit with the same probability,
// independently of the others, and the same seed gives the same errors.

pub module

import random
import cpu/simd512
import ./code/gaps { Draws, Gaps, batch_size }

pub type ErrorRate = F64 where 0.0 <= it <= 1.0

// Up to about this many errors are quicker to place one at a time than in a batch.
const few_errors = 4.0

// Random numbers are drawn in batches, and the first `used` of the latest have been used up.
pub type Fiber { pub error_rate: ErrorRate, rng: random.Rng, draws: Draws, used: Size }
  where used <= batch_size

pub fn Fiber.new(error_rate: ErrorRate, seed: Int = 0) -> Fiber {
  Fiber { error_rate, rng: random.new(seed), draws: [0; batch_size], used: batch_size }
}

// Adds the fiber's errors to these bytes, and returns how many bits it flipped.
pub simd fn Fiber.carry(edit self, edit bytes: [u8]) -> Int {
  simd512.enable()
  if @error_rate == 0.0 { return 0 }

  // Drawing the length of each run of good bits takes one random number for each error.
  spacing = Gaps(@error_rate)
  end = 8 * bytes.size
  var next_bit = 0, flipped = 0
  while next_bit < end {
    decreases end - next_bit

    if @used == batch_size { @draw() }
    if spacing.can_estimate() and F64(end - next_bit) * @error_rate > few_errors {
      count = spacing.flip_batch(@draws, @used, edit bytes, edit next_bit)
      @used += count
      flipped += count
      if @used == batch_size or next_bit == end { continue }
    }

    gap = spacing.exact(@draws[@used])
    @used += 1
    bit = next_bit + (gap.to_int(0, end - next_bit - 1) else break)
    bytes[bit / 8] ^= u8(1) << (bit % 8)
    next_bit = bit + 1
    flipped += 1
  }

  flipped
}

fn Fiber.draw(edit self) {
  var rng = @rng
  for edit draw in @draws { draw = rng.next() }
  @rng = rng
  @used = 0
}
