// A random feed that takes no time to make. Each block starts at a different place in one stretch
// of random bytes.

import random

const distinct_blocks = 200_003

pub type Source { bytes: List<u8>, block_size: Size }

pub fn Source.new(block_size: Size) -> Source {
  var rng = random.new(1)
  Source { bytes: rng.bytes(distinct_blocks + block_size), block_size }
}

pub fn Source.block(self, number: Int) -> [u8] {
  start = number * @block_size % distinct_blocks
  @bytes[start..start + @block_size]
}
