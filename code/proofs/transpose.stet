part of transpose

spec fn digit_of(group: [Words; 8], n: Int) -> u8 {
  require 0 <= n < 512

  byte_in(group[n % 8], n / 8)
}

spec fn short_of(low: u8, high: u8) -> u16 { u16(low) | (u16(high) <<% 8) }

spec fn long_of(low: u16, high: u16) -> u32 { u32(low) | (u32(high) <<% 16) }

spec fn number_of(a: u8, b: u8, c: u8, d: u8) -> u32 { long_of(short_of(a, b), short_of(c, d)) }

spec fn joined(digits: [[Words; 8]; 4], n: Int) -> u32 {
  require 0 <= n < 512

  number_of(
    digit_of(digits[0], n),
    digit_of(digits[1], n),
    digit_of(digits[2], n),
    digit_of(digits[3], n),
  )
}

spec fn lane_of(group: [Words; 8], k: Int) -> Words {
  require 0 <= k < 8

  [
    group[0][k],
    group[1][k],
    group[2][k],
    group[3][k],
    group[4][k],
    group[5][k],
    group[6][k],
    group[7][k],
  ]
}

spec fn is_transposed(before: Words, after: Words) -> Bool {
  every n in 0..8 {
    every p in 0..8 {
      every byte in 0..8 {
        has_bit(after[n], 8 * byte + p) == has_bit(before[p], 8 * byte + n)
      }
    }
  }
}

spec fn swapped_word(lane: Words, distance: Int, mask: u64, n: Int) -> u64 {
  require distance is 1 | 2 | 4, 0 <= n < 8

  if n & distance == 0 {
    (lane[n] & mask) | ((lane[n + distance] <<% distance) & ~mask)
  } else {
    ((lane[n - distance] >> distance) & mask) | (lane[n] & ~mask)
  }
}

spec fn swapped(lane: Words, distance: Int, mask: u64) -> Words {
  require distance is 1 | 2 | 4

  [
    swapped_word(lane, distance, mask, 0),
    swapped_word(lane, distance, mask, 1),
    swapped_word(lane, distance, mask, 2),
    swapped_word(lane, distance, mask, 3),
    swapped_word(lane, distance, mask, 4),
    swapped_word(lane, distance, mask, 5),
    swapped_word(lane, distance, mask, 6),
    swapped_word(lane, distance, mask, 7),
  ]
}

proof fn three_swaps_transpose(lane: Words) {
  spec twice = swapped(swapped(lane, 4, 0x0f0f_0f0f_0f0f_0f0f), 2, 0x3333_3333_3333_3333)
  claim is_transposed(lane, swapped(twice, 1, 0x5555_5555_5555_5555)) by bits
}
