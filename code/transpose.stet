// Transposes 32 planes of 512 bits into 512 numbers of 32 bits.

part proofs/transpose

import ./vectors {
  Bytes, Half, Halves, Shorts, Words, as_bytes, bit_in, byte_in, bytes, halves, shorts, words,
}

// Bit n of `plane(p)` becomes bit p of `numbers[n]`.
pub inline fn transpose(plane: fn(Int) -> Words, edit numbers: [u32; 512]) {
  claim every n in 0..512 {
    every p in 0..32 { has_bit(numbers[n], p) == bit_in(plane(p), n) }
  }

  // Lane k of `digits[byte][n]` is to have that byte of number 8k + n.
  var digits = [[[u64(0); 8]; 8]; 4], group = [[u64(0); 8]; 8]
  for byte in 0..4 {
    invariant every n in 0..512 {
      every p in 0..8 * byte {
        has_bit(digit_of(digits[p / 8], n), p % 8) == bit_in(plane(p), n)
      }
    }

    for bit in 0..8 { group[bit] = plane(8 * byte + bit) }

    transpose_bytes(edit group)
    for n in 0..8 { digits[byte][n] = group[n] }
    prove digits[byte] == group
  }

  join_digits(digits, edit numbers)
}

// Transposes each square of 8 by 8 bits that has a byte in each vector.
inline fn transpose_bytes(edit group: [Words; 8]) {
  claim every n in 0..512 {
    every p in 0..8 { has_bit(digit_of(group, n), p) == bit_in((old group)[p], n) }
  }

  swap_corners(edit group, 4, 0x0f0f_0f0f_0f0f_0f0f)
  swap_corners(edit group, 2, 0x3333_3333_3333_3333)
  swap_corners(edit group, 1, 0x5555_5555_5555_5555)
  prove every k in 0..8 { is_transposed(lane_of(old group, k), lane_of(group, k)) } by {
    three_swaps_transpose(lane_of(old group, k))
  }

  prove every n in 0..512 {
    every p in 0..8 { has_bit(digit_of(group, n), p) == bit_in((old group)[p], n) }
  } by {
    prove has_bit(lane_of(group, n / 64)[n % 8], 8 * (n % 64 / 8) + p)
      == has_bit(lane_of(old group, n / 64)[p], 8 * (n % 64 / 8) + n % 8)
  }
}

// Puts each number together from its four bytes.
inline fn join_digits(digits: [[Words; 8]; 4], edit numbers: [u32; 512]) {
  claim every n in 0..512 { numbers[n] == joined(digits, n) }

  var low = [[u16(0); 32]; 8], high = [[u16(0); 32]; 8], whole = [[u32(0); 16]; 8]
  for half in 0..2 {
    for n in 0..8 {
      invariant every m in 0..n {
        every k in 0..32 {
          long_of(low[m][k], high[m][k]) == joined(digits, k / 8 * 128 + 64 * half + k % 8 * 8 + m)
        }
      }

      low[n] = join_bytes(as_bytes(digits[0][n]), as_bytes(digits[1][n]), half)
      high[n] = join_bytes(as_bytes(digits[2][n]), as_bytes(digits[3][n]), half)
    }

    for quarter in 0..2 {
      spec start = 64 * half + 32 * quarter

      for n in 0..8 {
        invariant every m in 0..n {
          every k in 0..16 {
            whole[m][k] == joined(digits, k / 4 * 128 + start + k % 4 * 8 + m)
          }
        }

        whole[n] = join_shorts(low[n], high[n], quarter)
      }

      interleave(edit whole)

      for n in 0..8 {
        invariant every at in 0..512 {
          if at % 128 < start
              or (at % 128 < start + 32 and at < 128 * (n / 2) + start + 16 * (n % 2)) {
            numbers[at] == joined(digits, at)
          }
        }

        first = 128 * (n / 2) + 64 * half + 32 * quarter + 16 * (n % 2)
        for k in 0..16 { numbers[first + k] = whole[n][k] }
      }
    }
  }
}

// In each pair of vectors that are `distance` apart, swaps the second's bits under the mask with
// the first's bits that are `distance` higher.
inline fn swap_corners(edit group: [Words; 8], distance: Int, mask: u64) {
  require distance is 1 | 2 | 4
  claim every k in 0..8 {
    lane_of(group, k) == swapped(lane_of(old group, k), distance, mask)
  }

  for pair in 0..4 {
    n = pair / distance * 2 * distance + pair % distance
    (upper, lower) = (words(k => group[n][k]), words(k => group[n + distance][k]))
    group[n] = words(k => (upper[k] & mask) | ((lower[k] <<% distance) & ~mask))
    group[n + distance] = words(k => ((upper[k] >> distance) & mask) | (lower[k] & ~mask))
  }
}

// These two take the first or the second half of every 16 bytes, which is the cheapest shuffle.
inline fn join_bytes(low: Bytes, high: Bytes, half: Half) -> Shorts {
  claim every k in 0..32 {
    result[k] == short_of(low[k / 8 * 16 + 8 * half + k % 8], high[k / 8 * 16 + 8 * half + k % 8])
  }

  zipped = bytes(k => {
    lane = k / 16 * 16 + 8 * half + k % 16 / 2
    if k % 2 == 0 { low[lane] } else { high[lane] }
  })

  shorts(k => u16(zipped[2 * k]) | (u16(zipped[2 * k + 1]) << 8))
}

inline fn join_shorts(low: Shorts, high: Shorts, half: Half) -> Halves {
  claim every k in 0..16 {
    result[k] == long_of(low[k / 4 * 8 + 4 * half + k % 4], high[k / 4 * 8 + 4 * half + k % 4])
  }

  zipped = shorts(k => {
    lane = k / 8 * 8 + 4 * half + k % 8 / 2
    if k % 2 == 0 { low[lane] } else { high[lane] }
  })

  halves(k => u32(zipped[2 * k]) | (u32(zipped[2 * k + 1]) << 16))
}

// Lists lane 0 of each vector, then lane 1 of each, and so on.
inline fn interleave(edit group: [Halves; 8]) {
  claim every n in 0..8 {
    every k in 0..16 { group[n][k] == (old group)[k % 8][2 * n + k / 8] }
  }

  var next = [[u32(0); 16]; 8]
  for _ in 0..3 {
    for n in 0..8 {
      next[n] = halves(k => group[n / 2 + k % 2 * 4][n % 2 * 8 + k / 2])
    }

    for n in 0..8 { group[n] = next[n] }
  }
}
