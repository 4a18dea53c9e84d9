// Works out what each row of a frame adds to its codeword, by carry-less multiplication.
//
// A row is read as a polynomial in y, whose bit n stands for y^n. Its *remainder* is that times
// y^-480, modulo the code's generator. That's what would have to be XORed with the row's parity to
// complete a codeword, if the block before were blank.

import cpu/simd512 { clmul_hh_x4, clmul_ll_x4 }
import ./bch
import ./vectors { Half, Halves, Words, as_halves, blend, halves, words, xor }

// This many rows are done at once.
pub const group_size = 16

// The shortest codeword has one bit before its parity.
const generator = 1 | (u64(bch.parity_for(bch.signature(bch.length - bch.parity_bits - 1))) << 1)
const generators: Words = [generator; 8]
const inverses: Words = [invert_generator(); 8]

// What each word of a row is multiplied by. They include a factor of y^64, which `reduce` removes.
const weights = words(k => power_of_y(64 * k - 480 + 64))
const swapped_weights = words(k => weights[k ^ 4])

const first_half = vectors.first_bytes(32)

// Returns the remainders of a group of rows. `straddle(n)` is the second half of `row(n)`, followed
// by the first half of the next row.
pub inline fn remainders(row: fn(Int) -> Words, straddle: fn(Int) -> Words) -> Halves {
  // A product takes a quarter of a vector. Each row's products are added up until they share one.
  var pairs = [[u64(0); 8]; 8], fours = [[u64(0); 8]; 4]
  for four in 0..4 {
    for pair in 2 * four..2 * four + 2 {
      ends = blend(first_half, row(2 * pair), row(2 * pair + 1))
      pairs[pair] = xor(weigh(ends, weights), weigh(straddle(2 * pair), swapped_weights))
    }

    (left, right) = (pairs[2 * four], pairs[2 * four + 1])
    fours[four] = xor(alternate_quarters(left, right, 0), alternate_quarters(left, right, 1))
  }

  (low, high) = (reduce(fours[0], fours[1]), reduce(fours[2], fours[3]))
  halves(k => {
    lane = k % 4 * 4 + k % 8 / 4 * 2
    if k < 8 { low[lane] } else { high[lane] }
  })
}

inline fn weigh(line: Words, by: Words) -> Words {
  xor(clmul_ll_x4(line, by), clmul_hh_x4(line, by))
}

// Returns the even or the odd quarters of two vectors.
inline fn alternate_quarters(a: Words, b: Words, odd: Half) -> Words {
  words(k => {
    lane = k % 4 / 2 * 4 + 2 * odd + k % 2
    if k < 4 { a[lane] } else { b[lane] }
  })
}

// Montgomery's reduction: adds the multiple of the generator that clears each quarter's low word,
// and keeps its high word.
inline fn reduce(a: Words, b: Words) -> Halves {
  multiples = zip(clmul_ll_x4(a, inverses), clmul_ll_x4(b, inverses), 0)
  cleared_a = xor(a, clmul_ll_x4(multiples, generators))
  cleared_b = xor(b, clmul_hh_x4(multiples, generators))
  as_halves(zip(cleared_a, cleared_b, 1))
}

// Interleaves the even or the odd words of two vectors.
inline fn zip(a: Words, b: Words, odd: Half) -> Words {
  words(k => if k % 2 == 0 { a[k + odd] } else { b[k - 1 + odd] })
}

fn power_of_y(exponent: Int) -> u64 {
  require exponent <= 32

  var power = (1 << 32) ^ generator
  for _ in exponent..32 {
    power = (if power & 1 == 1 { power ^ generator } else { power }) >> 1
  }

  power
}

// Returns the generator's inverse modulo y^64.
fn invert_generator() -> u64 {
  var left: u64 = 1, inverse: u64 = 0
  for n in 0..64 {
    if (left >> n) & 1 == 1 {
      inverse |= u64(1) << n
      left ^= generator <<% n
    }
  }

  inverse
}
