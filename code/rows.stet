// Works out what each row of a frame adds to its codeword, by carry-less multiplication.
//
// A row is read as a polynomial in y, whose bit n stands for y^n. Its *remainder* is that times
// y^-480, modulo the code's generator. That's what would have to be XORed with the row's parity to
// complete a codeword, if the block before were blank.

part proofs/rows

import cpu/simd512 { clmul_hh_x4, clmul_ll_x4 }
import ./bch
import ./layout { block_bit, frame_bit, mask_bit }
import ./vectors { Half, Halves, Words, as_halves, bit_in, blend, halves, words, xor }

// This many rows are done at once.
pub const group_size = 16

// The shortest codeword has one bit before its parity.
const generator = 1 | (u64(bch.parity_for(bch.signature(bch.length - bch.parity_bits - 1))) << 1)
const generators: Words = [generator; 8]
const inverses: Words = [invert_generator(); 8]

// What each word of a row is multiplied by. They include a factor of y^64, which `reduce` removes.
const weights = words(k => power_of_y(64 * k - 480 + 64))
const swapped_weights = words(k => weights[k ^ 4])

const first_half = vectors.first_bytes(32)

// What a row's bits add to its codeword's check.
pub spec fn check_of_bits(row: Words) -> bch.Check { bch.check_of(512, 512, n => bit_in(row, n)) }

pub spec fn is_straddle(straddle: Words, row: Words, next: Words) -> Bool {
  every k in 0..4 { straddle[k] == row[k + 4] and straddle[k + 4] == next[k] }
}

// Returns the remainders of a group of rows. `straddle(n)` is the second half of `row(n)`, followed
// by the first half of the next row.
internal inline fn remainders(row: fn(Int) -> Words, straddle: fn(Int) -> Words) -> Halves {
  proved require every n in 0..group_size - 1 { is_straddle(straddle(n), row(n), row(n + 1)) }
  claim every n in 0..group_size { result[n] == bch.parity_for(check_of_bits(row(n))) }

  // A product takes a quarter of a vector. Each row's products are added up until they share one.
  var pairs = [[u64(0); 8]; 8], fours = [[u64(0); 8]; 4]
  for four in 0..4 {
    invariant every n in 0..4 * four { has_total(fours[n / 4], n % 4, row(n)) }

    for pair in 2 * four..2 * four + 2 {
      invariant every n in 4 * four..2 * pair { has_parts(pairs[n / 2], n % 2, row(n)) }

      pairs[pair] = weigh_two(row(2 * pair), row(2 * pair + 1), straddle(2 * pair))
    }

    (left, right) = (pairs[2 * four], pairs[2 * four + 1])
    fours[four] = xor(alternate_quarters(left, right, 0), alternate_quarters(left, right, 1))
    prove has_total(fours[four], 0, row(4 * four))
    prove has_total(fours[four], 1, row(4 * four + 1))
    prove has_total(fours[four], 2, row(4 * four + 2))
    prove has_total(fours[four], 3, row(4 * four + 3))
  }

  found = reduce_all(fours)
  prove every n in 0..group_size { found[n] == bch.parity_for(check_of_bits(row(n))) } by {
    prove has_total(fours[n / 4], n % 4, row(n))
    remainder_is_right(row(n))
  }

  found
}

inline fn reduce_all(fours: [Words; 4]) -> Halves {
  claim every n in 0..group_size {
    result[n] == reduced(fours[n / 4][2 * (n % 4)], fours[n / 4][2 * (n % 4) + 1])
  }

  (low, high) = (reduce(fours[0], fours[1]), reduce(fours[2], fours[3]))
  halves(k => {
    lane = k % 4 * 4 + k % 8 / 4 * 2
    if k < 8 { low[lane] } else { high[lane] }
  })
}

inline fn weigh_two(row: Words, next: Words, straddle: Words) -> Words {
  proved require is_straddle(straddle, row, next)
  claim has_parts(result, 0, row) and has_parts(result, 1, next)

  ends = blend(first_half, row, next)
  prove every k in 0..8 {
    ends[k] == if k < 4 { row[k] } else { next[k] }
  } by {
    cases k
  }

  xor(weigh(ends, weights), weigh(straddle, swapped_weights))
}

inline fn weigh(line: Words, by: Words) -> Words {
  claim every k in 0..8 {
    result[k]
      == product(line[k - k % 2], by[k - k % 2], k % 2)
        ^ product(line[k - k % 2 + 1], by[k - k % 2 + 1], k % 2)
  }

  xor(clmul_ll_x4(line, by), clmul_hh_x4(line, by))
}

// Returns the even or the odd quarters of two vectors.
inline fn alternate_quarters(a: Words, b: Words, odd: Half) -> Words {
  words(k => {
    lane = k % 4 / 2 * 4 + 2 * odd + k % 2
    if k < 4 { a[lane] } else { b[lane] }
  })
}

// Montgomery's reduction: adds the multiple of the generator that clears each quarter's low word,
// and keeps its high word.
inline fn reduce(a: Words, b: Words) -> Halves {
  claim every k in 0..4 { result[4 * k] == reduced(a[2 * k], a[2 * k + 1]) } by { cases k }
  claim every k in 0..4 { result[4 * k + 2] == reduced(b[2 * k], b[2 * k + 1]) }

  multiples = zip(clmul_ll_x4(a, inverses), clmul_ll_x4(b, inverses), 0)
  cleared_a = xor(a, clmul_ll_x4(multiples, generators))
  cleared_b = xor(b, clmul_hh_x4(multiples, generators))
  as_halves(zip(cleared_a, cleared_b, 1))
}

// Interleaves the even or the odd words of two vectors.
inline fn zip(a: Words, b: Words, odd: Half) -> Words {
  words(k => if k % 2 == 0 { a[k + odd] } else { b[k - 1 + odd] })
}

fn power_of_y(exponent: Int) -> u64 {
  require exponent <= 32

  var power = (1 << 32) ^ generator
  for _ in exponent..32 {
    power = (if power & 1 == 1 { power ^ generator } else { power }) >> 1
  }

  power
}

// Returns the generator's inverse modulo y^64.
fn invert_generator() -> u64 {
  var left: u64 = 1, inverse: u64 = 0
  for n in 0..64 {
    if (left >> n) & 1 == 1 {
      inverse |= u64(1) << n
      left ^= generator <<% n
    }
  }

  inverse
}
