// Each step of a remainder is linear, so it's right for every row if it's right for each single
// bit. The build tries those.

part of rows

// The low or the high word of a carry-less product.
fn product(a: u64, b: u64, half: Half) -> u64 { clmul_ll_x4([a; 8], [b; 8])[half] }

fn reduced(low: u64, high: u64) -> u32 {
  u32.wrap(high ^ product(product(low, inverses[0], 0), generator, 1))
}

fn weighed(word: u64, k: Int, half: Half) -> u64 {
  require 0 <= k < 8

  product(word, weights[k], half)
}

fn word_remainder(word: u64, k: Int) -> u32 {
  require 0 <= k < 8

  reduced(weighed(word, k, 0), weighed(word, k, 1))
}

// The sum of the products of words k, k + 1, k + 4 and k + 5.
spec fn part_of(row: Words, k: Int, half: Half) -> u64 {
  require k == 0 or k == 2

  (weighed(row[k], k, half) ^ weighed(row[k + 1], k + 1, half))
    ^ (weighed(row[k + 4], k + 4, half) ^ weighed(row[k + 5], k + 5, half))
}

spec fn total_of(row: Words, half: Half) -> u64 { part_of(row, 0, half) ^ part_of(row, 2, half) }

spec fn has_parts(vector: Words, half: Half, row: Words) -> Bool {
  vector[4 * half] == part_of(row, 0, 0)
    and vector[4 * half + 1] == part_of(row, 0, 1)
    and vector[4 * half + 2] == part_of(row, 2, 0)
    and vector[4 * half + 3] == part_of(row, 2, 1)
}

spec fn has_total(vector: Words, quarter: Int, row: Words) -> Bool {
  require 0 <= quarter < 4

  vector[2 * quarter] == total_of(row, 0) and vector[2 * quarter + 1] == total_of(row, 1)
}

fn is_bit_right(k: Int, n: Int) -> Bool {
  require 0 <= k < 8, 0 <= n < 64

  word_remainder(u64(1) << n, k) == bch.parity_for(bch.signature(512 + 64 * k + n))
}

type Trial { has_passed: Bool }
  claim if @has_passed {
    every k in 0..8 {
      every n in 0..64 { is_bit_right(k, n) }
    }
  }

const single_bits = try_single_bits()

fn try_single_bits() -> Trial {
  for k in 0..8 {
    for n in 0..64 {
      if not is_bit_right(k, n) { return Trial { has_passed: false } }
    }
  }

  Trial { has_passed: true }
}

proof fn products_add(a: u64, b: u64, k: Int) {
  require 0 <= k < 8
  claim weighed(a ^ b, k, 0) == weighed(a, k, 0) ^ weighed(b, k, 0)
  claim weighed(a ^ b, k, 1) == weighed(a, k, 1) ^ weighed(b, k, 1)
}

proof fn reductions_add(low: u64, high: u64, more_low: u64, more_high: u64) {
  claim reduced(low ^ more_low, high ^ more_high)
    == reduced(low, high) ^ reduced(more_low, more_high)

  (a, b) = (product(low, inverses[0], 0), product(more_low, inverses[0], 0))
  prove product(low ^ more_low, inverses[0], 0) == a ^ b by bits
  prove product(a ^ b, generator, 1) == product(a, generator, 1) ^ product(b, generator, 1) by {
    multiples_add(a, b)
  }

  regroup(high, more_high, product(a, generator, 1), product(b, generator, 1))
}

proof fn multiples_add(a: u64, b: u64) {
  claim product(a ^ b, generator, 1) == product(a, generator, 1) ^ product(b, generator, 1) by bits
}

proof fn regroup(a: u64, b: u64, c: u64, d: u64) {
  claim u32.wrap((a ^ b) ^ (c ^ d)) == u32.wrap(a ^ c) ^ u32.wrap(b ^ d) by bits
}

spec fn low_bits(word: u64, count: Int) -> u64 {
  require 0 <= count <= 64

  if count == 64 { word } else { word & ((u64(1) <<% count) -% 1) }
}

proof fn add_low_bit(word: u64, n: Int) {
  require 0 <= n < 64
  claim low_bits(word, n + 1)
    == if has_bit(word, n) { low_bits(word, n) ^ (u64(1) <<% n) } else { low_bits(word, n) } by bits
}

proof fn word_is_right(word: u64, k: Int, count: Int) {
  require 0 <= k < 8, 0 <= count <= 64
  decreases count
  claim word_remainder(low_bits(word, count), k)
    == bch.parity_for(bch.check_of(512 + 64 * k, count, n => has_bit(word, n)))

  unfold bch.check_of(512 + 64 * k, count, n => has_bit(word, n))
  if count == 0 {
    products_add(0, 0, k)
    reductions_add(0, 0, 0, 0)
    bch.parities_add(0, 0)
  } else {
    last = count - 1
    (before, bit) = (low_bits(word, last), u64(1) <<% last)
    word_is_right(word, k, last)
    add_low_bit(word, last)
    prove single_bits.has_passed
    prove is_bit_right(k, last)
    products_add(before, bit, k)
    reductions_add(
      weighed(before, k, 0),
      weighed(before, k, 1),
      weighed(bit, k, 0),
      weighed(bit, k, 1),
    )
    bch.parities_add(
      bch.check_of(512 + 64 * k, last, n => has_bit(word, n)),
      bch.signature(512 + 64 * k + last),
    )
  }
}

// The sum of the products of the first `count` words.
spec fn sum_of(row: Words, count: Int, half: Half) -> u64 {
  require 0 <= count <= 8

  if count == 0 {
    0
  } else {
    sum_of(row, count - 1, half) ^ weighed(row[count - 1], count - 1, half)
  }
}

proof fn words_are_right(row: Words, count: Int) {
  require 0 <= count <= 8
  decreases count
  claim reduced(sum_of(row, count, 0), sum_of(row, count, 1))
    == bch.parity_for(bch.check_of(512, 64 * count, n => bit_in(row, n)))

  if count == 0 {
    unfold bch.check_of(512, 0, n => bit_in(row, n))
    reductions_add(0, 0, 0, 0)
    bch.parities_add(0, 0)
  } else {
    k = count - 1
    word = row[k]
    words_are_right(row, k)
    word_is_right(word, k, 64)
    reductions_add(sum_of(row, k, 0), sum_of(row, k, 1), weighed(word, k, 0), weighed(word, k, 1))
    bch.split_check(512, 64 * k, 64, n => bit_in(row, n), n => has_bit(word, n))
    bch.parities_add(
      bch.check_of(512, 64 * k, n => bit_in(row, n)),
      bch.check_of(512 + 64 * k, 64, n => has_bit(word, n)),
    )
  }
}

proof fn total_is_sum(row: Words, half: Half) { claim total_of(row, half) == sum_of(row, 8, half) }

proof fn remainder_is_right(row: Words) {
  claim reduced(total_of(row, 0), total_of(row, 1)) == bch.parity_for(check_of_bits(row))

  words_are_right(row, 8)
  total_is_sum(row, 0)
}

pub proof fn take_mask_off(frame: [u8], row: Int, bits: Words) {
  require 0 <= row < 512, every n in 0..512 { bit_in(bits, n) == frame_bit(frame, row, n) }
  claim bch.check_of_parity(bch.parity_for(check_of_bits(bits)) ^ layout.masks[row])
    == layout.check_of_row(frame, row)

  bch.checks_of_parities_add(bch.parity_for(check_of_bits(bits)), layout.masks[row])
  bch.parity_cancels(check_of_bits(bits))
  bch.check_of_parity_in_row(layout.masks[row], n => mask_bit(row, n))
  bch.checks_add(
    512,
    512,
    n => bit_in(bits, n),
    n => mask_bit(row, n),
    n => block_bit(frame, row, n),
  )
}
