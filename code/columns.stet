// Works out what each column of a frame adds to a codeword of the next block.
//
// All 512 columns are read side by side, one in each bit of a vector, so one XOR does a step for
// every one of them. Such a vector is called a plane.

part proofs/columns

import cpu/simd512
import ./bch { Check }
import ./layout { block_bit, check_of_column, frame_bit, row_size, side }
import ./transpose { transpose }
import ./vectors { Words, bit_in, load, xor }

// A frame is read in bands of this many rows, each while it's still in the cache.
pub const band_rows = 64
pub const bands = side / band_rows
const band_size = band_rows * row_size

// The minimal polynomials of x, x^3 and x^5. Each column is divided by each of them, and the last
// ten bits of a quotient are enough to give one of its check's sums.
const divisors = [0b100_0000_1001, 0b100_0000_1111, 0b101_0000_1101]

// The quotients' 30 planes are followed by these.
const even_rows = 30
const odd_rows = 31
const first_row = 32
const plane_count = 33

// What a set bit in each plane adds to its column's check, and to the parity that cancels that.
const check_weights = list_check_weights()
const parity_weights = list_parity_weights()

const mask = Mask.new()

pub type Sums {
  planes: [Words; plane_count],

  // The bands that have been added.
  pub readonly added: ProofOnly<List<u8>>,
}
  claim @added.size <= layout.frame_size and @added.size % band_size == 0
  claim are_sums(@planes, @added, @added.size / row_size)

// The sums of a blank block's frame.
type Mask { sums: Sums }
  claim @sums.added.size == layout.frame_size
  claim every row in 0..side {
    every column in 0..side { not block_bit(@sums.added, row, column) }
  }

fn Mask.new() -> Mask { Mask { sums: Sums.of(layout.blank_frame()) } }

pub fn Sums.new() -> Sums {
  claim result.added.is_empty()

  Sums { planes: [[0; 8]; plane_count], added: proof_only([]) }
}

fn Sums.of(frame: [u8]) -> Sums {
  require frame.size == layout.frame_size
  claim result.added == frame

  var sums = Sums.new()
  for band in 0..bands { sums.add_band(frame, band) }

  sums
}

// The bands have to be added in order. The frame needn't have its later ones yet.
internal simd fn Sums.add_band(edit self, frame: [u8], band: Size) {
  require band < bands, (band + 1) * band_size <= frame.size
  proved require @added == frame[..band * band_size]
  claim @added == frame[..(band + 1) * band_size]

  simd512.enable()
  proof same_rows(@planes, @added, frame, band * band_rows)
  add_rows(frame, band, edit @planes)
  @added = proof_only(frame[..(band + 1) * band_size])
  proof same_rows(@planes, frame, @added, (band + 1) * band_rows)
}

inline fn add_rows(frame: [u8], band: Size, edit planes: [Words; plane_count]) {
  require band < bands, (band + 1) * band_size <= frame.size
  proved require are_sums(planes, frame, band * band_rows)
  claim are_sums(planes, frame, (band + 1) * band_rows)

  if band == 0 { planes[first_row] = row_of(frame, band, 0) }
  divide(frame, band, 0, edit planes[0..10])
  divide_by_second(frame, band, edit planes[10..20])
  divide(frame, band, 2, edit planes[20..30])

  var parities = [planes[even_rows], planes[odd_rows]]
  for row in 0..band_rows {
    spec before = parities
    parities[row % 2] = xor(parities[row % 2], row_of(frame, band, row))
    proof add_to_parity(before, parities, frame, band * band_rows + row)
  }

  planes[even_rows] = parities[0]
  planes[odd_rows] = parities[1]
}

inline fn row_of(frame: [u8], band: Size, row: Int) -> Words {
  require band < bands, (band + 1) * band_size <= frame.size, 0 <= row < band_rows
  claim every column in 0..side {
    bit_in(result, column) == frame_bit(frame, band * band_rows + row, column)
  }

  rows = frame.chunk(band, band_size)
  proof vectors.bits_of_load(rows, row * row_size)
  load(rows, row * row_size)
}

// Goes on with the long division for one of the sums, given the last ten bits of its quotient.
inline fn divide(frame: [u8], band: Size, sum: Int, edit quotient: [Words]) {
  require band < bands, (band + 1) * band_size <= frame.size, 0 <= sum < 3, quotient.size == 10
  proved require is_quotient(quotient, sum, frame, band * band_rows)
  claim is_quotient(quotient, sum, frame, (band + 1) * band_rows)

  var ring = [[u64(0); 8]; 10]
  for n in 0..10 { ring[n] = quotient[n] }
  for row in 0..band_rows {
    // The ring has the last ten bits of the quotient of the rows so far.
    invariant is_quotient(turned(ring, row), sum, frame, band * band_rows + row)

    spec before = ring
    var next = row_of(frame, band, row)
    for n in 0..10 {
      invariant every column in 0..side {
        bit_in(next, column)
          == (frame_bit(frame, band * band_rows + row, column)
            != feedback(turned(ring, row), sum, column, n))
      }

      if (divisors[sum] >> n) & 1 == 1 { next = xor(next, ring[(row + n) % 10]) }
    }

    ring[row % 10] = next
    proof divide_one_row(
      turned(before, row),
      turned(ring, row + 1),
      sum,
      frame,
      band * band_rows + row,
    )
  }

  for n in 0..10 { quotient[n] = ring[(band_rows + n) % 10] }
}

// The second divisor's four low terms are adjacent, so two steps can share the sum of three.
inline fn divide_by_second(frame: [u8], band: Size, edit quotient: [Words]) {
  require band < bands, (band + 1) * band_size <= frame.size, quotient.size == 10
  proved require is_quotient(quotient, 1, frame, band * band_rows)
  claim is_quotient(quotient, 1, frame, (band + 1) * band_rows)

  var ring = [[u64(0); 8]; 10]
  for n in 0..10 { ring[n] = quotient[n] }
  for pair in 0..band_rows / 2 {
    invariant is_quotient(turned(ring, 2 * pair), 1, frame, band * band_rows + 2 * pair)

    row = 2 * pair
    common = xor(xor(ring[(row + 1) % 10], ring[(row + 2) % 10]), ring[(row + 3) % 10])
    spec before = turned(ring, row)
    ring[row % 10] = xor(xor(ring[row % 10], common), row_of(frame, band, row))
    spec between = turned(ring, row + 1)
    proof second_feedback(before)
    proof divide_one_row(before, between, 1, frame, band * band_rows + row)
    ring[(row + 1) % 10] = xor(xor(ring[(row + 4) % 10], common), row_of(frame, band, row + 1))
    proof second_feedback(between)
    proof divide_one_row(between, turned(ring, row + 2), 1, frame, band * band_rows + row + 1)
  }

  for n in 0..10 { quotient[n] = ring[(band_rows + n) % 10] }
}

// Writes what each column adds to its codeword's check, once the frame's mask is taken off.
internal simd fn Sums.write_checks(self, edit checks: [Check; side]) {
  proved require @added.size == layout.frame_size
  claim every column in 0..side { checks[column] == check_of_column(@added, column) }

  simd512.enable()
  @write(check_weights, edit checks)
  prove every column in 0..side { checks[column] == check_of_column(@added, column) } by {
    sums_give_check(self, column)
  }
}

// Writes the parity bits that would cancel each of those.
internal simd fn Sums.write_parities(self, edit parities: [u32; side]) {
  proved require @added.size == layout.frame_size
  claim every column in 0..side {
    parities[column] == bch.parity_for(check_of_column(@added, column))
  }

  simd512.enable()
  @write(parity_weights, edit parities)
  prove every column in 0..side {
    parities[column] == bch.parity_for(check_of_column(@added, column))
  } by {
    sums_give_parity(self, column)
  }
}

inline fn Sums.write(self, weights: [u32; plane_count], edit columns: [u32; side]) {
  claim every column in 0..side {
    columns[column]
      == weigh(@planes, weights, column, plane_count)
        ^ weigh(mask.sums.planes, weights, column, plane_count)
  }

  var unmasked = [[u64(0); 8]; plane_count]
  for n in 0..plane_count { unmasked[n] = xor(@planes[n], mask.sums.planes[n]) }

  transpose(bit => weighted_sum(unmasked, weights, bit), edit columns)
  prove every column in 0..side {
    columns[column]
      == weigh(@planes, weights, column, plane_count)
        ^ weigh(mask.sums.planes, weights, column, plane_count)
  } by {
    same_bits(columns[column], weigh(unmasked, weights, column, plane_count))
    weights_add(@planes, mask.sums.planes, unmasked, weights, column, plane_count)
  }
}

inline fn weighted_sum(
  planes: [Words; plane_count],
  weights: [u32; plane_count],
  bit: Int,
) -> Words {
  require 0 <= bit < 32
  claim every column in 0..side {
    bit_in(result, column) == has_bit(weigh(planes, weights, column, plane_count), bit)
  }

  var sum = [u64(0); 8]
  for n in 0..plane_count {
    invariant every column in 0..side {
      bit_in(sum, column) == has_bit(weigh(planes, weights, column, n), bit)
    }

    if (weights[n] >> bit) & 1 == 1 { sum = xor(sum, planes[n]) }
  }

  sum
}

fn list_check_weights() -> [Check; plane_count] {
  var listed = [Check(0); plane_count]
  for sum, divisor in divisors {
    // A bit of the quotient stands for a copy of the divisor, cut off at the end of the column.
    // The copies that are whole add nothing to this sum.
    for n in 0..10 {
      for term in 0..10 - n {
        if (divisor >> (10 - term)) & 1 == 1 {
          listed[10 * sum + n] ^= bch.signature(side - 10 + n + term) & (Check(1023) << (10 * sum))
        }
      }
    }
  }

  listed[even_rows] = 1 << 30
  listed[odd_rows] = 1 << 31

  // The divisions give position 0 the locator x^1023, which is 1, but its locator is 0. It's also
  // added up with the even rows, but counts as odd.
  listed[first_row] = 1 | (1 << 10) | (1 << 20) | (1 << 30) | (1 << 31)
  listed
}

fn list_parity_weights() -> [u32; plane_count] {
  var listed = [u32(0); plane_count]
  for n, weight in check_weights { listed[n] = bch.parity_for(weight) }
  listed
}
