// Works out what each column of a frame adds to a codeword of the next block.
//
// All 512 columns are read side by side, one in each bit of a vector, so one XOR does a step for
// every one of them. Such a vector is called a plane.

import cpu/simd512
import ./bch { Check }
import ./layout { row_size, side }
import ./transpose { transpose }
import ./vectors { Words, load, xor }

// A frame is read in bands of this many rows, each while it's still in the cache.
pub const band_rows = 64
pub const bands = side / band_rows
const band_size = band_rows * row_size

// The minimal polynomials of x, x^3 and x^5. Each column is divided by each of them, and the last
// ten bits of a quotient are enough to give one of its check's sums.
const divisors = [0b100_0000_1001, 0b100_0000_1111, 0b101_0000_1101]

// The quotients' 30 planes are followed by these.
const even_rows = 30
const odd_rows = 31
const first_row = 32
const plane_count = 33

// What a set bit in each plane adds to its column's check, and to the parity that cancels that.
const check_weights = list_check_weights()
const parity_weights = list_parity_weights()

const sums_of_mask = Sums.of(layout.blank_frame())

pub type Sums { planes: [Words; plane_count] }

pub fn Sums.new() -> Sums { Sums { planes: [[0; 8]; plane_count] } }

fn Sums.of(frame: [u8]) -> Sums {
  require frame.size == layout.frame_size

  var sums = Sums.new()
  for band in 0..bands { sums.add_band(frame, band) }
  sums
}

// The bands have to be added in order. The frame needn't have its later ones yet.
pub simd fn Sums.add_band(edit self, frame: [u8], band: Size) {
  require band < bands, (band + 1) * band_size <= frame.size

  simd512.enable()
  rows = frame.chunk(band, band_size)
  if band == 0 { @planes[first_row] = load(rows, 0) }
  divide(rows, divisors[0], edit @planes[0..10])
  divide_by_second(rows, edit @planes[10..20])
  divide(rows, divisors[2], edit @planes[20..30])

  var parities = [@planes[even_rows], @planes[odd_rows]]
  for row in 0..band_rows {
    parities[row % 2] = xor(parities[row % 2], load(rows, row * row_size))
  }

  @planes[even_rows] = parities[0]
  @planes[odd_rows] = parities[1]
}

// Goes on with a long division, given the last ten bits of its quotient.
inline fn divide(rows: [u8], divisor: Int, edit quotient: [Words]) {
  var ring = [[u64(0); 8]; 10]
  for n in 0..10 { ring[n] = quotient[n] }
  for row in 0..band_rows {
    var next = load(rows, row * row_size)
    for n in 0..10 {
      if (divisor >> n) & 1 == 1 { next = xor(next, ring[(row + n) % 10]) }
    }

    ring[row % 10] = next
  }

  for n in 0..10 { quotient[n] = ring[(band_rows + n) % 10] }
}

// The second divisor's four low terms are adjacent, so two steps can share the sum of three.
inline fn divide_by_second(rows: [u8], edit quotient: [Words]) {
  var ring = [[u64(0); 8]; 10]
  for n in 0..10 { ring[n] = quotient[n] }
  for pair in 0..band_rows / 2 {
    row = 2 * pair
    common = xor(xor(ring[(row + 1) % 10], ring[(row + 2) % 10]), ring[(row + 3) % 10])
    ring[row % 10] = xor(xor(ring[row % 10], common), load(rows, row * row_size))
    ring[(row + 1) % 10] = xor(xor(ring[(row + 4) % 10], common), load(rows, (row + 1) * row_size))
  }

  for n in 0..10 { quotient[n] = ring[(band_rows + n) % 10] }
}

// Writes what each column adds to its codeword's check, once the frame's mask is taken off.
pub simd fn Sums.write_checks(self, edit checks: [Check; side]) {
  simd512.enable()
  @write(check_weights, edit checks)
}

// Writes the parity bits that would cancel each of those.
pub simd fn Sums.write_parities(self, edit parities: [u32; side]) {
  simd512.enable()
  @write(parity_weights, edit parities)
}

inline fn Sums.write(self, weights: [u32; plane_count], edit columns: [u32; side]) {
  var unmasked = [[u64(0); 8]; plane_count]
  for n in 0..plane_count { unmasked[n] = xor(@planes[n], sums_of_mask.planes[n]) }
  transpose(bit => weighted_sum(unmasked, weights, bit), edit columns)
}

inline fn weighted_sum(
  planes: [Words; plane_count],
  weights: [u32; plane_count],
  bit: Int,
) -> Words {
  var sum = [u64(0); 8]
  for n in 0..plane_count {
    if (weights[n] >> bit) & 1 == 1 { sum = xor(sum, planes[n]) }
  }

  sum
}

fn list_check_weights() -> [Check; plane_count] {
  var listed = [Check(0); plane_count]
  for sum, divisor in divisors {
    // A bit of the quotient stands for a copy of the divisor, cut off at the end of the column.
    // The copies that are whole add nothing to this sum.
    for n in 0..10 {
      for term in 0..10 - n {
        if (divisor >> (10 - term)) & 1 == 1 {
          listed[10 * sum + n] ^= bch.signature(side - 10 + n + term) & (Check(1023) << (10 * sum))
        }
      }
    }
  }

  listed[even_rows] = 1 << 30
  listed[odd_rows] = 1 << 31

  // The divisions give position 0 the locator x^1023, which is 1, but its locator is 0.
  listed[first_row] = 1 | (1 << 10) | (1 << 20)
  listed
}

fn list_parity_weights() -> [u32; plane_count] {
  var listed = [u32(0); plane_count]
  for n, weight in check_weights { listed[n] = bch.parity_for(weight) }
  listed
}
