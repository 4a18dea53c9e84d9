// The code of one row: an extended BCH code of 1,024 bits, whose last 32 are parity. It corrects
// any three errors and detects any four.
//
// Each position has a locator in the field. That's x^(1023 - position), except at position 0,
// which extends the code and has the locator 0.

import ./field { Element }

pub const length = 1024
pub const parity_bits = 32

pub type Position = Int where 0 <= it < length

// A word's check is the XOR of the signatures of its set bits, and is 0 for a codeword. From its
// lowest bit, it holds the sums of the locators, of their cubes and of their fifth powers, in ten
// bits each, and then the parities of the even and of the odd positions.
pub type Check = u32

const signatures = list_signatures()
const parities = list_parities()

// Returns what flipping the bit at this position does to a word's check.
pub fn signature(position: Position) -> Check { signatures[position] }

// Returns the parity bits that complete a codeword, given its check while they're all 0.
pub fn parity_for(check: Check) -> u32 {
  var parity: u32 = 0
  for byte in 0..4 { parity ^= parities[byte][u8.wrap(check >> (8 * byte))] }
  parity
}

fn locator(position: Position) -> Element {
  if position == 0 { 0 } else { field.power_of_x(length - 1 - position) }
}

fn list_signatures() -> [Check; length] {
  var listed = [Check(0); length]
  for position in 0..length {
    first = u32(locator(position))
    third = u32(field.cube(locator(position)))
    fifth = u32(field.fifth_power(locator(position)))
    listed[position] = first | (third << 10) | (fifth << 20) | (u32(1) << (30 + position % 2))
  }

  listed
}

// Lists the parity bits that have a given check, for each value of each byte of that check.
fn list_parities() -> [[u32; 256]; 4] {
  inverse = invert_parity_signatures()
  var listed = [[u32(0); 256]; 4]
  for byte in 0..4 {
    for value in 1..256 {
      lowest = value.trailing_zeros()
      listed[byte][value] = listed[byte][value & (value - 1)] ^ inverse[8 * byte + lowest]
    }
  }

  listed
}

// Finds the parity bits whose check is 1 << n, for each n, by Gauss-Jordan elimination.
fn invert_parity_signatures() -> [u32; parity_bits] {
  var checks = [Check(0); parity_bits], inverse = [u32(0); parity_bits]
  for n in 0..parity_bits {
    checks[n] = signature(length - parity_bits + n)
    inverse[n] = u32(1) << n
  }

  for n in 0..parity_bits {
    bit = u32(1) << n
    pivot = checks[n..].find_where(check => check & bit != 0)
      else panic("the parity bits' signatures are independent")
    checks.swap(n, n + pivot)
    inverse.swap(n, n + pivot)
    for other in 0..parity_bits {
      if other != n and checks[other] & bit != 0 {
        checks[other] ^= checks[n]
        inverse[other] ^= inverse[n]
      }
    }
  }

  inverse
}
