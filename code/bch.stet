// The code of one row: an extended BCH code of 1,024 bits, whose last 32 are parity. It corrects
// any three errors and detects any four.
//
// Each position has a locator in the field. That's x^(1023 - position), except at position 0,
// which extends the code and has the locator 0.
//
// Position 0 also counts as odd. With 511 even positions and 513 odd ones, all ones fails just the
// two parities. So an inverted codeword is at least eight bits from any codeword.

part proofs/bch

import ./field { Element }

pub const length = 1024
pub const parity_bits = 32
pub const max_errors = 3

pub type Position = Int where 0 <= it < length
pub type ErrorCount = Int where 0 <= it <= max_errors

// A word's check is the XOR of the signatures of its set bits, and is 0 for a codeword. From its
// lowest bit, it holds the sums of the locators, of their cubes and of their fifth powers, in ten
// bits each, and then the parities of the even and of the odd positions.
pub type Check = u32

// The positions of up to three wrong bits. Only the first `count` have a meaning.
pub data Correction { count: ErrorCount, positions: [Position; max_errors] }

const signatures = list_signatures()
const parities = list_parities()
const positions_by_locator = list_positions()

// Returns what flipping the bit at this position does to a word's check.
pub fn signature(position: Position) -> Check { signatures[position] }

// The check of a word whose only set bits are among the `count` from position `first` on. They're
// numbered from 0 for `is_set`.
pub spec fn check_of(first: Int, count: Int, is_set: fn(Int) -> Bool) -> Check {
  opaque

  require 0 <= first, 0 <= count <= length - first

  if count == 0 { return 0 }
  check_of(first, count - 1, is_set)
    ^ if is_set(count - 1) { signature(first + count - 1) } else { 0 }
}

pub spec fn check_of_parity(parity: u32) -> Check {
  check_of(length - parity_bits, parity_bits, n => has_bit(parity, n))
}

// Returns the parity bits that complete a codeword, given its check while they're all 0.
pub fn parity_for(check: Check) -> u32 {
  var parity: u32 = 0
  for byte in 0..4 { parity ^= parities[byte][u8.wrap(check >> (8 * byte))] }
  parity
}

// Returns the three or fewer errors that have this check, or none if it would take more.
pub fn locate(check: Check) -> Correction? {
  claim if result is some(correction) { correction.check() == check }

  correction = guess_errors(check)
  if correction.check() == check { correction } else { none }
}

// Returns what making this correction does to a word's check.
pub fn Correction.check(self) -> Check {
  var check: Check = 0
  for n in 0..@count { check ^= signature(@positions[n]) }
  check
}

// Solves for the errors, on the assumption that there are at most three (Peterson's method).
fn guess_errors(check: Check) -> Correction {
  if check == 0 { return Correction { count: 0, positions: [0, 0, 0] } }

  // Adding the sum of the locators to each of them leaves offsets that add up to 0. These are the
  // sums of the offsets' cubes and fifth powers.
  sum = Element(check & 1023)
  third = Element((check >> 10) & 1023) ^ field.cube(sum)
  fifth = Element((check >> 20) & 1023) ^ field.fifth_power(sum)
  is_odd = (check >> 30) & 1 != check >> 31

  if third == 0 {
    // An error at position 0 shows only in the parity.
    return Correction { count: if is_odd { 1 } else { 2 }, positions: [position_of(sum), 0, 0] }
  }

  if not is_odd {
    if sum == 0 { return Correction { count: 0, positions: [0, 0, 0] } }
    first = field.multiply(sum, field.quadratic_root(field.divide(third, field.cube(sum))))
    return Correction { count: 2, positions: [position_of(first), position_of(first ^ sum), 0] }
  }

  (a, b) = field.cubic_roots(field.divide(fifth, third), third)
  positions = [position_of(sum ^ a), position_of(sum ^ b), position_of(sum ^ a ^ b)]
  Correction { count: 3, positions }
}

fn position_of(element: Element) -> Position { positions_by_locator[element] }

fn locator(position: Position) -> Element {
  if position == 0 { 0 } else { field.power_of_x(length - 1 - position) }
}

fn list_signatures() -> [Check; length] {
  var listed = [Check(0); length]
  for position in 0..length {
    first = u32(locator(position))
    third = u32(field.cube(locator(position)))
    fifth = u32(field.fifth_power(locator(position)))
    parity = u32(1) << if counts_as_odd(position) { 31 } else { 30 }
    listed[position] = first | (third << 10) | (fifth << 20) | parity
  }

  listed
}

fn counts_as_odd(position: Position) -> Bool { position == 0 or position % 2 == 1 }

fn list_positions() -> [Element; field.size] {
  var listed = [Element(0); field.size]
  for position in 0..length { listed[locator(position)] = Element(position) }
  listed
}

// Lists the parity bits that have a given check, for each value of each byte of that check.
fn list_parities() -> [[u32; 256]; 4] {
  inverse = invert_parity_signatures()
  var listed = [[u32(0); 256]; 4]
  for byte in 0..4 {
    for value in 1..256 {
      lowest = value.trailing_zeros()
      listed[byte][value] = listed[byte][value & (value - 1)] ^ inverse[8 * byte + lowest]
    }
  }

  listed
}

// Finds the parity bits whose check is 1 << n, for each n, by Gauss-Jordan elimination.
fn invert_parity_signatures() -> [u32; parity_bits] {
  var checks = [Check(0); parity_bits], inverse = [u32(0); parity_bits]
  for n in 0..parity_bits {
    checks[n] = signature(length - parity_bits + n)
    inverse[n] = u32(1) << n
  }

  for n in 0..parity_bits {
    bit = u32(1) << n
    pivot = checks[n..].find_where(check => check & bit != 0)
      else panic("the parity bits' signatures are independent")
    checks.swap(n, n + pivot)
    inverse.swap(n, n + pivot)
    for other in 0..parity_bits {
      if other != n and checks[other] & bit != 0 {
        checks[other] ^= checks[n]
        inverse[other] ^= inverse[n]
      }
    }
  }

  inverse
}
