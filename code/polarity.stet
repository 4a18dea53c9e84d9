// Recognizes swapped polarity by the checks that a frame arrives with. Checks add up, so inverting
// a frame gives each of its codewords the same one, whatever the payload holds.
//
// No row can correct those checks by itself. But next to a frame that's lost, some payloads mislead
// the rows and columns into resolving them all, so the checks at a block's release aren't enough.

part proofs/polarity

import ./bch { Check }
import ./blocks { are_linked, check_on_arrival }
import ./layout { block_bit, frame_bit, frame_size, is_stuck, side, without_payload }

// A burst can invert three whole rows, and three whole columns of the block before, and still be
// corrected.
const most_from_bursts = 2 * bch.max_errors

// What inverting each part of a codeword does to its check.
const inverted_column = Inversion(0, side)
const inverted_row = Inversion(side, side)
const inverted_parity = Inversion(bch.length - bch.parity_bits, bch.parity_bits)

type Inversion { first: Int, count: Int, check: Check }
  claim 0 <= @first and 0 <= @count <= bch.length - @first
  claim @check == bch.check_of(@first, @count, _ => true)

fn Inversion.new(first: bch.Position, count: Int) -> Inversion {
  require 0 <= count <= bch.length - first

  var check: Check = 0
  for n in 0..count { check ^= bch.signature(first + n) }

  Inversion { first, count, check }
}

// Whether this is a codeword's check when its frame, the one before or both are inverted. Of a
// closing frame, only the parity is read.
inline fn is_inversion(check: Check) -> Bool {
  (check == inverted_row.check)
    | (check == inverted_column.check)
    | (check == inverted_column.check ^ inverted_row.check)
    | (check == inverted_column.check ^ inverted_parity.check)
}

// Whether a frame's checks on arrival show that it or the one before is inverted.
pub inline fn show_swap(checks: [Check; side]) -> Bool {
  claim result == are_swapped(checks)

  checks.count(check => is_inversion(check)) > most_from_bursts
}

pub spec fn are_swapped(checks: [Check]) -> Bool {
  checks.count(check => is_inversion(check)) > most_from_bursts
}

pub spec fn is_swapped(previous_frame: [u8], frame: [u8]) -> Bool {
  are_swapped(range_list(0, side).map(n => check_on_arrival(previous_frame, frame, n)))
}

// Here and below, `flips` has a bit set for each bit of a frame that the fiber flipped.
pub spec fn inverts_all(flips: [u8]) -> Bool {
  every byte in flips { byte == 255 }
}

// How many of a frame's columns are wholly inverted, and make a codeword with a row of the next
// frame that's wholly inverted or untouched.
pub spec fn spared_columns(flips: [u8], next: [u8]) -> Int {
  range_list(0, side).count(n => is_spared_column(flips, next, n))
}

spec fn is_spared_column(flips: [u8], next: [u8], n: Int) -> Bool {
  is_column_all(flips, n, true) and (is_row_all(next, n, true) or is_row_all(next, n, false))
}

// The same for its rows, and the columns of the frame before.
pub spec fn spared_rows(previous: [u8], flips: [u8]) -> Int {
  range_list(0, side).count(n => is_spared_row(previous, flips, n))
}

spec fn is_spared_row(previous: [u8], flips: [u8], n: Int) -> Bool {
  is_row_all(flips, n, true)
    and (is_column_all(previous, n, true) or is_column_all(previous, n, false))
}

spec fn is_row_all(flips: [u8], n: Int, is_set: Bool) -> Bool {
  every column in 0..side { frame_bit(flips, n, column) == is_set }
}

spec fn is_column_all(flips: [u8], n: Int, is_set: Bool) -> Bool {
  every row in 0..side { frame_bit(flips, row, n) == is_set }
}
