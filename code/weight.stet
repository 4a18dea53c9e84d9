// Why no payload makes a frame of all zeros or all ones. Every codeword has an even number of ones,
// so each block has as even a number as the lead-in. The mask has an odd number.

import ./bch { Check }
import ./blocks { are_linked }
import ./layout {
  block_bit, check_of_column, check_of_row, frame_bit, frame_size, is_stuck, mask_bit, masks, side,
}
import ./lead_in

// Whether a frame's block has an even number of ones.
pub spec fn is_even(frame: [u8]) -> Bool { not is_odd_by_rows(frame, side, side) }

pub proof fn lead_in_is_even() {
  claim is_even(lead_in.frame())

  rows_or_columns(lead_in.frame(), side)
  prove not weights.is_lead_in_odd
}

pub proof fn next_is_even(previous: [u8], frame: [u8]) {
  require is_even(previous), are_linked(previous, frame), frame.size == frame_size
  claim is_even(frame) and not is_stuck(frame)

  linked_weights(previous, frame, side)
  rows_or_columns(previous, side)
  if is_stuck(frame) {
    stuck_weight(frame, side)
    prove weights.are_masks_odd
  }
}

// Whether a word with this check has an odd number of ones.
spec fn is_odd(check: Check) -> Bool { has_bit(check, 30) != has_bit(check, 31) }

// These two count the ones in a corner of a block, in different orders.
spec fn is_odd_by_rows(frame: [u8], rows: Int, columns: Int) -> Bool {
  require 0 <= rows <= side, 0 <= columns <= side

  rows > 0
    and is_odd_by_rows(frame, rows - 1, columns)
      != is_odd(bch.check_of(side, columns, n => block_bit(frame, rows - 1, n)))
}

spec fn is_odd_by_columns(frame: [u8], columns: Int) -> Bool {
  require 0 <= columns <= side

  columns > 0
    and is_odd_by_columns(frame, columns - 1) != is_odd(check_of_column(frame, columns - 1))
}

spec fn are_masks_odd(count: Int) -> Bool {
  require 0 <= count <= side

  count > 0 and are_masks_odd(count - 1) != (masks[count - 1].count_ones() % 2 == 1)
}

// The argument starts from two facts about particular noise, which only a count can show. That's
// too long a sum for the prover, but it can read a constant's value. So the build counts, and this
// type's claims say that it counted the right things. With a bad seed, a `prove` above fails.
type Weights { is_lead_in_odd: Bool, are_masks_odd: Bool }
  claim @is_lead_in_odd == is_odd_by_columns(lead_in.frame(), side)
  claim @are_masks_odd == are_masks_odd(side)

const weights = Weights.new()

fn Weights.new() -> Weights {
  var in_lead_in = false, in_masks = false
  for n, check in lead_in.columns.checks {
    invariant in_lead_in == is_odd_by_columns(lead_in.frame(), n) and in_masks == are_masks_odd(n)

    in_lead_in = in_lead_in != ((check >> 30) & 1 != check >> 31)
    in_masks = in_masks != (masks[n].count_ones() % 2 == 1)
  }

  Weights { is_lead_in_odd: in_lead_in, are_masks_odd: in_masks }
}

proof fn signature_is_odd(check: Check, position: bch.Position) {
  claim is_odd(check ^ bch.signature(position)) != is_odd(check) by bits
}

proof fn one_more_bit(first: Int, count: Int, is_set: fn(Int) -> Bool) {
  require 0 <= first, 0 <= count < bch.length - first
  claim is_odd(bch.check_of(first, count + 1, is_set))
    == (is_odd(bch.check_of(first, count, is_set)) != is_set(count))

  signature_is_odd(bch.check_of(first, count, is_set), first + count)
}

proof fn one_more_column(frame: [u8], rows: Int, column: Int) {
  require 0 <= rows <= side, 0 <= column < side
  decreases rows
  claim is_odd_by_rows(frame, rows, column + 1)
    == (is_odd_by_rows(frame, rows, column)
      != is_odd(bch.check_of(0, rows, n => block_bit(frame, n, column))))

  if rows > 0 {
    one_more_column(frame, rows - 1, column)
    one_more_bit(0, rows - 1, n => block_bit(frame, n, column))
    one_more_bit(side, column, n => block_bit(frame, rows - 1, n))
  }
}

proof fn rows_or_columns(frame: [u8], columns: Int) {
  require 0 <= columns <= side
  decreases columns
  claim is_odd_by_rows(frame, side, columns) == is_odd_by_columns(frame, columns)

  if columns > 0 {
    rows_or_columns(frame, columns - 1)
    one_more_column(frame, side, columns - 1)
  }
}

proof fn linked_weights(previous: [u8], frame: [u8], count: Int) {
  require 0 <= count <= side, are_linked(previous, frame)
  decreases count
  claim is_odd_by_rows(frame, count, side) == is_odd_by_columns(previous, count)

  if count > 0 {
    linked_weights(previous, frame, count - 1)
    prove blocks.check_on_arrival(previous, frame, count - 1) == 0
    prove check_of_row(frame, count - 1) == check_of_column(previous, count - 1)
  }
}

proof fn weigh_mask(check: Check, mask: u32) {
  claim is_odd(check ^ bch.check_of_parity(mask))
    == (is_odd(check) != (mask.count_ones() % 2 == 1)) by bits
}

proof fn stuck_row(frame: [u8], row: Int, count: Int) {
  require frame.size == frame_size, is_stuck(frame), 0 <= row < side, 0 <= count <= side
  decreases count
  claim is_odd(bch.check_of(side, count, n => frame_bit(frame, row, n)))
    == (frame[0] == 255 and count % 2 == 1)

  if count > 0 { stuck_row(frame, row, count - 1) }
}

proof fn stuck_weight(frame: [u8], rows: Int) {
  require frame.size == frame_size, is_stuck(frame), 0 <= rows <= side
  decreases rows
  claim is_odd_by_rows(frame, rows, side) == are_masks_odd(rows)

  if rows > 0 {
    row = rows - 1
    stuck_weight(frame, row)
    stuck_row(frame, row, side)
    bch.check_of_parity_in_row(masks[row], n => mask_bit(row, n))
    bch.checks_add(
      side,
      side,
      n => frame_bit(frame, row, n),
      n => mask_bit(row, n),
      n => block_bit(frame, row, n),
    )
    weigh_mask(bch.check_of(side, side, n => frame_bit(frame, row, n)), masks[row])
  }
}
