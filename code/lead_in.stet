// The lead-in is the block before a feed's first. Both ends know it, so it's never sent.
//
// Its payload is zeros, and its parity is noise. The last 32 rows of each block make codewords with
// the parity of the one before, so that noise is handed on for ever, and takes 2,046 frames to come
// round. However alike the payloads are, a frame that's out of its place then fails those rows by
// far too much to correct.

import ./bch { Check }
import ./layout {
  block_bit, check_of_column, frame_size, masks, payload_columns, row_payload_size, row_size, side,
}

// The parity of each row. These have to have an even number of ones in all. See weight.stet.
const noise = layout.list_noise(88_675_123)

// The frame that it would be sent as. Claims take this as the frame before frame 0.
pub spec fn frame() -> [u8] {
  opaque

  claim result.size == frame_size

  range_list(0, frame_size).map(n => byte_at(n / row_size, n % row_size))
}

spec fn byte_at(row: Int, n: Int) -> u8 {
  require 0 <= row < side, 0 <= n < row_size

  if n < row_payload_size { 0 } else { byte_of(noise[row] ^ masks[row], n - row_payload_size) }
}

proof fn bit_is_noise(row: Int, column: Int) {
  require 0 <= row < side, 0 <= column < side
  claim block_bit(frame(), row, column) == has_bit(noise[row], column - payload_columns)

  prove frame()[row * row_size + column / 8] == byte_at(row, column / 8)
}

pub const columns = Columns.new()

// What each column adds to a codeword of block 0, and the parity bits that would cancel that.
pub type Columns { pub readonly checks: [Check; side], pub readonly parities: [u32; side] }
  claim every column in 0..side {
    @checks[column] == check_of_column(frame(), column)
      and @parities[column] == bch.parity_for(@checks[column])
  }

fn Columns.new() -> Columns {
  var checks = [Check(0); side], parities = [u32(0); side]
  for column in 0..side {
    checks[column] = check_of(column)
    parities[column] = bch.parity_for(checks[column])
  }

  Columns { checks, parities }
}

fn check_of(column: Int) -> Check {
  require 0 <= column < side
  claim result == check_of_column(frame(), column)

  var check: Check = 0
  for row, parity in noise {
    invariant check == bch.check_of(0, row, n => block_bit(frame(), n, column))

    proof bit_is_noise(row, column)
    if column >= payload_columns and (parity >> (column - payload_columns)) & 1 == 1 {
      check ^= bch.signature(row)
    }
  }

  check
}
