// What the lead-in adds to the codewords of a feed's first block. layout.stet says what it's for.

import ./bch { Check }
import ./layout { block_bit, check_of_column, payload_columns, side }

pub const columns = Columns.new()

// What each column adds to its codeword's check, and the parity bits that would cancel that.
pub type Columns { pub readonly checks: [Check; side], pub readonly parities: [u32; side] }
  claim every column in 0..side {
    @checks[column] == check_of_column([], column)
      and @parities[column] == bch.parity_for(@checks[column])
  }

fn Columns.new() -> Columns {
  var checks = [Check(0); side], parities = [u32(0); side]
  for column in 0..side {
    invariant every done in 0..column {
      checks[done] == check_of_column([], done) and parities[done] == bch.parity_for(checks[done])
    }

    checks[column] = check_of(column)
    parities[column] = bch.parity_for(checks[column])
  }

  Columns { checks, parities }
}

fn check_of(column: Int) -> Check {
  require 0 <= column < side
  claim result == check_of_column([], column)

  var check: Check = 0
  for row, parity in layout.lead_in {
    invariant check == bch.check_of(0, row, n => block_bit([], n, column))

    if column >= payload_columns and (parity >> (column - payload_columns)) & 1 == 1 {
      check ^= bch.signature(row)
    }
  }

  check
}
