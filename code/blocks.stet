// What the decoder's claims mean by a block's bits, and by the check of a codeword.

part proofs/blocks

import ./bch { Check }
import ./corrections { Proposal, is_flipped, next_rows, own_rows }
import ./layout { block_bit, check_of_column, check_of_row, side }
import ./sweep { effect, effect_of_one }

// A frame as it arrived, with the corrections that its own rows and the next block's have made.
pub spec data Block { frame: List<u8>, by_rows: List<Proposal>, by_columns: List<Proposal> }

pub spec fn Block.is_corrected(self, row: Int, column: Int) -> Bool {
  is_flipped(@by_rows, row, next_rows + column) != is_flipped(@by_columns, column, row)
}

pub spec fn Block.bit(self, row: Int, column: Int) -> Bool {
  block_bit(@frame, row, column) != @is_corrected(row, column)
}

pub spec fn Block.is_uncorrected(self) -> Bool { @by_rows.is_empty() and @by_columns.is_empty() }

pub spec fn Block.corrected_bits(self) -> Int {
  range_list(0, side * side).count(n => @is_corrected(n / side, n % side))
}

// The check of a column of one block, followed by a row of the next.
pub spec fn check_of_codeword(previous: Block, block: Block, row: Int) -> Check {
  bch.check_of(0, side, n => previous.bit(n, row))
    ^ bch.check_of(side, side, n => block.bit(row, n))
}

// The same check, before any corrections.
pub spec fn check_on_arrival(previous_frame: [u8], frame: [u8], row: Int) -> Check {
  check_of_row(frame, row) ^ check_of_column(previous_frame, row)
}

// Whether each row of a frame makes a codeword with a column of the one before.
pub spec fn are_linked(previous_frame: [u8], frame: [u8]) -> Bool {
  every row in 0..side { check_on_arrival(previous_frame, frame, row) == 0 }
}

// The same check, as the decoder works it out: one correction at a time.
pub spec fn running_check(previous: Block, block: Block, row: Int) -> Check {
  check_on_arrival(previous.frame, block.frame, row)
    ^ effect(previous.by_rows, next_rows + row)
    ^ effect(block.by_rows, own_rows + row)
    ^ effect(block.by_columns, row)
}
