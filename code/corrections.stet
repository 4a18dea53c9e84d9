// What a correction is. It changes the checks at once, but its bits are only flipped as their block
// leaves, so that a sweep never has to bring a block into the cache. On the way, it goes through
// these modules:
// 1. sweep.stet locates a row's errors, and makes a `Proposal` of them. If it accepts that, it
//    updates the checks of the row and of those that cross it.
// 2. log.stet notes the proposal in the `Log` of the row's block.
// 3. window.stet holds each block with its log. A row's codeword reaches into the block before, so
//    a block's current bits are those that arrived, with the flips in its own log and the next
//    one's.
// 4. flips.stet gathers the `Flips` from those two logs as the block leaves, and makes them.

import masks
import ./batch
import ./bch { max_errors }
import ./layout { side }

// A row names one of its bits by the other row that the bit is in. The previous block's rows are
// numbered from 0, and the next block's from `next_rows`. Its own block's are in between, and stand
// for no bit.
pub type Crossing = u16 where it < 3 * side
pub type Row = u16 where it < side

pub const own_rows = side
pub const next_rows = 2 * side

pub inline fn is_a_bit(crossing: u16) -> Bool { not own_rows <= crossing < next_rows }

// A row, with the bits that it would flip.
pub data Proposal { row: Row, crossings: [Crossing; max_errors] }

// Whether it names some bit twice.
pub inline fn Proposal.has_repeat(self) -> Bool {
  [a, b, c] = @crossings
  is_a_bit(if b == c { b } else if (a == b) | (a == c) { a } else { own_rows })
}

pub spec fn Proposal.flips(self, row: Int, crossing: Int) -> Bool {
  @row == row
    and ((@crossings[0] == crossing) != (@crossings[1] == crossing)) != (@crossings[2] == crossing)
}

// Whether making all of these corrections leaves this bit flipped.
pub spec fn is_flipped(made: [Proposal], row: Int, crossing: Int) -> Bool {
  last = made.size - 1
  if last < 0 { return false }
  is_flipped(made[..last], row, crossing) != made[last].flips(row, crossing)
}

pub proof fn join_made(made: [Proposal], more: [Proposal], row: Int, crossing: Int) {
  decreases more.size
  claim is_flipped(made + more, row, crossing)
    == (is_flipped(made, row, crossing) != is_flipped(more, row, crossing))

  last = more.size - 1
  if last >= 0 { join_made(made, more[..last], row, crossing) }
}

// A batch of proposals, one to a lane.
pub data Proposals { rows: [Row; batch.size], crossings: [[Crossing; batch.size]; max_errors] }

pub inline fn Proposals.at(self, k: masks.Lane64) -> Proposal {
  Proposal { row: @rows[k], crossings: [@crossings[0][k], @crossings[1][k], @crossings[2][k]] }
}

// Those of lanes `first..end` whose bits are set in `mask`.
pub spec fn Proposals.chosen(self, mask: u64, first: Int, end: Int) -> [Proposal] {
  require 0 <= first <= end <= batch.size
  decreases end - first

  if end == first { return [] }
  before = @chosen(mask, first, end - 1)
  if has_bit(mask, end - 1) { before + [@at(end - 1)] } else { before }
}
