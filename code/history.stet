// What the decoder's claims remember of a feed. None of it is kept at run time.

part proofs/history

import ./bch { Check }
import ./blocks { Block, are_linked, check_of_codeword }
import ./layout { distance_from_stuck, payload_bit, payload_columns, payload_size, side }
import ./lead_in
import ./polarity { is_swapped }
import ./report { Released }

// A block as it stood when it left, between the one that left before it and any that followed it.
pub spec data Departure { previous: Block, block: Block, next: Block? }

// Whether this is just what a user should be given for that block.
pub spec fn Departure.explains(self, released: Released) -> Bool {
  statistics = released.statistics
  may_be_lost = distance_from_stuck(@block.frame) <= 2 * statistics.corrected_bits
  rows = if may_be_lost { side } else { count_failed(@previous, @block) }
  columns = if @next is some(next) { count_failed(@block, next) } else { side }
  is_payload_of(released.bytes(), @block)
    and statistics.corrected_bits == @block.corrected_bits()
    and statistics.unresolved_rows == rows
    and statistics.unresolved_columns == columns
    and (released.payload is :clean(_)) == (rows == 0 and columns == 0)
}

pub spec fn is_payload_of(bytes: [u8], block: Block) -> Bool {
  bytes.size == payload_size and every row in 0..side {
    every column in 0..payload_columns { payload_bit(bytes, row, column) == block.bit(row, column) }
  }
}

pub spec fn checks_between(previous: Block, block: Block) -> [Check] {
  range_list(0, side).map(row => check_of_codeword(previous, block, row))
}

pub spec fn count_unresolved(previous: Block, block: Block) -> Int {
  checks_between(previous, block).count(check => check != 0)
}

pub spec fn count_failed(previous: Block, block: Block) -> Int {
  if is_swapped(previous.frame, block.frame) { side } else { count_unresolved(previous, block) }
}

// Every frame that has arrived, and each block that has left.
pub spec data History { frames: List<List<u8>>, gone: List<Departure> }

// The block with this index, as it left. Before the feed there's the lead-in.
pub spec fn History.block(self, index: Int) -> Block {
  if 0 <= index < @gone.size {
    @gone[index].block
  } else {
    Block { frame: lead_in.frame(), by_rows: [], by_columns: [] }
  }
}

pub spec fn History.last(self) -> Block { @block(@gone.size - 1) }

// Whether block n came from frame n, and was judged with the blocks on either side of it.
pub spec fn History.is_in_order(self) -> Bool {
  every n, departure in @gone {
    @frames.get(n) == departure.block.frame
      and departure.previous == @block(n - 1)
      and if departure.next is some(next) { @frames.get(n + 1) == next.frame }
  }
}

// Whether these are the last blocks to have left, in order.
pub spec fn History.explains(self, blocks: [Released]) -> Bool {
  first = @gone.size - blocks.size
  first >= 0 and every n, block in blocks {
    block.index == first + n and @gone[first + n].explains(block)
  }
}

// Whether this is an earlier history, unrevised, once these blocks have left too.
pub spec fn History.follows(self, earlier: History, blocks: [Released]) -> Bool {
  earlier.gone.is_prefix_of(@gone)
    and @gone.size == earlier.gone.size + blocks.size
    and @is_in_order()
    and @explains(blocks)
}

// Whether each block before this index had a later one to check its columns.
pub spec fn History.is_followed(self, end: Int) -> Bool {
  every n, departure in @gone { n >= end or departure.next is not none }
}

// Whether every row of these frames was a codeword as it arrived.
pub spec fn are_flawless(frames: [List<u8>]) -> Bool {
  every n, frame in frames { are_linked(frame_before(frames, n), frame) }
}

pub spec fn frame_before(frames: [List<u8>], n: Int) -> [u8] {
  frames.get(n - 1) else lead_in.frame()
}

// Whether no correction had been made in or beside any block that has left.
pub spec fn History.is_uncorrected(self) -> Bool {
  every departure in @gone {
    departure.block.is_uncorrected() and if departure.next is some(next) { next.is_uncorrected() }
  }
}
