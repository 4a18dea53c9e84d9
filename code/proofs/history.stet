part of history

// A block with no corrected bits has its frame's payload.
pub proof fn payload_is_carried(bytes: [u8], block: Block) {
  require is_payload_of(bytes, block),
    block.corrected_bits() == 0,
    block.frame.size == layout.frame_size
  claim layout.carries(block.frame, bytes)

  prove every row in 0..side {
    every column in 0..side { not block.is_corrected(row, column) }
  } by {
    n = range_list(0, side * side)[row * side + column]
    prove not block.is_corrected(n / side, n % side)
  }

  prove every n in 0..payload_size { block.frame[n / 60 * 64 + n % 60] == bytes[n] } by {
    prove every k in 0..8 {
      has_bit(block.frame[n / 60 * 64 + n % 60], k) == has_bit(bytes[n], k)
    } by {
      prove payload_bit(bytes, n / 60, 8 * (n % 60) + k) == block.bit(n / 60, 8 * (n % 60) + k)
    }
  }
}

proof fn none_unresolved(previous: Block, block: Block) {
  require previous.is_uncorrected(), block.is_uncorrected(), are_linked(previous.frame, block.frame)
  claim count_failed(previous, block) == 0

  polarity.linked_is_not_swapped(previous.frame, block.frame)
  prove every row in 0..side { check_of_codeword(previous, block, row) == 0 } by {
    blocks.running_check_is_right(previous, block, row)
  }
}

pub proof fn flawless_block_is_clean(history: History, n: Int, released: Released) {
  require history.is_in_order(), history.is_uncorrected(), are_flawless(history.frames)
  require 0 <= n < history.gone.size,
    history.gone[n].explains(released),
    history.gone[n].next is not none
  require not layout.is_stuck(history.frames[n])
  claim released.payload is :clean(_) and released.statistics.corrected_bits == 0

  departure = history.gone[n]
  count_range(range_list(0, side * side), at => departure.block.is_corrected(at / side, at % side))
  layout.stuck_is_no_distance(departure.block.frame)
  prove departure.previous.frame == frame_before(history.frames, n)
  none_unresolved(departure.previous, departure.block)
  if departure.next is some(next) {
    prove are_linked(frame_before(history.frames, n + 1), history.frames[n + 1])
    none_unresolved(departure.block, next)
  }
}

pub proof fn swapped_block_is_flagged(history: History, n: Int, released: Released) {
  require history.is_in_order(), 0 <= n < history.gone.size, history.gone[n].explains(released)

  spec frames = history.frames
  claim if is_swapped(frame_before(frames, n), frames[n]) { released.payload is :flagged(_) }
  claim if n + 1 == frames.size or is_swapped(frames[n], frames[n + 1]) {
    released.payload is :flagged(_)
  }
}
