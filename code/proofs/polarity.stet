part of polarity

// This would be false if all ones were a codeword.
pub proof fn linked_is_not_swapped(previous_frame: [u8], frame: [u8]) {
  require are_linked(previous_frame, frame)
  claim not is_swapped(previous_frame, frame)
}

// A frame as it was sent, and as it arrived with these bits flipped.
pub spec data Transit { sent: List<u8>, flips: List<u8>, arrived: List<u8> }

pub spec fn are_flipped(arrived: [u8], sent: [u8], flips: [u8]) -> Bool {
  sent.size == arrived.size
    and flips.size == arrived.size
    and every n, byte in arrived { byte == sent[n] ^ flips[n] }
}

// Whether a frame's block arrived with just the bits flipped that are set in `flips`.
spec fn differs_by(arrived: [u8], sent: [u8], flips: [u8]) -> Bool {
  every row in 0..side {
    every column in 0..side {
      block_bit(arrived, row, column)
        == (block_bit(sent, row, column) != frame_bit(flips, row, column))
    }
  }
}

// Whether these flips are just what a swap does to the codeword of row n.
spec fn is_swap_at(previous_flips: [u8], flips: [u8], n: Int) -> Bool {
  (is_row_all(flips, n, true) and is_column_all(previous_flips, n, false))
    or (is_column_all(previous_flips, n, true)
      and (is_row_all(flips, n, false) or is_row_all(flips, n, true) or every column in 0..side {
        frame_bit(flips, n, column) == (column >= layout.payload_columns)
      }))
}

proof fn check_of_swap(previous_flips: [u8], flips: [u8], n: Int) {
  require is_swap_at(previous_flips, flips, n)
  claim is_inversion(
    bch.check_of(0, side, row => frame_bit(previous_flips, row, n))
      ^ bch.check_of(side, side, column => frame_bit(flips, n, column))
  )

  if is_column_all(previous_flips, n, true) {
    bch.same_check(0, side, row => frame_bit(previous_flips, row, n), _ => true)
    prove bch.check_of(0, side, row => frame_bit(previous_flips, row, n)) == inverted_column.check
  } else {
    bch.empty_check(0, side, row => frame_bit(previous_flips, row, n))
  }

  if is_row_all(flips, n, true) {
    bch.same_check(side, side, column => frame_bit(flips, n, column), _ => true)
    prove bch.check_of(side, side, column => frame_bit(flips, n, column)) == inverted_row.check
  } else if is_row_all(flips, n, false) {
    bch.empty_check(side, side, column => frame_bit(flips, n, column))
  } else {
    bch.split_check(
      side,
      layout.payload_columns,
      bch.parity_bits,
      column => frame_bit(flips, n, column),
      _ => true,
    )
    bch.empty_check(side, layout.payload_columns, column => frame_bit(flips, n, column))
    prove bch.check_of(side, side, column => frame_bit(flips, n, column)) == inverted_parity.check
  }
}

proof fn cancel_sent(sent: Check, by_row: Check, by_column: Check) {
  claim (sent ^ by_row) ^ (sent ^ by_column) == by_column ^ by_row by bits
}

// What was sent adds nothing to a check, so the payloads can't hide a swap.
proof fn swap_shows(previous: Transit, current: Transit, is_spared: fn(Int) -> Bool) {
  require are_linked(previous.sent, current.sent)
  require differs_by(previous.arrived, previous.sent, previous.flips),
    differs_by(current.arrived, current.sent, current.flips)
  require every n in 0..side {
    if is_spared(n) { is_swap_at(previous.flips, current.flips, n) }
  }

  require range_list(0, side).count(is_spared) > most_from_bursts
  claim is_swapped(previous.arrived, current.arrived)

  prove every n in 0..side {
    if is_spared(n) {
      is_inversion(check_on_arrival(previous.arrived, current.arrived, n))
    }
  } by {
    bch.checks_add(
      0,
      side,
      row => block_bit(previous.sent, row, n),
      row => frame_bit(previous.flips, row, n),
      row => block_bit(previous.arrived, row, n),
    )
    bch.checks_add(
      side,
      side,
      column => block_bit(current.sent, n, column),
      column => frame_bit(current.flips, n, column),
      column => block_bit(current.arrived, n, column),
    )
    prove check_on_arrival(previous.sent, current.sent, n) == 0
    cancel_sent(
      layout.check_of_row(current.sent, n),
      bch.check_of(side, side, column => frame_bit(current.flips, n, column)),
      bch.check_of(0, side, row => frame_bit(previous.flips, row, n)),
    )
    if is_spared(n) { check_of_swap(previous.flips, current.flips, n) }
  }

  count_spared(
    range_list(0, side).map(n => check_on_arrival(previous.arrived, current.arrived, n)),
    side,
    is_spared,
  )
}

proof fn count_spared(checks: [Check], end: Int, is_spared: fn(Int) -> Bool) {
  require 0 <= end <= checks.size,
    every n in 0..end {
      if is_spared(n) { is_inversion(checks[n]) }
    }

  decreases end
  claim range_list(0, end).count(is_spared) <= checks[..end].count(check => is_inversion(check))

  if end > 0 { count_spared(checks, end - 1, is_spared) }
}

pub proof fn all_are_spared(flips: [u8], next: [u8]) {
  require flips.size == frame_size, next.size == frame_size
  claim if inverts_all(flips) and is_stuck(next) { spared_columns(flips, next) == side }

  if inverts_all(flips) and is_stuck(next) {
    prove every n in 0..side {
      is_column_all(flips, n, true) and is_row_all(next, n, next[0] == 255)
    }
  }
}

pub proof fn rows_show_swap(previous: Transit, current: Transit) {
  require are_linked(previous.sent, current.sent)
  require are_flipped(previous.arrived, previous.sent, previous.flips),
    are_flipped(current.arrived, current.sent, current.flips)
  claim if spared_rows(previous.flips, current.flips) >= 7 {
    is_swapped(previous.arrived, current.arrived)
  }

  if spared_rows(previous.flips, current.flips) >= 7 {
    swap_shows(previous, current, n => is_spared_row(previous.flips, current.flips, n))
  }
}

pub proof fn columns_show_swap(previous: Transit, current: Transit) {
  require are_linked(previous.sent, current.sent)
  require are_flipped(previous.arrived, previous.sent, previous.flips),
    are_flipped(current.arrived, current.sent, current.flips)
  claim if spared_columns(previous.flips, current.flips) >= 7 {
    is_swapped(previous.arrived, current.arrived)
  }

  if spared_columns(previous.flips, current.flips) >= 7 {
    swap_shows(previous, current, n => is_spared_column(previous.flips, current.flips, n))
  }
}

pub proof fn closing_frame_shows_swap(previous: Transit, closing: Transit) {
  require are_linked(previous.sent, closing.sent),
    without_payload(closing.sent) == closing.sent,
    closing.sent.size == frame_size
  require are_flipped(previous.arrived, previous.sent, previous.flips),
    are_flipped(closing.arrived, closing.sent, closing.flips)
  claim if spared_columns(previous.flips, closing.flips) >= 7 {
    is_swapped(previous.arrived, without_payload(closing.arrived))
  }

  heard = Transit {
    sent: closing.sent,
    flips: without_payload(closing.flips),
    arrived: without_payload(closing.arrived),
  }

  prove every row in 0..side {
    every column in 0..side {
      frame_bit(heard.flips, row, column)
        == (column >= layout.payload_columns and frame_bit(closing.flips, row, column))
    }
  }

  if spared_columns(previous.flips, closing.flips) >= 7 {
    swap_shows(previous, heard, n => is_spared_column(previous.flips, closing.flips, n))
  }
}
