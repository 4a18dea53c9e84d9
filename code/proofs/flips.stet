part of flips

proof fn later_lanes_add_nothing(lanes: [u16], mask: u64, count: Int, end: Int) {
  require 0 <= count <= end <= lanes.size, every k in count..end { not has_bit(mask, k) }
  decreases end
  claim chosen_lanes(lanes, mask, end) == chosen_lanes(lanes, mask, count)

  if end > count { later_lanes_add_nothing(lanes, mask, count, end - 1) }
}

// The lanes that `Flips.add_vector` chooses have the same flips as the log, for its block.
proof fn selection_is_right(
  rows: [u16],
  crossings: [u16],
  at: Int,
  first: u16,
  own: [u16],
  others: [u16],
  mask: u64,
  count: Int,
  row: Int,
  column: Int,
) {
  require 0 <= at, 0 <= count <= 32, at + 32 <= rows.size, at + 32 <= crossings.size
  require own.size == 32, others.size == 32, first == 0 or first == next_rows, 0 <= column < side
  require every k in 0..count {
    own[k] == rows[at + k]
      and others[k] == crossings[at + k] ^ first
      and has_bit(mask, k) == (others[k] < side)
  }

  decreases count
  claim is_odd(chosen_lanes(own, mask, count), chosen_lanes(others, mask, count), row, column)
    == (is_odd(rows[..at + count], crossings[..at + count], row, first + column)
      != is_odd(rows[..at], crossings[..at], row, first + column))

  if count > 0 {
    k = count - 1
    selection_is_right(rows, crossings, at, first, own, others, mask, k, row, column)
    prove (crossings[at + k] ^ first == column) == (crossings[at + k] == first + column)
  }
}

proof fn flip_in_byte(arrived: u8, byte: u8, mask: u8, k: Int) {
  require 0 <= k < 8, mask == 1 << k
  claim every j in 0..8 { has_bit(byte ^ mask, j) == (has_bit(byte, j) != (j == k)) }
  claim ((arrived ^ byte ^ mask) & mask != 0) == (has_bit(arrived, k) != has_bit(byte ^ mask, k))
}

// No two bits share a place, so making a flip changes just its own.
proof fn make_one_more(
  rows: [u16],
  columns: [u16],
  n: Int,
  arrived: [u8],
  before: [u8],
  after: [u8],
  mask: u8,
) {
  require rows.size == columns.size, 0 <= n < rows.size, rows[n] < side, columns[n] < side
  require arrived.size == frame_size, before.size == frame_size, mask == 1 << (columns[n] % 8)

  spec at = offset_of(rows[n], columns[n])

  require after == before.with_item_at(at, before[at] ^ mask)
  require are_made(rows[..n], columns[..n], arrived, before)

  claim are_made(rows[..n + 1], columns[..n + 1], arrived, after)
  claim ((arrived[at] ^ after[at]) & mask != 0)
    == is_odd(rows[..n + 1], columns[..n + 1], rows[n], columns[n])

  flip_in_byte(arrived[at], before[at], mask, columns[n] % 8)
}
