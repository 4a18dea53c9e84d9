part of log

proof fn split_chosen(proposals: Proposals, mask: u64, middle: Int, end: Int) {
  require 0 <= middle <= end <= batch.size
  decreases end
  claim proposals.chosen(mask, 0, end)
    == proposals.chosen(mask, 0, middle) + proposals.chosen(mask, middle, end)

  if end > middle { split_chosen(proposals, mask, middle, end - 1) }
}

// Packing some proposals' rows and each of their crossings separately keeps them together.
proof fn lanes_flip_the_same(
  proposals: Proposals,
  accepted: u64,
  first: Int,
  rows: [u16],
  a: [u16],
  b: [u16],
  c: [u16],
  mask: u64,
  count: Int,
  row: Int,
  crossing: Int,
) {
  require 0 <= first <= 32, 0 <= count <= 32
  require rows.size == 32, a.size == 32, b.size == 32, c.size == 32
  require every k in 0..32 {
    has_bit(mask, k) == has_bit(accepted, first + k)
      and rows[k] == proposals.rows[first + k]
      and a[k] == proposals.crossings[0][first + k]
      and b[k] == proposals.crossings[1][first + k]
      and c[k] == proposals.crossings[2][first + k]
  }

  decreases count

  spec packed = chosen_lanes(rows, mask, count)
  claim is_flipped(proposals.chosen(accepted, first, first + count), row, crossing)
    == ((is_odd(packed, chosen_lanes(a, mask, count), row, crossing)
        != is_odd(packed, chosen_lanes(b, mask, count), row, crossing))
      != is_odd(packed, chosen_lanes(c, mask, count), row, crossing))

  if count > 0 {
    k = count - 1
    lanes_flip_the_same(proposals, accepted, first, rows, a, b, c, mask, k, row, crossing)
    pairs.add_lane(rows, a, mask, k, row, crossing)
  }
}
