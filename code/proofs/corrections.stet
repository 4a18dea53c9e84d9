part of corrections

pub proof fn flip_one_bit(word: u64, k: Int) {
  require 0 <= k < 64
  claim every j in 0..64 {
    has_bit(word ^ (u64(1) <<% k), j) == (has_bit(word, j) != (j == k))
  }
}

pub proof fn join_made(made: [Proposal], more: [Proposal], row: Int, crossing: Int) {
  decreases more.size
  claim is_flipped(made + more, row, crossing)
    == (is_flipped(made, row, crossing) != is_flipped(more, row, crossing))

  last = more.size - 1
  if last >= 0 { join_made(made, more[..last], row, crossing) }
}
