// Notes the corrections that a block's rows make, until the block leaves. See corrections.stet.

part proofs/log

import ./batch
import ./bch { max_errors }
import ./corrections { Proposal, Proposals, is_a_bit, is_flipped, next_rows, own_rows }
import ./layout { side }
import ./pairs { is_odd }
import ./vectors { Half, append_chosen, are_below, chosen_lanes, half_of_mask, shorts }

// A log only gets this long if rows and columns keep undoing each other's corrections, which they
// can do for as long as the sweeps go on. It's then folded into a fixed space.
const long_log = 4 * side
pub const crossing_words = 3 * side / 64

// The corrections that one block's rows have made.
pub type Log {
  // The lists go on past `size`, for a whole number of vectors.
  pub readonly size: Size,
  pub readonly rows: List<u16>,
  pub readonly crossings: [List<u16>; max_errors],

  // For each row, the crossings that earlier corrections flipped an odd number of times.
  pub readonly folded: List<[u64; crossing_words]>,

  // Every correction that's been added since the log was cleared.
  pub readonly made: ProofOnly<List<Proposal>>,
}
  claim @size <= @rows.size <= long_log + batch.size and @rows.size % batch.size == 0
  claim every n in 0..max_errors { @crossings[n].size == @rows.size }
  claim are_below(@rows[..@size], side)
  claim every n in 0..max_errors { are_below(@crossings[n][..@size], 3 * side) }
  claim @folded.size == 0 or @folded.size == side

  // Folded or not, it holds just the flips that those corrections come to.
  claim every row in 0..side {
    every crossing in 0..3 * side {
      if not own_rows <= crossing < next_rows {
        is_flipped(@made, row, crossing)
          == (is_set(@folded, row, crossing) != is_listed(@rows, @crossings, @size, row, crossing))
      }
    }
  }

pub spec fn is_set(folded: [[u64; crossing_words]], row: Int, crossing: Int) -> Bool {
  require 0 <= crossing < 3 * side

  0 <= row < folded.size and has_bit(folded[row][crossing / 64], crossing % 64)
}

// Whether a log's first `size` corrections leave this bit flipped.
pub spec fn is_listed(
  rows: [u16],
  crossings: [List<u16>; max_errors],
  size: Int,
  row: Int,
  crossing: Int,
) -> Bool {
  require 0 <= size <= rows.size, every n in 0..max_errors { size <= crossings[n].size }

  (is_odd(rows[..size], crossings[0][..size], row, crossing)
      != is_odd(rows[..size], crossings[1][..size], row, crossing))
    != is_odd(rows[..size], crossings[2][..size], row, crossing)
}

pub fn Log.new() -> Log {
  claim result.made.is_empty() and result.most_flips() == 0

  Log { size: 0, rows: [], crossings: [[], [], []], folded: [], made: proof_only([]) }
}

pub fn Log.clear(edit self) {
  claim @made.is_empty() and @most_flips() == 0

  @size = 0
  @folded = []
  @made = proof_only([])
}

// The log flips no more than this many bits of any one block.
pub fn Log.most_flips(self) -> Int { max_errors * @size + side * @folded.size }

pub inline fn Log.add(edit self, proposal: Proposal) {
  claim @made == old @made + [proposal]

  if @rows.size == @size { @make_room() }
  spec before = self
  @rows[@size] = proposal.row
  @crossings[0][@size] = proposal.crossings[0]
  @crossings[1][@size] = proposal.crossings[1]
  @crossings[2][@size] = proposal.crossings[2]
  @size += 1
  @made = proof_only(@made + [proposal])
  prove @rows[..@size - 1] == before.rows[..before.size]
  prove @crossings[0][..@size - 1] == before.crossings[0][..before.size]
  prove @crossings[1][..@size - 1] == before.crossings[1][..before.size]
  prove @crossings[2][..@size - 1] == before.crossings[2][..before.size]
  prove @made[..@made.size - 1] == before.made
}

// Adds the proposals whose bits are set in `accepted`.
pub inline fn Log.add_batch(edit self, proposals: Proposals, accepted: u64) {
  claim @made == old @made + proposals.chosen(accepted, 0, batch.size)

  if @rows.size - @size < batch.size { @make_room() }
  @add_half(proposals, accepted, 0)
  @add_half(proposals, accepted, 1)
  proof split_chosen(proposals, accepted, 32, batch.size)
}

inline fn Log.add_half(edit self, proposals: Proposals, accepted: u64, half: Half) {
  require @size + 32 <= @rows.size
  claim @rows.size == old @rows.size and @size <= old @size + 32
  claim @made == old @made + proposals.chosen(accepted, 32 * half, 32 * half + 32)

  chosen = half_of_mask(accepted, half)
  rows = shorts(k => proposals.rows[32 * half + k])
  a = shorts(k => proposals.crossings[0][32 * half + k])
  b = shorts(k => proposals.crossings[1][32 * half + k])
  c = shorts(k => proposals.crossings[2][32 * half + k])
  _ = append_chosen(a, chosen, edit @crossings[0], @size)
  _ = append_chosen(b, chosen, edit @crossings[1], @size)
  _ = append_chosen(c, chosen, edit @crossings[2], @size)
  @size = append_chosen(rows, chosen, edit @rows, @size)

  spec added = proposals.chosen(accepted, 32 * half, 32 * half + 32)
  @made = proof_only(@made + added)
  prove every row in 0..side {
    every crossing in 0..3 * side {
      (is_flipped(@made, row, crossing) != is_flipped(old @made, row, crossing))
        == (is_listed(@rows, @crossings, @size, row, crossing)
          != is_listed(old @rows, old @crossings, old @size, row, crossing))
    }
  } by {
    corrections.join_made(old @made, added, row, crossing)
    lanes_flip_the_same(proposals, accepted, 32 * half, rows, a, b, c, chosen, 32, row, crossing)
    before = (old @rows)[..old @size]
    more = chosen_lanes(rows, chosen, 32)
    pairs.join(
      before,
      (old @crossings)[0][..old @size],
      more,
      chosen_lanes(a, chosen, 32),
      row,
      crossing,
    )
    pairs.join(
      before,
      (old @crossings)[1][..old @size],
      more,
      chosen_lanes(b, chosen, 32),
      row,
      crossing,
    )
    pairs.join(
      before,
      (old @crossings)[2][..old @size],
      more,
      chosen_lanes(c, chosen, 32),
      row,
      crossing,
    )
  }
}

fn Log.make_room(edit self) {
  claim @size + batch.size <= @rows.size and @made == old @made

  if @size >= long_log { @fold() }
  spec before = self
  room = (@size + batch.size).round_up(batch.size)
  @rows.grow_to(room, 0)
  @crossings[0].grow_to(room, 0)
  @crossings[1].grow_to(room, 0)
  @crossings[2].grow_to(room, 0)
  prove @crossings[0][..@size] == before.crossings[0][..@size]
}

fn Log.fold(edit self) {
  claim @size == 0 and @made == old @made

  @folded.grow_to(side, [0; crossing_words])

  fold_in(@rows[..@size], @crossings[0][..@size], edit @folded)
  fold_in(@rows[..@size], @crossings[1][..@size], edit @folded)
  fold_in(@rows[..@size], @crossings[2][..@size], edit @folded)
  @size = 0
}

fn fold_in(rows: [u16], crossings: [u16], edit folded: [[u64; crossing_words]]) {
  require rows.size == crossings.size, folded.size == side
  proved require are_below(rows, side) and are_below(crossings, 3 * side)
  claim is_folded_in(rows, crossings, old folded, folded)

  for n, crossing in crossings {
    invariant is_folded_in(rows[..n], crossings[..n], old folded, folded)

    if is_a_bit(crossing) { folded[rows[n]][crossing / 64] ^= u64(1) << (crossing % 64) }
  }
}

spec fn is_folded_in(
  rows: [u16],
  crossings: [u16],
  before: [[u64; crossing_words]],
  after: [[u64; crossing_words]],
) -> Bool {
  require rows.size == crossings.size

  every row in 0..side {
    every crossing in 0..3 * side {
      if not own_rows <= crossing < next_rows {
        is_set(after, row, crossing)
          == (is_set(before, row, crossing) != is_odd(rows, crossings, row, crossing))
      }
    }
  }
}
