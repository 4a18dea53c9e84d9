// A correction changes the checks at once, but its bits are only noted. They're flipped together as
// their block leaves, so that a sweep never has to bring a block into the cache.

part proofs/corrections

import masks
import cpu/simd512
import ./batch
import ./bch { max_errors }
import ./layout { frame_size, payload_size, row_payload_size, side }
import ./pairs { is_odd }
import ./vectors { Half, append_chosen, are_below, chosen_lanes, half_of_mask, load_shorts, shorts }

// A row names one of its bits by the other row that the bit is in. The previous block's rows are
// numbered from 0, and the next block's from `next_rows`. Its own block's are in between, and stand
// for no bit.
pub type Crossing = u16 where it < 3 * side
pub type Row = u16 where it < side

pub const own_rows = side
pub const next_rows = 2 * side

pub inline fn is_a_bit(crossing: u16) -> Bool { not own_rows <= crossing < next_rows }

// A row, with the bits that it would flip.
pub data Proposal { row: Row, crossings: [Crossing; max_errors] }

// Whether it names some bit twice.
pub inline fn Proposal.has_repeat(self) -> Bool {
  [a, b, c] = @crossings
  is_a_bit(if b == c { b } else if (a == b) | (a == c) { a } else { own_rows })
}

pub spec fn Proposal.flips(self, row: Int, crossing: Int) -> Bool {
  @row == row
    and ((@crossings[0] == crossing) != (@crossings[1] == crossing)) != (@crossings[2] == crossing)
}

// Whether making all of these corrections leaves this bit flipped.
pub spec fn is_flipped(made: [Proposal], row: Int, crossing: Int) -> Bool {
  last = made.size - 1
  if last < 0 { return false }
  is_flipped(made[..last], row, crossing) != made[last].flips(row, crossing)
}

// A batch of those, one to a lane.
pub data Proposals { rows: [Row; batch.size], crossings: [[Crossing; batch.size]; max_errors] }

pub inline fn Proposals.at(self, k: masks.Lane64) -> Proposal {
  Proposal { row: @rows[k], crossings: [@crossings[0][k], @crossings[1][k], @crossings[2][k]] }
}

// Those of lanes `first..end` whose bits are set in `mask`.
pub spec fn Proposals.chosen(self, mask: u64, first: Int, end: Int) -> [Proposal] {
  require 0 <= first <= end <= batch.size
  decreases end - first

  if end == first { return [] }
  before = @chosen(mask, first, end - 1)
  if has_bit(mask, end - 1) { before + [@at(end - 1)] } else { before }
}

// A log only gets this long if rows and columns keep undoing each other's corrections, which they
// can do for as long as the sweeps go on. It's then folded into a fixed space.
const long_log = 4 * side
const crossing_words = 3 * side / 64

// The corrections that one block's rows have made.
pub type Log {
  // The lists go on past `size`, for a whole number of vectors.
  size: Size,
  rows: List<u16>,
  crossings: [List<u16>; max_errors],

  // For each row, the crossings that earlier corrections flipped an odd number of times.
  folded: List<[u64; crossing_words]>,

  // Every correction that's been added since the log was cleared.
  pub readonly made: ProofOnly<List<Proposal>>,
}
  claim @size <= @rows.size <= long_log + batch.size and @rows.size % batch.size == 0
  claim every n in 0..max_errors { @crossings[n].size == @rows.size }
  claim are_below(@rows[..@size], side)
  claim every n in 0..max_errors { are_below(@crossings[n][..@size], 3 * side) }
  claim @folded.size == 0 or @folded.size == side

  // Folded or not, it holds just the flips that those corrections come to.
  claim every row in 0..side {
    every crossing in 0..3 * side {
      if not own_rows <= crossing < next_rows {
        is_flipped(@made, row, crossing)
          == (is_set(@folded, row, crossing) != is_listed(@rows, @crossings, @size, row, crossing))
      }
    }
  }

spec fn is_set(folded: [[u64; crossing_words]], row: Int, crossing: Int) -> Bool {
  require 0 <= crossing < 3 * side

  0 <= row < folded.size and has_bit(folded[row][crossing / 64], crossing % 64)
}

// Whether a log's first `size` corrections leave this bit flipped.
spec fn is_listed(
  rows: [u16],
  crossings: [List<u16>; max_errors],
  size: Int,
  row: Int,
  crossing: Int,
) -> Bool {
  require 0 <= size <= rows.size, every n in 0..max_errors { size <= crossings[n].size }

  (is_odd(rows[..size], crossings[0][..size], row, crossing)
      != is_odd(rows[..size], crossings[1][..size], row, crossing))
    != is_odd(rows[..size], crossings[2][..size], row, crossing)
}

pub fn Log.new() -> Log {
  claim result.made.is_empty() and result.most_flips() == 0

  Log { size: 0, rows: [], crossings: [[], [], []], folded: [], made: proof_only([]) }
}

pub fn Log.clear(edit self) {
  claim @made.is_empty() and @most_flips() == 0

  @size = 0
  @folded = []
  @made = proof_only([])
}

// The log flips no more than this many bits of any one block.
pub fn Log.most_flips(self) -> Int { max_errors * @size + side * @folded.size }

pub inline fn Log.add(edit self, proposal: Proposal) {
  claim @made == old @made + [proposal]

  if @rows.size == @size { @make_room() }
  spec before = self
  @rows[@size] = proposal.row
  @crossings[0][@size] = proposal.crossings[0]
  @crossings[1][@size] = proposal.crossings[1]
  @crossings[2][@size] = proposal.crossings[2]
  @size += 1
  @made = proof_only(@made + [proposal])
  prove @rows[..@size - 1] == before.rows[..before.size]
  prove @crossings[0][..@size - 1] == before.crossings[0][..before.size]
  prove @crossings[1][..@size - 1] == before.crossings[1][..before.size]
  prove @crossings[2][..@size - 1] == before.crossings[2][..before.size]
  prove @made[..@made.size - 1] == before.made
  proof pairs.add_one(@rows[..@size], @crossings[0][..@size], @size - 1)
  proof pairs.add_one(@rows[..@size], @crossings[1][..@size], @size - 1)
  proof pairs.add_one(@rows[..@size], @crossings[2][..@size], @size - 1)
}

// Adds the proposals whose bits are set in `accepted`.
pub inline fn Log.add_batch(edit self, proposals: Proposals, accepted: u64) {
  claim @made == old @made + proposals.chosen(accepted, 0, batch.size)

  if @rows.size - @size < batch.size { @make_room() }
  @add_half(proposals, accepted, 0)
  @add_half(proposals, accepted, 1)
  proof split_chosen(proposals, accepted, 32, batch.size)
}

inline fn Log.add_half(edit self, proposals: Proposals, accepted: u64, half: Half) {
  require @size + 32 <= @rows.size
  claim @rows.size == old @rows.size and @size <= old @size + 32
  claim @made == old @made + proposals.chosen(accepted, 32 * half, 32 * half + 32)

  chosen = half_of_mask(accepted, half)
  rows = shorts(k => proposals.rows[32 * half + k])
  a = shorts(k => proposals.crossings[0][32 * half + k])
  b = shorts(k => proposals.crossings[1][32 * half + k])
  c = shorts(k => proposals.crossings[2][32 * half + k])
  _ = append_chosen(a, chosen, edit @crossings[0], @size)
  _ = append_chosen(b, chosen, edit @crossings[1], @size)
  _ = append_chosen(c, chosen, edit @crossings[2], @size)
  @size = append_chosen(rows, chosen, edit @rows, @size)

  spec added = proposals.chosen(accepted, 32 * half, 32 * half + 32)
  @made = proof_only(@made + added)
  prove every row in 0..side {
    every crossing in 0..3 * side {
      (is_flipped(@made, row, crossing) != is_flipped(old @made, row, crossing))
        == (is_listed(@rows, @crossings, @size, row, crossing)
          != is_listed(old @rows, old @crossings, old @size, row, crossing))
    }
  } by {
    join_made(old @made, added, row, crossing)
    lanes_flip_the_same(proposals, accepted, 32 * half, rows, a, b, c, chosen, 32, row, crossing)
    before = (old @rows)[..old @size]
    more = chosen_lanes(rows, chosen, 32)
    pairs.join(
      before,
      (old @crossings)[0][..old @size],
      more,
      chosen_lanes(a, chosen, 32),
      row,
      crossing,
    )
    pairs.join(
      before,
      (old @crossings)[1][..old @size],
      more,
      chosen_lanes(b, chosen, 32),
      row,
      crossing,
    )
    pairs.join(
      before,
      (old @crossings)[2][..old @size],
      more,
      chosen_lanes(c, chosen, 32),
      row,
      crossing,
    )
  }
}

fn Log.make_room(edit self) {
  claim @size + batch.size <= @rows.size and @made == old @made

  if @size >= long_log { @fold() }
  spec before = self
  room = (@size + batch.size).round_up(batch.size)
  @rows.grow_to(room, 0)
  @crossings[0].grow_to(room, 0)
  @crossings[1].grow_to(room, 0)
  @crossings[2].grow_to(room, 0)
  prove @rows[..@size] == before.rows[..@size]
  prove @crossings[0][..@size] == before.crossings[0][..@size]
  prove @crossings[1][..@size] == before.crossings[1][..@size]
  prove @crossings[2][..@size] == before.crossings[2][..@size]
}

fn Log.fold(edit self) {
  claim @size == 0 and @made == old @made

  @folded.grow_to(side, [0; crossing_words])
  prove every row in 0..side {
    every crossing in 0..3 * side {
      is_set(@folded, row, crossing) == is_set(old @folded, row, crossing)
    }
  }

  fold_in(@rows[..@size], @crossings[0][..@size], edit @folded)
  fold_in(@rows[..@size], @crossings[1][..@size], edit @folded)
  fold_in(@rows[..@size], @crossings[2][..@size], edit @folded)
  @size = 0
}

fn fold_in(rows: [u16], crossings: [u16], edit folded: [[u64; crossing_words]]) {
  require rows.size == crossings.size, folded.size == side
  proved require are_below(rows, side) and are_below(crossings, 3 * side)
  claim is_folded_in(rows, crossings, old folded, folded)

  for n, crossing in crossings {
    invariant is_folded_in(rows[..n], crossings[..n], old folded, folded)

    proof pairs.add_one(rows, crossings, n)
    if is_a_bit(crossing) {
      proof flip_one_bit(folded[rows[n]][crossing / 64], crossing % 64)
      folded[rows[n]][crossing / 64] ^= u64(1) << (crossing % 64)
    }
  }
}

spec fn is_folded_in(
  rows: [u16],
  crossings: [u16],
  before: [[u64; crossing_words]],
  after: [[u64; crossing_words]],
) -> Bool {
  require rows.size == crossings.size

  every row in 0..side {
    every crossing in 0..3 * side {
      if not own_rows <= crossing < next_rows {
        is_set(after, row, crossing)
          == (is_set(before, row, crossing) != is_odd(rows, crossings, row, crossing))
      }
    }
  }
}

// Calls `visit` with each folded flip's row, and the row that it crosses, for the block whose rows
// start at `first`.
inline fn Log.each_folded(self, first: Int, visit: fn(Row, Row)) {
  for row, words in @folded {
    for n, word in words[first / 64..(first + side) / 64] {
      var left = word
      while left != 0 {
        visit(u16(row), u16(64 * n + masks.first_set_bit(left)))
        left = masks.clear_first_set_bit(left)
      }
    }
  }
}

// The bits to flip in the block that's leaving. It's kept between blocks for its lists' room.
pub type Flips { size: Size, rows: List<u16>, columns: List<u16>, seen: List<u8> }
  claim @size <= @rows.size and @size <= @columns.size
  claim are_below(@rows[..@size], side) and are_below(@columns[..@size], side)

pub fn Flips.new() -> Flips { Flips { size: 0, rows: [], columns: [], seen: [] } }

// Adds a block's flips from its own rows' log.
pub simd fn Flips.add_by_rows(edit self, log: Log) {
  simd512.enable()
  @size = select(log, next_rows, edit @rows, edit @columns, @size)
  log.each_folded(next_rows, (row, column) => @add(row, column))
}

// Adds a block's flips from the next block's log, whose rows are its columns.
pub simd fn Flips.add_by_columns(edit self, log: Log) {
  simd512.enable()
  @size = select(log, 0, edit @columns, edit @rows, @size)
  log.each_folded(0, (column, row) => @add(row, column))
}

fn Flips.add(edit self, row: Row, column: Row) {
  @rows.grow_to(@size + 1, 0)
  @columns.grow_to(@size + 1, 0)
  (@rows[@size], @columns[@size]) = (row, column)
  @size += 1
}

// Appends the log's bits that cross the block whose rows start at `first`, and returns the new end.
inline fn select(
  log: Log,
  first: u16,
  edit rows: List<u16>,
  edit crossed: List<u16>,
  start: Size,
) -> Size {
  proved require start <= rows.size and start <= crossed.size
  proved require are_below(rows[..start], side) and are_below(crossed[..start], side)
  claim result <= rows.size and result <= crossed.size
  claim are_below(rows[..result], side) and are_below(crossed[..result], side)

  var end = start
  for part in 0..log.size.ceil_div(32) {
    invariant 0 <= end <= rows.size and end <= crossed.size
    invariant are_below(rows[..end], side) and are_below(crossed[..end], side)

    at = 32 * part
    rows.grow_to(end + 32 * max_errors, 0)
    crossed.grow_to(end + 32 * max_errors, 0)
    logged = (u64(1) << min(log.size - at, 32)) - 1
    by = load_shorts(log.rows, at)
    for n in 0..max_errors {
      crossings = load_shorts(log.crossings[n], at)
      others = shorts(k => crossings[k] ^ first)
      chosen = logged & u64(masks.bitmask_x32(k => others[k] < side))
      _ = append_chosen(by, chosen, edit rows, end)
      end = append_chosen(others, chosen, edit crossed, end)
    }
  }

  end
}

// Makes the flips and forgets them. Returns how many of the frame's bits ended up changed.
pub simd fn Flips.apply(edit self, edit payload: List<u8>) -> Size {
  require payload.size == payload_size

  simd512.enable()
  size = replace(edit @size, 0)
  @seen.grow_to(2 * size, 0)

  // The parity bits are only flipped to be counted, so they may as well start as zeros.
  payload.grow_to(frame_size, 0)
  find_bytes(edit @rows[..size], edit @columns[..size])
  undone = flip_bits(edit payload, @rows[..size], @columns[..size], edit @seen[..2 * size])
  payload.truncate(payload_size)
  Size.of(size - 2 * undone) else panic("each flip that's undone was made first")
}

// Replaces each row with the offset of its bit's byte, and each column with the bit's mask. The
// parity bits go after the payload.
inline fn find_bytes(edit rows: [u16], edit columns: [u16]) {
  require rows.size == columns.size

  for n in 0..rows.size {
    (row, byte) = (Row(rows[n]), Row(columns[n]) / 8)
    rows[n] = if byte < row_payload_size {
      row * row_payload_size + byte
    } else {
      payload_size - row_payload_size + 4 * row + byte
    }

    columns[n] = u16(1) << (columns[n] % 8)
  }
}

// Returns how many of the flips changed a bit back to how it arrived. `seen` is working space.
inline fn flip_bits(edit bytes: [u8], offsets: [u16], bits: [u16], edit seen: [u8]) -> Int {
  require bits.size == offsets.size, seen.size == 2 * offsets.size

  seen.edit_split(offsets.size, (edit arrived, edit flipped) => {
    for n, offset in offsets { arrived[n] = bytes[offset] }
    for n, offset in offsets {
      byte = bytes[offset] ^ u8.wrap(bits[n])
      (bytes[offset], flipped[n]) = (byte, byte)
    }

    // As a loop of its own, this is vectorized.
    var undone = 0
    for n, bit in bits { undone += Int((arrived[n] ^ flipped[n]) & u8.wrap(bit) == 0) }
    undone
  })
}
