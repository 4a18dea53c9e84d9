// A correction changes the checks at once, but its bits are only noted. They're flipped together as
// their block leaves, so that a sweep never has to bring a block into the cache.

import masks
import cpu/simd512
import ./batch
import ./bch { max_errors }
import ./layout { frame_size, payload_size, row_payload_size, side }
import ./vectors { append_chosen, are_below, half_of_mask, load_shorts, shorts }

// A row names one of its bits by the other row that the bit is in. The previous block's rows are
// numbered from 0, and the next block's from `next_rows`. Its own block's are in between, and stand
// for no bit.
pub type Crossing = u16 where it < 3 * side
pub type Row = u16 where it < side

pub const own_rows = side
pub const next_rows = 2 * side

pub inline fn is_a_bit(crossing: u16) -> Bool { not own_rows <= crossing < next_rows }

// A row, with the bits that it would flip.
pub data Proposal { row: Row, crossings: [Crossing; max_errors] }

// Whether it names some bit twice.
pub inline fn Proposal.has_repeat(self) -> Bool {
  [a, b, c] = @crossings
  is_a_bit(if b == c { b } else if (a == b) | (a == c) { a } else { own_rows })
}

// A batch of those, one to a lane.
pub data Proposals { rows: [Row; batch.size], crossings: [[Crossing; batch.size]; max_errors] }

pub inline fn Proposals.at(self, k: masks.Lane64) -> Proposal {
  Proposal { row: @rows[k], crossings: [@crossings[0][k], @crossings[1][k], @crossings[2][k]] }
}

// A log only gets this long if rows and columns keep undoing each other's corrections, which they
// can do for as long as the sweeps go on. It's then folded into a fixed space.
const long_log = 4 * side
const crossing_words = 3 * side / 64

// The corrections that one block's rows have made.
pub type Log {
  // The lists go on past `size`, for a whole number of vectors.
  size: Size,
  rows: List<u16>,
  crossings: [List<u16>; max_errors],

  // For each row, the crossings that earlier corrections flipped an odd number of times.
  folded: List<[u64; crossing_words]>,
}
  claim @size <= @rows.size <= long_log + batch.size and @rows.size % batch.size == 0
  claim every n in 0..max_errors { @crossings[n].size == @rows.size }
  claim are_below(@rows[..@size], side)
  claim every n in 0..max_errors { are_below(@crossings[n][..@size], 3 * side) }
  claim @folded.size == 0 or @folded.size == side

pub fn Log.new() -> Log {
  Log { size: 0, rows: [], crossings: [[], [], []], folded: [] }
}

pub fn Log.clear(edit self) {
  @size = 0
  @folded = []
}

// The log flips no more than this many bits of any one block.
pub fn Log.most_flips(self) -> Int { max_errors * @size + side * @folded.size }

pub inline fn Log.add(edit self, proposal: Proposal) {
  if @rows.size == @size { @make_room() }
  @rows[@size] = proposal.row
  for n in 0..max_errors { @crossings[n][@size] = proposal.crossings[n] }
  @size += 1
}

// Adds the proposals whose bits are set in `accepted`.
pub inline fn Log.add_batch(edit self, proposals: Proposals, accepted: u64) {
  claim @size <= old @size + batch.size

  if @rows.size - @size < batch.size { @make_room() }
  @add_half(proposals, 0, half_of_mask(accepted, 0))
  @add_half(proposals, 32, half_of_mask(accepted, 1))
}

inline fn Log.add_half(edit self, proposals: Proposals, first: Int, chosen: u64) {
  require first == 0 or first == 32, chosen < 1 << 32, @size + 32 <= @rows.size
  claim @rows.size == old @rows.size and @size <= old @size + 32

  rows = shorts(k => proposals.rows[first + k])
  [a, b, c] = [
    shorts(k => proposals.crossings[0][first + k]),
    shorts(k => proposals.crossings[1][first + k]),
    shorts(k => proposals.crossings[2][first + k]),
  ]

  _ = append_chosen(a, chosen, edit @crossings[0], @size)
  _ = append_chosen(b, chosen, edit @crossings[1], @size)
  _ = append_chosen(c, chosen, edit @crossings[2], @size)
  @size = append_chosen(rows, chosen, edit @rows, @size)
}

fn Log.make_room(edit self) {
  claim @size + batch.size <= @rows.size

  if @size >= long_log { @fold() }
  room = (@size + batch.size).round_up(batch.size)
  @rows.grow_to(room, 0)
  for edit crossings in @crossings { crossings.grow_to(room, 0) }
}

fn Log.fold(edit self) {
  @folded.grow_to(side, [0; crossing_words])
  rows = @rows[..@size]
  for crossings in @crossings {
    for n, crossing in crossings[..@size] {
      if is_a_bit(crossing) { @folded[rows[n]][crossing / 64] ^= u64(1) << (crossing % 64) }
    }
  }

  @size = 0
}

// Calls `visit` with each folded flip's row, and the row that it crosses, for the block whose rows
// start at `first`.
inline fn Log.each_folded(self, first: Int, visit: fn(Row, Row)) {
  for row, words in @folded {
    for n, word in words[first / 64..(first + side) / 64] {
      var left = word
      while left != 0 {
        visit(u16(row), u16(64 * n + masks.first_set_bit(left)))
        left = masks.clear_first_set_bit(left)
      }
    }
  }
}

// The bits to flip in the block that's leaving. It's kept between blocks for its lists' room.
pub type Flips { size: Size, rows: List<u16>, columns: List<u16>, seen: List<u8> }
  claim @size <= @rows.size and @size <= @columns.size
  claim are_below(@rows[..@size], side) and are_below(@columns[..@size], side)

pub fn Flips.new() -> Flips { Flips { size: 0, rows: [], columns: [], seen: [] } }

// Adds a block's flips from its own rows' log.
pub simd fn Flips.add_by_rows(edit self, log: Log) {
  simd512.enable()
  @size = select(log, next_rows, edit @rows, edit @columns, @size)
  log.each_folded(next_rows, (row, column) => @add(row, column))
}

// Adds a block's flips from the next block's log, whose rows are its columns.
pub simd fn Flips.add_by_columns(edit self, log: Log) {
  simd512.enable()
  @size = select(log, 0, edit @columns, edit @rows, @size)
  log.each_folded(0, (column, row) => @add(row, column))
}

fn Flips.add(edit self, row: Row, column: Row) {
  @rows.grow_to(@size + 1, 0)
  @columns.grow_to(@size + 1, 0)
  (@rows[@size], @columns[@size]) = (row, column)
  @size += 1
}

// Appends the log's bits that cross the block whose rows start at `first`, and returns the new end.
inline fn select(
  log: Log,
  first: u16,
  edit rows: List<u16>,
  edit crossed: List<u16>,
  start: Size,
) -> Size {
  proved require start <= rows.size and start <= crossed.size
  proved require are_below(rows[..start], side) and are_below(crossed[..start], side)
  claim result <= rows.size and result <= crossed.size
  claim are_below(rows[..result], side) and are_below(crossed[..result], side)

  var end = start
  for part in 0..log.size.ceil_div(32) {
    invariant 0 <= end <= rows.size and end <= crossed.size
    invariant are_below(rows[..end], side) and are_below(crossed[..end], side)

    at = 32 * part
    rows.grow_to(end + 32 * max_errors, 0)
    crossed.grow_to(end + 32 * max_errors, 0)
    logged = (u64(1) << min(log.size - at, 32)) - 1
    by = load_shorts(log.rows, at)
    for n in 0..max_errors {
      crossings = load_shorts(log.crossings[n], at)
      others = shorts(k => crossings[k] ^ first)
      chosen = logged & u64(masks.bitmask_x32(k => others[k] < side))
      _ = append_chosen(by, chosen, edit rows, end)
      end = append_chosen(others, chosen, edit crossed, end)
    }
  }

  end
}

// Makes the flips and forgets them. Returns how many of the frame's bits ended up changed.
pub simd fn Flips.apply(edit self, edit payload: List<u8>) -> Size {
  require payload.size == payload_size

  simd512.enable()
  size = replace(edit @size, 0)
  @seen.grow_to(2 * size, 0)

  // The parity bits are only flipped to be counted, so they may as well start as zeros.
  payload.grow_to(frame_size, 0)
  find_bytes(edit @rows[..size], edit @columns[..size])
  undone = flip_bits(edit payload, @rows[..size], @columns[..size], edit @seen[..2 * size])
  payload.truncate(payload_size)
  Size.of(size - 2 * undone) else panic("each flip that's undone was made first")
}

// Replaces each row with the offset of its bit's byte, and each column with the bit's mask. The
// parity bits go after the payload.
inline fn find_bytes(edit rows: [u16], edit columns: [u16]) {
  require rows.size == columns.size

  for n in 0..rows.size {
    (row, byte) = (Row(rows[n]), Row(columns[n]) / 8)
    rows[n] = if byte < row_payload_size {
      row * row_payload_size + byte
    } else {
      payload_size - row_payload_size + 4 * row + byte
    }

    columns[n] = u16(1) << (columns[n] % 8)
  }
}

// Returns how many of the flips changed a bit back to how it arrived. `seen` is working space.
inline fn flip_bits(edit bytes: [u8], offsets: [u16], bits: [u16], edit seen: [u8]) -> Int {
  require bits.size == offsets.size, seen.size == 2 * offsets.size

  seen.edit_split(offsets.size, (edit arrived, edit flipped) => {
    for n, offset in offsets { arrived[n] = bytes[offset] }
    for n, offset in offsets {
      byte = bytes[offset] ^ u8.wrap(bits[n])
      (bytes[offset], flipped[n]) = (byte, byte)
    }

    // As a loop of its own, this is vectorized.
    var undone = 0
    for n, bit in bits { undone += Int((arrived[n] ^ flipped[n]) & u8.wrap(bit) == 0) }
    undone
  })
}
