// A correction changes the checks at once, but its bits are only noted. They're flipped together as
// their block leaves, so that a sweep never has to bring a block into the cache.

import masks
import cpu/filters
import cpu/simd512
import ./batch
import ./bch { max_errors }
import ./layout { frame_size, payload_size, row_payload_size, side }
import ./vectors { shorts }

// A row names one of its bits by the other row that the bit is in. The previous block's rows are
// numbered from 0, and the next block's from `next_rows`. Its own block's are in between, and stand
// for no bit.
pub type Crossing = u16 where it < 3 * side
pub type Row = u16 where it < side

pub const own_rows = side
pub const next_rows = 2 * side

// A batch of rows, with the bits that each would flip.
pub data Proposals { rows: [Row; batch.size], crossings: [[Crossing; batch.size]; max_errors] }

// A log only gets this long if rows and columns keep undoing each other's corrections.
const long_log = 8 * side

// The corrections that one block's rows have made. The lists go on past `size`, for a whole number
// of vectors.
pub type Log { pub readonly size: Size, rows: List<u16>, crossings: [List<u16>; max_errors] }

pub fn Log.new() -> Log { Log { size: 0, rows: [], crossings: [[], [], []] } }

pub fn Log.clear(edit self) { @size = 0 }

// Adds the proposals whose bits are set in `accepted`.
pub inline fn Log.add(edit self, proposals: Proposals, accepted: u64) {
  if @rows.size - @size < batch.size { @make_room() }
  for half in 0..2 {
    chosen = (accepted >> (32 * half)) & 0xffff_ffff
    for n in 0..max_errors {
      crossings = shorts(k => proposals.crossings[n][32 * half + k])
      _ = filters.append_selected_u16(crossings, chosen, edit @crossings[n], @size)
    }

    rows = shorts(k => proposals.rows[32 * half + k])
    @size = filters.append_selected_u16(rows, chosen, edit @rows, @size)
  }
}

fn Log.make_room(edit self) {
  is_long = @size >= long_log
  if is_long { @drop_undone() }
  room = ((if is_long { 2 * @size } else { @size }) + batch.size).round_up(batch.size)
  @rows.grow_to(room, 0)
  for edit crossings in @crossings { crossings.grow_to(room, 0) }
}

// Leaves one entry for each bit that a row has flipped an odd number of times.
fn Log.drop_undone(edit self) {
  var flipped = Set<(u16, u16)>()
  for crossings in @crossings {
    for n in 0..@size {
      bit = (@rows[n], crossings[n])
      if flipped.has(bit) { _ = flipped.swap_remove(bit) } else { flipped.add(bit) }
    }
  }

  unused = List.filled(flipped.size, u16(own_rows))
  @size = flipped.size
  @rows = flipped.map(bit => bit.0)
  @crossings = [flipped.map(bit => bit.1), unused, unused]
}

// The bits to flip in the block that's leaving. It's kept between blocks for its lists' room.
pub type Flips { size: Size, rows: List<u16>, columns: List<u16>, arrived: List<u8> }

pub fn Flips.new() -> Flips { Flips { size: 0, rows: [], columns: [], arrived: [] } }

// Adds a block's flips from its own rows' log.
pub simd fn Flips.add_by_rows(edit self, log: Log) {
  simd512.enable()
  @size = select(log, next_rows, edit @rows, edit @columns, @size)
}

// Adds a block's flips from the next block's log, whose rows are its columns.
pub simd fn Flips.add_by_columns(edit self, log: Log) {
  simd512.enable()
  @size = select(log, 0, edit @columns, edit @rows, @size)
}

// Appends the log's bits that cross the block whose rows start at `first`, and returns the new end.
inline fn select(
  log: Log,
  first: u16,
  edit rows: List<u16>,
  edit crossed: List<u16>,
  start: Size,
) -> Size {
  var end = start
  for at in 0..log.size by 32 {
    rows.grow_to(end + 32 * max_errors, 0)
    crossed.grow_to(end + 32 * max_errors, 0)
    logged = (u64(1) << min(log.size - at, 32)) - 1
    by = vectors.load_shorts(log.rows, at)
    for n in 0..max_errors {
      crossings = vectors.load_shorts(log.crossings[n], at)
      others = shorts(k => crossings[k] ^ first)
      chosen = logged & u64(masks.bitmask_x32(k => others[k] < side))
      _ = filters.append_selected_u16(by, chosen, edit rows, end)
      end = filters.append_selected_u16(others, chosen, edit crossed, end)
    }
  }

  end
}

// Makes the flips and forgets them. Returns how many of the frame's bits ended up changed.
pub simd fn Flips.apply(edit self, edit payload: List<u8>) -> Size {
  require payload.size == payload_size

  simd512.enable()
  size = replace(edit @size, 0)
  @arrived.grow_to(size, 0)

  // The parity bits are only flipped to be counted, so they may as well start as zeros.
  payload.grow_to(frame_size, 0)
  find_bytes(edit @rows[..size], edit @columns[..size])
  changed = flip_bits(edit payload, @rows[..size], @columns[..size], edit @arrived[..size])
  payload.truncate(payload_size)
  changed
}

// Replaces each row with the offset of its bit's byte, and each column with the bit's mask. The
// parity bits go after the payload.
inline fn find_bytes(edit rows: [u16], edit columns: [u16]) {
  require rows.size == columns.size

  for n in 0..rows.size {
    (row, byte) = (Row(rows[n]), Row(columns[n]) / 8)
    rows[n] = if byte < row_payload_size {
      row * row_payload_size + byte
    } else {
      payload_size - row_payload_size + 4 * row + byte
    }

    columns[n] = u16(1) << (columns[n] % 8)
  }
}

inline fn flip_bits(edit bytes: [u8], offsets: [u16], bits: [u16], edit arrived: [u8]) -> Size {
  require bits.size == offsets.size, arrived.size == offsets.size

  for n, offset in offsets { arrived[n] = bytes[offset] }

  var undone = 0
  for n, offset in offsets {
    bit = u8.wrap(bits[n])
    flipped = bytes[offset] ^ bit
    bytes[offset] = flipped
    if (flipped ^ arrived[n]) & bit == 0 { undone += 1 }
  }

  offsets.size - 2 * undone
}
