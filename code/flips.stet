// Turns the logs of a block that's leaving into changes to its payload. See corrections.stet.

part proofs/flips

import masks
import cpu/simd512
import ./bch { max_errors }
import ./corrections { Row, is_flipped, next_rows }
import ./layout { frame_size, payload_bit, payload_columns, payload_size, row_payload_size, side }
import ./log { Log, crossing_words, is_listed, is_set }
import ./pairs { count_odd, is_odd }
import ./vectors { append_chosen, are_below, chosen_lanes, load_shorts, shorts }

// The bits to flip in the block that's leaving. It's kept between blocks for its lists' room.
pub type Flips { pub readonly size: Size, rows: List<u16>, columns: List<u16>, seen: List<u8> }
  claim @size <= @rows.size and @size <= @columns.size
  claim are_below(@rows[..@size], side) and are_below(@columns[..@size], side)

// Whether making the flips would leave this bit changed.
pub spec fn Flips.has(self, row: Int, column: Int) -> Bool {
  is_odd(@rows[..@size], @columns[..@size], row, column)
}

pub fn Flips.new() -> Flips {
  claim result.size == 0

  Flips { size: 0, rows: [], columns: [], seen: [] }
}

// Adds a block's flips from its own rows' log.
pub simd fn Flips.add_by_rows(edit self, log: Log) {
  claim @size <= old @size + log.most_flips()
  claim every row in 0..side {
    every column in 0..side {
      @has(row, column)
        == ((old self).has(row, column) != is_flipped(log.made, row, next_rows + column))
    }
  }

  simd512.enable()
  @add_log(log, next_rows)
}

// Adds a block's flips from the next block's log, whose rows are its columns.
pub simd fn Flips.add_by_columns(edit self, log: Log) {
  claim @size <= old @size + log.most_flips()
  claim every row in 0..side {
    every column in 0..side {
      @has(row, column) == ((old self).has(row, column) != is_flipped(log.made, column, row))
    }
  }

  simd512.enable()
  @transpose()
  @add_log(log, 0)
  @transpose()
}

inline fn Flips.transpose(edit self) {
  claim @size == old @size
  claim every row in 0..side {
    every column in 0..side { @has(row, column) == (old self).has(column, row) }
  } by {
    pairs.transpose(@rows[..@size], @columns[..@size], row, column)
  }

  swap(edit @rows, edit @columns)
}

// Adds the log's bits that cross the block whose rows start at `first`, with those as the columns.
inline fn Flips.add_log(edit self, log: Log, first: u16) {
  require first == 0 or first == next_rows
  claim @size <= old @size + log.most_flips()
  claim every row in 0..side {
    every column in 0..side {
      @has(row, column)
        == ((old self).has(row, column) != is_flipped(log.made, row, first + column))
    }
  }

  for part in 0..log.size.ceil_div(32) {
    spec done = min(32 * part, log.size)

    invariant @size <= old @size + max_errors * done
    invariant every row in 0..side {
      every column in 0..side {
        @has(row, column)
          == ((old self).has(row, column)
            != is_listed(log.rows, log.crossings, done, row, first + column))
      }
    }

    count = min(log.size - 32 * part, 32)
    @rows.grow_to(@size + 32 * max_errors, 0)
    @columns.grow_to(@size + 32 * max_errors, 0)
    @add_vector(log.rows, log.crossings[0], 32 * part, count, first)
    @add_vector(log.rows, log.crossings[1], 32 * part, count, first)
    @add_vector(log.rows, log.crossings[2], 32 * part, count, first)
  }

  if not log.folded.is_empty() { @add_folded(log.folded, first) }
}

// Does that for `count` entries from `at` on, with one of their three crossings.
inline fn Flips.add_vector(
  edit self,
  rows: [u16],
  crossings: [u16],
  at: Size,
  count: Int,
  first: u16,
) {
  require at + 32 <= rows.size, at + 32 <= crossings.size, 0 <= count <= 32
  require @size + 32 <= @rows.size, @size + 32 <= @columns.size
  proved require (first == 0 or first == next_rows) and are_below(rows[..at + count], side)
  claim @size <= old @size + count
    and @rows.size == old @rows.size
    and @columns.size == old @columns.size
  claim every row in 0..side {
    every column in 0..side {
      (@has(row, column) != (old self).has(row, column))
        == (is_odd(rows[..at + count], crossings[..at + count], row, first + column)
          != is_odd(rows[..at], crossings[..at], row, first + column))
    }
  }

  own = load_shorts(rows, at)
  loaded = load_shorts(crossings, at)
  others = shorts(k => loaded[k] ^ first)
  chosen = ((u64(1) << count) - 1) & u64(masks.bitmask_x32(k => others[k] < side))
  proof later_lanes_add_nothing(own, chosen, count, 32)
  proof later_lanes_add_nothing(others, chosen, count, 32)
  _ = append_chosen(own, chosen, edit @rows, @size)
  @size = append_chosen(others, chosen, edit @columns, @size)

  spec (more_rows, more_columns) =
    (chosen_lanes(own, chosen, count), chosen_lanes(others, chosen, count))
  prove every row in 0..side {
    every column in 0..side {
      (@has(row, column) != (old self).has(row, column))
        == (is_odd(rows[..at + count], crossings[..at + count], row, first + column)
          != is_odd(rows[..at], crossings[..at], row, first + column))
    }
  } by {
    selection_is_right(rows, crossings, at, first, own, others, chosen, count, row, column)
    pairs.join(
      (old @rows)[..old @size],
      (old @columns)[..old @size],
      more_rows,
      more_columns,
      row,
      column,
    )
  }
}

fn Flips.add_folded(edit self, folded: [[u64; crossing_words]], first: u16) {
  require folded.size == side, first == 0 or first == next_rows
  claim @size <= old @size + side * side
  claim every row in 0..side {
    every column in 0..side {
      @has(row, column) == ((old self).has(row, column) != is_set(folded, row, first + column))
    }
  }

  for at in 0..side * side / 64 {
    invariant every row in 0..side {
      every column in 0..side {
        @has(row, column)
          == ((old self).has(row, column)
            != (8 * row + column / 64 < at and is_set(folded, row, first + column)))
      }
    }

    @add_word(Row(at / 8), at % 8, folded[at / 8][first / 64 + at % 8])
  }
}

// Adds the flips that are set in a row's nth word.
inline fn Flips.add_word(edit self, own_row: Row, n: Int, word: u64) {
  require 0 <= n < 8
  claim @size <= old @size + 64
  claim every row in 0..side {
    every column in 0..side {
      (@has(row, column) != (old self).has(row, column))
        == (row == own_row and column / 64 == n and has_bit(word, column % 64))
    }
  }

  var left = word
  spec var next = 0
  while left != 0 {
    invariant 0 <= next <= 64 and @size <= old @size + next
    invariant every k in 0..64 { has_bit(left, k) == (k >= next and has_bit(word, k)) }
    invariant every row in 0..side {
      every column in 0..side {
        (@has(row, column) != (old self).has(row, column))
          == (row == own_row
            and column / 64 == n
            and column % 64 < next
            and has_bit(word, column % 64))
      }
    }

    k = masks.first_set_bit(left)
    left = masks.clear_first_set_bit(left)
    @add(own_row, Row(64 * n + k))
    spec next = k + 1
  }
}

fn Flips.add(edit self, new_row: Row, new_column: Row) {
  claim @size == old @size + 1
  claim every row in 0..side {
    every column in 0..side {
      @has(row, column)
        == ((old self).has(row, column) != (row == new_row and column == new_column))
    }
  }

  @rows.grow_to(@size + 1, 0)
  @columns.grow_to(@size + 1, 0)
  (@rows[@size], @columns[@size]) = (new_row, new_column)
  @size += 1
}

// Makes the flips and forgets them. Returns how many of the frame's bits ended up changed.
pub simd fn Flips.apply(edit self, edit payload: List<u8>) -> Size {
  require payload.size == payload_size
  claim @size == 0 and payload.size == payload_size and result <= old @size
  claim result == range_list(0, side * side).count(n => (old self).has(n / side, n % side))
  claim every row in 0..side {
    every column in 0..payload_columns {
      payload_bit(payload, row, column)
        == (payload_bit(old payload, row, column) != (old self).has(row, column))
    }
  }

  simd512.enable()
  spec (rows, columns) = (@rows[..@size], @columns[..@size])
  size = replace(edit @size, 0)
  @seen.grow_to(2 * size, 0)

  // The parity bits are only flipped to be counted, so they may as well start as zeros.
  payload.grow_to(frame_size, 0)
  find_bytes(edit @rows[..size], edit @columns[..size])
  undone = flip_bits(
    edit payload,
    @rows[..size],
    @columns[..size],
    edit @seen[..2 * size],
    proof_only(rows),
    proof_only(columns),
  )
  payload.truncate(payload_size)
  size - 2 * undone
}

// Where a bit's byte is, if the parity bits go after the payload.
spec fn offset_of(row: Int, column: Int) -> Int {
  if column < payload_columns {
    row * row_payload_size + column / 8
  } else {
    payload_size + 4 * row + (column - payload_columns) / 8
  }
}

spec fn are_found(rows: [u16], columns: [u16], offsets: [u16], bits: [u16], count: Int) -> Bool {
  require 0 <= count <= rows.size,
    columns.size == rows.size,
    offsets.size == rows.size,
    bits.size == rows.size

  every n in 0..count {
    offsets[n] == offset_of(rows[n], columns[n]) and bits[n] == 1 << (columns[n] % 8)
  }
}

// Replaces each row with the offset of its bit's byte, and each column with the bit's mask.
inline fn find_bytes(edit rows: [u16], edit columns: [u16]) {
  require rows.size == columns.size
  proved require are_below(rows, side) and are_below(columns, side)
  claim are_found(old rows, old columns, rows, columns, rows.size)

  for n in 0..rows.size {
    (row, byte) = (Row(rows[n]), Row(columns[n]) / 8)
    rows[n] = if byte < row_payload_size {
      row * row_payload_size + byte
    } else {
      payload_size - row_payload_size + 4 * row + byte
    }

    columns[n] = u16(1) << (columns[n] % 8)
  }
}

spec fn are_made(rows: [u16], columns: [u16], before: [u8], after: [u8]) -> Bool {
  require rows.size == columns.size, before.size == frame_size, after.size == frame_size

  every row in 0..side {
    every column in 0..side {
      has_bit(after[offset_of(row, column)], column % 8)
        == (has_bit(before[offset_of(row, column)], column % 8)
          != is_odd(rows, columns, row, column))
    }
  }
}

// Returns how many of the flips changed a bit back to how it arrived. `seen` is working space.
inline fn flip_bits(
  edit bytes: [u8],
  offsets: [u16],
  bits: [u16],
  edit seen: [u8],
  rows: ProofOnly<List<u16>>,
  columns: ProofOnly<List<u16>>,
) -> Int {
  require bytes.size == frame_size, bits.size == offsets.size, seen.size == 2 * offsets.size
  proved require rows.size == offsets.size and columns.size == offsets.size
  proved require are_below(rows, side) and are_below(columns, side)
  proved require are_found(rows, columns, offsets, bits, offsets.size)
  claim are_made(rows, columns, old bytes, bytes)
  claim result >= 0 and offsets.size - 2 * result == count_odd(rows, columns)

  seen.edit_split(offsets.size, (edit arrived, edit flipped) => {
    for n, offset in offsets { arrived[n] = bytes[offset] }

    for n, offset in offsets {
      invariant every k in 0..n {
        ((arrived[k] ^ flipped[k]) & u8.wrap(bits[k]) != 0)
          == is_odd(rows[..k + 1], columns[..k + 1], rows[k], columns[k])
      }

      spec before = bytes
      byte = bytes[offset] ^ u8.wrap(bits[n])
      (bytes[offset], flipped[n]) = (byte, byte)
      proof make_one_more(rows, columns, n, old bytes, before, bytes, u8.wrap(bits[n]))
    }

    // As a loop of its own, this is vectorized.
    var undone = 0
    proof pairs.count_none(rows[..0], columns[..0])
    for n, bit in bits {
      invariant 0 <= undone <= n and n - 2 * undone == count_odd(rows[..n], columns[..n])

      proof pairs.count_one_more(rows, columns, n)
      undone += Int((arrived[n] ^ flipped[n]) & u8.wrap(bit) == 0)
    }

    undone
  })
}
