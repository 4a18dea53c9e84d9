// Visits the touched rows of one block.

import masks
import cpu/filters
import cpu/simd
import cpu/simd512
import ./batch
import ./bch { Check, max_errors }
import ./corrections { Crossing, Log, Proposals, Row, next_rows, own_rows }
import ./layout { side }
import ./report { Statistics }
import ./vectors { shorts }

// Working space for a list of a block's rows, with room for a whole vector after the last.
pub type Queue = [u16; side + 32]

// `checks` and `touched` cover three blocks: the previous one, this one and the next. A row's
// correction only changes the checks of the other two, so the rows can all be located first.
pub simd fn correct_rows(
  edit checks: [Check],
  edit touched: [u8],
  edit log: Log,
  edit statistics: Statistics,
  edit queue: Queue,
  follows_released: Bool,
) {
  require checks.size == 3 * side, touched.size == 3 * side
  tested claim if follows_released { checks[..own_rows] == (old checks)[..own_rows] }

  simd512.enable()
  simd.enable_gathers()
  count = take_touched(edit touched[own_rows..next_rows], edit queue)
  for first in 0..count by batch.size {
    var rows = [Row(0); batch.size], own = [Check(0); batch.size]
    for k in 0..batch.size { rows[k] = queue[first + k] }
    for k in 0..batch.size { own[k] = checks[own_rows + Int(rows[k])] }
    queued = u64.max_value() >> max(batch.size - (count - first), 0)
    statistics.rows_decoded += (queued & masks.bitmask_x64(k => own[k] != 0)).count_ones()

    var positions = [[u16(0); batch.size]; max_errors]
    located = queued & batch.locate(own, edit positions)
    if located == 0 { continue }
    proposals = propose(rows, positions)
    allowed = if follows_released { located & ~reach_previous_block(proposals) } else { located }
    statistics.rejected_corrections += (located ^ allowed).count_ones()
    log.add(proposals, make_corrections(proposals, allowed, edit checks, edit touched))
  }

  touched[own_rows..next_rows].fill(0)
}

inline fn take_touched(edit touched: [u8], edit queue: Queue) -> Int {
  var count = 0
  for first in 0..side by 32 {
    chosen = masks.bitmask_x32(k => touched[first + k] != 0)
    count = filters.append_selected_u16(shorts(k => u16(first + k)), chosen, edit queue, count)
  }

  count
}

inline fn propose(rows: [Row; batch.size], positions: batch.Positions) -> Proposals {
  var crossings = [[Crossing(0); batch.size]; max_errors]
  for n in 0..max_errors {
    for k in 0..batch.size {
      position = positions[n][k]
      crossings[n][k] = if position < bch.length {
        position + (position & side)
      } else {
        own_rows + rows[k]
      }
    }
  }

  Proposals { rows, crossings }
}

inline fn reach_previous_block(proposals: Proposals) -> u64 {
  [a, b, c] = proposals.crossings
  masks.bitmask_x64(k => min(a[k], min(b[k], c[k])) < own_rows)
}

inline fn make_corrections(
  proposals: Proposals,
  allowed: u64,
  edit checks: [Check],
  edit touched: [u8],
) -> u64 {
  var left = allowed, made = allowed
  while left != 0 {
    k = masks.first_set_bit(left)
    left = masks.clear_first_set_bit(left)
    row = Int(proposals.rows[k])
    (a, b, c) = (
      Int(proposals.crossings[0][k]),
      Int(proposals.crossings[1][k]),
      Int(proposals.crossings[2][k]),
    )
    (at_a, at_b, at_c) = (checks[a], checks[b], checks[c])
    if (at_a == 0 or at_b == 0 or at_c == 0) and not [a, b, c].has(own_rows + row) {
      made ^= u64(1) << k
      continue
    }

    (in_previous, in_next) = (bch.signature(side + row), bch.signature(row))
    checks[a] = at_a ^ if a < own_rows { in_previous } else { in_next }
    checks[b] = at_b ^ if b < own_rows { in_previous } else { in_next }
    checks[c] = at_c ^ if c < own_rows { in_previous } else { in_next }
    checks[own_rows + row] = 0
    (touched[a], touched[b], touched[c]) = (1, 1, 1)
  }

  made
}
