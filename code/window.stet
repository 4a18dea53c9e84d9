// The blocks that the decoder holds, with the check of each of their rows.

import masks
import ./bch { Correction }
import ./block { Block, Index, Line, blank_line, flip_bit, side, words_per_line }
import ./checks { Checks }
import ./layout
import ./report { Released, Statistics }

// A block's row checks are also the column checks of the block before it.
type Slot {
  bits: Box<Block>,

  // The bits as they arrived, so that a correction that's later undone isn't counted.
  received: Box<Block>,
  checks: Checks,

  // Has a bit for each row whose check has changed since the row was last visited.
  touched: Line,
  statistics: Statistics,
}

fn Slot.new() -> Slot {
  Slot {
    bits: block.blank(),
    received: block.blank(),
    checks: [0; side],
    touched: blank_line,
    statistics: Statistics {},
  }
}

// Records that a bit of this row's codeword has been flipped.
inline fn Slot.touch(edit self, row: Index, position: bch.Position) {
  @checks[row] ^= bch.signature(position)
  @touched[row / 64] |= u64(1) << (row % 64)
}

fn Slot.unresolved_rows(self) -> Size { @checks.count(check => check != 0) }

// Whether a stuck fiber explains the frame about as well as the corrections do. The checks show
// that for ordinary payloads, but some can bring a real frame within a few bits of a stuck one. The
// factor of 2 allows for noise that happens to fall on some of those bits.
fn Slot.may_be_lost(self, corrected_bits: Size) -> Bool {
  layout.is_nearly_stuck(@received.value, 2 * corrected_bits)
}

spec fn Slot.is_resolved(self) -> Bool {
  every check in @checks { check == 0 }
}

// Slot 0 has the last block that was released, or the blank one that a feed starts from. The next
// `size` have the blocks that are held, oldest first. The rest are spare, and there's always one.
pub type Window { slots: List<Slot>, pub readonly size: Size, scratch: Box<Block> }
  where size + 2 <= slots.size

pub fn Window.new() -> Window {
  claim result.size == 0

  Window { slots: [Slot.new(), Slot.new()], size: 0, scratch: block.blank() }
}

// Whether the block that's held in this place, counting from 0, arrived as a stuck frame.
pub spec fn Window.holds_stuck(self, n: Int) -> Bool {
  0 <= n < @size and layout.is_stuck_block(@slots[n + 1].received.value)
}

// Takes in the next block.
pub fn Window.admit(edit self, frame: [u8]) {
  require frame.size == layout.frame_size
  claim @size == old @size + 1
  claim identical(@slots[0], old @slots[0])
  claim if layout.is_stuck(frame) { @holds_stuck(old @size) }
  claim every n in 0..old @size { @holds_stuck(n) == (old self).holds_stuck(n) }

  if @slots.size == @size + 2 { @slots.push(Slot.new()) }
  @size += 1
  layout.read_frame(frame, edit @slots[@size].bits.value)
  start_block(@slots[@size - 1], edit @slots[@size], edit @scratch.value)

  // The new block's columns can't vouch for any bit yet.
  @slots[@size + 1].checks.fill(u32.max_value())
}

// Takes in a feed's closing frame. No later block protects it, but it needs little, since its
// payload is known to be zeros.
pub fn Window.admit_closing(edit self, frame: [u8]) {
  require frame.size == layout.frame_size
  claim @size == old @size + 1
  claim identical(@slots[0], old @slots[0])

  @admit(layout.parity_only(frame))
  @slots[@size + 1].checks[..side - bch.parity_bits].fill(0)
}

fn start_block(previous: Slot, edit slot: Slot, edit scratch: Block) {
  checks.compute(previous.bits.value, slot.bits.value, edit scratch, edit slot.checks)
  slot.received.value[..].copy_from(slot.bits.value)
  slot.touched = [u64.max_value(); words_per_line]
  slot.statistics = Statistics {}
}

// Visits the touched rows of each block, from the oldest to the newest. Returns whether there were
// any. Their corrections touch other rows, so it takes several sweeps for the window to settle.
pub fn Window.sweep(edit self) -> Bool {
  claim @size == old @size
  claim every n in 0..@size { @holds_stuck(n) == (old self).holds_stuck(n) }

  // The released block is never revised.
  claim identical(@slots[0], old @slots[0])

  var found_any = false
  for n in 1..=@size {
    if @slots[n].touched == blank_line { continue }
    found_any = true
    correct_rows(edit @slots[n - 1], edit @slots[n], edit @slots[n + 1], follows_released: n == 1)
  }

  found_any
}

// If `next` is a spare slot, its checks only say which columns are trusted, and are overwritten
// when its block arrives.
fn correct_rows(edit previous: Slot, edit slot: Slot, edit next: Slot, follows_released: Bool) {
  claim if follows_released { identical(previous, old previous) }

  for word in 0..words_per_line {
    var rows = replace(edit slot.touched[word], 0)
    while rows != 0 {
      row = 64 * word + masks.first_set_bit(rows)
      rows = masks.clear_first_set_bit(rows)
      if slot.checks[row] == 0 { continue }
      slot.statistics.rows_decoded += 1
      correction = bch.locate(slot.checks[row]) else continue

      // None of it is made, since the rest is only right if that part is.
      if follows_released and reaches_previous_block(correction) {
        slot.statistics.rejected_corrections += 1
        continue
      }

      if is_doubtful(correction, previous.checks, next.checks) { continue }
      slot.checks[row] = 0
      for position in correction.positions[..correction.count] {
        if position < side {
          flip_bit(edit previous.bits.value[position], row)
          previous.touch(position, side + row)
        } else {
          flip_bit(edit slot.bits.value[row], position - side)
          next.touch(position - side, row)
        }
      }
    }
  }
}

// A row with too many errors can pass for one with three others, but hardly ever for one with
// fewer. Three aren't believed if the check that crosses any of them says that it's right.
fn is_doubtful(correction: Correction, previous: Checks, next: Checks) -> Bool {
  correction.count == bch.max_errors and correction.positions.any(position => {
    (if position < side { previous[position] } else { next[position - side] }) == 0
  })
}

fn reaches_previous_block(correction: Correction) -> Bool {
  correction.positions[..correction.count].any(position => position < side)
}

// Lets the oldest block go. If no block follows it, none of its columns could be checked. If its
// frame may have been lost, none of its rows could.
pub fn Window.release(edit self, index: Int) -> Released {
  require @size >= 1
  claim @size == old @size - 1 and result.index == index

  // The block that left is the one that's now kept from revision, and the others stay in order.
  claim every n in 0..=@size { identical(@slots[n], (old @slots)[n + 1]) }

  // It's clean exactly when the stored checks of all its rows and columns are resolved, and its
  // frame can't have been lost.
  claim (result.payload is :clean(_))
    == (@size >= 1
      and @slots[0].is_resolved()
      and @slots[1].is_resolved()
      and not @slots[0].may_be_lost(result.statistics.corrected_bits))

  claim if (old self).holds_stuck(0) { result.payload is :flagged(_) }

  oldest = @slots[1]
  corrected_bits = block.count_differences(oldest.bits.value, oldest.received.value)
  statistics = Statistics {
    ..oldest.statistics,
    corrected_bits,
    unresolved_rows: if oldest.may_be_lost(corrected_bits) {
      side
    } else {
      oldest.unresolved_rows()
    },
    unresolved_columns: if @size >= 2 { @slots[2].unresolved_rows() } else { side },
  }

  released = Released(index, layout.payload_of(@slots[1].bits.value), statistics)
  @size -= 1
  spare = @slots.remove(0)
  @slots.push(spare)
  released
}
