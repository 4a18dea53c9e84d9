// The blocks that the decoder holds, with the check of each of their rows.

import ./block { Block, side }
import ./checks { Checks }
import ./layout
import ./report { Released, Statistics }

// A block's row checks are also the column checks of the block before it.
type Slot { bits: Box<Block>, checks: Checks }

fn Slot.new() -> Slot { Slot { bits: block.blank(), checks: [0; side] } }

fn Slot.unresolved_rows(self) -> Size { @checks.count(check => check != 0) }

// Slot 0 has the last block that was released, or the blank one that a feed starts from. The next
// `size` have the blocks that are held, oldest first. The rest are spare, and there's always one.
pub type Window { slots: List<Slot>, pub readonly size: Size, scratch: Box<Block> }
  where size + 2 <= slots.size

pub fn Window.new() -> Window {
  Window { slots: [Slot.new(), Slot.new()], size: 0, scratch: block.blank() }
}

// Takes in the next block.
pub fn Window.admit(edit self, frame: [u8]) {
  require frame.size == layout.frame_size

  if @slots.size == @size + 2 { @slots.push(Slot.new()) }
  @size += 1
  layout.read_frame(frame, edit @slots[@size].bits.value)
  check_rows(@slots[@size - 1], edit @slots[@size], edit @scratch.value)
}

fn check_rows(previous: Slot, edit slot: Slot, edit scratch: Block) {
  checks.compute(previous.bits.value, slot.bits.value, edit scratch, edit slot.checks)
}

// Lets the oldest block go.
pub fn Window.release(edit self, index: Int) -> Released {
  require @size >= 2

  statistics = Statistics {
    unresolved_rows: @slots[1].unresolved_rows(),
    unresolved_columns: @slots[2].unresolved_rows(),
  }

  released = Released(index, layout.payload_of(@slots[1].bits.value), statistics)
  for n in 1..@slots.size { @slots.swap(n - 1, n) }
  @size -= 1
  released
}
