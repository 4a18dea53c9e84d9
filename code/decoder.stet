// The receiving end.

import ./layout { frame_size }
import ./report { Released }
import ./window { Window }

// How many later frames arrive before a block is released. It takes one to check its columns.
pub type Delay = Int where it >= 1

// The most sweeps of the window that one frame can cause. A row and a column can undo each other's
// corrections forever, so there has to be a limit. Rows that are left over wait for the next frame.
pub type SweepLimit = Int where it >= 1

pub unique type Decoder {
  pub readonly delay: Delay,
  pub readonly max_sweeps: SweepLimit,

  // How many blocks have been released so far.
  pub readonly released: Int,
  window: Window,
}

pub fn Decoder.new(delay: Delay = 6, max_sweeps: SweepLimit = 8) -> Decoder {
  Decoder { delay, max_sweeps, released: 0, window: Window.new() }
}

// Takes the next frame off the fiber, and returns the block that arrived `delay` frames before it.
// For the first `delay` frames, that's none.
pub fn Decoder.push(edit self, frame: [u8]) -> Released? fails layout.WrongSize {
  if frame.size != frame_size {
    fail layout.WrongSize { expected: frame_size, actual: frame.size }
  }

  @window.admit(frame)
  @settle()
  if @window.size <= @delay { return none }
  released = @window.release(@released)
  @released += 1
  released
}

fn Decoder.settle(edit self) {
  for _ in 0..@max_sweeps {
    if not @window.sweep() { return }
  }
}
