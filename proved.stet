// Laws about whole feeds. This file is only here for its proofs, and the package's users can't
// import it.

import ./code/decoder { are_numbered }
import ./code/layout { is_stuck }
import ./staircase { Decoder, Delay, Released, SweepLimit, frame_size }

// Whatever the frames hold, block n is released by the push of frame n + delay, and finishing
// releases the rest, so that every block comes out once and in order.
pub fn receive_feed(
  frames: [List<u8>],
  closing_frame: [u8],
  delay: Delay,
  max_sweeps: SweepLimit,
) -> List<Released> {
  require closing_frame.size == frame_size, every frame in frames { frame.size == frame_size }
  claim succeeds and are_numbered(result, 0, frames.size)

  // A fiber that's stuck at zeros or at ones never gives a clean block.
  claim succeeds and every n, frame in frames {
    if is_stuck(frame) { result[n].payload is :flagged(_) }
  }

  var receiver = Decoder.new(delay, max_sweeps), blocks = List<Released>()
  for pushed, frame in frames {
    invariant receiver.delay == delay and receiver.arrived() == pushed
    invariant receiver.released == max(pushed - delay, 0)

    // This is the fixed delay: all but the last `delay` frames have come out.
    invariant are_numbered(blocks, 0, max(pushed - delay, 0))

    invariant every n in 0..pushed {
      if is_stuck(frames[n]) {
        if n < blocks.size { blocks[n].payload is :flagged(_) } else { receiver.holds_stuck(n) }
      }
    }

    if receiver.push(frame) is some(block) { blocks.push(block) }
  }

  blocks + receiver.finish(closing_frame)
}
