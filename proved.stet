// Laws about whole feeds. This file is only here for its proofs, and the package's users can't
// import it.

import ./code/decoder { are_numbered, history_of, last_feed_of }
import ./code/history { History }
import ./code/layout { is_stuck, without_payload }
import ./staircase { Decoder, Delay, Released, SweepLimit, frame_size }

// What came out of a feed, with the decoder's account of it.
pub data Reception { blocks: List<Released>, history: ProofOnly<History> }

// Whatever the frames hold, block n is released by the push of frame n + delay, and ending the feed
// releases the rest, so that every block comes out once and in order. A feed with no closing frame
// is abandoned.
pub fn receive_feed(
  frames: [List<u8>],
  closing_frame: List<u8>?,
  delay: Delay,
  max_sweeps: SweepLimit,
) -> Reception {
  require every frame in frames { frame.size == frame_size }
  require closing_frame is none or closing_frame?.size == frame_size
  claim succeeds and are_numbered(result.blocks, 0, frames.size)

  // Block n is frame n with the decoder's corrections, and is flagged if a check is unresolved.
  claim succeeds
    and result.history.is_in_order()
    and result.history.gone.size == frames.size
    and result.history.explains(result.blocks)
  claim succeeds
    and result.history.frames
      == if closing_frame is some(frame) { frames + [without_payload(frame)] } else { frames }
  claim succeeds and result.history.is_followed(result.history.frames.size - 1)

  // A fiber that's stuck at zeros or at ones never gives a clean block.
  claim succeeds and every n, frame in frames {
    if is_stuck(frame) { result.blocks[n].payload is :flagged(_) }
  }

  var receiver = Decoder.new(delay, max_sweeps), blocks = List<Released>()
  for pushed, frame in frames {
    invariant receiver.delay == delay and receiver.arrived() == pushed
    invariant receiver.released == max(pushed - delay, 0)

    // This is the fixed delay: all but the last `delay` frames have come out.
    invariant are_numbered(blocks, 0, max(pushed - delay, 0))

    invariant history_of(receiver).frames == frames[..pushed]
      and history_of(receiver).explains(blocks)

    if receiver.push(frame) is some(block) { blocks.push(block) }
  }

  blocks += if closing_frame is some(frame) { receiver.finish(frame) } else { receiver.abandon() }
  prove last_feed_of(receiver).explains(blocks)
  prove every n, frame in frames {
    if is_stuck(frame) { blocks[n].payload is :flagged(_) }
  } by {
    layout.stuck_is_no_distance(frame)
    unfold last_feed_of(receiver).gone[n].explains(blocks[n])
  }

  Reception { blocks, history: proof_only(last_feed_of(receiver)) }
}
