// Laws about whole feeds. This file is only here for its proofs, and the package's users can't
// import it.

import ./code/blocks { are_linked }
import ./code/decoder { are_numbered, history_of, last_feed_of }
import ./code/encoder { is_frame_for, last_frame_of }
import ./code/history { History, are_flawless, frame_before }
import ./code/layout { carries, is_stuck, without_payload }
import ./code/polarity { Transit, are_flipped, inverts_all, spared_columns, spared_rows }
import ./staircase { Decoder, Delay, Encoder, Released, SweepLimit, frame_size, payload_size }

// What came out of a feed, with the decoder's account of it.
pub data Reception { blocks: List<Released>, history: ProofOnly<History> }

// Whatever the frames hold, block n is released by the push of frame n + delay, and ending the feed
// releases the rest, so that every block comes out once and in order. A feed with no closing frame
// is abandoned.
pub fn receive_feed(
  frames: [List<u8>],
  closing_frame: List<u8>?,
  delay: Delay,
  max_sweeps: SweepLimit,
) -> Reception {
  proved require every frame in frames { frame.size == frame_size }
  proved require closing_frame is none or closing_frame?.size == frame_size
  claim succeeds and are_numbered(result.blocks, 0, frames.size)

  // Block n is frame n with the decoder's corrections, and is flagged if a check is unresolved.
  claim succeeds
    and result.history.is_in_order()
    and result.history.gone.size == frames.size
    and result.history.explains(result.blocks)
  claim succeeds
    and result.history.frames
      == if closing_frame is some(frame) { frames + [without_payload(frame)] } else { frames }
  claim succeeds and result.history.is_followed(result.history.frames.size - 1)

  // Frames whose rows are all codewords are never corrected.
  claim succeeds and if are_flawless(result.history.frames) { result.history.is_uncorrected() }

  // A block with no corrected bits has just its own frame's payload.
  claim succeeds and every n, block in result.blocks {
    block.bytes().size == payload_size
      and if block.statistics.corrected_bits == 0 { carries(frames[n], block.bytes()) }
  }

  // A fiber that's stuck at zeros or at ones never gives a clean block.
  claim succeeds and every n, frame in frames {
    if is_stuck(frame) { result.blocks[n].payload is :flagged(_) }
  }

  var receiver = Decoder.new(delay, max_sweeps), blocks = List<Released>()
  for pushed, frame in frames {
    invariant receiver.delay == delay and receiver.arrived() == pushed
    invariant receiver.released == max(pushed - delay, 0)

    // This is the fixed delay: all but the last `delay` frames have come out.
    invariant are_numbered(blocks, 0, max(pushed - delay, 0))

    invariant history_of(receiver).frames == frames[..pushed]
      and history_of(receiver).explains(blocks)

    if receiver.push(frame) is some(block) { blocks.push(block) }
  }

  blocks += if closing_frame is some(frame) { receiver.finish(frame) } else { receiver.abandon() }
  prove last_feed_of(receiver).explains(blocks)
  prove every n, frame in frames {
    if is_stuck(frame) { blocks[n].payload is :flagged(_) }
  } by {
    layout.stuck_is_no_distance(frame)
  }

  prove every n, block in blocks {
    if block.statistics.corrected_bits == 0 { carries(frames[n], block.bytes()) }
  } by {
    history.payload_is_carried(block.bytes(), last_feed_of(receiver).gone[n].block)
  }

  Reception { blocks, history: proof_only(last_feed_of(receiver)) }
}

// Whatever the payloads hold, they come out clean and exact over a fiber with no errors.
pub fn send_feed(payloads: [List<u8>], delay: Delay, max_sweeps: SweepLimit) -> List<Released> {
  require every payload in payloads { payload.size == payload_size }
  claim succeeds and result.size == payloads.size
  claim succeeds
    and every n, block in result { block.payload is :clean(bytes) and bytes == payloads[n] }

  frames = encode_feed(payloads)
  end = payloads.size
  prove frames[..end] + [frames[end]] == frames
  reception = receive_feed(frames[..end], frames[end], delay, max_sweeps)
  prove every n, block in reception.blocks {
    block.payload is :clean(bytes) and bytes == payloads[n]
  } by {
    history.flawless_block_is_clean(reception.history, n, block)
    same_payload(frames[n], block.bytes(), payloads[n])
  }

  reception.blocks
}

// Whatever the payloads hold, a frame that arrives inverted gives a flagged block. The fiber flips
// the bits that are set in `errors`, which has an entry for each frame and then for the closing
// one. The receiver tunes in at frame `first`.
pub fn send_with_errors(
  payloads: [List<u8>],
  errors: [List<u8>],
  first: Size,
  is_abandoned: Bool,
  delay: Delay,
  max_sweeps: SweepLimit,
) -> List<Released> {
  require every payload in payloads { payload.size == payload_size }
  require errors.size == payloads.size + 1, every flips in errors { flips.size == frame_size }
  require first <= payloads.size
  claim succeeds and are_numbered(result, 0, payloads.size - first)

  // The next frame may have no bit flipped or every bit. The others may be damaged in any way.
  claim succeeds and every n, block in result {
    if inverts_all(errors[first + n]) and is_stuck(errors[first + n + 1]) {
      block.payload is :flagged(_)
    }
  }

  // With noise on top, it's enough that seven of the codewords of its columns are spared.
  claim succeeds and every n, block in result {
    if spared_columns(errors[first + n], errors[first + n + 1]) >= 7 {
      block.payload is :flagged(_)
    }
  }

  // So are seven of its rows', unless the receiver missed the frame before.
  claim succeeds and every n, block in result {
    if (n > 0 or first == 0)
        and spared_rows(flips_before(errors, first + n), errors[first + n]) >= 7 {
      block.payload is :flagged(_)
    }
  }

  sent = encode_feed(payloads)
  var arrived = List<List<u8>>()
  for n, frame in sent {
    invariant arrived.size == n and every k in 0..n { are_flipped(arrived[k], sent[k], errors[k]) }

    arrived.push(List.filled_by(frame_size, at => frame[at] ^ errors[n][at]))
  }

  end = payloads.size
  closing_frame = if is_abandoned { none } else { some(arrived[end]) }
  reception = receive_feed(arrived[first..end], closing_frame, delay, max_sweeps)

  spec (heard, blocks) = (reception.history.frames, reception.blocks)
  prove every n, block in blocks {
    if spared_columns(errors[first + n], errors[first + n + 1]) >= 7 {
      block.payload is :flagged(_)
    }
  } by {
    at = first + n
    history.swapped_block_is_flagged(reception.history, n, block)
    prove heard[n] == arrived[at]
    prove are_linked(frame_before(sent, at + 1), sent[at + 1])
    previous = Transit { sent: sent[at], flips: errors[at], arrived: arrived[at] }
    next = Transit { sent: sent[at + 1], flips: errors[at + 1], arrived: arrived[at + 1] }
    if at + 1 < end {
      polarity.columns_show_swap(previous, next)
    } else if not is_abandoned {
      polarity.closing_frame_shows_swap(previous, next)
    }
  }

  prove every n, block in blocks {
    if (n > 0 or first == 0)
        and spared_rows(flips_before(errors, first + n), errors[first + n]) >= 7 {
      block.payload is :flagged(_)
    }
  } by {
    at = first + n
    history.swapped_block_is_flagged(reception.history, n, block)
    if n > 0 or first == 0 {
      prove heard[n] == arrived[at] and frame_before(heard, n) == frame_before(arrived, at)
      prove are_flipped(
        frame_before(arrived, at),
        frame_before(sent, at),
        flips_before(errors, at),
      ) by {
        cases at == 0
      }

      polarity.rows_show_swap(
        Transit {
          sent: frame_before(sent, at),
          flips: flips_before(errors, at),
          arrived: frame_before(arrived, at),
        },
        Transit { sent: sent[at], flips: errors[at], arrived: arrived[at] },
      )
    }
  }

  prove every n, block in blocks {
    if inverts_all(errors[first + n]) and is_stuck(errors[first + n + 1]) {
      block.payload is :flagged(_)
    }
  } by {
    polarity.all_are_spared(errors[first + n], errors[first + n + 1])
  }

  reception.blocks
}

// The lead-in isn't sent, so the fiber flips none of its bits.
spec fn flips_before(errors: [List<u8>], n: Int) -> [u8] {
  errors.get(n - 1) else repeated_byte(0, frame_size)
}

// Returns a feed's frames, and then its closing one.
fn encode_feed(payloads: [List<u8>]) -> List<List<u8>> {
  proved require every payload in payloads { payload.size == payload_size }
  claim succeeds and result.size == payloads.size + 1 and are_flawless(result)
  claim succeeds and every frame in result { frame.size == frame_size }
  claim succeeds
    and every n, payload in payloads { carries(result[n], payload) and not is_stuck(result[n]) }
  claim succeeds and without_payload(result[payloads.size]) == result[payloads.size]

  var sender = Encoder.new(), frames = List<List<u8>>()
  for sent, payload in payloads {
    invariant frames.size == sent and last_frame_of(sender) == frame_before(frames, sent)
    invariant every n, frame in frames {
      is_frame_for(frame, payloads[n], frame_before(frames, n)) and not is_stuck(frame)
    }

    frames.push(sender.encode(payload))
  }

  closing_frame = sender.finish()
  proof closing_frame_has_no_payload(closing_frame)
  prove every n, frame in frames + [closing_frame] {
    are_linked(frame_before(frames + [closing_frame], n), frame)
  } by {
    prove frame_before(frames + [closing_frame], n) == frame_before(frames, n)
  }

  frames + [closing_frame]
}

proof fn closing_frame_has_no_payload(frame: [u8]) {
  require frame.size == frame_size, carries(frame, repeated_byte(0, payload_size))
  claim without_payload(frame) == frame

  prove every n in 0..frame_size { n % 64 >= 60 or frame[n] == 0 } by {
    prove n % 64 >= 60 or repeated_byte(0, payload_size)[n / 64 * 60 + n % 64] == 0
  }
}

proof fn same_payload(frame: [u8], a: [u8], b: [u8]) {
  require a.size == b.size, carries(frame, a), carries(frame, b)
  claim a == b
}
