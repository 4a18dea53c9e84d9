// Sends a feed down one simulated fiber, and counts and times what comes out.

import ../fiber { ErrorRate, Fiber }
import ../staircase { Decoder, Encoder, Released, payload_size }
import ./source { Source }

pub data Trial {
  blocks: Int = 0,
  flagged: Int = 0,
  wrong_bits: Int = 0,
  wrong_but_clean: Int = 0,
  encoding: Duration = 0s,
  carrying: Duration = 0s,
  decoding: Duration = 0s,
}

pub fn run_trial(blocks: Size, error_rate: ErrorRate, take decoder: Decoder) -> Trial {
  var encoder = Encoder.new(), fiber = Fiber.new(error_rate, seed: 2)
  source = Source.new(payload_size)
  var trial = Trial {}
  for n in 0..blocks {
    sent_at = Clock.monotonic()
    var frame = encoder.encode(source.block(n))
    encoded_at = Clock.monotonic()
    _ = fiber.carry(edit frame)
    received_at = Clock.monotonic()
    released = decoder.push(frame)
    trial.decoding += Clock.monotonic() - received_at
    trial.carrying += received_at - encoded_at
    trial.encoding += encoded_at - sent_at
    if released is some(block) { trial.record(block, source) }
  }

  var closing_frame = encoder.finish()
  _ = fiber.carry(edit closing_frame)
  for block in decoder.finish(closing_frame) { trial.record(block, source) }
  trial
}

fn Trial.record(edit self, block: Released, source: Source) {
  sent = source.block(block.index)
  @blocks += 1
  match block.payload {
    :clean(bytes) => if bytes != sent { @wrong_but_clean += 1 }
    :flagged(bytes) => {
      @flagged += 1
      for n, byte in bytes { @wrong_bits += (byte ^ sent[n]).count_ones() }
    }
  }
}
