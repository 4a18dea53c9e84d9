// Sends the same feeds through the real code and the plain code, and compares all that they return.

import random
import ../fiber { ErrorRate, Fiber }
import ../staircase { Decoder, Delay, Encoder, Released, SweepLimit, frame_size, payload_size }
import ./codec as plain
import ./fiber as plain_fiber

// What happens to one block, besides the fiber's noise. The closing frame is inverted if the last
// is.
pub type Event = ordinary | steady(u8) | stuck(Bool) | burst(u8) | garbled | dropped | inverted

pub data Broadcast { events: List<Event>, error_rate: ErrorRate, is_abandoned: Bool = false }

pub type Difference = frame(Int) | block(Int) | closing_frame | last_blocks

pub type Comparison {
  encoder: Encoder,
  decoder: Decoder,
  plain_encoder: plain.Encoder,
  plain_decoder: plain.Decoder,
  rng: random.Rng,
}

pub fn Comparison.new(delay: Delay, max_sweeps: SweepLimit, seed: Int) -> Comparison {
  Comparison {
    encoder: Encoder.new(),
    decoder: Decoder.new(delay, max_sweeps),
    plain_encoder: plain.Encoder.new(),
    plain_decoder: plain.Decoder.new(delay, max_sweeps),
    rng: random.new(seed),
  }
}

pub fn Comparison.send(edit self, broadcast: Broadcast) {
  var fiber = Fiber.new(broadcast.error_rate, seed: @rng.below(1 << 32))
  for n, event in broadcast.events {
    payload = if event is :steady(byte) {
      List.filled(payload_size, byte)
    } else {
      @rng.bytes(payload_size)
    }

    var frame = @encoder.encode(payload)
    if frame != @plain_encoder.encode(payload) { fail Difference.frame(n) }
    match event {
      :ordinary | :steady(_) => {}
      :stuck(is_dark) => frame.fill(if is_dark { 0 } else { 255 })
      :burst(size) => {
        start = @rng.below(frame_size - Int(size) + 1)
        frame[start..start + size].copy_from(@rng.bytes(size))
      }
      :garbled => frame = @rng.bytes(frame_size)
      :dropped => continue
      :inverted => invert(edit frame)
    }

    _ = fiber.carry(edit frame)
    if @decoder.push(frame) != @plain_decoder.push(frame) { fail Difference.block(n) }
  }

  var closing_frame = @encoder.finish()
  if closing_frame != @plain_encoder.finish() { fail Difference.closing_frame }
  if broadcast.events.last() == :inverted { invert(edit closing_frame) }
  _ = fiber.carry(edit closing_frame)
  is_same = if broadcast.is_abandoned {
    @decoder.abandon() == @plain_decoder.abandon()
  } else {
    @decoder.finish(closing_frame) == @plain_decoder.finish(closing_frame)
  }

  if not is_same { fail Difference.last_blocks }
}

pub fn invert(edit bytes: [u8]) {
  for edit byte in bytes { byte = ~byte }
}

// Each call has an error rate and a number of bytes.
pub fn fibers_agree(seed: Int, calls: [(ErrorRate, Size)]) -> Bool {
  var real = Fiber.new(0.0, seed), model = plain_fiber.Fiber.new(0.0, seed)
  for (error_rate, size) in calls {
    real.error_rate = error_rate
    model.error_rate = error_rate
    var bytes = List.filled(size, u8(0x5a)), expected = List.filled(size, u8(0x5a))
    is_same_count = real.carry(edit bytes) == model.carry(edit expected)
    if not is_same_count or bytes != expected { return false }
  }

  true
}
