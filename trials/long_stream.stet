// Sends streams of 2,000 blocks near the code's limit and of over 4 GB below it, and times the
// receiver against the bare decoder.

import ../bench/stream_trial { StreamTrial, run_stream_trial }
import ../bench/trial { run_trial }
import ../staircase { Decoder, payload_size }
import ../stream { block_size, frame_size }

data Unexpected { outcome: StreamTrial }
data TooSlow { stream: Duration, bare: Duration }

fn check_long_feed(blocks: Size, error_rate: F64) {
  outcome = run_stream_trial(blocks, error_rate, frame_size)

  // Only the last block may be flagged, since the closing frame's parity has less protection.
  if outcome.clean < blocks - 1
      or outcome.clean + outcome.alarms != blocks
      or (outcome.missed, outcome.wrong) != (0, 0)
      or outcome.end != blocks * block_size {
    fail Unexpected { outcome }
  }
}

// The best of many short runs leaves out the time that the machine spends on other work.
fn check_speed(piece_size: Size) {
  var stream = 1h, bare = 1h
  for _ in 0..50 {
    stream = min(stream, run_stream_trial(200, 0.003, piece_size).receiving)
    bare = min(bare, run_trial(200, 0.003, Decoder.new()).decoding)
  }

  if stream * payload_size > bare * (2 * block_size) { fail TooSlow { stream, bare } }
}

fn main() {
  check_long_feed(2000, 0.0046)
  check_long_feed(150_000, 0.003)
  for piece_size in [1316, frame_size] { check_speed(piece_size) }
}
