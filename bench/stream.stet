// Sends a long feed down three fibers as a stream, and prints how many microseconds each end took
// for a block, beside the bare calls' times. It takes the number of blocks, and then optionally the
// size of the pieces that both ends are given.

import ../staircase { Decoder }
import ../stream { frame_size }
import ./command
import ./stream_trial { run_stream_trial }
import ./trial { run_trial }

fn main() -> u8 {
  numbers = command.numbers() else []
  if not 1 <= numbers.size <= 2 {
    Log.line("usage: stream BLOCKS [PIECE_SIZE]")
    return 2
  }

  (blocks, piece_size) = (numbers[0], numbers.get(1) else frame_size)
  for error_rate in [0.0, 0.003, 0.0046] {
    bare = run_trial(blocks, error_rate, Decoder.new())
    trial = run_stream_trial(blocks, error_rate, piece_size)
    stages = [
      ("send", trial.sending),
      ("encode", bare.encoding),
      ("receive", trial.receiving),
      ("decode", bare.decoding),
    ]
    times = command.times_per_block(stages, blocks)
    Console.print("{error_rate}: {times}; {trial.alarms} alarms, {trial.wrong} wrong")
  }

  0
}
