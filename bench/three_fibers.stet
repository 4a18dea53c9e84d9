// The load that the package is tuned for: a feed of 6 GB down each of three fibers. It prints how
// many microseconds each stage took for a block. An argument sets another number of blocks.

import ../staircase { Decoder }
import ./command
import ./trial { run_trial }

fn main() -> u8 {
  blocks = block_count() else {
    Log.line("usage: three_fibers [BLOCKS]")
    return 2
  }

  for error_rate in [0.0001, 0.003, 0.0046] {
    trial = run_trial(blocks, error_rate, Decoder.new())
    stages = [("encode", trial.encoding), ("carry", trial.carrying), ("decode", trial.decoding)]
    times = command.times_per_block(stages, blocks)
    outcome = "{trial.flagged} flagged, {trial.wrong_but_clean} wrong but clean"
    Console.print("{error_rate}: {times}; {outcome}")
  }

  0
}

fn block_count() -> Size? {
  match try command.numbers(smallest: 0, largest: 1 << 56) {
    [] => 200_000
    [blocks] => blocks
    else => none
  }
}
