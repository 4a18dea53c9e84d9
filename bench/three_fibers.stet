// The load that the package is tuned for: a feed of 6 GB down each of three fibers. It prints how
// many microseconds each stage took for a block. An argument sets another number of blocks.

import ../staircase { Decoder }
import ./trial { run_trial }

fn main() -> u8 {
  blocks = block_count() else {
    Log.line("usage: three_fibers [BLOCKS]")
    return 2
  }

  for error_rate in [0.0001, 0.003, 0.0046] {
    trial = run_trial(blocks, error_rate, Decoder.new())
    times = [("encode", trial.encoding), ("carry", trial.carrying), ("decode", trial.decoding)].map(
      ((stage, time)) => "{stage} {(F64(time.micros()) / F64(blocks)).to_fixed(2)}"
    )
    outcome = "{trial.flagged} flagged, {trial.wrong_but_clean} wrong but clean"
    Console.print("{error_rate}: {times.join(", ")}; {outcome}")
  }

  0
}

fn block_count() -> Size? {
  match Env.args() {
    [] => 200_000
    [argument] => Size.of(try argument.to_int())
    else => none
  }
}
