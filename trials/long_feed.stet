// Sends 600 MB down a fiber that the code can clean, and then down one that it can't.

import ../bench/trial { Trial, run_trial }
import ../staircase { Decoder }

const blocks = 20_000

data Unexpected { outcome: Trial }

fn main() {
  noisy = run_trial(blocks, 0.0044, Decoder.new())
  if noisy.blocks != blocks or noisy.flagged != 0 or noisy.wrong_but_clean != 0 {
    fail Unexpected { outcome: noisy }
  }

  hopeless = run_trial(blocks, 0.007, Decoder.new())
  if hopeless.flagged != blocks { fail Unexpected { outcome: hopeless } }
}
