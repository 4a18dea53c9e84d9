// Sends a long feed down fibers of several error rates, and prints what got through and how fast.
// It takes the number of blocks for each fiber, and then optionally the delay and the sweep limit.

import ../fiber { ErrorRate }
import ../staircase { Decoder, payload_size }
import ./command
import ./trial { Trial, run_trial }

const error_rates: List<ErrorRate> = [
  0.0, 0.0001, 0.001, 0.003, 0.004, 0.0046, 0.0048, 0.005, 0.0052, 0.01,
]

fn cells(outcome: Trial) -> List<Text> {
  gigabits = F64(8 * payload_size * outcome.blocks) / 1e9
  [
    "{outcome.flagged}",
    "{outcome.wrong_bits}",
    "{outcome.wrong_but_clean}",
    (gigabits / outcome.encoding.float_seconds()).to_fixed(1),
    (gigabits / outcome.decoding.float_seconds()).to_fixed(1),
  ]
}

fn print_row(cells: [Text]) {
  Console.print(cells.map(cell => cell.pad_start(16)).join(""))
}

fn main() -> u8 {
  numbers = command.numbers() else []
  if not 1 <= numbers.size <= 3 {
    Log.line("usage: bench BLOCKS [DELAY [MAX_SWEEPS]]")
    return 2
  }

  standard = Decoder.new()
  decoder = Decoder.new(numbers.get(1) else standard.delay, numbers.get(2) else standard.max_sweeps)
  print_row([
    "error rate", "flagged", "wrong bits", "wrong but clean", "encode Gbit/s", "decode Gbit/s",
  ])
  for error_rate in error_rates {
    print_row(["{error_rate}"] + cells(run_trial(numbers[0], error_rate, copy decoder)))
  }

  0
}
