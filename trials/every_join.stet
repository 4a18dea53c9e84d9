// Tries joins between any two places in the lead-in's round, and checks how long that is.

import random
import ../code/bch { Check }
import ../code/layout { payload_columns, side }
import ../code/received { Received }
import ../fiber { Fiber }
import ../staircase { Decoder, Encoder, Released, payload_size }

// README.md gives this limit.
const period = 2046

// Of the last 32 rows at a join, at least this many have to be past correcting.
const fewest_hopeless_rows = 16

type Program = silence | click | points | tone

data Faint { before: Int, instead_of: Int, hopeless_rows: Int }
data WrongPeriod {}
data Misjudged { program: Program, gap: Int, error_rate: F64, index: Int }

fn Program.payload(self, n: Int) -> List<u8> {
  var rng = random.new(1)
  var bytes: List<u8> = match self {
    :silence => []
    :click => if n == 0 { [1] } else { [] }
    :points => concat(["Points: {n}"])
    :tone => rng.bytes(payload_size)
  }

  bytes.grow_to(payload_size, 0)
  bytes
}

fn frames_of(payloads: [List<u8>]) -> List<List<u8>> {
  var encoder = Encoder.new()
  payloads.map(payload => encoder.encode(payload))
}

// If the frame after one arrives after another, its checks are the difference of their columns'.
// Payloads only add to that, so they'd have to be worked out from the lead-in to cancel it.
fn compare_places() {
  frames = frames_of(List.filled(period + 1, Program.silence.payload(0)))
  if frames[period] != frames[0] { fail WrongPeriod {} }

  columns = frames.map(frame => {
    var checks = [Check(0); side], column_checks = [Check(0); side]
    _ = Received(frame, edit checks, edit column_checks)
    copy column_checks[payload_columns..]
  })

  for before in 0..period {
    for instead_of in 0..before {
      var hopeless_rows = 0
      for n, check in columns[before] {
        if bch.locate(check ^ columns[instead_of][n]) is none { hopeless_rows += 1 }
      }

      if hopeless_rows < fewest_hopeless_rows { fail Faint { before, instead_of, hopeless_rows } }
    }
  }
}

// Frames 0 to 9 arrive, and then twelve more after a gap.
fn try_gaps(program: Program, error_rate: F64) {
  payloads = List.filled_by(period + 22, n => program.payload(n))
  frames = frames_of(payloads)
  var fiber = Fiber.new(error_rate, seed: 1)
  for gap in 1..period {
    var decoder = Decoder.new(), blocks = List<Released>()
    arrivals = List.filled_by(22, n => if n < 10 { n } else { n + gap })
    for n in arrivals {
      var frame = copy frames[n]
      _ = fiber.carry(edit frame)
      if decoder.push(frame) is some(block) { blocks.push(block) }
    }

    for index, block in blocks {
      is_right = match block.payload {
        :clean(bytes) => not 9 <= index <= 10 and bytes == payloads[arrivals[index]]
        :flagged(_) => 5 <= index <= 14
      }

      if not is_right { fail Misjudged { program, gap, error_rate, index } }
    }
  }
}

fn main() {
  compare_places()
  for program in Program.all {
    for error_rate in [0.0, 0.003] { try_gaps(program, error_rate) }
  }
}
