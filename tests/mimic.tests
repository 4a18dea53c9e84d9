// Works out the worst payloads there are: ones that steer the encoder, parity bits and all, into
// sending a frame that's as near to a stuck fiber as a frame can be.

import ../code/bch { Check }
import ../code/layout { side }
import ../plain/codec as plain
import ./helpers { blank_block, flip, masked }

// It takes this many blocks to steer the encoder from its blank start.
pub const mimic_index = 63

// Returns the payloads up to the one whose frame has nearly every byte set to `level`.
pub fn payloads_that_mimic(level: u8) -> List<List<u8>> {
  var wanted = masked(List.filled(layout.frame_size, level)), payloads = List<List<u8>>()
  even_out(edit wanted)
  for _ in 0..=mimic_index {
    payloads.push(wanted.chunks(64).map(row => copy row[..60]).flatten())
    wanted = block_before(wanted)
  }

  payloads.reversed()
}

// Any block has an even number of ones. This flips a bit if that's what it takes.
fn even_out(edit bits: [u8]) {
  if bits.sum(byte => byte.count_ones()) % 2 == 1 { flip(edit bits, 0, 0) }
}

// Returns a block whose columns make codewords with this one's rows, and that's a step nearer to
// a blank one. Rows 1 to 32 are enough for the codewords. But the code is cyclic, so they'd only
// pass each check on, moved by 512 positions. Row 0 is outside the cycle, and its bit is the first
// of the 31 that cancel a check's sums of locators, and its odd positions' parity, over 31 moves.
fn block_before(bits: [u8]) -> List<u8> {
  (sums, odd) = (Check(0x3fff_ffff), Check(1) << 31)
  moves = Solver(List.filled_by(31, n => (bch.signature(1023 - side * n % 1023) & sums) | odd))
  rows = Solver(List.filled_by(32, n => bch.signature(1 + n)))

  var before = blank_block()
  row_checks = plain.checks_of(before, bits)
  for column in 0..side {
    var check = row_checks[column]
    if moves.solve(check & (sums | odd)) & 1 == 1 {
      flip(edit before, 0, column)
      check ^= bch.signature(0)
    }

    chosen = rows.solve(check)
    for n in 0..32 {
      if (chosen >> n) & 1 == 1 { flip(edit before, 1 + n, column) }
    }
  }

  before
}

// Finds which of some checks add up to another, by Gaussian elimination.
type Solver { basis: List<Sum> }

// `chosen` has a bit for each of the solver's checks.
data Sum { chosen: u32, check: Check }

fn Solver.new(terms: [Check]) -> Solver {
  var solver = Solver { basis: [] }
  for n, check in terms {
    solver.basis.push(solver.reduce(Sum { chosen: u32(1) << n, check }))
  }

  solver
}

fn Solver.solve(self, check: Check) -> u32 { @reduce(Sum { chosen: 0, check }).chosen }

fn Solver.reduce(self, take sum: Sum) -> Sum {
  for other in @basis {
    if (sum.check ^ other.check) < sum.check {
      sum.chosen ^= other.chosen
      sum.check ^= other.check
    }
  }

  sum
}
