// Works out the worst payloads there are: ones that steer the encoder, parity bits and all, into
// sending a frame that's as near to a stuck fiber as a frame can be, or one that hides a swap.

import random
import ../../code/bch { Check }
import ../../code/layout { side }
import ../../plain/codec as plain
import ./feeds { blank_block, flip, masked, steady_feed }

// It takes this many blocks to steer the encoder from its start.
pub const mimic_index = 63

// Returns the payloads up to the one whose frame has nearly every byte set to `level`.
pub fn payloads_that_mimic(level: u8) -> List<List<u8>> {
  var wanted = masked(List.filled(layout.frame_size, level))
  even_out(edit wanted)
  payloads_that_reach(wanted)
}

// Returns the payloads that come before a frame whose inversion is hidden. If a receiver tunes in
// at that frame and the next is upright, every check passes for one with a few errors.
pub fn payloads_that_hide_inversion() -> List<List<u8>> {
  var rng = random.new(1), wanted = blank_block()
  rows = Solver(List.filled_by(32, n => bch.signature(1 + n)))
  inverted_row = check_of(List.filled_by(side, n => side + n))
  for row, columns in misleading_flips(edit rng) {
    set_column(edit wanted, row, rows, inverted_row ^ check_of(columns.map(n => side + n)))
  }

  payloads_that_reach(wanted)
}

// Lists up to three columns for each row. Once those bits are flipped, each column of an inverted
// block passes for one whose errors are all in the next. Most need three flips, and a few need one.
fn misleading_flips(edit rng: random.Rng) -> List<List<Int>> {
  var unused = List.filled_by(side, n => n), flips = List.filled(side, List<Int>()), column = 0
  inverted_column = check_of(unused)
  var singles = unused.filter(row => points_into_next(inverted_column ^ check_of([row])))
  while column < side {
    rows: List<Int> = if singles.pop() is some(row) { [row] } else { rng.sample(unused, 3) }
    if not points_into_next(inverted_column ^ check_of(rows)) { continue }
    for row in rows {
      flips[row] = List.filled_by(min(3, side - column), n => column + n)
    }

    unused.retain(row => not rows.has(row))
    column += 3
  }

  flips
}

fn points_into_next(check: Check) -> Bool {
  bch.locate(check) is some(guess) and guess.positions.all(position => position >= side)
}

fn check_of(positions: [Int]) -> Check {
  var check: Check = 0
  for position in positions { check ^= bch.signature(position) }
  check
}

// The last of these payloads is sent as this block, which has to have an even number of ones.
fn payloads_that_reach(take wanted: List<u8>) -> List<List<u8>> {
  // Blocks add up, so the payloads have to make the difference from what silence would send.
  for n, byte in masked(steady_feed(mimic_index + 1, 0).frames[mimic_index]) { wanted[n] ^= byte }

  var payloads = List<List<u8>>()
  for _ in 0..=mimic_index {
    payloads.push(wanted.chunks(64).map(row => copy row[..60]).flatten())
    wanted = block_before(wanted)
  }

  payloads.reversed()
}

// Any block has an even number of ones. This flips a bit if that's what it takes.
fn even_out(edit bits: [u8]) {
  if bits.sum(byte => byte.count_ones()) % 2 == 1 { flip(edit bits, 0, 0) }
}

// Returns a block whose columns make codewords with this one's rows, and that's a step nearer to
// a blank one. Rows 1 to 32 are enough for the codewords. But the code is cyclic, so they'd only
// pass each check on, moved by 512 positions. Row 0 is outside the cycle, and its bit is the first
// of the 31 that cancel a check's sums of locators, and its odd positions' parity, over 31 moves.
fn block_before(bits: [u8]) -> List<u8> {
  (sums, odd) = (Check(0x3fff_ffff), Check(1) << 31)
  moves = Solver(List.filled_by(31, n => (bch.signature(1023 - side * n % 1023) & sums) | odd))
  rows = Solver(List.filled_by(32, n => bch.signature(1 + n)))

  var before = blank_block()
  row_checks = plain.checks_of(before, bits)
  for column in 0..side {
    var check = row_checks[column]
    if moves.solve(check & (sums | odd)) & 1 == 1 {
      flip(edit before, 0, column)
      check ^= bch.signature(0)
    }

    set_column(edit before, column, rows, check)
  }

  before
}

// Sets the bits in rows 1 to 32 of a column that add up to this check.
fn set_column(edit bits: [u8], column: Int, rows: Solver, check: Check) {
  chosen = rows.solve(check)
  for n in 0..32 {
    if (chosen >> n) & 1 == 1 { flip(edit bits, 1 + n, column) }
  }
}

// Finds which of some checks add up to another, by Gaussian elimination.
type Solver { basis: List<Sum> }

// `chosen` has a bit for each of the solver's checks.
data Sum { chosen: u32, check: Check }

fn Solver.new(terms: [Check]) -> Solver {
  var solver = Solver { basis: [] }
  for n, check in terms {
    solver.basis.push(solver.reduce(Sum { chosen: u32(1) << n, check }))
  }

  solver
}

fn Solver.solve(self, check: Check) -> u32 { @reduce(Sum { chosen: 0, check }).chosen }

fn Solver.reduce(self, take sum: Sum) -> Sum {
  for other in @basis {
    if (sum.check ^ other.check) < sum.check {
      sum.chosen ^= other.chosen
      sum.check ^= other.check
    }
  }

  sum
}
