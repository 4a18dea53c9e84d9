// Compares the decoder with a plain one that knows where the errors are, and has no algebra, no
// stored checks and no record of touched rows. No codeword is given more than four errors, since
// the real decoder may mistake five for three others.

import random
import ../../staircase { Decoder, Released }
import ../helpers/feeds { flip, push_all, random_feed }

const feed_size = 6

// With so few rows and columns, errors often share one. The last two are columns of parity.
const places = [0, 1, 63, 64, 200, 255, 256, 479, 480, 511]

data Bit { block: Int, row: Int, column: Int }

fn errors_in_codeword(errors: [Bit], block: Int, row: Int) -> List<Bit> {
  errors.filter(
    bit => (bit.block, bit.row) == (block, row) or (bit.block + 1, bit.column) == (block, row)
  )
}

// Scattered errors are corrected at once. To make rows wait for later blocks, most rows whose
// codewords have an error are topped up to four.
fn random_errors(seed: Int) -> List<Bit> {
  var rng = random.new(seed), errors = List<Bit>()
  for block in 0..feed_size {
    for row in places {
      has_errors = not errors_in_codeword(errors, block, row).is_empty()
      if not rng.chance(if has_errors { 0.8 } else { 0.15 }) { continue }
      for column in rng.sample(places, places.size) {
        in_row = errors_in_codeword(errors, block, row).size
        in_column = errors_in_codeword(errors, block + 1, column).size
        if in_row < 4 and in_column < 4 { errors.push(Bit { block, row, column }) }
      }
    }
  }

  errors
}

fn correct_window(edit errors: List<Bit>, oldest: Int, newest: Int) {
  loop {
    before = errors.size
    for block in oldest..=newest {
      for row in places {
        found = errors_in_codeword(errors, block, row)
        if found.size <= 3 and found.all(bit => bit.block >= oldest) {
          errors.retain(bit => not found.has(bit))
        }
      }
    }

    if errors.size == before { return }
  }
}

fn unresolved_rows(errors: [Bit], block: Int) -> Int {
  places.count(row => not errors_in_codeword(errors, block, row).is_empty())
}

fn expect_same(released: Released, sent: [u8], injected: [Bit], left: [Bit]) {
  block = released.index
  rows = unresolved_rows(left, block)
  columns = unresolved_rows(left, block + 1)
  expect released.statistics.unresolved_rows == rows
  expect released.statistics.unresolved_columns == columns
  expect released.statistics.corrected_bits
    == injected.count(bit => bit.block == block and not left.has(bit))

  var bytes = copy sent
  for bit in left {
    if bit.block == block and bit.column < 480 {
      bytes[60 * bit.row + bit.column / 8] ^= u8(1) << (bit.column % 8)
    }
  }

  expect released.payload == if rows + columns == 0 { :clean(bytes) } else { :flagged(bytes) }
}

fn compare(seed: Int, delay: Int) -> List<Released> {
  injected = random_errors(seed)
  var feed = random_feed(1, feed_size), left = copy injected
  for bit in injected { flip(edit feed.frames[bit.block], bit.row, bit.column) }

  var decoder = Decoder.new(delay, max_sweeps: 1000)
  blocks = push_all(edit decoder, feed.frames)
  expect blocks.size == feed_size - delay
  for newest in 0..feed_size {
    oldest = newest - delay
    correct_window(edit left, max(oldest, 0), newest)
    if oldest >= 0 {
      expect_same(blocks[oldest], feed.payloads[oldest], injected, left)
    }
  }

  blocks
}

test "the decoder agrees with a plain one" {
  var blocks = List<Released>()
  for delay in 1..=3 {
    for seed in 0..40 { blocks.append(compare(seed, delay)) }
  }

  // The errors have to be bad enough to reach each outcome.
  expect blocks.any(block => block.payload is :clean(_) and block.statistics.corrected_bits > 0)
  expect blocks.any(block => block.payload is :flagged(_))
  expect blocks.any(block => block.statistics.rejected_corrections > 0)
}
