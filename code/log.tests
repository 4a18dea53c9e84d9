import random
import ../tests/helpers/feeds { flip }
import ./corrections { Row }
import ./flips { Flips }
import ./layout { frame_size, payload_size }

// Returns a row and a crossing for each time that the log flips a bit.
pub fn flips_in(log: Log) -> List<(Int, Int)> {
  var flips = log.crossings
    .flat_map(crossings => List.filled_by(log.size, n => (Int(log.rows[n]), Int(crossings[n]))))
    .filter(((_, crossing)) => is_a_bit(u16(crossing)))
  for row, words in log.folded {
    for crossing in 0..3 * side {
      if (words[crossing / 64] >> (crossing % 64)) & 1 == 1 { flips.push((row, crossing)) }
    }
  }

  flips
}

pub fn is_folded(log: Log) -> Bool { not log.folded.is_empty() }

// With so few rows and columns, most bits are flipped many times. The last two are parity columns.
const places: [u16; 6] = [0, 7, 8, 479, 480, 511]

fn random_proposals(edit rng: random.Rng) -> Proposals {
  var proposals = Proposals { rows: [0; batch.size], crossings: [[0; batch.size]; max_errors] }
  for k in 0..batch.size {
    proposals.rows[k] = places[rng.below(6)]
    for edit crossings in proposals.crossings {
      crossings[k] = u16(side * rng.below(3)) + places[rng.below(6)]
    }
  }

  proposals
}

test "a bit that's flipped back isn't counted, and doesn't make a log grow for ever" {
  var rng = random.new(1), logs = [Log.new(), Log.new()], bits = List.filled(frame_size, u8(0))
  for round in 0..each(0, 1, 2, 5, 1000) {
    proposals = random_proposals(edit rng)
    accepted = rng.next()
    logs[round % 2].add_batch(proposals, accepted & ~u64(255))
    for k, row in proposals.rows {
      if (accepted >> k) & 1 == 0 { continue }
      if k < 8 { logs[round % 2].add(proposals.at(k)) }
      for crossings in proposals.crossings {
        crossing = Int(crossings[k])
        if round % 2 == 0 and crossing >= next_rows { flip(edit bits, row, crossing - next_rows) }
        if round % 2 == 1 and crossing < own_rows { flip(edit bits, crossing, row) }
      }
    }
  }

  var flips = Flips.new(), payload = List.filled(payload_size, u8(0x5a))
  flips.add_by_rows(logs[0])
  flips.add_by_columns(logs[1])
  expect flips.size <= logs.sum(log => log.most_flips())
  expect flips.apply(edit payload) == bits.sum(byte => byte.count_ones())
  expect payload == bits.chunks(64).map(row => row[..60].map(byte => byte ^ 0x5a)).flatten()
  expect logs.all(log => log.rows.size <= 2 * long_log)

  logs[0].clear()
  flips.add_by_rows(logs[0])
  expect flips.apply(edit payload) == 0
}

test "a log of any length can be read in whole vectors" {
  var rng = random.new(1), log = Log.new(), flips = Flips.new()
  for count in [each(0..64), 64, 64, 64] {
    log.add_batch(
      random_proposals(edit rng),
      if count == 0 { 0 } else { u64.max_value() >> (64 - count) },
    )
    flips = Flips.new()
    flips.add_by_rows(log)
    flips.add_by_columns(log)
    expect flips.size == flips_in(log).size
  }
}

test "a long log whose flips are never undone keeps them all" {
  var log = Log.new(), flips = Flips.new(), payload = List.filled(payload_size, u8(0))
  for column in 0..24 by 3 {
    first = u16(next_rows + column)
    for row in 0..side {
      log.add(Proposal { row: Row(row), crossings: [first, first + 1, first + 2] })
    }
  }

  flips.add_by_rows(log)
  expect flips.apply(edit payload) == 24 * side
  expect payload == List.filled_by(payload_size, n => if n % 60 < 3 { u8(255) } else { 0 })
}
