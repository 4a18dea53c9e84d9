import random
import ../tests/helpers/feeds { bit_at, blank_block, flip, masked }

type Index = Int where 0 <= it < side

fn computed(previous: [u8], current: [u8]) -> [Check; side] {
  var checks = [Check(0); side], column_checks = [Check(7); side]
  _ = Received(masked(previous), edit checks, edit column_checks)
  checks.fill(0)
  _ = Received(masked(current), edit checks, edit column_checks)
  checks
}

// Follows the definition, one bit at a time.
fn plain_check(previous: [u8], current: [u8], row: Index) -> Check {
  var check: Check = 0
  for n in 0..side {
    if bit_at(previous, n, row) { check ^= bch.signature(n) }
    if bit_at(current, row, n) { check ^= bch.signature(side + n) }
  }

  check
}

fn random_block(seed: Int) -> List<u8> {
  var rng = random.new(seed)
  rng.bytes(frame_size)
}

test "the checks of random blocks match a plain version" {
  previous = random_block(each(1, 2))
  current = random_block(3)
  checks = computed(previous, current)
  for row in 0..side { expect checks[row] == plain_check(previous, current, row) }
}

test "a bit is in one check of its own block, and one of the next" (row: Index, column: Index) {
  var marked = blank_block()
  flip(edit marked, row, column)

  var own = [Check(0); side], next = [Check(0); side]
  own[row] = bch.signature(side + column)
  next[column] = bch.signature(row)
  expect computed(blank_block(), marked) == own
  expect computed(marked, blank_block()) == next
}

test "a frame's distance from a stuck one counts its payload and its parity" {
  var frame = List.filled(frame_size, u8(each(0, 255)))
  var checks = [Check(0); side], column_checks = [Check(0); side]
  for (row, column) in [(0, 0), (0, 480), (300, 7), (511, 479), (511, 511)] {
    flip(edit frame, row, column)
  }

  received = Received(frame, edit checks, edit column_checks)
  expect received.distance_from_stuck(limit: 5) == 5
  for limit in 0..5 { expect received.distance_from_stuck(limit) > limit }
}
