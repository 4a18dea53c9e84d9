part of blocks

// The check of the bits that one correction flips in a row of the previous block, or in a column of
// its own.
proof fn one_effect_across(proposal: Proposal, at: Int, first: Int) {
  require (0 <= at < own_rows and first == side) or (next_rows <= at < 3 * side and first == 0)
  claim effect_of_one(proposal, at) == bch.check_of(first, side, row => proposal.flips(row, at))

  if proposal.flips(proposal.row, at) {
    bch.single_check(first, side, proposal.row, row => proposal.flips(row, at))
  } else {
    bch.empty_check(first, side, row => proposal.flips(row, at))
  }
}

proof fn effect_across(made: [Proposal], at: Int, first: Int) {
  require (0 <= at < own_rows and first == side) or (next_rows <= at < 3 * side and first == 0)
  decreases made.size
  claim effect(made, at) == bch.check_of(first, side, row => is_flipped(made, row, at))

  last = made.size - 1
  if last < 0 {
    bch.empty_check(first, side, row => is_flipped(made, row, at))
  } else {
    (before, proposal) = (made[..last], made[last])
    effect_across(before, at, first)
    one_effect_across(proposal, at, first)
    bch.checks_add(
      first,
      side,
      row => is_flipped(before, row, at),
      row => proposal.flips(row, at),
      row => is_flipped(made, row, at),
    )
  }
}

// The crossing of the bit at this position in a row's codeword.
spec fn crossing_of(position: Int) -> Int {
  if position < side { position } else { position + side }
}

proof fn effect_of_crossing(crossing: corrections.Crossing) {
  claim sweep.own_effect(crossing) == bch.check_of(0, bch.length, n => crossing == crossing_of(n))

  if own_rows <= crossing < next_rows {
    bch.empty_check(0, bch.length, n => crossing == crossing_of(n))
  } else {
    bch.single_check(
      0,
      bch.length,
      if crossing < side { Int(crossing) } else { crossing - side },
      n => crossing == crossing_of(n),
    )
  }
}

proof fn one_effect_along(proposal: Proposal, row: Int) {
  require 0 <= row < side
  claim effect_of_one(proposal, own_rows + row)
    == bch.check_of(0, bch.length, n => proposal.flips(row, crossing_of(n)))

  (a, b, c) = (proposal.crossings[0], proposal.crossings[1], proposal.crossings[2])
  if row == proposal.row {
    effect_of_crossing(c)
    bch.checks_add(
      0,
      bch.length,
      n => a == crossing_of(n),
      n => b == crossing_of(n),
      n => (a == crossing_of(n)) != (b == crossing_of(n)),
    )
    bch.checks_add(
      0,
      bch.length,
      n => (a == crossing_of(n)) != (b == crossing_of(n)),
      n => c == crossing_of(n),
      n => proposal.flips(row, crossing_of(n)),
    )
  } else {
    bch.empty_check(0, bch.length, n => proposal.flips(row, crossing_of(n)))
  }
}

proof fn effect_along(made: [Proposal], row: Int) {
  require 0 <= row < side
  decreases made.size
  claim effect(made, own_rows + row)
    == bch.check_of(0, bch.length, n => is_flipped(made, row, crossing_of(n)))

  last = made.size - 1
  if last < 0 {
    bch.empty_check(0, bch.length, n => is_flipped(made, row, crossing_of(n)))
  } else {
    (before, proposal) = (made[..last], made[last])
    effect_along(before, row)
    one_effect_along(proposal, row)
    bch.checks_add(
      0,
      bch.length,
      n => is_flipped(before, row, crossing_of(n)),
      n => proposal.flips(row, crossing_of(n)),
      n => is_flipped(made, row, crossing_of(n)),
    )
  }
}

proof fn regroup(row: Check, column: Check, a: Check, b: Check, c: Check, d: Check) {
  claim (row ^ column) ^ a ^ (b ^ c) ^ d == (column ^ (a ^ b)) ^ (row ^ (c ^ d)) by bits
}

// Updating a check for each correction gives what working it out afresh would.
pub proof fn running_check_is_right(previous: Block, block: Block, row: Int) {
  require 0 <= row < side, previous.by_columns == block.by_rows
  claim running_check(previous, block, row) == check_of_codeword(previous, block, row)

  (before, own, after) = (previous.by_rows, block.by_rows, block.by_columns)
  effect_across(before, next_rows + row, 0)
  effect_along(own, row)
  effect_across(after, row, side)
  bch.split_check(
    0,
    side,
    side,
    n => is_flipped(own, row, crossing_of(n)),
    n => is_flipped(own, row, next_rows + n),
  )

  bch.checks_add(
    0,
    side,
    n => is_flipped(before, n, next_rows + row),
    n => is_flipped(own, row, crossing_of(n)),
    n => previous.is_corrected(n, row),
  )
  bch.checks_add(
    0,
    side,
    n => block_bit(previous.frame, n, row),
    n => previous.is_corrected(n, row),
    n => previous.bit(n, row),
  )
  bch.checks_add(
    side,
    side,
    n => is_flipped(own, row, next_rows + n),
    n => is_flipped(after, n, row),
    n => block.is_corrected(row, n),
  )
  bch.checks_add(
    side,
    side,
    n => block_bit(block.frame, row, n),
    n => block.is_corrected(row, n),
    n => block.bit(row, n),
  )
  regroup(
    check_of_row(block.frame, row),
    check_of_column(previous.frame, row),
    effect(before, next_rows + row),
    bch.check_of(0, side, n => is_flipped(own, row, crossing_of(n))),
    bch.check_of(side, side, n => is_flipped(own, row, next_rows + n)),
    effect(after, row),
  )
}
