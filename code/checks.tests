import ./block { Index, flip_bit, has_bit, random_block }

fn computed(previous: Block, current: Block) -> Checks {
  var scratch = block.blank(), checks = [Check(7); side]
  compute(previous, current, edit scratch.value, edit checks)
  checks
}

// Follows the definition, one bit at a time.
fn plain_check(previous: Block, current: Block, row: Index) -> Check {
  var check: Check = 0
  for n in 0..side {
    if has_bit(previous[n], row) { check ^= bch.signature(n) }
    if has_bit(current[row], n) { check ^= bch.signature(side + n) }
  }

  check
}

test "the checks of random blocks match a plain version" {
  previous = random_block(each(1, 2))
  current = random_block(3)
  checks = computed(previous.value, current.value)
  for row in 0..side {
    expect checks[row] == plain_check(previous.value, current.value, row)
  }
}

test "a bit is in one check of its own block, and one of the next" (row: Index, column: Index) {
  blank = block.blank()
  var marked = block.blank()
  flip_bit(edit marked.value[row], column)

  var own = [Check(0); side], next = [Check(0); side]
  own[row] = bch.signature(side + column)
  next[column] = bch.signature(row)
  expect computed(blank.value, marked.value) == own
  expect computed(marked.value, blank.value) == next
}
