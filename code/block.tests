import random

pub fn random_block(seed: Int) -> Box<Block> {
  var rng = random.new(seed), block = blank()
  for edit line in block.value {
    for edit word in line { word = rng.next() }
  }

  block
}

test "a line's bits are numbered from the low end of its first word" {
  var line = blank_line
  for n in [0, 65, 511] { flip_bit(edit line, n) }
  expect line == [1, 2, 0, 0, 0, 0, 0, 0x8000_0000_0000_0000]
  expect has_bit(line, 65) and not has_bit(line, 64)
}

test "transposing swaps every bit's row and column" {
  block = random_block(1)
  var columns = random_block(2)
  transpose(block.value, edit columns.value)
  for row in 0..side {
    for column in 0..side {
      expect has_bit(columns.value[column], row) == has_bit(block.value[row], column)
    }
  }
}
