// Gives the batch locator each of the 2^32 checks. Whatever it locates has to be up to three
// different positions that have that check, and it has to locate as many as there are such sets.

import masks
import cpu/simd512
import ../code/batch
import ../code/bch { Check, length }

const correctable = length + length * (length - 1) / 2 + length * (length - 1) * (length - 2) / 6

data WrongCorrection { check: Check }
data WrongCount { located: Int }

// Returns how many of the 64 checks from `first` on were located.
simd fn try_batch(first: Check) -> Int {
  simd512.enable()
  var checks = [Check(0); batch.size], positions = [[u16(0); batch.size]; bch.max_errors]
  for k in 0..batch.size { checks[k] = first | Check(k) }
  located = batch.locate(checks, edit positions)

  var left = located
  while left != 0 {
    k = masks.first_set_bit(left)
    left = masks.clear_first_set_bit(left)
    if not explains(checks[k], positions[0][k], positions[1][k], positions[2][k]) {
      fail WrongCorrection { check: checks[k] }
    }
  }

  located.count_ones()
}

fn explains(check: Check, a: u16, b: u16, c: u16) -> Bool {
  var sum: Check = 0
  for position in [a, b, c] {
    if position < length { sum ^= bch.signature(position) }
  }

  is_repeated = (a < length and (a == b or a == c)) or (b < length and b == c)
  check != 0 and sum == check and not is_repeated
}

fn main() {
  var located = 0
  for first in 0..1 << 32 by batch.size { located += try_batch(Check(first)) }

  if located != correctable { fail WrongCount { located } }
}
