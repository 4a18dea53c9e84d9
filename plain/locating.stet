// Compares `batch.locate` with the plain `bch.locate`.

import cpu/simd512
import ../code/batch
import ../code/bch { Check }

pub data Disagreement { check: Check }

pub fn compare(check_in_lane: fn(Int) -> Check) {
  var checks = [Check(0); batch.size], positions = [[u16(0); batch.size]; 3]
  for k in 0..batch.size { checks[k] = check_in_lane(k) }
  located = locate(checks, edit positions)
  for k, check in checks {
    is_located = (located >> k) & 1 == 1
    is_same = if check != 0 and bch.locate(check) is some(correction) {
      found = [Int(positions[0][k]), positions[1][k], positions[2][k]]
      is_located
        and found.count(position => position < bch.length) == correction.count
        and correction.positions[..correction.count].all(position => found.has(position))
    } else {
      not is_located
    }

    if not is_same { fail Disagreement { check } }
  }
}

simd fn locate(checks: [Check; batch.size], edit positions: batch.Positions) -> u64 {
  simd512.enable()
  batch.locate(checks, edit positions)
}
