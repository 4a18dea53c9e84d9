// Locates each of the 179 million patterns of one, two or three errors in a row's codeword, by
// itself and in a batch.

import ../code/batch
import ../code/bch { Position }
import ../plain/locating

fn is_located(errors: [Position]) -> Bool {
  var check: bch.Check = 0
  for position in errors { check ^= bch.signature(position) }
  correction = bch.locate(check) else return false
  found = correction.positions[..correction.count]
  found.size == errors.size and errors.all(position => found.has(position))
}

data NotLocated { errors: List<Position> }

fn try_pattern(errors: [Position]) {
  if not is_located(errors) { fail NotLocated { errors } }
}

// Tries this check with one more error, at each position up to `end` at least.
fn try_batches(check: bch.Check, end: Int) {
  for first in 0..end by batch.size { locating.compare(k => check ^ bch.signature(first + k)) }
}

fn main() {
  try_batches(0, bch.length)
  for a in 0..bch.length {
    try_pattern([a])
    try_batches(bch.signature(a), a)
    for b in 0..a {
      try_pattern([a, b])
      try_batches(bch.signature(a) ^ bch.signature(b), b)
      for c in 0..b { try_pattern([a, b, c]) }
    }
  }
}
