// Locates each of the 179 million patterns of one, two or three errors in a row's codeword.

import ../code/bch { Position }

fn is_located(errors: [Position]) -> Bool {
  var check: bch.Check = 0
  for position in errors { check ^= bch.signature(position) }
  correction = bch.locate(check) else return false
  found = correction.positions[..correction.count]
  found.size == errors.size and errors.all(position => found.has(position))
}

data NotLocated { errors: List<Position> }

fn try_pattern(errors: [Position]) {
  if not is_located(errors) { fail NotLocated { errors } }
}

fn main() {
  for a in 0..bch.length {
    try_pattern([a])
    for b in 0..a {
      try_pattern([a, b])
      for c in 0..b { try_pattern([a, b, c]) }
    }
  }
}
