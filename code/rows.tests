import random
import ./vectors { load }

test "a row's remainder is the parity that cancels its check" (seed: Int) {
  var rng = random.new(seed)
  group = rng.bytes(64 * group_size)
  for row, remainder in remainders(n => load(group, 64 * n), n => load(group, 64 * n + 32)) {
    var check: bch.Check = 0
    for column in 0..512 {
      if (group[64 * row + column / 8] >> (column % 8)) & 1 == 1 {
        check ^= bch.signature(512 + column)
      }
    }

    expect remainder == bch.parity_for(check)
  }
}
