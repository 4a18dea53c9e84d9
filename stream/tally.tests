import ./packing { pack }

test "a block that fooled the code is reported as flagged if its checksum is wrong" {
  var payload = List.filled(1000, u8(1)), tally = Tally.new(7)
  pack(edit payload, 7, 1000)
  payload[9] ^= 1
  statistics = code.Statistics { corrected_bits: 30 }
  expect tally.judge(code.Released(0, payload, statistics), none) == :alarm(:flagged(statistics))
  expect tally.next() == 0
}

test "an end has to cover both the latest block's place and the clean bytes" {
  var tally = Tally.new(7)
  for (number, size) in [(0, 100), (2, 10)] {
    var payload = List.filled(size, u8(1))
    pack(edit payload, 7, number * block_size + size)
    expect tally.judge(code.Released(0, payload, code.Statistics {}), none) is :block(_)
  }

  place = 2 * block_size + 10
  expect tally.is_covered_by(End { name: 7, place, length: 110 })
  expect not tally.is_covered_by(End { name: 7, place: place - 1, length: 50_000 })
  expect not tally.is_covered_by(End { name: 7, place: 9 * block_size, length: 109 })
}
