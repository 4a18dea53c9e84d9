import ./packing { pack }

test "a block that fooled the code is reported as flagged if its checksum is wrong" {
  var payload = List.filled(1000, u8(1)), tally = Tally.new(7)
  pack(edit payload, 7, 1000)
  payload[9] ^= 1
  statistics = code.Statistics { corrected_bits: 30 }
  expect tally.judge(code.Released(0, payload, statistics), none) == :alarm(:flagged(statistics))
  expect tally.next() == 0
}
