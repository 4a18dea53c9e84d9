import ../code/report as code
import ./packing { block_size, pack }

test "an end has to cover both the latest block's place and the clean bytes" {
  var tally = Tally.new(7)
  for (number, size) in [(0, 100), (2, 10)] {
    var payload = List.filled(size, u8(1))
    pack(edit payload, 7, number * block_size + size)
    expect tally.judge(code.Released(0, payload, code.Statistics {}), none) is :block(_)
  }

  place = 2 * block_size + 10
  expect covers(End { name: 7, place, length: 110 }, tally)
  expect not covers(End { name: 7, place: place - 1, length: 50_000 }, tally)
  expect not covers(End { name: 7, place: 9 * block_size, length: 109 }, tally)
}
