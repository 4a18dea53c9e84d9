// A receiver that's on before the sender, and hears something else first.

import ../stream { Receiver, Report, block_size }
import ./streams { at, outcome_of, random_bytes, reports_of, stream_of, whole, with_noise }

fn other_stream(blocks: Size) -> List<u8> {
  stream_of(random_bytes(blocks * block_size, seed: 2), name: 8)
}

fn from_first_block(reports: [Report]) -> [Report] {
  reports[reports.find_where(report => report is not :alarm(_)) else reports.size..]
}

test "a stream comes out whole and on time after darkness, noise or another feed" {
  earlier = each(
    List.filled(1, u8(0)),
    List.filled(3_283_205, u8(0)),
    random_bytes(50_000),
    other_stream(10),
    copy other_stream(10)[..114_912],
  )
  feed = List.filled(10 * block_size, u8(0))
  bytes = with_noise(earlier + stream_of(feed), each(0.0, 0.003))

  due = earlier.size + at(7)
  var receiver = Receiver.new(7)
  alarms = receiver.push(bytes[..due - 1])
  expect from_first_block(alarms).is_empty()
  first = receiver.push(bytes[due - 1..due])
  expect first is [:block(_)]
  rest = first + receiver.push(bytes[due..])
  expect outcome_of(rest, feed) == whole(10)
  expect reports_of(bytes, piece_size: 1316) == alarms + rest
}

test "so does a feed of one block, after one stray byte" {
  reports = reports_of(concat([[0], stream_of("hello")]))
  expect outcome_of(from_first_block(reports), "hello") == whole(1)
}
