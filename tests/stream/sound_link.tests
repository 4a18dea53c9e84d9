// A stream on a sound link, heard from its start.

import ../../stream { Receiver, Statistics, block_size, frame_size }
import ../helpers/noise { with_noise }
import ../helpers/streams {
  outcome_of, random_bytes, reports_of, reports_on_time, stream_of, usual_length, whole,
}

test "a feed of any length comes out whole, however the stream is cut" {
  (length, blocks) = each(
    (0, 0),
    (1, 1),
    (block_size - 1, 1),
    (block_size, 1),
    (block_size + 1, 2),
    (usual_length, 41),
  )
  feed = random_bytes(length)
  stream = stream_of(feed)
  reports = reports_of(stream)
  expect outcome_of(reports, feed) == whole(blocks)
  expect reports_of(stream, piece_size: each(1, 1316)) == reports
}

test "block n comes out with the last byte of frame n + delay, and the rest with the last of all" {
  feed = random_bytes(usual_length)
  stream = stream_of(feed)
  expect stream.size == 42 * frame_size
  reports = reports_on_time(stream, delay: each(1, 6, 40, 41, Int.max_value()))
  expect outcome_of(reports, feed) == whole(41)
}

test "nothing is reported after the end" {
  feed = random_bytes(usual_length)
  stream = stream_of(feed)
  expect outcome_of(reports_of(stream + stream), feed) == whole(41)

  var receiver = Receiver.new(7)
  _ = receiver.push(stream)
  expect receiver.push(stream).is_empty() and receiver.abandon().is_empty()
}

test "any bytes come out whole, under any name" (feed: List<u8>, name: u32) {
  reports = reports_of(stream_of(feed, name), Receiver.new(name))
  expect outcome_of(reports, feed) == whole(feed.size.ceil_div(block_size))
}

test "a stream with no errors has nothing to count in its statistics" {
  reports = reports_of(stream_of(random_bytes(usual_length)))
  expect reports.count(report => report is :block(block) and block.statistics == Statistics {})
    == 41
}

test "a block's statistics count the bits that were corrected" {
  feed = random_bytes(10 * block_size)
  sent = stream_of(feed)
  arrived = with_noise(sent, 0.003)
  reports = reports_of(arrived)
  expect outcome_of(reports, feed) == whole(10)
  for n in 0..10 {
    first = (n + 1) * frame_size - 32_768
    flipped = List.filled_by(32_768, at => (sent[first + at] ^ arrived[first + at]).count_ones())
    expect reports[n] is :block(block) and block.statistics.corrected_bits == flipped.sum()
  }
}

test "the sweep limit is the decoder's" {
  feed = random_bytes(20 * block_size)
  arrived = with_noise(stream_of(feed), 0.004)
  expect outcome_of(reports_of(arrived, Receiver.new(7, delay: 3)), feed) == whole(20)
  expect outcome_of(reports_of(arrived, Receiver.new(7, 3, max_sweeps: 1)), feed) != whole(20)
}

test "bursts that the code can correct are corrected, even over every marker" {
  feed = random_bytes(10 * block_size)
  var stream = stream_of(feed)
  for n in 0..10 { stream[n * frame_size..][..128].fill(0) }
  stream[10 * frame_size..][..100].fill(0)
  expect outcome_of(reports_of(stream), feed) == whole(10)
}
