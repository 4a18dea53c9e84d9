import crc
import ../../staircase { Decoder }
import ../../stream { Sender, block_size, frame_size }
import ../../stream/end { read_end }
import ../../stream/format { find_last_marker, marker_size }
import ../../stream/packing { Contents, unpack }
import ../helpers/streams { quiet_feed, random_bytes, stream_of, usual_length }

expect block_size == 30_696 and frame_size == 32_832

test "a frame is returned as soon as its block is full" {
  feed = random_bytes(3 * block_size)
  var sender = Sender.new(7)
  expect sender.send([]).is_empty() and sender.send(feed[..block_size - 1]).is_empty()
  expect sender.send(feed[block_size - 1..block_size]).size == frame_size
  expect sender.send(feed[block_size..]).size == 2 * frame_size
  expect sender.finish().size == frame_size
}

test "the stream is the same however the feed is cut" {
  feed = random_bytes(each(0, 1, block_size - 1, block_size, block_size + 1, usual_length))
  stream = stream_of(feed)
  expect stream.size == (feed.size.ceil_div(block_size) + 1) * frame_size
  expect stream_of(feed, piece_size: each(1, 1316)) == stream
}

test "each frame is a marker and then a frame that the bare decoder finds clean" {
  feed = random_bytes(block_size + 5)
  stream = stream_of(feed)
  frames = stream.chunks(frame_size).list()
  expect frames.map(frame => find_last_marker(frame)) == [(0, :first_block), (0, :block), (0, :end)]
  expect read_end(frames[2][marker_size..]) is some(end)
    and end.name == 7
    and end.length == feed.size

  var decoder = Decoder.new()
  for frame in frames[..2] { _ = decoder.push(frame[marker_size..]) }
  blocks = decoder.finish(frames[2][marker_size..])
  expect blocks.size == 2
  for number, block in blocks {
    bytes = feed[number * block_size..].first_items(block_size)
    expect block.payload is :clean(payload)
      and unpack(payload) == Contents { name: 7, number, bytes }
  }
}

test "a recording of a stream shows no markers of its own" {
  var feed = random_bytes(block_size)
  for _ in 0..3 {
    feed = stream_of(feed)
    for frame in feed.chunks(frame_size) { expect find_last_marker(frame) is some((0, _)) }
  }
}

test "known streams have the bytes that other versions send" {
  var sender = Sender.new(7)
  flushed = sender.send("hello") + sender.flush() + sender.send("world") + sender.finish()
  expect flushed.size == 98_496 and crc.crc32c(0, flushed) == 0xf002_80ae

  quiet = stream_of(quiet_feed(), piece_size: each(1, 1316, 1 << 40))
  expect quiet.size == 361_152 and crc.crc32c(0, quiet) == 0x080b_911d
}
