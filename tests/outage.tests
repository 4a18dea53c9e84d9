// A fiber that has lost its light gives all zeros, and a receiver that's stuck may give all ones.

import ../staircase { Decoder, Released, payload_size }
import ./helpers { Feed, add_noise, feed_of, push_all }

// Frames `first..end` arrive with every byte set to `level`. The closing frame comes last.
data Outage { first: Int, end: Int, level: u8 }

fn receive(
  feed: Feed,
  outages: [Outage],
  delay: Int = 6,
  error_rate: F64 = 0.0,
  seed: Int = 1,
) -> List<Released> {
  var frames = feed.frames + [feed.closing_frame], decoder = Decoder.new(delay)
  for outage in outages {
    for edit frame in frames[outage.first..outage.end] { frame.fill(outage.level) }
  }

  _ = add_noise(edit frames, error_rate, seed)
  count = feed.frames.size
  blocks = push_all(edit decoder, frames[..count]) + decoder.finish(frames[count])
  expect blocks.map(block => block.index) == List.filled_by(count, n => n)
  blocks
}

fn are_flagged(blocks: [Released]) -> Bool { blocks.all(block => block.payload is :flagged(_)) }

fn are_exact(blocks: [Released], feed: Feed) -> Bool {
  blocks.all(block => block.payload == :clean(feed.payloads[block.index]))
}

fn clean_but_wrong(blocks: [Released], feed: Feed) -> List<Int> {
  blocks
    .filter(block => block.payload is :clean(bytes) and bytes != feed.payloads[block.index])
    .map(block => block.index)
}

fn counting_feed(blocks: Size) -> Feed {
  feed_of(List.filled_by(blocks, n => List.filled(payload_size, u8(n + 1))))
}

fn steady_feed(blocks: Size, byte: u8) -> Feed {
  feed_of(List.filled_by(blocks, _ => List.filled(payload_size, byte)))
}

test "an outage is flagged, and the decoder recovers" {
  feed = counting_feed(40)
  blocks = receive(feed, [Outage { first: 15, end: 25, level: each(0, 255) }])
  expect clean_but_wrong(blocks, feed) == []
  expect are_flagged(blocks[15..25])
  expect are_exact(blocks[..12], feed) and are_exact(blocks[28..], feed)
}

test "an outage with noise on top is flagged" {
  feed = counting_feed(40)
  blocks = receive(feed, [Outage { first: 15, end: 25, level: each(0, 255) }], error_rate: 0.003)
  expect clean_but_wrong(blocks, feed) == []
  expect are_flagged(blocks[15..25])
  expect are_exact(blocks[..9], feed) and are_exact(blocks[32..39], feed)
}

test "a fiber that's dark from the start is flagged" {
  feed = counting_feed(10)
  blocks = receive(feed, [Outage { first: 0, end: 11, level: 0 }], delay: each(1, 6, 20))
  expect clean_but_wrong(blocks, feed) == []
  expect are_flagged(blocks)
}

test "a fiber that stays dark to the end is flagged" {
  feed = counting_feed(40)
  blocks = receive(feed, [Outage { first: 30, end: 41, level: 0 }])
  expect clean_but_wrong(blocks, feed) == []
  expect are_flagged(blocks[30..]) and are_exact(blocks[..27], feed)
}

test "payloads of all zeros or all ones come out clean" {
  feed = steady_feed(40, each(0, 255))
  blocks = receive(feed, [])
  expect are_exact(blocks, feed)
  expect blocks.all(block => block.statistics.corrected_bits == 0)
}

test "an outage shows during silence" {
  feed = steady_feed(40, each(0, 255))
  blocks = receive(feed, [Outage { first: 15, end: 25, level: each(0, 255) }])
  expect are_flagged(blocks[15..25])
  expect are_exact(blocks[..12], feed) and are_exact(blocks[28..], feed)
}
