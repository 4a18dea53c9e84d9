// A fiber that has lost its light gives all zeros, and a receiver that's stuck may give all ones.

import ../../staircase { Decoder, Released, frame_size }
import ../helpers/feeds {
  Content, Feed, Noise, add_noise, are_exact, are_flagged, clean_but_wrong, counting_feed, decode,
  decode_to_end, feed_of, feed_with, flagged_indexes, random_feed, steady_feed,
}
import ../helpers/mimic { mimic_index, payloads_that_mimic }

// Frames `first..end` arrive with every byte set to `level`. The closing frame comes last.
data Outage { first: Int, end: Int, level: u8 }

fn receive(
  feed: Feed,
  outages: [Outage],
  delay: Int = 6,
  error_rate: F64 = 0.0,
  seed: Int = 1,
) -> List<Released> {
  var frames = feed.frames + [feed.closing_frame]
  for outage in outages {
    for edit frame in frames[outage.first..outage.end] { frame.fill(outage.level) }
  }

  _ = add_noise(edit frames, error_rate, seed)
  decode_to_end(frames, Decoder.new(delay))
}

test "an outage is flagged, and the decoder recovers" {
  feed = counting_feed(40)
  blocks = receive(feed, [Outage { first: 15, end: 25, level: each(0, 255) }])
  expect clean_but_wrong(blocks, feed) == []
  expect are_flagged(blocks[15..25])
  expect are_exact(blocks[..12], feed) and are_exact(blocks[28..], feed)
}

test "an outage with noise on top is flagged" {
  feed = counting_feed(40)
  blocks = receive(feed, [Outage { first: 15, end: 25, level: each(0, 255) }], error_rate: 0.003)
  expect clean_but_wrong(blocks, feed) == []
  expect are_flagged(blocks[15..25])
  expect are_exact(blocks[..9], feed) and are_exact(blocks[32..39], feed)
}

test "a fiber that's dark from the start is flagged" {
  feed = counting_feed(10)
  blocks = receive(feed, [Outage { first: 0, end: 11, level: 0 }], delay: each(1, 6, 20))
  expect clean_but_wrong(blocks, feed) == []
  expect are_flagged(blocks)
}

test "a fiber that stays dark to the end is flagged" {
  feed = counting_feed(40)
  blocks = receive(feed, [Outage { first: 30, end: 41, level: 0 }])
  expect clean_but_wrong(blocks, feed) == []
  expect are_flagged(blocks[30..]) and are_exact(blocks[..27], feed)
}

test "payloads of all zeros or all ones come out clean" {
  feed = steady_feed(40, each(0, 255))
  blocks = receive(feed, [])
  expect are_exact(blocks, feed)
  expect blocks.all(block => block.statistics.corrected_bits == 0)
}

test "an outage shows during silence" {
  feed = steady_feed(40, each(0, 255))
  blocks = receive(feed, [Outage { first: 15, end: 25, level: each(0, 255) }])
  expect are_flagged(blocks[15..25])
  expect are_exact(blocks[..12], feed) and are_exact(blocks[28..], feed)
}

type Frames = Int where 0 <= it <= 8
type Wait = Int where 1 <= it <= 10

// The fiber works, is stuck at one level, is stuck at the other, and works again. Any of those can
// last for no frames, and the last frame of all is the closing one.
test "in any outage, the lost blocks are flagged and no block is clean but wrong" (
  content: Content,
  lengths: [Frames; 4],
  starts_dark: Bool,
  delay: Wait,
  noise: Noise,
  seed: u8,
) {
  [before, stuck, reversed, after] = lengths
  turn = before + stuck
  end = turn + reversed
  level: u8 = if starts_dark { 0 } else { 255 }
  outages = [Outage { first: before, end: turn, level }, Outage { first: turn, end, level: ~level }]

  feed = feed_with(content, max(end + after - 1, 0), seed)
  blocks = receive(feed, outages, delay, noise.error_rate, seed)
  expect clean_but_wrong(blocks, feed) == []
  expect are_flagged(blocks.filter(block => before <= block.index < end))
}

test "at any delay, the decoder recovers when the light returns" (
  content: Content,
  first: Frames,
  length: Frames,
  is_dark: Bool,
  delay: Wait,
  seed: u8,
) {
  end = first + length
  feed = feed_with(content, end + 6, seed)
  blocks = receive(feed, [Outage { first, end, level: if is_dark { 0 } else { 255 } }], delay)
  expect are_exact(blocks[..max(first - 3, 0)], feed) and are_exact(blocks[end + 3..], feed)
}

test "a receiver that repeats any one byte gives no clean block" {
  feed = steady_feed(4, 0)
  for level in 0..256 {
    expect are_flagged(receive(feed, [Outage { first: 0, end: 5, level: u8(level) }], delay: 2))
  }
}

fn mimicking_feed(level: u8) -> Feed {
  feed = feed_of(payloads_that_mimic(level) + random_feed(1, 4).payloads)
  expect feed.frames[mimic_index].sum(byte => (byte ^ level).count_ones()) == 1
  feed
}

test "payloads that mimic a stuck fiber come out clean" {
  feed = mimicking_feed(each(0, 255))
  for delay in [1, 6] { expect are_exact(receive(feed, [], delay), feed) }
}

test "an outage shows even where the payloads mimic it" {
  level: u8 = each(0, 255)
  feed = mimicking_feed(level)
  outage = Outage { first: mimic_index, end: mimic_index + 1, level }
  for noise in Noise.all {
    for delay in [1, 6] {
      expect receive(feed, [outage], delay, noise.error_rate)[mimic_index].payload is :flagged(_)
    }
  }
}

test "no block is clean but wrong when an outage covers only part of a frame" (
  content: Content,
  first_byte: u16,
  length: u16,
  is_dark: Bool,
  delay: Wait,
  noise: Noise,
) {
  var feed = feed_with(content, 6, seed: 1)
  for n in Int(first_byte)..Int(first_byte) + length {
    feed.frames[n / frame_size][n % frame_size] = if is_dark { 0 } else { 255 }
  }

  expect clean_but_wrong(receive(feed, [], delay, noise.error_rate), feed) == []
}

// README.md warns of this. Nothing in a frame says which feed it's from.
// Blocks 6 and 13 go either way, depending on whether a row at the join is wrongly corrected.
test "another feed's frames are only flagged at the joins" {
  var feed = counting_feed(20)
  other = each(random_feed(1, 20), steady_feed(20, 0)).frames
  for n in 5..15 { feed.frames[n] = other[n] }
  blocks = receive(feed, [])
  expect are_flagged(blocks[4..6]) and are_flagged(blocks[14..16])
  expect clean_but_wrong(blocks[7..13], feed) == [7, 8, 9, 10, 11, 12]
}

test "a frame of silence that's repeated is flagged throughout" {
  var feed = counting_feed(20)
  for n in 5..15 { feed.frames[n] = steady_feed(1, 0).frames[0] }
  expect are_flagged(receive(feed, [])[4..16])
}

test "a frame that's missing from silence shows, even if the feed has always been silent" {
  sound = each(0, 2)
  frames = feed_of(random_feed(1, sound).payloads + steady_feed(20, 0).payloads).frames
  blocks = decode(frames[..10] + frames[11..], delay: 6)
  expect flagged_indexes(blocks) == [9, 10]
}
