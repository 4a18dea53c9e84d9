// A fiber that has lost its light gives all zeros, and a receiver that's stuck may give all ones.

import ../../staircase { Decoder, frame_size }
import ../helpers/feeds {
  Content, Feed, Wait, are_exact, are_flagged, clean_but_wrong, counting_feed, decode,
  decode_to_end, feed_of, feed_with, flagged_indexes, random_feed, steady_feed,
}
import ../helpers/mimic { mimic_index, payloads_that_mimic }
import ../helpers/noise { CorrectableNoise, add_noise, correctable_noise }

// Frames `first..end` arrive with every byte set to `level`. The closing frame comes last.
data Outage { first: Int, end: Int, level: u8 }

// Returns the frames that arrive.
fn stuck(feed: Feed, outages: [Outage], error_rate: F64 = 0.0, seed: Int = 1) -> List<List<u8>> {
  var frames = feed.with_closing()
  for outage in outages {
    for edit frame in frames[outage.first..outage.end] { frame.fill(outage.level) }
  }

  _ = add_noise(edit frames, error_rate, seed)
  frames
}

test "an outage is flagged, and the decoder recovers" {
  feed = counting_feed(40)
  blocks = decode_to_end(stuck(feed, [Outage { first: 15, end: 25, level: each(0, 255) }]))
  expect clean_but_wrong(blocks, feed) == []
  expect are_flagged(blocks[15..25])
  expect are_exact(blocks[..12], feed) and are_exact(blocks[28..], feed)
}

test "an outage with noise on top is flagged" {
  feed = counting_feed(40)
  blocks = decode_to_end(stuck(feed, [Outage { first: 15, end: 25, level: each(0, 255) }], 0.003))
  expect clean_but_wrong(blocks, feed) == []
  expect are_flagged(blocks[15..25])
  expect are_exact(blocks[..9], feed) and are_exact(blocks[32..39], feed)
}

test "a fiber that's dark from the start is flagged" {
  feed = counting_feed(10)
  frames = stuck(feed, [Outage { first: 0, end: 11, level: 0 }])
  blocks = decode_to_end(frames, Decoder.new(delay: each(1, 6, 20)))
  expect clean_but_wrong(blocks, feed) == []
  expect are_flagged(blocks)
}

test "a fiber that stays dark to the end is flagged" {
  feed = counting_feed(40)
  blocks = decode_to_end(stuck(feed, [Outage { first: 30, end: 41, level: 0 }]))
  expect clean_but_wrong(blocks, feed) == []
  expect are_flagged(blocks[30..]) and are_exact(blocks[..27], feed)
}

test "payloads of all zeros or all ones come out clean" {
  feed = steady_feed(40, each(0, 255))
  blocks = decode_to_end(feed.with_closing())
  expect are_exact(blocks, feed)
  expect blocks.all(block => block.statistics.corrected_bits == 0)
}

test "an outage shows during silence" {
  feed = steady_feed(40, each(0, 255))
  blocks = decode_to_end(stuck(feed, [Outage { first: 15, end: 25, level: each(0, 255) }]))
  expect are_flagged(blocks[15..25])
  expect are_exact(blocks[..12], feed) and are_exact(blocks[28..], feed)
}

type Frames = Int where 0 <= it <= 8

// The fiber works, is stuck at one level, is stuck at the other, and works again. Any of those can
// last for no frames, and the last frame of all is the closing one.
test "in any outage, the lost blocks are flagged and no block is clean but wrong" (
  content: Content,
  lengths: [Frames; 4],
  starts_dark: Bool,
  delay: Wait,
  noise: CorrectableNoise,
  seed: u8,
) {
  [before, first_level, second_level, after] = lengths
  turn = before + first_level
  end = turn + second_level
  level: u8 = if starts_dark { 0 } else { 255 }
  outages = [Outage { first: before, end: turn, level }, Outage { first: turn, end, level: ~level }]

  feed = feed_with(content, max(end + after - 1, 0), seed)
  blocks = decode_to_end(stuck(feed, outages, noise.error_rate, seed), Decoder.new(delay))
  expect clean_but_wrong(blocks, feed) == []
  expect are_flagged(blocks.filter(block => before <= block.index < end))
}

test "at any delay, the decoder recovers when the light returns" (
  content: Content,
  first: Frames,
  length: Frames,
  is_dark: Bool,
  delay: Wait,
  seed: u8,
) {
  end = first + length
  feed = feed_with(content, end + 6, seed)
  frames = stuck(feed, [Outage { first, end, level: if is_dark { 0 } else { 255 } }])
  blocks = decode_to_end(frames, Decoder.new(delay))
  expect are_exact(blocks[..max(first - 3, 0)] + blocks[end + 3..], feed)
}

test "a receiver that repeats any one byte gives no clean block" {
  feed = steady_feed(4, 0)
  for level in 0..256 {
    frames = stuck(feed, [Outage { first: 0, end: 5, level: u8(level) }])
    expect are_flagged(decode_to_end(frames, Decoder.new(delay: 2)))
  }
}

fn mimicking_feed(level: u8) -> Feed {
  feed = feed_of(payloads_that_mimic(level) + random_feed(1, 4).payloads)
  expect feed.frames[mimic_index].sum(byte => (byte ^ level).count_ones()) == 1
  feed
}

test "payloads that mimic a stuck fiber come out clean" {
  feed = mimicking_feed(each(0, 255))
  for delay in [1, 6] {
    expect are_exact(decode_to_end(feed.with_closing(), Decoder.new(delay)), feed)
  }
}

test "an outage shows even where the payloads mimic it" {
  level: u8 = each(0, 255)
  feed = mimicking_feed(level)
  outage = Outage { first: mimic_index, end: mimic_index + 1, level }
  for noise in correctable_noise {
    for delay in [1, 6] {
      blocks = decode_to_end(stuck(feed, [outage], noise.error_rate), Decoder.new(delay))
      expect blocks[mimic_index].payload is :flagged(_)
    }
  }
}

test "no block is clean but wrong when an outage covers only part of a frame" (
  content: Content,
  first_byte: u16,
  length: u16,
  is_dark: Bool,
  delay: Wait,
  noise: CorrectableNoise,
) {
  var feed = feed_with(content, 6, seed: 1)
  for n in Int(first_byte)..Int(first_byte) + length {
    feed.frames[n / frame_size][n % frame_size] = if is_dark { 0 } else { 255 }
  }

  blocks = decode_to_end(stuck(feed, [], noise.error_rate), Decoder.new(delay))
  expect clean_but_wrong(blocks, feed) == []
}

// Blocks 4 and 7 lose half of their checks, so a few of their errors stay, and that flags 3 and 8.
test "the decoder recovers after frames that are only noise" {
  var feed = random_feed(10, 20)
  _ = add_noise(edit feed.frames, 0.002, seed: 3)
  _ = add_noise(edit feed.frames[5..7], 0.5, seed: 4)
  blocks = decode(feed.frames, delay: 6)
  expect flagged_indexes(blocks) == [3, 4, 5, 6, 7, 8]
  expect are_exact(blocks[..3], feed) and are_exact(blocks[9..], feed)
}
