// A link whose pair is swapped inverts every bit.

import random
import ../../fiber { Fiber }
import ../../plain/comparison { invert }
import ../../staircase { Decoder, Encoder, Released, SweepLimit, payload_size }
import ../helpers/feeds {
  Content, Feed, Wait, are_exact, are_flagged, clean_but_wrong, counting_feed, decode_to_end,
  feed_of, feed_with, flip_grid, random_feed, steady_feed,
}
import ../helpers/mimic { mimic_index, payloads_that_hide_inversion }
import ../helpers/noise { CorrectableNoise, add_noise }

// Returns a feed's frames, and then its closing one, with those in `first..end` inverted.
fn swapped(feed: Feed, first: Int, end: Int, error_rate: F64 = 0.0) -> List<List<u8>> {
  var frames = feed.with_closing()
  for edit frame in frames[first..end] { invert(edit frame) }
  _ = add_noise(edit frames, error_rate, seed: 1)
  frames
}

test "a feed that's inverted from end to end is flagged" {
  expect are_flagged(decode_to_end(swapped(counting_feed(40), 0, 41), Decoder.new(each(1, 6, 20))))
}

test "a feed that's inverted from end to end is flagged with noise on top" {
  expect are_flagged(decode_to_end(swapped(counting_feed(40), 0, 41, each(0.0001, 0.003))))
}

test "an inverted feed of all zeros or all ones is flagged" {
  expect are_flagged(decode_to_end(swapped(steady_feed(40, each(0, 255)), 0, 41)))
}

test "an inverted stretch is flagged, and the decoder recovers" {
  feed = counting_feed(40)
  blocks = decode_to_end(swapped(feed, 15, 25))
  expect clean_but_wrong(blocks, feed) == []
  expect are_flagged(blocks[15..25])
  expect are_exact(blocks[..12], feed) and are_exact(blocks[28..], feed)
}

test "an inverted stretch with noise on top is flagged, and the decoder recovers" {
  feed = counting_feed(40)
  blocks = decode_to_end(swapped(feed, 15, 25, each(0.0001, 0.003)))
  expect clean_but_wrong(blocks, feed) == []
  expect are_flagged(blocks[15..25])
  expect are_exact(blocks[..9], feed) and are_exact(blocks[32..39], feed)
}

test "a single inverted frame is flagged, and the decoder recovers" {
  feed = counting_feed(40)
  blocks = decode_to_end(swapped(feed, 15, 16))
  expect clean_but_wrong(blocks, feed) == []
  expect blocks[15].payload is :flagged(_)
  expect are_exact(blocks[..12], feed) and are_exact(blocks[19..], feed)
}

test "a receiver that tunes in partway can tell which way up the feed is" {
  feed = counting_feed(40)
  expect are_flagged(decode_to_end(swapped(feed, 0, 41)[7..]))

  upright = decode_to_end(swapped(feed, 0, 0)[7..])
  for n in 3..33 { expect upright[n].payload == :clean(feed.payloads[n + 7]) }
}

test "an inverted frame is flagged even where the payloads hide it" {
  feed = feed_of(payloads_that_hide_inversion() + random_feed(1, 8).payloads)
  first = mimic_index + 1
  frames = swapped(feed, first, first + 1)[first..].list()
  for delay in [1, 2, 6] {
    block = decode_to_end(frames, Decoder.new(delay))[0]
    expect block.statistics.corrected_bits > 1000
    expect are_flagged([block])
  }
}

test "payloads that really are the inverses of others come out clean" {
  levels = each(
    List.filled_by(40, n => u8(254 - n)),
    List.filled_by(40, n => u8(n / 10 % 2 * 255)),
    List.filled_by(40, n => u8(n % 2 * 255)),
  )

  feed = feed_of(levels.map(level => List.filled(payload_size, level)))
  blocks = decode_to_end(swapped(feed, 0, 0))
  expect are_exact(blocks, feed)
  expect blocks.all(block => block.statistics.corrected_bits == 0)
}

test "three whole rows, after three whole columns, are corrected and not taken for a swap" {
  var feed = random_feed(1, 5)
  all = List.filled_by(512, n => n)
  flip_grid(edit feed.frames[1], all, [0, 255, 511])
  flip_grid(edit feed.frames[2], [100, 101, 102], all)
  expect are_exact(decode_to_end(feed.with_closing()), feed)
}

test "seven inverted rows count as a swap, which fails every check that the frame arrived with" {
  rows = each(6, 7)
  var feed = random_feed(1, 3)
  invert(edit feed.frames[1][..64 * rows])
  blocks = decode_to_end(feed.with_closing(), Decoder.new(delay: 1))
  expect blocks[0].statistics.unresolved_columns == if rows == 7 { 512 } else { 6 }
  expect blocks[1].statistics.unresolved_rows == if rows == 7 { 512 } else { 6 }
}

test "an upright feed near the fiber's limit is never taken for an inverted one" {
  set_time_limit(120s)
  var encoder = Encoder.new(), fiber = Fiber.new(0.0046, seed: 1), decoder = Decoder.new()
  var sent = random.new(1), expected = random.new(1), blocks = List<Released>()
  for _ in 0..2000 {
    var frame = encoder.encode(sent.bytes(payload_size))
    _ = fiber.carry(edit frame)
    if decoder.push(frame) is some(block) { blocks.push(block) }
  }

  var closing_frame = encoder.finish()
  _ = fiber.carry(edit closing_frame)
  blocks += decoder.finish(closing_frame)
  expect blocks.map(block => block.index) == List.filled_by(2000, n => n)
  for block in blocks[..1999] { expect block.payload == :clean(expected.bytes(payload_size)) }
}

type Frames = Int where 0 <= it <= 5

// The link is upright, swapped, upright and swapped again. Any of those can last for no frames, and
// the last frame of all is the closing one.
test "wherever frames are inverted, their blocks are flagged and no block is clean but wrong" (
  content: Content,
  lengths: [Frames; 4],
  missed: Frames,
  delay: Wait,
  max_sweeps: SweepLimit,
  noise: CorrectableNoise,
  seed: u8,
) {
  var is_inverted = List<Bool>()
  for n, length in lengths { is_inverted.grow_by(length, n % 2 == 1) }
  is_inverted.grow_to(missed + 1, true)

  feed = feed_with(content, is_inverted.size - 1, seed)
  var frames = feed.with_closing()
  for n, edit frame in frames {
    if is_inverted[n] { invert(edit frame) }
  }

  _ = add_noise(edit frames, noise.error_rate, seed)
  for n, block in decode_to_end(frames[missed..], Decoder.new(delay, max_sweeps)) {
    if block.payload is :clean(bytes) {
      expect not is_inverted[missed + n] and bytes == feed.payloads[missed + n]
    }
  }
}

test "at any delay and sweep limit, the decoder recovers when the polarity is put right" (
  content: Content,
  first: Frames,
  length: Frames,
  delay: Wait,
  max_sweeps: SweepLimit,
  seed: u8,
) {
  end = first + length
  feed = feed_with(content, end + 4, seed)
  blocks = decode_to_end(swapped(feed, first, end), Decoder.new(delay, max_sweeps))
  expect are_flagged(blocks[first..end])
  expect are_exact(blocks[..max(first - 1, 0)] + blocks[end + 1..], feed)
}
