// A join is where a frame isn't the one that was sent after the frame before it.

import ../../staircase { Decoder, SweepLimit, payload_size }
import ../helpers/feeds {
  Content, Feed, Wait, are_exact, are_flagged, clean_but_wrong, counting_feed, decode,
  decode_to_end, feed_of, feed_with, flagged_indexes, padded, random_feed, steady_feed,
}
import ../helpers/noise { CorrectableNoise, add_noise }

fn points_feed(blocks: Size = 20) -> Feed {
  feed_of(List.filled_by(blocks, n => padded("Points: {n}")))
}

// Silence, but for this bit of the first payload.
fn click_feed(bit: Size = 8 * 180, blocks: Size = 20) -> Feed {
  var payloads = List.filled(blocks, padded([]))
  payloads[0][bit / 8] = u8(1) << (bit % 8)
  feed_of(payloads)
}

fn span(first: Int, end: Int) -> List<Int> { List.filled_by(end - first, n => first + n) }

// The frames with these numbers arrive, and then the closing one.
fn expect_flags(feed: Feed, arrivals: [Int], flagged: [Int], error_rate: F64 = 0.0) {
  var frames = arrivals.map(n => feed.frames[n]) + [feed.closing_frame]
  _ = add_noise(edit frames, error_rate, seed: 1)
  for n, block in decode_to_end(frames) {
    match block.payload {
      :clean(bytes) => expect not flagged.has(n) and bytes == feed.payloads[arrivals[n]]
      :flagged(_) => expect flagged.any(named => (n - named).abs() <= 4)
    }
  }
}

test "dropped or replayed frames of padded payloads are flagged" {
  (arrivals, flagged) = each(
    (span(0, 10) + span(11, 20), [9, 10]),
    (span(0, 10) + span(15, 20), [9, 10]),
    (span(0, 12) + span(5, 20), [11, 12]),
  )
  expect_flags(points_feed(), arrivals, flagged, each(0.0, 0.003))
}

test "a frame that never arrives flags the blocks around the gap" {
  feed = random_feed(13, 12)
  blocks = decode(feed.frames[..4] + feed.frames[5..], delay: 3)
  expect flagged_indexes(blocks) == [3, 4]
  expect are_exact(blocks[..3], feed)
  for block in blocks[5..] {
    expect block.payload == :clean(feed.payloads[block.index + 1])
  }
}

test "a frame that's missing from silence shows, even if the feed has always been silent" {
  sound = each(0, 2)
  frames = feed_of(random_feed(1, sound).payloads + steady_feed(20, 0).payloads).frames
  blocks = decode(frames[..10] + frames[11..], delay: 6)
  expect flagged_indexes(blocks) == [9, 10]
}

test "a gap of up to 100 frames is flagged, in silence too" {
  set_time_limit(120s)
  gap = each(1..101)
  feed = if each(false, true) { steady_feed(20 + gap, 0) } else { points_feed(20 + gap) }
  expect_flags(feed, span(0, 10) + span(10 + gap, 20 + gap), [9, 10])
}

test "a repeated frame is flagged, whether or not it takes another's place" {
  error_rate = each(0.0, 0.003)
  expect_flags(click_feed(), span(0, 8) + [7] + span(9, 20), [7, 8, 9], error_rate)
  expect_flags(points_feed(), span(0, 10) + [9] + span(11, 20), [9, 10, 11], error_rate)
  expect_flags(points_feed(), span(0, 8) + span(7, 20), [7, 8], error_rate)
}

test "a frame of silence that's repeated is flagged throughout" {
  var feed = counting_feed(20)
  for n in 5..15 { feed.frames[n] = steady_feed(1, 0).frames[0] }
  expect are_flagged(decode_to_end(feed.with_closing())[4..16])
}

test "with no join, padded and silent feeds come out clean and need no correction" {
  feed = each(points_feed(), click_feed(), steady_feed(20, 0))
  blocks = decode_to_end(feed.with_closing())
  expect are_exact(blocks, feed) and blocks.all(block => block.statistics.corrected_bits == 0)
}

test "a receiver can tune in partway through a feed" {
  var feed = random_feed(11, 16)
  _ = add_noise(edit feed.frames, 0.002, seed: 5)
  blocks = decode(feed.frames[4..], delay: 6)
  expect flagged_indexes(blocks) == [0, 1]
  for block in blocks[2..] {
    expect block.payload == :clean(feed.payloads[block.index + 4])
  }
}

test "a decoder can tune in partway through padded payloads" {
  feed = points_feed()
  blocks = decode_to_end(feed.frames[7..] + [feed.closing_frame])
  expect are_flagged(blocks[..1])
  for n in 3..=12 {
    expect blocks[n].payload == :clean(padded("Points: {n + 7}"))
  }
}

// README.md warns of this. Nothing in a frame says which feed it's from.
// Blocks 6 and 13 go either way, depending on whether a row at the join is wrongly corrected.
test "another feed's frames are only flagged at the joins" {
  var feed = counting_feed(20)
  other = each(random_feed(1, 20), steady_feed(20, 0)).frames
  for n in 5..15 { feed.frames[n] = other[n] }
  blocks = decode_to_end(feed.with_closing())
  expect are_flagged(blocks[4..6]) and are_flagged(blocks[14..16])
  expect clean_but_wrong(blocks[7..13], feed) == [7, 8, 9, 10, 11, 12]
}

// README.md warns of this. Every feed has the same lead-in.
test "a join to the same place in a nearly identical feed can pass for noise" {
  (own, other) = (points_feed(), feed_of(points_feed(21).payloads[1..].list()))
  blocks = decode_to_end(own.frames[..1] + other.frames[1..] + [other.closing_frame])
  expect blocks[0].payload == :clean(padded("Points: 1"))
}

// README.md warns of this too. The lead-in's noise comes round in that many frames.
test "a gap of exactly 2,046 frames of silence gets past, and one of 2,047 is flagged" {
  set_time_limit(120s)
  feed = steady_feed(2067, 0)
  for (resumed, count, flagged) in [(2056, 21, List<Int>()), (2057, 20, [9, 10])] {
    frames = feed.frames[..10] + feed.frames[resumed..] + [feed.closing_frame]
    blocks = decode_to_end(frames)
    expect blocks.size == count and flagged_indexes(blocks) == flagged
    expect clean_but_wrong(blocks, feed) == []
  }
}

const drawn_blocks = 24

type Bit = Int where 0 <= it < 8 * payload_size
type Program = points | click(Bit) | tone | other(Content)

fn Program.feed(self, seed: Int) -> Feed {
  match self {
    :points => points_feed(drawn_blocks)
    :click(bit) => click_feed(bit, drawn_blocks)
    :tone => feed_of(List.filled(drawn_blocks, random_feed(seed, 1).payloads[0]))
    :other(content) => feed_with(content, drawn_blocks, seed)
  }
}

type Frames = Int where 0 <= it <= drawn_blocks / 2

// Frames that arrive in the order that they were sent.
data Run { first: Frames, length: Frames }

test "wherever frames are joined, both blocks are flagged and no block is clean but wrong" (
  program: Program,
  runs: [Run; 3],
  delay: Wait,
  max_sweeps: SweepLimit,
  noise: CorrectableNoise,
  seed: u8,
) {
  feed = program.feed(seed)
  sent = feed.with_closing()
  arrivals = runs.flat_map(run => span(run.first, run.first + run.length)) + [drawn_blocks]
  var frames = arrivals.map(n => sent[n])
  _ = add_noise(edit frames, noise.error_rate, seed)

  // A join has the index of the block after it. Tuning in partway makes one too.
  joins = span(0, arrivals.size).filter(n => arrivals[n] != (arrivals.get(n - 1) else -1) + 1)
  for n, block in decode_to_end(frames, Decoder.new(delay, max_sweeps)) {
    match block.payload {
      :clean(bytes) => {
        expect not joins.has(n) and not joins.has(n + 1)
        expect bytes == feed.payloads[arrivals[n]]
      }
      :flagged(_) => expect noise != :quiet or joins.any(join => join - 3 <= n < join + 3)
    }
  }
}
