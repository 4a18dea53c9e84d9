// Scattered errors, and the sweeps that correct them.

import ../../staircase { Decoder, Statistics }
import ../helpers/feeds {
  Feed, Index, are_exact, decode, flagged_indexes, flip, flip_grid, push_all, random_feed,
}
import ../helpers/noise { Noise, add_noise }

test "a feed with no errors needs no decoding" {
  blocks = decode(random_feed(1, 8).frames, delay: 3)
  expect blocks.map(block => block.statistics) == List.filled(5, Statistics {})
}

test "any one wrong bit is corrected, by decoding one row once" (row: Index, column: Index) {
  var feed = random_feed(2, 4)
  flip(edit feed.frames[1], row, column)
  blocks = decode(feed.frames, delay: 1)
  expect are_exact(blocks, feed)
  expect blocks.map(block => block.statistics.rows_decoded) == [0, 1, 0]
}

test "rows and columns take turns at a pattern that's one bit short of a grid" {
  var feed = random_feed(5, 8)
  flip_grid(edit feed.frames[2], [1, 2, 3, 4], [10, 20, 30, 40])
  flip(edit feed.frames[2], 4, 40)
  expect are_exact(decode(feed.frames, delay: 3), feed)
}

test "a row that can't be corrected isn't visited again until it's touched" {
  var feed = random_feed(6, 12)
  flip_grid(edit feed.frames[2], [1, 2, 3, 4], [10, 20, 30, 40])
  blocks = decode(feed.frames, delay: 6)
  expect blocks.map(block => block.statistics.rows_decoded) == [0, 0, 4, 4, 0, 0]
}

// Row 7 of block 2 has four errors. Their columns are rows of block 3, which have four errors of
// their own, and those can only be corrected once block 4 has arrived.
fn feed_that_needs_two_more_blocks() -> Feed {
  var feed = random_feed(7, 9)
  flip_grid(edit feed.frames[2], [7], [10, 20, 30, 40])
  for row in [10, 20, 30, 40] {
    flip_grid(edit feed.frames[3], [row], [row + 1, row + 2, row + 3])
  }

  feed
}

test "a correction that arrives in time reaches back across blocks" {
  feed = feed_that_needs_two_more_blocks()
  expect are_exact(decode(feed.frames, delay: 3), feed)

  // With one less, block 2 is still mended, but block 1 leaves while they share a failing check.
  blocks = decode(feed.frames, delay: 2)
  expect flagged_indexes(blocks) == [1]
  expect blocks[2].payload == :clean(feed.payloads[2])
}

test "a correction that points into a released block is rejected" {
  feed = feed_that_needs_two_more_blocks()
  blocks = decode(feed.frames, delay: 1)
  expect flagged_indexes(blocks) == [1, 2, 3]
  expect blocks[2].payload != :flagged(feed.payloads[2])
  expect blocks[3].statistics.rejected_corrections == 4
  expect blocks[3].statistics.unresolved_rows == 4
  expect blocks[3].payload == :flagged(feed.payloads[3])
}

test "rows that the sweep limit leaves over are visited with the next frame" {
  feed = feed_that_needs_two_more_blocks()
  var hurried = Decoder.new(delay: 3, max_sweeps: 1)
  expect flagged_indexes(push_all(edit hurried, feed.frames)) == [1]
  var patient = Decoder.new(delay: 4, max_sweeps: 1)
  expect are_exact(push_all(edit patient, feed.frames), feed)
}

// In this feed, a row and a column undo each other's corrections until the next frame arrives.
test "a higher sweep limit costs nothing more on a fiber that the code can clean" {
  var feed = random_feed(1, 14)
  _ = add_noise(edit feed.frames, 0.003, seed: 1)
  work = [100, 1000, Int.max_value()].map(max_sweeps => {
    var decoder = Decoder.new(delay: 6, max_sweeps: max_sweeps)
    blocks = push_all(edit decoder, feed.frames)
    expect are_exact(blocks, feed)
    blocks.sum(block => block.statistics.rows_decoded)
  })

  expect work[1] == work[0] and work[2] == work[0]
}

type HarshNoise = Noise where it is :usual | :heavy | :too_heavy | :hopeless

test "on any fiber, the decoder stops long before a high sweep limit" (
  noise: HarshNoise,
  seed: u16,
) {
  var feed = random_feed(1, 4)
  _ = add_noise(edit feed.frames, noise.error_rate, seed)
  outcomes = [200, 2000].map(max_sweeps => {
    var decoder = Decoder.new(3, max_sweeps)
    blocks = push_all(edit decoder, feed.frames) + decoder.finish(feed.closing_frame)
    blocks.map(block => block.statistics)
  })

  expect outcomes[1] == outcomes[0]
}

// A band down the diagonal leaves four errors in every row and column but those at its ends, so
// each sweep can only shorten it a little.
test "sweeps go on for as long as they help" {
  var feed = random_feed(1, 4)
  for row in 0..400 {
    flip_grid(edit feed.frames[1], [row], [row, row + 1, row + 2, row + 3])
  }

  var hurried = Decoder.new(delay: 2, max_sweeps: 24)
  expect flagged_indexes(push_all(edit hurried, feed.frames)) == [0, 1]
  var patient = Decoder.new(delay: 2, max_sweeps: Int.max_value())
  expect are_exact(push_all(edit patient, feed.frames), feed)
}

test "a noisy feed comes out intact, with an exact count of the fiber's errors" {
  var feed = random_feed(8, 40)
  flipped = add_noise(edit feed.frames, each(0.0001, 0.002, 0.004), seed: 1)
  blocks = decode(feed.frames, delay: 6)
  expect are_exact(blocks, feed)
  expect blocks.map(block => Int(block.statistics.corrected_bits)) == flipped[..34]
}

test "however noisy the fiber is, a wrong block is flagged" {
  var feed = random_feed(9, 24)
  _ = add_noise(edit feed.frames, each(0.004, 0.005, 0.006, 0.02, 0.5), seed: 2)
  for block in decode(feed.frames, delay: each(1, 3, 6)) {
    if block.payload is :clean(bytes) { expect bytes == feed.payloads[block.index] }
  }
}
