import ../../code/bch
import ../../staircase { Decoder, Released, Statistics, payload_size }
import ../helpers/feeds {
  Feed, add_noise, decode, feed_of, flagged_indexes, flip, flip_grid, push_all, random_feed,
}

type Index = Int where 0 <= it < 512

fn is_intact(blocks: [Released], feed: Feed) -> Bool {
  not blocks.is_empty() and blocks.all(block => block.payload == :clean(feed.payloads[block.index]))
}

test "a feed with no errors needs no decoding" {
  blocks = decode(random_feed(1, 8).frames, delay: 3)
  expect blocks.map(block => block.statistics) == List.filled(5, Statistics {})
}

test "any one wrong bit is corrected, by decoding one row once" (row: Index, column: Index) {
  var feed = random_feed(2, 4)
  flip(edit feed.frames[1], row, column)
  blocks = decode(feed.frames, delay: 1)
  expect is_intact(blocks, feed)
  expect blocks.map(block => block.statistics.rows_decoded) == [0, 1, 0]
}

test "three whole rows are corrected by their columns" {
  var feed = random_feed(3, 8)
  flip_grid(edit feed.frames[2], [100, 101, 102], List.filled_by(512, n => n))
  expect is_intact(decode(feed.frames, delay: 3), feed)
}

// Each row passes for one with errors in columns 299, 334 and 423.
test "so are three rows that are all wrongly corrected as they arrive" {
  var feed = random_feed(3, 11)
  flip_grid(edit feed.frames[2], [100, 101, 102], [0, 1, 2, 4, 155])
  blocks = decode(feed.frames, delay: 6)
  expect flagged_indexes(blocks) == []
  expect is_intact(blocks, feed)
}

// The first row is wrongly corrected. No column has more than three errors.
test "so is a burst of 140 bytes of ones during silence" {
  var feed = feed_of(List.filled(11, List.filled(payload_size, u8(0))))
  feed.frames[2][11..151].fill(255)
  blocks = decode(feed.frames, delay: 6)
  expect flagged_indexes(blocks) == []
  expect is_intact(blocks, feed)
}

test "three whole columns are corrected by their rows" {
  var feed = random_feed(4, 8)
  flip_grid(edit feed.frames[2], List.filled_by(512, n => n), [0, 255, 511])
  expect is_intact(decode(feed.frames, delay: 3), feed)
}

test "rows and columns take turns at a pattern that's one bit short of a grid" {
  var feed = random_feed(5, 8)
  flip_grid(edit feed.frames[2], [1, 2, 3, 4], [10, 20, 30, 40])
  flip(edit feed.frames[2], 4, 40)
  expect is_intact(decode(feed.frames, delay: 3), feed)
}

test "a row that can't be corrected isn't visited again until it's touched" {
  var feed = random_feed(6, 12)
  flip_grid(edit feed.frames[2], [1, 2, 3, 4], [10, 20, 30, 40])
  blocks = decode(feed.frames, delay: 6)
  expect blocks.map(block => block.statistics.rows_decoded) == [0, 0, 4, 4, 0, 0]
}

// Row 7 of block 2 has four errors. Their columns are rows of block 3, which have four errors of
// their own, and those can only be corrected once block 4 has arrived.
fn feed_that_needs_two_more_blocks() -> Feed {
  var feed = random_feed(7, 9)
  flip_grid(edit feed.frames[2], [7], [10, 20, 30, 40])
  for row in [10, 20, 30, 40] {
    flip_grid(edit feed.frames[3], [row], [row + 1, row + 2, row + 3])
  }

  feed
}

test "a correction that arrives in time reaches back across blocks" {
  feed = feed_that_needs_two_more_blocks()
  expect is_intact(decode(feed.frames, delay: 3), feed)

  // With one less, block 2 is still mended, but block 1 leaves while they share a failing check.
  blocks = decode(feed.frames, delay: 2)
  expect flagged_indexes(blocks) == [1]
  expect blocks[2].payload == :clean(feed.payloads[2])
}

test "a correction that points into a released block is rejected" {
  feed = feed_that_needs_two_more_blocks()
  blocks = decode(feed.frames, delay: 1)
  expect flagged_indexes(blocks) == [1, 2, 3]
  expect blocks[2].payload != :flagged(feed.payloads[2])
  expect blocks[3].statistics.rejected_corrections == 4
  expect blocks[3].statistics.unresolved_rows == 4
  expect blocks[3].payload == :flagged(feed.payloads[3])
}

test "rows that the sweep limit leaves over are visited with the next frame" {
  feed = feed_that_needs_two_more_blocks()
  var hurried = Decoder.new(delay: 3, max_sweeps: 1)
  expect flagged_indexes(push_all(edit hurried, feed.frames)) == [1]
  var patient = Decoder.new(delay: 4, max_sweeps: 1)
  expect is_intact(push_all(edit patient, feed.frames), feed)
}

// In this feed, a row and a column undo each other's corrections until the next frame arrives.
test "a higher sweep limit costs nothing more on a fiber that the code can clean" {
  var feed = random_feed(1, 14)
  _ = add_noise(edit feed.frames, 0.003, seed: 1)
  work = [100, 1000, Int.max_value()].map(max_sweeps => {
    var decoder = Decoder.new(delay: 6, max_sweeps: max_sweeps)
    blocks = push_all(edit decoder, feed.frames)
    expect is_intact(blocks, feed)
    blocks.sum(block => block.statistics.rows_decoded)
  })

  expect work[1] == work[0] and work[2] == work[0]
}

// A band down the diagonal leaves four errors in every row and column but those at its ends, so
// each sweep can only shorten it a little.
test "sweeps go on for as long as they help" {
  var feed = random_feed(1, 4)
  for row in 0..400 {
    flip_grid(edit feed.frames[1], [row], [row, row + 1, row + 2, row + 3])
  }

  var hurried = Decoder.new(delay: 2, max_sweeps: 24)
  expect flagged_indexes(push_all(edit hurried, feed.frames)) == [0, 1]
  var patient = Decoder.new(delay: 2, max_sweeps: Int.max_value())
  expect is_intact(push_all(edit patient, feed.frames), feed)
}

test "a noisy feed comes out intact, with an exact count of the fiber's errors" {
  var feed = random_feed(8, 40)
  flipped = add_noise(edit feed.frames, each(0.0001, 0.002, 0.004), seed: 1)
  blocks = decode(feed.frames, delay: 6)
  expect is_intact(blocks, feed)
  expect blocks.map(block => Int(block.statistics.corrected_bits)) == flipped[..34]
}

test "however noisy the fiber is, a wrong block is flagged" {
  var feed = random_feed(9, 24)
  _ = add_noise(edit feed.frames, each(0.004, 0.005, 0.006, 0.02, 0.5), seed: 2)
  for block in decode(feed.frames, delay: each(1, 3, 6)) {
    if block.payload is :clean(bytes) { expect bytes == feed.payloads[block.index] }
  }
}

// Blocks 4 and 7 lose half of their checks, so a few of their errors stay, and that flags 3 and 8.
test "the decoder recovers after frames that are only noise" {
  var feed = random_feed(10, 20)
  _ = add_noise(edit feed.frames, 0.002, seed: 3)
  _ = add_noise(edit feed.frames[5..7], 0.5, seed: 4)
  blocks = decode(feed.frames, delay: 6)
  expect flagged_indexes(blocks) == [3, 4, 5, 6, 7, 8]
  expect is_intact(blocks[..3], feed) and is_intact(blocks[9..], feed)
}

test "a receiver can tune in partway through a feed" {
  var feed = random_feed(11, 16)
  _ = add_noise(edit feed.frames, 0.002, seed: 5)
  blocks = decode(feed.frames[4..], delay: 6)
  expect flagged_indexes(blocks) == [0, 1]
  for block in blocks[2..] {
    expect block.payload == :clean(feed.payloads[block.index + 4])
  }
}

// Five columns whose errors pass for three others, at least one of them in the previous block.
fn misleading_columns() -> List<Int> {
  for last in 4..512 {
    columns: List<Int> = [0, 1, 2, 3, last]
    var check: bch.Check = 0
    for column in columns { check ^= bch.signature(512 + column) }
    if bch.locate(check) is some(guess) and guess.positions.any(position => position < 512) {
      return columns
    }
  }

  panic("about one in 12 is misleading")
}

test "a row that passes for having three errors doesn't spoil rows that are right" {
  var feed = random_feed(12, 12)
  flip_grid(edit feed.frames[2], [1, 2, 3, 4, 5], misleading_columns())
  blocks = decode(feed.frames, delay: 6)
  expect blocks.all(block => block.statistics.corrected_bits == 0)
  expect blocks.map(block => block.statistics.rows_decoded) == [0, 0, 5, 5, 0, 0]
}

test "a frame that never arrives flags the blocks around the gap" {
  feed = random_feed(13, 12)
  blocks = decode(feed.frames[..4] + feed.frames[5..], delay: 3)
  expect flagged_indexes(blocks) == [3, 4]
  expect is_intact(blocks[..3], feed)
  for block in blocks[5..] {
    expect block.payload == :clean(feed.payloads[block.index + 1])
  }
}
