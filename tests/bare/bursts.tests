// Errors that crowd into a few rows or columns. Those in three rows of a block leave no column with
// more than three, so the code can correct them however many there are. A row with over three can
// be misleading, and pass for one with a few others.

import random
import ../../code/bch
import ../helpers/feeds {
  Index, are_exact, decode, flagged_indexes, flip_grid, random_feed, steady_feed,
}

test "three whole rows are corrected by their columns" {
  var feed = random_feed(3, 8)
  flip_grid(edit feed.frames[2], [100, 101, 102], List.filled_by(512, n => n))
  expect are_exact(decode(feed.frames, delay: 3), feed)
}

// Each row passes for one with errors in columns 299, 334 and 423.
test "three rows that are all wrongly corrected as they arrive are put right by their columns" {
  var feed = random_feed(3, 11)
  flip_grid(edit feed.frames[2], [100, 101, 102], [0, 1, 2, 4, 155])
  blocks = decode(feed.frames, delay: 6)
  expect flagged_indexes(blocks) == []
  expect are_exact(blocks, feed)
}

// The first row is wrongly corrected. No column has more than three errors.
test "a burst of 140 bytes of ones during silence is corrected" {
  var feed = steady_feed(11, 0)
  feed.frames[2][11..151].fill(255)
  blocks = decode(feed.frames, delay: 6)
  expect flagged_indexes(blocks) == []
  expect are_exact(blocks, feed)
}

test "three whole columns are corrected by their rows" {
  var feed = random_feed(4, 8)
  flip_grid(edit feed.frames[2], List.filled_by(512, n => n), [0, 255, 511])
  expect are_exact(decode(feed.frames, delay: 3), feed)
}

// The share of a row's bits that are wrong.
table Density | share: F64 {
  sparse      | 0.01
  garbled     | 0.5
  dense       | 0.98
}

// Only about one bad row in 200 is misleading, so those have to be searched for.
type Pattern = any | misleading | same_as_last
type ShortWait = Int where 1 <= it <= 6

fn any_columns(density: Density, edit rng: random.Rng) -> List<Int> {
  var columns = List<Int>()
  for column in 0..512 {
    if rng.chance(density.share) { columns.push(column) }
  }

  columns
}

// The positions that a row with errors in these columns would correct.
fn guess_for(columns: [Int]) -> List<bch.Position>? {
  var check: bch.Check = 0
  for column in columns { check ^= bch.signature(512 + column) }
  guess = try bch.locate(check)
  copy guess.positions[..guess.count]
}

// Returns the columns of errors that pass for a few others in the same row.
fn misleading_columns(density: Density, edit rng: random.Rng) -> List<Int> {
  loop {
    columns = any_columns(density, edit rng)
    guess = guess_for(columns) else continue
    if columns.size > 3 and guess.all(position => position >= 512) { return columns }
  }
}

test "errors in three rows are corrected, whichever of the rows are misleading" (
  rows: [(Index, Pattern); 3],
  density: Density,
  delay: ShortWait,
  seed: u16,
) {
  var feed = random_feed(1, delay + 3), rng = random.new(seed)
  var columns = misleading_columns(density, edit rng)
  for (row, pattern) in rows {
    match pattern {
      :any => columns = any_columns(density, edit rng)
      :misleading => columns = misleading_columns(density, edit rng)
      :same_as_last => {}
    }

    flip_grid(edit feed.frames[1], [row], columns)
  }

  blocks = decode(feed.frames, delay)
  expect blocks[1].payload == :clean(feed.payloads[1])

  // At a delay of 1, block 0 leaves before anything can correct the rows that check its columns.
  expect flagged_indexes(blocks[if delay == 1 { 1 } else { 0 }..]) == []
}

test "a row that passes for having three errors doesn't spoil rows that are right" {
  // These pass for three others, at least one of them in the previous block.
  columns = [0, 1, 2, 3, 9]
  expect guess_for(columns) is some(guess) and guess.any(position => position < 512)

  var feed = random_feed(12, 12)
  flip_grid(edit feed.frames[2], [1, 2, 3, 4, 5], columns)
  blocks = decode(feed.frames, delay: 6)
  expect blocks.all(block => block.statistics.corrected_bits == 0)
  expect blocks.map(block => block.statistics.rows_decoded) == [0, 0, 5, 5, 0, 0]
}

// The first five of each pass for the other three.
const rows_of_a_codeword = [1, 2, 3, 5, 156, 300, 335, 424]
const columns_of_a_codeword = [0, 1, 2, 4, 155, 299, 334, 423]

// If the three good rows gave way, the block would pass every check with 64 wrong bits.
test "a row that needed no correction is believed, however many columns disagree" {
  var feed = random_feed(1, 9)
  flip_grid(edit feed.frames[1], rows_of_a_codeword[..5], columns_of_a_codeword[..5])
  expect flagged_indexes(decode(feed.frames, delay: 6)) == [1, 2]
}

// README.md warns of this. The rows and then the columns complete a grid of eight by eight.
test "thirty errors in just the right places make a block clean but wrong" {
  var feed = random_feed(1, 9)
  flip_grid(edit feed.frames[1], rows_of_a_codeword[..6], columns_of_a_codeword[..5])
  block = decode(feed.frames, delay: 6)[1]
  expect block.payload is :clean(bytes) and bytes != feed.payloads[1]
  expect block.statistics.corrected_bits == 64 - 30
}
