import ../../fiber { Fiber }
import ../../staircase { Decoder, Encoder, WrongSize }
import ../helpers/feeds { flagged_indexes, flip_grid, push_all, random_feed }
import ../helpers/noise { add_noise }

test "a noisy feed of any length comes out whole" {
  var feed = random_feed(1, each(0, 1, 5, 6, 7, 20)), fiber = Fiber.new(0.004, seed: 1)
  _ = add_noise(edit feed.frames, 0.004, seed: 2)
  _ = fiber.carry(edit feed.closing_frame)

  var decoder = Decoder.new()
  blocks = push_all(edit decoder, feed.frames) + decoder.finish(feed.closing_frame)
  expect blocks.size == feed.payloads.size
  for n, block in blocks {
    expect block.index == n and block.payload == :clean(feed.payloads[n])
  }
}

test "the closing frame protects the last block's columns" {
  var feed = random_feed(2, 1), decoder = Decoder.new()
  flip_grid(edit feed.frames[0], [9], [1, 2, 3, 4, 5, 6, 7, 8])
  _ = decoder.push(feed.frames[0])
  expect decoder.finish(feed.closing_frame).map(block => block.payload)
    == [:clean(feed.payloads[0])]
}

test "a feed that breaks off gives up its blocks, and the last is flagged" {
  feed = random_feed(3, 4)
  var decoder = Decoder.new(delay: 2)
  blocks = push_all(edit decoder, feed.frames) + decoder.abandon()
  expect blocks.size == 4 and flagged_indexes(blocks) == [3]
  expect blocks[3].payload == :flagged(feed.payloads[3])
  expect blocks[3].statistics.unresolved_columns == 512
  expect decoder.abandon().is_empty()
}

test "a closing frame of the wrong size loses nothing" {
  feed = random_feed(4, 2)
  var decoder = Decoder.new()
  _ = push_all(edit decoder, feed.frames)
  expect decoder.finish([]) fails WrongSize { expected: 32_768, actual: 0 }
  expect decoder.finish(feed.closing_frame).size == 2
}

test "both ends can go on to a new feed" {
  payloads = random_feed(5, 2).payloads
  var encoder = Encoder.new(), decoder = Decoder.new(delay: 1)
  for _ in 0..2 {
    frames = payloads.map(payload => encoder.encode(payload))
    blocks = push_all(edit decoder, frames) + decoder.finish(encoder.finish())
    expect blocks.map(block => block.index) == [0, 1]
    expect blocks.map(block => block.payload) == [:clean(payloads[0]), :clean(payloads[1])]
  }
}
