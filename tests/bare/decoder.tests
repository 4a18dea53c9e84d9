import ../../staircase { Decoder, WrongSize, frame_size }
import ../helpers/feeds { decode, flagged_indexes, flip_grid, random_feed }

test "blocks leave in order, after exactly the delay" {
  delay = each(1, 2, 6)
  feed = random_feed(1, 16)
  var decoder = Decoder.new(delay)
  for n, frame in feed.frames {
    released = decoder.push(frame)
    if n < delay {
      expect released is none
    } else {
      expect released?.index == n - delay
      expect released?.payload == :clean(feed.payloads[n - delay])
    }
  }
}

test "a frame of the wrong size is refused, and the feed goes on as if it hadn't been offered" {
  feed = random_feed(2, 2)
  var decoder = Decoder.new(delay: 1)
  _ = decoder.push(feed.frames[0])
  size = each(0, frame_size - 1, frame_size + 1)
  expect decoder.push(List.filled(size, u8(1))) fails WrongSize { expected: 32_768, .. }
  expect decoder.push(feed.frames[1])?.payload == :clean(feed.payloads[0])
}

test "a block with unresolved checks is flagged, as are the neighbors that share them" {
  var feed = random_feed(3, 8)
  flip_grid(edit feed.frames[2], [3, 70, 200, 511], [0, 9, 300, 479])
  blocks = decode(feed.frames, delay: 2)
  expect flagged_indexes(blocks) == [1, 2, 3]
  expect blocks[1..4].map(block => block.statistics.unresolved_rows) == [0, 4, 4]
  expect blocks[1..4].map(block => block.statistics.unresolved_columns) == [4, 4, 0]
}
