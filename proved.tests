// A proof says nothing of a call that doesn't return, so these run the laws' functions.

import ./staircase { Payload, frame_size }
import ./tests/helpers/feeds { flagged_indexes, random_feed }

test "the law about a fiber with no errors is about real feeds" {
  payloads = random_feed(1, each(0, 1, 9)).payloads
  blocks = send_feed(payloads, delay: each(1, 6), max_sweeps: 8)
  expect blocks.map(block => block.payload) == payloads.map(payload => Payload.clean(payload))
}

test "the law about any frames is about real feeds, with or without a closing frame" {
  feed = random_feed(2, 5)
  expect flagged_indexes(receive_feed(feed.frames, feed.closing_frame, 2, 8).blocks) == []
  expect flagged_indexes(receive_feed(feed.frames, none, 2, 8).blocks) == [4]
}

test "the law about inverted frames is about real feeds" {
  errors = List.filled_by(10, n => List.filled(frame_size, u8(if 3 <= n < 7 { 255 } else { 0 })))
  blocks = send_with_errors(
    random_feed(3, 9).payloads,
    errors,
    first: 0,
    is_abandoned: false,
    delay: 2,
    max_sweeps: 8,
  )
  expect flagged_indexes(blocks) == [2, 3, 4, 5, 6, 7]
}
