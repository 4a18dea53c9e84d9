// A proof says nothing of a call that doesn't return, so these run the laws' functions.

import ../tests/helpers/streams { outcome_of, random_bytes, stream_of, whole }

test "the law about order is about real streams" {
  feed = random_bytes(100_000)
  pieces = stream_of(feed).chunks(1316).map(piece => copy piece)
  expect outcome_of(receive_stream(pieces, 7, 2, 8), feed) == whole(4)
}

test "the law about silence is about real streams, and its bound is exact" {
  earlier = [random_bytes(2 * frame_size)]
  expect is_never_silent(earlier, [random_bytes(frame_size)], 7, 2, 8)
  expect not is_never_silent(earlier, [random_bytes(frame_size - 1)], 7, 2, 8)
}
