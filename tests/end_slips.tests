// Bytes that are added or dropped in and around a stream's end.

import ../stream { block_size, frame_size }
import ./streams { at, outcome_of, reports_of, spliced, stream_of }

// The end's frame is frame 10.
fn silence() -> List<u8> { List.filled(10 * block_size, u8(0)) }

fn expect_end(bytes: [u8], last_clean: Int) {
  reports = reports_of(bytes)
  outcome = outcome_of(reports, silence())
  expect outcome.has_ended and outcome.clean.get(last_clean) == last_clean
  expect reports_of(bytes, piece_size: 61) == reports
}

test "a byte that's added early in the end's frame doesn't lose it" {
  set_time_limit(120s)
  stream = stream_of(silence())
  for place in at(10)..=at(10) + 300 {
    expect_end(spliced(stream, place, place, [0]), last_clean: 6)
  }
}

test "nor does one that's dropped, once a whole frame's worth has come" {
  set_time_limit(120s)
  stream = stream_of(silence()) + List.filled(frame_size, u8(0))
  for place in at(10)..=at(10) + 300 {
    expect_end(spliced(stream, place, place + 1), last_clean: 6)
  }
}

test "nor does a cut early in the frame before" {
  set_time_limit(120s)
  stream = stream_of(silence())
  for place in at(9)..=at(9) + 300 { expect_end(spliced(stream, place, at(10)), last_clean: 5) }
}
