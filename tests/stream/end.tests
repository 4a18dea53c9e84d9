// When a stream's end counts, and when it doesn't.

import ../../stream { Receiver, block_size, frame_size }
import ../../stream/format { marker_size }
import ../helpers/noise { with_noise }
import ../helpers/steps { flushed_blocks, send_steps }
import ../helpers/streams {
  Outcome, at, clean_run, gists_of, outcome_of, quiet_feed, random_bytes, reports_in_any_pieces,
  reports_of, spliced, stream_of, unresolved_in,
}

// Its frames are 0 to 9, and then the end.
fn short_feed() -> List<u8> { random_bytes(9 * block_size + 1000) }

fn abandoned(bytes: [u8], feed: [u8]) -> Outcome {
  var receiver = Receiver.new(7)
  outcome_of(receiver.push(bytes) + receiver.abandon(), feed)
}

test "the end is found after a slip in the last block" {
  feed = short_feed()
  stream = stream_of(feed)
  (place, size) = (at(9) + 99, each(1, 63, 64, 5000))
  bytes = each(
    spliced(stream, place, place + size),
    spliced(stream, place, place, random_bytes(size)),
    spliced(stream, at(10), at(10), random_bytes(size)),
    spliced(stream, at(9), at(10)),
  )
  expect outcome_of(reports_of(with_noise(bytes, each(0.0, 0.003))), feed).has_ended
}

test "the end is found by a receiver that tunes in just before it" {
  feed = short_feed()
  bytes = copy stream_of(feed)[at(10) - each(0, 1, 64, 12_345, frame_size)..]
  outcome = outcome_of(reports_of(bytes), feed)
  expect outcome.has_ended and outcome.clean.is_empty()
}

test "an end that's cut short or wiped out isn't reported" {
  feed = short_feed()
  stream = stream_of(feed)
  bytes = each(
    spliced(stream, at(11) - 1, at(11)),
    spliced(stream, at(10), at(11)),
    spliced(stream, at(10), at(11), List.filled(at(3), u8(0))),
    spliced(stream, at(10) + marker_size, at(11), random_bytes(at(3))),
  )
  outcome = abandoned(bytes, feed)
  expect not outcome.has_ended and outcome.clean.size >= 7 and not outcome.alarms.is_empty()
}

test "a fiber that repeats a block's label doesn't end the feed" {
  feed = short_feed()
  stream = stream_of(feed)
  label = at(5) - 4 - 24
  repeated = List.filled_by(at(2), n => stream[label + n % 64])
  outcome = outcome_of(reports_of(spliced(stream, at(5), at(5), repeated)), feed)
  expect outcome.has_ended and outcome.clean.has(9)
}

test "the end of a shorter feed of the same name doesn't count, even if no block has come out" {
  feed = random_bytes(30 * block_size)
  stream = stream_of(feed)
  (place, stale_end) = (at(each(5, 15)), copy stream_of(feed[..each(0, 1000)]).last_items(at(1)))
  outcome = outcome_of(reports_of(spliced(stream, place, place, stale_end)), feed)
  expect outcome.has_ended and outcome.clean.has(29) and outcome.alarms.has(:turn_passed)
}

test "nor does the end of a feed with more blocks but fewer bytes, or more bytes but fewer blocks" {
  (own, other) = each(
    (flushed_blocks(30, block_size), flushed_blocks(40, 640)),
    (flushed_blocks(30, 640), flushed_blocks(40, 1)),
    (flushed_blocks(30, 640), flushed_blocks(1, block_size)),
  )
  sent = send_steps(own)
  (place, stale_end) = (at(each(7, 15)), copy send_steps(other).stream.last_items(at(1)))
  outcome = sent.outcome_of(reports_of(spliced(sent.stream, place, place, stale_end)))
  expect outcome.has_ended and outcome.clean.has(29) and outcome.alarms.has(:turn_passed)
}

// README.md warns of this.
test "one bad byte in the parity of the end's frame loses the last block" {
  var stream = stream_of(quiet_feed())
  stream[at(10) + 124] ^= 255
  reports = reports_in_any_pieces(stream)
  expect gists_of(reports) == clean_run(0, 8) + [:flagged, :end(306_960)]
  expect unresolved_in(reports[9]) == (0, 1)
}

test "blocks that are lost just before the end aren't counted as missed" {
  reports = reports_in_any_pieces(spliced(stream_of(quiet_feed()), at(7), at(10)))
  expect gists_of(reports) == clean_run(0, 5) + [:flagged, :end(306_960)]
}
