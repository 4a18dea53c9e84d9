// When a stream's end counts, and when it doesn't, whether it's in step or has slipped.

import ../../stream { Receiver, block_size, frame_size }
import ../../stream/end { end_size }
import ../../stream/format { marker_size }
import ../helpers/noise { with_noise }
import ../helpers/steps { flushed_blocks, send_steps }
import ../helpers/streams {
  Distance, Outcome, at, clean_run, gists_of, outcome_of, quiet_feed, random_bytes,
  reports_in_any_pieces, reports_of, spliced, stream_of, unresolved_in,
}

// Its frames are 0 to 9, and then the end.
fn short_feed() -> List<u8> { random_bytes(9 * block_size + 1000) }

fn abandoned(bytes: [u8], feed: [u8]) -> Outcome {
  var receiver = Receiver.new(7)
  outcome_of(receiver.push(bytes) + receiver.abandon(), feed)
}

test "the end is found after a slip in the last block" {
  feed = short_feed()
  stream = stream_of(feed)
  (place, size) = (at(9) + 99, each(1, 63, 64, 5000))
  bytes = each(
    spliced(stream, place, place + size),
    spliced(stream, place, place, random_bytes(size)),
    spliced(stream, at(10), at(10), random_bytes(size)),
    spliced(stream, at(9), at(10)),
  )
  expect outcome_of(reports_of(with_noise(bytes, each(0.0, 0.003))), feed).has_ended
}

test "the end is found by a receiver that tunes in just before it" {
  feed = short_feed()
  bytes = copy stream_of(feed)[at(10) - each(0, 1, 64, 12_345, frame_size)..]
  outcome = outcome_of(reports_of(bytes), feed)
  expect outcome.has_ended and outcome.clean.is_empty()
}

test "an end that's cut short or wiped out isn't reported" {
  feed = short_feed()
  stream = stream_of(feed)
  bytes = each(
    spliced(stream, at(11) - 1, at(11)),
    spliced(stream, at(10), at(11)),
    spliced(stream, at(10), at(11), List.filled(at(3), u8(0))),
    spliced(stream, at(10) + marker_size, at(11), random_bytes(at(3))),
  )
  outcome = abandoned(bytes, feed)
  expect not outcome.has_ended and outcome.clean.size >= 7 and not outcome.alarms.is_empty()
}

test "a fiber that repeats a block's label doesn't end the feed" {
  feed = short_feed()
  stream = stream_of(feed)
  label = at(5) - 4 - 24
  repeated = List.filled_by(at(2), n => stream[label + n % 64])
  outcome = outcome_of(reports_of(spliced(stream, at(5), at(5), repeated)), feed)
  expect outcome.has_ended and outcome.clean.has(9)
}

test "the end of a shorter feed of the same name doesn't count, even if no block has come out" {
  feed = random_bytes(30 * block_size)
  stream = stream_of(feed)
  (place, stale_end) = (at(each(5, 15)), copy stream_of(feed[..each(0, 1000)]).last_items(at(1)))
  outcome = outcome_of(reports_of(spliced(stream, place, place, stale_end)), feed)
  expect outcome.has_ended and outcome.clean.has(29) and outcome.alarms.has(:turn_passed)
}

test "an end doesn't count if it has more blocks but fewer bytes, or more bytes but fewer blocks" {
  (own, other) = each(
    (flushed_blocks(30, block_size), flushed_blocks(40, 640)),
    (flushed_blocks(30, 640), flushed_blocks(40, 1)),
    (flushed_blocks(30, 640), flushed_blocks(1, block_size)),
  )
  sent = send_steps(own)
  (place, stale_end) = (at(each(7, 15)), copy send_steps(other).stream.last_items(at(1)))
  outcome = sent.outcome_of(reports_of(spliced(sent.stream, place, place, stale_end)))
  expect outcome.has_ended and outcome.clean.has(29) and outcome.alarms.has(:turn_passed)
}

// README.md warns of this.
test "one bad byte in the parity of the end's frame loses the last block" {
  var stream = stream_of(quiet_feed())
  stream[at(10) + 124] ^= 255
  reports = reports_in_any_pieces(stream)
  expect gists_of(reports) == clean_run(0, 8) + [:flagged, :end(306_960)]
  expect unresolved_in(reports[9]) == (0, 1)
}

test "blocks that are lost just before the end aren't counted as missed" {
  reports = reports_in_any_pieces(spliced(stream_of(quiet_feed()), at(7), at(10)))
  expect gists_of(reports) == clean_run(0, 5) + [:flagged, :end(306_960)]
}

// For the quiet stream, with bytes added or dropped in or around its end.
fn expect_end(bytes: [u8], last_clean: Int) {
  reports = reports_of(bytes)
  outcome = outcome_of(reports, quiet_feed())
  expect outcome.has_ended and outcome.clean.get(last_clean) == last_clean
  expect reports_of(bytes, piece_size: 61) == reports
}

test "a byte that's added early in the end's frame doesn't lose the end" {
  set_time_limit(120s)
  stream = stream_of(quiet_feed())
  for place in at(10)..=at(10) + 300 {
    expect_end(spliced(stream, place, place, [0]), last_clean: 6)
  }
}

test "a byte that's dropped early in the end's frame doesn't lose the end, once another has come" {
  set_time_limit(120s)
  stream = stream_of(quiet_feed()) + List.filled(frame_size, u8(0))
  for place in at(10)..=at(10) + 300 {
    expect_end(spliced(stream, place, place + 1), last_clean: 6)
  }
}

test "a cut early in the last block's frame doesn't lose the end" {
  set_time_limit(120s)
  stream = stream_of(quiet_feed())
  for place in at(9)..=at(9) + 300 { expect_end(spliced(stream, place, at(10)), last_clean: 5) }
}

test "added frames that break off just after a marker don't lose the end" {
  set_time_limit(120s)
  place = at(10) + each(1, 60, 80, 91)
  added = copy stream_of(quiet_feed(), name: each(7, 8))[..at(each(0, 1, 9)) + each(63, 64, 70)]
  expect_end(spliced(stream_of(quiet_feed()), place, place, added), last_clean: 6)
}

test "an end that's out of step is reported with its frame's last byte, and not before" {
  stream = stream_of(quiet_feed())
  (in_end, in_last) = (at(10) + each(10, 70), at(9) + 99)
  with_extra = spliced(stream, in_end, in_end, [0])
  bytes = each(with_extra, spliced(with_extra, in_last, in_last + each(10, 64, 5000)))
  expect outcome_of(reports_of(bytes), quiet_feed()).has_ended
  expect not outcome_of(reports_of(bytes[..bytes.size - 1]), quiet_feed()).has_ended
}

test "an end that's out of step doesn't count if it's another feed's or leaves out a clean block" {
  stray = stream_of([0], name: each(7, 8)).last_items(frame_size - 10).list()
  place = at(4) + each(0, 5000)
  expect_end(spliced(stream_of(quiet_feed()), place, place, stray), last_clean: 1)
}

// Each has a place, and then a size or another place.
type Slip =
  | zeros_added(Distance, Distance)
  | noise_added(Distance, Distance)
  | dropped(Distance, Distance)
  | dropped_between(Distance, Distance)

type Slips = List<Slip> where it.size <= 3
type Row = Int where 0 <= it < 512
type PieceSize = Int where 20 <= it <= 3000

// Returns the stretch of the stream that it takes out, and what it puts in.
fn Slip.splice(self) -> (Int, Int, List<u8>) {
  match self {
    :zeros_added(place, size) => (place.bytes(), place.bytes(), List.filled(size.bytes(), u8(0)))
    :noise_added(place, size) => (place.bytes(), place.bytes(), random_bytes(size.bytes()))
    :dropped(place, size) => (place.bytes(), place.bytes() + size.bytes(), [])
    :dropped_between(a, b) => (min(a.bytes(), b.bytes()), max(a.bytes(), b.bytes()), [])
  }
}

// Where this row's copy of the end is, in a stream of two blocks.
fn copy_at(row: Int) -> Int { at(2) + marker_size + 64 * row }

test "wherever bytes slip, an undamaged copy is reported once a whole frame's worth has come" (
  slips: Slips,
  only_copy: Row?,
  is_marker_wiped: Bool,
  piece_size: PieceSize,
) {
  set_time_limit(120s)
  feed = random_bytes(2 * block_size)
  var sent = stream_of(feed)
  if is_marker_wiped { sent[at(2)..][..marker_size].fill(0) }
  rows = List.filled_by(512, row => row).filter(row => only_copy is none or only_copy == row)
  for row in 0..512 {
    if not rows.has(row) { sent[copy_at(row) + row % end_size] ^= 1 }
  }

  // The places are all in the stream as it was sent, so the later slips are made first.
  var bytes = copy sent, limit = sent.size, dropped_from_end = 0
  for (start, stop, added) in reverse slips.map(slip => slip.splice()).sorted_by(cut => cut.0) {
    (from, to) = (min(start, limit), min(stop, limit))
    bytes = spliced(bytes, from, to, added)
    dropped_from_end += max(to - max(from, at(2)), 0)
    limit = from
  }

  bytes.grow_by(dropped_from_end, 0)
  reports = reports_of(bytes)
  has_copy = rows.any(row => bytes.contains(sent[copy_at(row)..][..end_size]))
  expect outcome_of(reports, feed).has_ended == has_copy
  expect reports_of(bytes, piece_size: piece_size) == reports
}
