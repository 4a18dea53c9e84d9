// Bytes that are added or dropped in and around a stream's end.

import ../../stream { block_size, frame_size }
import ../../stream/end { end_size }
import ../../stream/format { marker_size }
import ../helpers/streams { Distance, at, outcome_of, random_bytes, reports_of, spliced, stream_of }

// The end's frame is frame 10.
fn silence() -> List<u8> { List.filled(10 * block_size, u8(0)) }

fn expect_end(bytes: [u8], last_clean: Int) {
  reports = reports_of(bytes)
  outcome = outcome_of(reports, silence())
  expect outcome.has_ended and outcome.clean.get(last_clean) == last_clean
  expect reports_of(bytes, piece_size: 61) == reports
}

test "a byte that's added early in the end's frame doesn't lose it" {
  set_time_limit(120s)
  stream = stream_of(silence())
  for place in at(10)..=at(10) + 300 {
    expect_end(spliced(stream, place, place, [0]), last_clean: 6)
  }
}

test "nor does one that's dropped, once a whole frame's worth has come" {
  set_time_limit(120s)
  stream = stream_of(silence()) + List.filled(frame_size, u8(0))
  for place in at(10)..=at(10) + 300 {
    expect_end(spliced(stream, place, place + 1), last_clean: 6)
  }
}

test "nor does a cut early in the frame before" {
  set_time_limit(120s)
  stream = stream_of(silence())
  for place in at(9)..=at(9) + 300 { expect_end(spliced(stream, place, at(10)), last_clean: 5) }
}

test "nor do added frames that break off just after a marker" {
  set_time_limit(120s)
  place = at(10) + each(1, 60, 80, 91)
  added = copy stream_of(silence(), name: each(7, 8))[..at(each(0, 1, 9)) + each(63, 64, 70)]
  expect_end(spliced(stream_of(silence()), place, place, added), last_clean: 6)
}

test "an end that's out of step is reported with its frame's last byte, and not before" {
  stream = stream_of(silence())
  (in_end, in_last) = (at(10) + each(10, 70), at(9) + 99)
  with_extra = spliced(stream, in_end, in_end, [0])
  bytes = each(with_extra, spliced(with_extra, in_last, in_last + each(10, 64, 5000)))
  expect outcome_of(reports_of(bytes), silence()).has_ended
  expect not outcome_of(reports_of(bytes[..bytes.size - 1]), silence()).has_ended
}

test "out of step too, an end doesn't count if it's another feed's or leaves out a clean block" {
  stray = stream_of([0], name: each(7, 8)).last_items(frame_size - 10).list()
  place = at(4) + each(0, 5000)
  expect_end(spliced(stream_of(silence()), place, place, stray), last_clean: 1)
}

// Each has a place, and then a size or another place.
type Slip =
  | zeros_added(Distance, Distance)
  | noise_added(Distance, Distance)
  | dropped(Distance, Distance)
  | dropped_between(Distance, Distance)

type Slips = List<Slip> where it.size <= 3
type Row = Int where 0 <= it < 512
type PieceSize = Int where 20 <= it <= 3000

// Returns the stretch of the stream that it takes out, and what it puts in.
fn Slip.splice(self) -> (Int, Int, List<u8>) {
  match self {
    :zeros_added(place, size) => (place.bytes(), place.bytes(), List.filled(size.bytes(), u8(0)))
    :noise_added(place, size) => (place.bytes(), place.bytes(), random_bytes(size.bytes()))
    :dropped(place, size) => (place.bytes(), place.bytes() + size.bytes(), [])
    :dropped_between(a, b) => (min(a.bytes(), b.bytes()), max(a.bytes(), b.bytes()), [])
  }
}

// Where this row's copy of the end is, in a stream of two blocks.
fn copy_at(row: Int) -> Int { at(2) + marker_size + 64 * row }

test "wherever bytes slip, an undamaged copy is reported once a whole frame's worth has come" (
  slips: Slips,
  only_copy: Row?,
  is_marker_wiped: Bool,
  piece_size: PieceSize,
) {
  set_time_limit(120s)
  feed = random_bytes(2 * block_size)
  var sent = stream_of(feed)
  if is_marker_wiped { sent[at(2)..][..marker_size].fill(0) }
  rows = List.filled_by(512, row => row).filter(row => only_copy is none or only_copy == row)
  for row in 0..512 {
    if not rows.has(row) { sent[copy_at(row) + row % end_size] ^= 1 }
  }

  // The places are all in the stream as it was sent, so the later slips are made first.
  var bytes = copy sent, limit = sent.size, dropped_from_end = 0
  for (start, stop, added) in reverse slips.map(slip => slip.splice()).sorted_by(cut => cut.0) {
    (from, to) = (min(start, limit), min(stop, limit))
    bytes = spliced(bytes, from, to, added)
    dropped_from_end += max(to - max(from, at(2)), 0)
    limit = from
  }

  bytes.grow_by(dropped_from_end, 0)
  reports = reports_of(bytes)
  has_copy = rows.any(row => bytes.contains(sent[copy_at(row)..][..end_size]))
  expect outcome_of(reports, feed).has_ended == has_copy
  expect reports_of(bytes, piece_size: piece_size) == reports
}
